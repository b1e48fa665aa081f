// A space on the homepage, and how a headline's words break into its lines.
import json { Json }
import ./font { Font, NoWidth, Pixels, widths_add_up }
import ./place { Place, after_text, has_room_for_words, is_word, spaced, top_left }

pub type Width = Pixels where it >= 1, "must be at least 1"
pub type LineCount = u32 where it >= 1, "must be at least 1"

pub data Slot { name: Text, width: Width, max_lines: LineCount, font: Font }

pub data Line is Json { text: Text, width: Int }

// Whether the line has the width that it says, by the slot's table, and that's within the slot.
pub spec fn Slot.has_room_for(self, line: Line) -> Bool {
  @font.covers(line.text) and line.width == @font.width_of(line.text) and line.width <= @width
}

// Whether the lines show just these words, within the slot, wherever they were broken.
pub spec fn Slot.holds(self, lines: [Line], words: [[u8]]) -> Bool {
  lines.size <= @max_lines
    and (every line in lines { @has_room_for(line) })
    and lines.map(line => line.text).join(" ") == words.join(" ")
}

// Whether each line ends only because the next word would make it too wide.
pub spec fn Slot.is_filled_by(self, lines: [Line]) -> Bool {
  every at in 1..lines.size {
    lines[at - 1].width + @font.width_of(" ") + @font.width_of(first_word(lines[at].text)) > @width
  }
}

fn first_word(text: Str) -> Str { text.cut(' ').0 }

pub type Overflow =
  | wide_word(Line)  // This word is wider than the slot even on a line of its own.
  | lines_needed(Size)

// Breaks the words into lines as a browser does, putting as many as will fit on each.
pub fn Slot.wrap(self, words: [Text]) -> List<Line> {
  proved require every word in words { not word.has(' ') }
  claim if succeeds { result.size <= @max_lines and @is_filled_by(result) }
  claim if succeeds {
    every line in result { @has_room_for(line) }
  }

  claim if succeeds { result.map(line => line.text).join(" ") == words.join(" ") }

  // It accepts whatever the search finds room for.
  spec texts = words.map(word => word.bytes)
  spec is_measurable = @font.widths.has(' ') and every text in texts { is_word(text) }
  claim if is_measurable and has_room_for_words(self, texts) { never fails Overflow }
  claim if is_measurable and (every word in words { @font.covers(word) }) { never fails NoWidth }
  claim if fails NoWidth { letter } { not @font.widths.has(letter) }

  var lines = List<Line>()
  for at, word in words {
    invariant if is_measurable and has_room_for_words(self, texts) {
      @ends_at(lines, after_text(self, top_left(), spaced(texts[..at])))
    }

    invariant every line in lines { @has_room_for(line) }
    invariant @is_filled_by(lines)
    invariant lines.is_empty() == (at == 0)
    invariant lines.map(line => line.text).join(" ") == words[..at].join(" ")

    proof if is_measurable { place.one_more_word(self, texts, at, word) }
    if lines.last() is some(last) {
      joined = "{last.text} {word}"
      proof widths_add_up(@font, last.text, " ", "{last.text} ")
      proof widths_add_up(@font, "{last.text} ", word, joined)
      longer = @measured(joined)
      prove first_word(longer.text) == first_word(last.text)
      if longer.width <= @width {
        lines[lines.size - 1] = longer
        continue
      }
    }

    alone = @measured(word)
    if alone.width > @width { fail Overflow.wide_word(alone) }
    lines.push(alone)
  }

  if lines.size > @max_lines { fail Overflow.lines_needed(lines.size) }
  lines
}

// Whether the place is just after the last line, and a space.
spec fn Slot.ends_at(self, lines: [Line], end: Place?) -> Bool {
  reached = end else return false
  last = lines.last() else return reached == top_left()
  reached.line == lines.size
    and lines.size <= @max_lines
    and reached.x == last.width + (@font.widths.get(' ') else 0)
    and reached.word is none
}

fn Slot.measured(self, take text: Text) -> Line {
  width = @font.measure(text)
  Line { text, width }
}
