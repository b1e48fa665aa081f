// A space on the homepage, and how a headline's words break into its lines.
import json { Json }
import ./font { Font, Pixels }

pub type Width = Pixels where it >= 1, "must be at least 1"
pub type LineCount = u32 where it >= 1, "must be at least 1"

pub data Slot { name: Text, width: Width, max_lines: LineCount, font: Font }

pub data Line is Json { text: Text, width: Int }

// Whether the line has the width that it says, by the slot's table, and that's within the slot.
pub spec fn Slot.has_room_for(self, line: Line) -> Bool {
  @font.covers(line.text) and line.width == @font.width_of(line.text) and line.width <= @width
}

pub type Overflow =
  | wide_word(Line)  // This word is wider than the slot even on a line of its own.
  | lines_needed(Size)

// Breaks the words into lines as a browser does, putting as many as will fit on each.
pub fn Slot.wrap(self, words: [Text]) -> List<Line> {
  claim if succeeds { result.size <= @max_lines }
  claim if succeeds {
    every line in result { @has_room_for(line) }
  }

  claim if succeeds { result.map(line => line.text).join(" ") == words.join(" ") }

  var lines = List<Line>()
  for at, word in words {
    invariant every line in lines { @has_room_for(line) }
    invariant lines.is_empty() == (at == 0)
    invariant lines.map(line => line.text).join(" ") == words[..at].join(" ")

    if lines.last() is some(last) {
      longer = @measured("{last.text} {word}")
      if longer.width <= @width {
        lines[lines.size - 1] = longer
        continue
      }
    }

    alone = @measured(word)
    if alone.width > @width { fail Overflow.wide_word(alone) }
    lines.push(alone)
  }

  if lines.size > @max_lines { fail Overflow.lines_needed(lines.size) }
  lines
}

fn Slot.measured(self, take text: Text) -> Line {
  width = @font.measure(text)
  Line { text, width }
}
