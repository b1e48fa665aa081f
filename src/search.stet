// Finds the best picks that fit a slot.
//
// Thirty brackets allow a billion wordings, so this doesn't try each. It goes through the headline
// once, keeping only those beginnings that could still win. It works on widths alone, and only
// proposes: `Slot.wrap` lays out the text that's shown.
import ./font { NoWidth }
import ./headline { Headline }
import ./place { Place, after_gap, after_letters, after_width, letters_are_chars, letters_in }
import ./slot { Slot }

// A stretch of text, reduced to what matters for breaking lines.
type Stroke = space | letters(width: Int)

spec fn after_strokes(slot: Slot, start: Place?, text: [Stroke]) -> Place? {
  last = text.last() else return start
  before = after_strokes(slot, start, text[..text.size - 1])
  match last {
    :space => after_gap(slot, before)
    :letters(width) => after_width(slot, before, width)
  }
}

// Whether the strokes get as far as the letters do, from anywhere in the slot.
spec fn stands_for(slot: Slot, text: [Stroke], letters: [Char]) -> Bool {
  every pen: Pen {
    after_strokes(slot, pen.place(), text) == after_letters(slot, pen.place(), letters)
  }
}

fn strokes(text: Str, slot: Slot) -> List<Stroke> {
  claim if succeeds { stands_for(slot, result, letters_in(text)) }
  claim if fails NoWidth { letter } {
    text.chars.remaining().has(letter) and not slot.font.widths.has(letter)
  }

  proof letters_are_chars(text)
  var found = List<Stroke>()
  letters = text.char_list()
  for at, letter in letters {
    invariant stands_for(slot, found, letters[..at])

    spec before = found
    if letter is ' ' | '\t' | '\n' | '\r' | '\x0c' {
      found.push(:space)
    } else {
      width = slot.font.widths.get(letter) else fail NoWidth { letter }
      if found.last() is some(:letters(earlier)) {
        found[found.size - 1] = :letters(earlier + width)
        prove found[..found.size - 1] == before[..before.size - 1]
      } else {
        found.push(:letters(width))
      }
    }

    prove letters[..at + 1][..at] == letters[..at]
  }

  found
}

// How far the text has got in a slot. The next word would start `x` pixels along `line`. `word` is
// the width of one that isn't placed yet, since the next piece may add to it, as in arrest[s].
data Pen { line: Int = 1, x: Int = 0, word: Int? = none, has_written: Bool = false }

spec fn Pen.place(self) -> Place {
  Place { line: @line, x: @x, word: @word, has_written: @has_written }
}

// Returns none if the text overflows the slot.
fn Pen.after(self, text: [Stroke], slot: Slot, space_width: Int) -> Pen? {
  proved require slot.font.widths.get(' ') is some(width) and space_width == width
  claim result?.place() == after_strokes(slot, @place(), text)

  var pen = self
  for at, stroke in text {
    invariant after_strokes(slot, @place(), text[..at]) == pen.place()

    proof overflow_is_final(slot, @place(), text, at + 1)
    prove text[..at + 1][..at] == text[..at]
    match stroke {
      :letters(width) => {
        word = (pen.word else 0) + width
        if word > slot.width { return none }
        if pen.x + word > slot.width { (pen.line, pen.x) = (pen.line + 1, 0) }
        if pen.line > slot.max_lines { return none }
        (pen.word, pen.has_written) = (word, true)
      }
      :space => if pen.word.take() is some(word) { pen.x += word + space_width }
    }
  }

  pen
}

proof fn overflow_is_final(slot: Slot, start: Place?, text: [Stroke], at: Int) {
  require 0 <= at <= text.size
  decreases text.size
  claim if after_strokes(slot, start, text[..at]) is none {
    after_strokes(slot, start, text) is none
  }

  if at < text.size { overflow_is_final(slot, start, text[..text.size - 1], at) }
}

// The beginning of a wording. `steps` is the sum of its picks.
data Start { picks: List<Size> = [], steps: Int = 0, pen: Pen = Pen {} }

// Returns the picks with the fewest steps down the lists of options, and of those, the ones that
// favor the earlier choices. A wording with no words doesn't count. Fails if the slot's table lacks
// a letter of any option.
pub fn best_picks(headline: Headline, slot: Slot) -> List<Size>? {
  space_width = slot.font.measure(" ")
  last_brackets = last_bracket_of_each_choice(headline)
  var starts: List<Start> = [Start {}]
  for at, piece in headline.pieces {
    var longer = List<Start>()
    match piece {
      :fixed(text) => {
        measured = strokes(text, slot)
        for start in take starts {
          pen = start.pen.after(measured, slot, space_width) else continue
          longer.push(Start { ..start, pen })
        }
      }
      :bracket(bracket) => for rank, option in bracket.options {
        measured = strokes(option, slot)
        for start in starts {
          pen = start.pen.after(measured, slot, space_width) else continue
          longer.push(start.picking(bracket.choice, rank, pen) else continue)
        }
      }
    }

    starts = contenders(longer, choice => last_brackets[choice] > at)
  }

  best = try starts.first_where(start => start.pen.has_written)
  best.picks
}

fn last_bracket_of_each_choice(headline: Headline) -> List<Size> {
  var positions = List.filled(headline.option_counts.size, Size(0))
  for at, piece in headline.pieces {
    if piece is :bracket(bracket) { positions[bracket.choice] = at }
  }

  positions
}

// Returns none if an earlier bracket of the same tie has picked another rank.
fn Start.picking(self, choice: Size, rank: Size, pen: Pen) -> Start? {
  match @picks.get(choice) {
    none => Start { picks: @picks + [rank], steps: @steps + rank, pen }
    some(picked) => if picked == rank { Start { ..self, pen } } else { none }
  }
}

// Starts that agree on these can be finished in the same ways, given the room.
data Outlook { tied_picks: List<Size>, word: Int?, has_written: Bool }

// Sorts the starts, best first, and drops each that has used as much room as a better one with the
// same outlook. Whatever ending fits after it would fit after the better one too.
fn contenders(take starts: List<Start>, has_brackets_left: fn(Size) -> Bool) -> List<Start> {
  starts.sort_by(start => (start.steps, start.picks[..]))
  var kept = List<Start>(), least_used = Map<Outlook, (Int, Int)>()
  for start in take starts {
    var tied_picks = List<Size>()
    for choice, pick in start.picks {
      if has_brackets_left(choice) { tied_picks.push(pick) }
    }

    outlook = Outlook { tied_picks, word: start.pen.word, has_written: start.pen.has_written }
    used = (start.pen.line, start.pen.x)
    if least_used.get(outlook) is some(least) and least <= used { continue }
    least_used[outlook] = used
    kept.push(start)
  }

  kept
}
