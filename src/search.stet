// Finds the best picks that fit a slot.
//
// Thirty brackets allow a billion wordings, so this doesn't try each. It goes through the headline
// once, keeping only those beginnings that could still win. It works on widths alone, and only
// proposes: `Slot.wrap` lays out the text that's shown.
import ./font { Font }
import ./headline { Headline }
import ./slot { Slot }

// A stretch of text, reduced to what matters for breaking lines.
type Stroke = space | letters(width: Int)

// The characters that `words_of` splits at.
const spaces = ascii_set(" \t\n\r\x0c")

fn strokes(text: Str, font: Font) -> List<Stroke> {
  var found = List<Stroke>()
  for at, letters in text.split_in(spaces).list() {
    if at > 0 { found.push(:space) }
    if not letters.is_empty() { found.push(:letters(font.measure(letters))) }
  }

  found
}

// How far the text has got in a slot. The next word would start `x` pixels along `line`. `word` is
// the width of one that isn't placed yet, since the next piece may add to it, as in arrest[s].
data Pen { line: Int = 1, x: Int = 0, word: Int? = none, has_written: Bool = false }

// Returns none if the text overflows the slot.
fn Pen.after(self, text: [Stroke], slot: Slot, space_width: Int) -> Pen? {
  var pen = self
  for stroke in text {
    match stroke {
      :letters(width) => {
        word = (pen.word else 0) + width
        if word > slot.width { return none }
        if pen.x + word > slot.width { (pen.line, pen.x) = (pen.line + 1, 0) }
        if pen.line > slot.max_lines { return none }
        (pen.word, pen.has_written) = (word, true)
      }
      :space => if pen.word.take() is some(word) { pen.x += word + space_width }
    }
  }

  pen
}

// The beginning of a wording. `steps` is the sum of its picks.
data Start { picks: List<Size> = [], steps: Int = 0, pen: Pen = Pen {} }

// Returns the picks with the fewest steps down the lists of options, and of those, the ones that
// favor the earlier choices. A wording with no words doesn't count. Fails if the slot's table lacks
// a letter of any option.
pub fn best_picks(headline: Headline, slot: Slot) -> List<Size>? {
  space_width = slot.font.measure(" ")
  last_brackets = last_bracket_of_each_choice(headline)
  var starts: List<Start> = [Start {}]
  for at, piece in headline.pieces {
    var longer = List<Start>()
    match piece {
      :fixed(text) => {
        measured = strokes(text, slot.font)
        for start in take starts {
          pen = start.pen.after(measured, slot, space_width) else continue
          longer.push(Start { ..start, pen })
        }
      }
      :bracket(bracket) => for rank, option in bracket.options {
        measured = strokes(option, slot.font)
        for start in starts {
          pen = start.pen.after(measured, slot, space_width) else continue
          longer.push(start.picking(bracket.choice, rank, pen) else continue)
        }
      }
    }

    starts = contenders(longer, choice => last_brackets[choice] > at)
  }

  best = try starts.first_where(start => start.pen.has_written)
  best.picks
}

fn last_bracket_of_each_choice(headline: Headline) -> List<Size> {
  var positions = List.filled(headline.option_counts.size, Size(0))
  for at, piece in headline.pieces {
    if piece is :bracket(bracket) { positions[bracket.choice] = at }
  }

  positions
}

// Returns none if an earlier bracket of the same tie has picked another rank.
fn Start.picking(self, choice: Size, rank: Size, pen: Pen) -> Start? {
  match @picks.get(choice) {
    none => Start { picks: @picks + [rank], steps: @steps + rank, pen }
    some(picked) => if picked == rank { Start { ..self, pen } } else { none }
  }
}

// Starts that agree on these can be finished in the same ways, given the room.
data Outlook { tied_picks: List<Size>, word: Int?, has_written: Bool }

// Sorts the starts, best first, and drops each that has used as much room as a better one with the
// same outlook. Whatever ending fits after it would fit after the better one too.
fn contenders(take starts: List<Start>, has_brackets_left: fn(Size) -> Bool) -> List<Start> {
  starts.sort_by(start => (start.steps, start.picks[..]))
  var kept = List<Start>(), least_used = Map<Outlook, (Int, Int)>()
  for start in take starts {
    var tied_picks = List<Size>()
    for choice, pick in start.picks {
      if has_brackets_left(choice) { tied_picks.push(pick) }
    }

    outlook = Outlook { tied_picks, word: start.pen.word, has_written: start.pen.has_written }
    used = (start.pen.line, start.pen.x)
    if least_used.get(outlook) is some(least) and least <= used { continue }
    least_used[outlook] = used
    kept.push(start)
  }

  kept
}
