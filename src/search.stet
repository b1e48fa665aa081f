// Finds the best picks that fit a slot.
//
// Thirty brackets allow a billion wordings, so this doesn't try each. It goes through the headline
// once, keeping only those beginnings that could still win. It works on widths alone, and only
// proposes: `Slot.wrap` lays out the text that's shown.
part proofs/search

import ./font { NoWidth }
import ./headline { Headline, choice_count }
import ./lead { Lead, Progress, progress_after, shown_up_to }
import ./phrase { Phrase }
import ./place {
  Place, after_gap, after_letters, after_text, after_width, fits, can_measure, has_as_much_room,
  is_gap, letters_in, top_left,
}
import ./punctuation { Seam, space_if }
import ./slot { Slot }

// A stretch of text, reduced to what matters for breaking lines.
type Stroke = space | letters(width: Int)

spec fn lacks(slot: Slot, text: Str, letter: Char) -> Bool {
  letters_in(text).has(letter) and not is_gap(letter) and not slot.font.widths.has(letter)
}

fn strokes(text: Str, slot: Slot) -> List<Stroke> {
  claim if succeeds { stands_for(slot, result, letters_in(text)) }
  claim if fails NoWidth { letter } { lacks(slot, text, letter) }
  claim if succeeds { can_measure(slot, text) }

  letters = text.char_list()
  for letter in letters {
    if not is_break(letter) and not slot.font.widths.has(letter) { fail NoWidth { letter } }
  }

  least_strokes(letters, slot)
}

fn is_break(letter: Char) -> Bool { letter is ' ' | '\t' | '\n' | '\r' | '\x0c' }

// A capital that the table lacks takes no room here, so that no wording is ruled out by a guess. If
// one with that capital wins, `Slot.wrap` refuses to lay it out.
fn least_strokes(letters: [Char], slot: Slot) -> List<Stroke> {
  claim stands_for(slot, result, letters)

  var found = List<Stroke>()
  for letter in letters {
    if is_break(letter) {
      found.push(:space)
    } else {
      width = slot.font.widths.get(letter) else 0
      if found.last() is some(:letters(earlier)) {
        found[found.size - 1] = :letters(earlier + width)
      } else {
        found.push(:letters(width))
      }
    }
  }

  found
}

// How far the text has got in a slot. The next word would start `x` pixels along `line`. `word` is
// the width of one that isn't placed yet, since the next piece may add to it, as in arrest[s].
data Pen { line: Int = 1, x: Int = 0, word: Int? = none }

// Returns none if the text overflows the slot.
fn Pen.after(self, text: [Stroke], slot: Slot, space_width: Int) -> Pen? {
  proved require is_space_width(slot, space_width)
  claim result?.place() == after_strokes(slot, @place(), text)

  var pen = self
  for at, stroke in text {
    invariant after_strokes(slot, @place(), text[..at]) == pen.place()

    proof overflow_is_final(slot, @place(), text, at + 1)
    match stroke {
      :letters(width) => {
        word = (pen.word else 0) + width
        if word > slot.width { return none }
        if pen.x + word > slot.width { (pen.line, pen.x) = (pen.line + 1, 0) }
        if pen.line > slot.max_lines { return none }
        pen.word = word
      }
      :space => if pen.word.take() is some(word) { pen.x += word + space_width }
    }
  }

  pen
}

// The beginning of a wording.
type Start {
  picks: List<Size> = [],
  steps: Int = 0,
  pen: Pen = Pen {},
  seam: Seam = Seam {},
  lead: Lead = :no_drop,
  has_a_word: Bool = false,
}
  claim @steps == @picks.sum()

// Returns the pen after the phrase, whose text has these strokes, or none if that overflows.
fn Start.pen_after(self, phrase: Phrase, text: [Stroke], slot: Slot, space_width: Int) -> Pen? {
  proved require is_space_width(slot, space_width), stands_for(slot, text, letters_in(phrase.text))
  claim result?.place() == @place_after(phrase, slot)

  if @lead is :after_drop(_) {
    (letters, _) = @lead_through(phrase)
    return @pen.after(least_strokes(letters, slot), slot, space_width)
  }

  proof spaces_are_strokes(self, phrase, slot)
  var pen = @pen
  if @seam.puts_space_before(phrase) { pen = try pen.after([:space], slot, space_width) }
  pen = try pen.after(text, slot, space_width)
  if @seam.puts_space_after(phrase) { pen = try pen.after([:space], slot, space_width) }
  pen
}

// Returns the letters that can be shown once the phrase is added, and the lead after it.
fn Start.lead_through(self, phrase: Phrase) -> (List<Char>, Lead) {
  claim result.0 == @shows(phrase) and result.1.progress() == @progress_after(phrase)

  added = @seam.spaced(phrase)
  @lead.add(added.char_list(), phrase.is_drop, phrase.is_last)
}

// The better picks take fewer steps down the lists of options. Between equals, they favor the
// earlier choices.
pub spec fn is_no_worse(picks: [Size], others: [Size]) -> Bool {
  picks.sum() < others.sum() or (picks.sum() == others.sum() and picks <= others)
}

// Whether the table lacks the letter, and it's the space or is somewhere in the headline.
pub spec fn needs_missing(headline: Headline, slot: Slot, letter: Char) -> Bool {
  (letter == ' ' and not slot.font.widths.has(' ')) or any piece in headline.pieces {
    any text in piece.texts() { lacks(slot, text, letter) }
  }
}

// Whether the table has the space, and every letter of every option.
pub spec fn can_measure_all(headline: Headline, slot: Slot) -> Bool {
  slot.font.widths.has(' ') and every piece in headline.pieces {
    every text in piece.texts() { can_measure(slot, text) }
  }
}

pub proof fn every_wording_can_be_measured(
  headline: Headline,
  picks: [Size],
  count: Int,
  slot: Slot,
) {
  require can_measure_all(headline, slot)
  decreases count
  claim can_measure(slot, headline.text_up_to(picks, count))

  if count <= 0 { return }
  every_wording_can_be_measured(headline, picks, count - 1, slot)
  phrase = headline.phrase_for(picks, count - 1) else return
  seam = headline.seam_after(picks, count - 1)
  texts = headline.pieces[count - 1].texts()
  phrases_need_the_same_widths(texts, headline.phrases(Size(count - 1)), slot)
  spaces_need_no_width(seam, phrase, slot)
  place.text_in_two(slot, none, headline.text_up_to(picks, count - 1), seam.text_of(phrase))
}

// Whether the picks give a wording that has a word, and doesn't overflow. If the table lacks its
// capital, that's not counting the capital.
pub spec fn is_candidate(headline: Headline, slot: Slot, picks: [Size]) -> Bool {
  headline.offers(picks)
    and headline.shows_a_word(picks, headline.pieces.size)
    and fits(slot, headline.shown_for(picks))
}

// `pinned` has the rank that each choice is pinned to, if it is. Choices past its end are free.
pub spec fn obeys(picks: [Size], pinned: [Size?]) -> Bool {
  every choice, pick in picks {
    if choice < pinned.size and pinned[choice] is some(rank) { pick == rank }
  }
}

// Returns the best picks that fit and obey the pins. A wording with no words doesn't count. Fails
// if the slot's table lacks a letter of any option.
pub fn best_picks(headline: Headline, slot: Slot, pinned: [Size?] = []) -> List<Size>? {
  claim if succeeds and result is some(best) {
    is_candidate(headline, slot, best) and obeys(best, pinned)
  }

  claim every rival: List<Size> {
    if succeeds and is_candidate(headline, slot, rival) and obeys(rival, pinned) {
      result is some(best) and is_no_worse(best, rival)
    }
  }

  claim if fails NoWidth { letter } { needs_missing(headline, slot, letter) }
  claim if succeeds { can_measure_all(headline, slot) }

  space_width = slot.font.widths.get(' ') else fail NoWidth { letter: ' ' }
  last_brackets = last_bracket_of_each_choice(headline)
  var starts: List<Start> = [Start {}]
  for at, piece in headline.pieces {
    // Each start is the real beginning of a wording, and no rival has got ahead of them all.
    invariant every start in starts { start.is_true_to(headline, slot, at) }
    invariant every start in starts { obeys(start.picks, pinned) }
    invariant every done in headline.pieces[..at] {
      every text in done.texts() { can_measure(slot, text) }
    }

    invariant every rival: List<Size> {
      if headline.offers(rival) and obeys(rival, pinned) {
        keeps_up_with(starts, rival, headline, slot, at)
      }
    }

    spec earlier = starts
    phrases = headline.phrases(at)
    proof phrases_need_the_same_widths(piece.texts(), phrases, slot)
    longer = match piece {
      :fixed(_) => after_fixed_text(starts, phrases[0], slot, space_width)
      :bracket(bracket) => {
        pin = pin_of(bracket.choice, pinned)
        after_bracket(starts, bracket.choice, pin, phrases, slot, space_width)
      }
    }

    spec all_longer = longer
    prove every start in longer { start.is_true_to(headline, slot, at + 1) } by {
      longer_start_is_true(earlier, all_longer, start, headline, slot, pinned, at)
    }

    // Every start has made the same choices.
    made = longer.first()?.picks.size else 0
    open = open_choices(last_brackets[..made], at)
    starts = contenders(longer, open)
    prove every rival: List<Size> {
      if headline.offers(rival) and obeys(rival, pinned) {
        keeps_up_with(starts, rival, headline, slot, at + 1)
      }
    } by {
      some_start_keeps_up(earlier, all_longer, rival, headline, slot, pinned, at)
      some_contender_keeps_up(all_longer, starts, open, rival, headline, slot, at + 1)
    }
  }

  prove every rival: List<Size> {
    if is_candidate(headline, slot, rival) and obeys(rival, pinned) {
      starts.first_where(start => start.has_a_word) is some(best) and is_no_worse(best.picks, rival)
    }
  } by {
    first_start_wins(starts, rival, headline, slot)
  }

  best = try starts.first_where(start => start.has_a_word)
  proof lead.all_is_shown_in_the_end(headline, best.picks)
  best.picks
}

fn pin_of(choice: Size, pinned: [Size?]) -> Size? {
  if choice < pinned.size { pinned[choice] } else { none }
}

fn after_fixed_text(
  take starts: List<Start>,
  phrase: Phrase,
  slot: Slot,
  space_width: Int,
) -> List<Start> {
  proved require is_space_width(slot, space_width)
  claim if succeeds { are_all_after_text(result, old starts, phrase, slot) }
  claim if succeeds { can_measure(slot, phrase.text) }
  claim if fails NoWidth { letter } { lacks(slot, phrase.text, letter) }

  measured = strokes(phrase.text, slot)
  var longer = List<Start>()
  for at, start in take starts {
    invariant are_all_after_text(longer, (old starts)[..at], phrase, slot)

    pen = start.pen_after(phrase, measured, slot, space_width) else continue
    longer.push(start.showing(phrase, pen))
  }

  longer
}

fn after_bracket(
  starts: [Start],
  choice: Size,
  pin: Size?,
  options: [Phrase],
  slot: Slot,
  space_width: Int,
) -> List<Start> {
  proved require is_space_width(slot, space_width)
  claim if succeeds {
    every next in result { next.follows_one_of(starts, choice, pin, options, slot) }
  }

  claim if succeeds {
    every rank in 0..options.size {
      if permits(pin, rank) {
        has_all_after_option(result, starts, choice, options, rank, slot)
      }
    }
  }

  claim if succeeds {
    every option in options { can_measure(slot, option.text) }
  }

  claim if fails NoWidth { letter } {
    any option in options { lacks(slot, option.text, letter) }
  }

  var longer = List<Start>()
  for rank, option in options {
    // An option that's ruled out is still measured, so that a pin never hides a missing width.
    measured = strokes(option.text, slot)
    if pin is not none and pin != rank { continue }
    for at, start in starts {
      invariant every next in longer { next.follows_one_of(starts, choice, pin, options, slot) }
      invariant every done in 0..rank {
        if permits(pin, done) {
          has_all_after_option(longer, starts, choice, options, done, slot)
        }
      }

      invariant has_all_after_option(longer, starts[..at], choice, options, rank, slot)

      pen = start.pen_after(option, measured, slot, space_width) else continue
      picked = start.picking(choice, rank) else continue
      longer.push(picked.showing(option, pen))
    }
  }

  longer
}

// Returns none if an earlier bracket of the same tie has picked another rank.
fn Start.picking(self, choice: Size, rank: Size) -> Start? {
  match @picks.get(choice) {
    none => Start { ..self, picks: @picks + [rank], steps: @steps + rank }
    some(picked) => if picked == rank { self } else { none }
  }
}

// `pen` is where the phrase ends.
fn Start.showing(take self, phrase: Phrase, pen: Pen) -> Start {
  claim result.lead.progress() == (old self).progress_after(phrase)

  if @lead is not :settled { @lead = @lead_through(phrase).1 }
  Start { ..self, pen, seam: @seam.after(phrase), has_a_word: @has_a_word or phrase.has_a_word }
}

fn last_bracket_of_each_choice(headline: Headline) -> List<Size> {
  claim result.size == headline.option_counts.size
  claim every at, piece in headline.pieces {
    if piece is :bracket(bracket) { result[bracket.choice] >= at }
  }

  var positions = List.filled(headline.option_counts.size, Size(0))
  for at, piece in headline.pieces {
    if piece is :bracket(bracket) { positions[bracket.choice] = at }
  }

  positions
}

// Returns the choices that have a bracket after the piece at `at`.
fn open_choices(last_brackets: [Size], at: Size) -> List<Size> {
  claim every choice in result { choice < last_brackets.size }
  claim every choice, last in last_brackets { last <= at or result.has(Size(choice)) }

  var open = List<Size>()
  for choice, last in last_brackets {
    if last > at { open.push(choice) }
  }

  open
}

// Starts that agree on these can be finished in the same ways, given the room.
data Outlook { tied_picks: List<Size>, word: Int?, has_a_word: Bool, seam: Seam, lead: Lead }

fn Start.outlook(self, open: [Size]) -> Outlook {
  proved require every choice in open { choice < @picks.size }
  claim @has_outlook(result, open)

  tied_picks = open.map(choice => @picks[choice])
  Outlook { tied_picks, word: @pen.word, has_a_word: @has_a_word, seam: @seam, lead: @lead }
}

// Sorts the starts, best first, and drops each that has used as much room as a better one with the
// same outlook. Whatever ending fits after it would fit after the better one too.
fn contenders(take starts: List<Start>, open: [Size]) -> List<Start> {
  proved require every start in starts {
    every choice in open { choice < start.picks.size }
  }

  claim is_best_first(result)
  claim every start in result { (old starts).has(start) }
  claim every start in old starts {
    any better in result { better.outdoes(start, open) }
  }

  starts.sort_by(start => (start.steps, start.picks[..]))
  spec sorted = starts
  prove is_best_first(sorted)
  var kept = List<Start>(), least_used = Map<Outlook, (Int, Int)>()
  for at, start in take starts {
    invariant every earlier in kept { sorted[..at].has(earlier) }
    invariant every done in sorted[..at] {
      any better in kept { better.outdoes(done, open) }
    }

    invariant every outlook, least in least_used {
      any earlier in kept {
        earlier.has_outlook(outlook, open) and (earlier.pen.line, earlier.pen.x) == least
      }
    }

    prove every earlier in kept { is_no_worse(earlier.picks, start.picks) }
    outlook = start.outlook(open)
    used = (start.pen.line, start.pen.x)
    if least_used.get(outlook) is some(least) and least <= used { continue }
    least_used[outlook] = used
    kept.push(start)
  }

  kept
}
