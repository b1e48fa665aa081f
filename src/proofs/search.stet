// Why the search misses no wording that fits, and none that's better than the one it returns.
//
// Take any rival wording. For as long as it hasn't overflowed, some start keeps up with it: one
// with as much room left, picks that are no worse, and the same picks for the ties that are still
// open.
part of search

spec fn is_space_width(slot: Slot, width: Int) -> Bool {
  slot.font.widths.get(' ') is some(listed) and width == listed
}

spec fn after_strokes(slot: Slot, start: Place?, text: [Stroke]) -> Place? {
  last = text.last() else return start
  before = after_strokes(slot, start, text[..text.size - 1])
  match last {
    :space => after_gap(slot, before)
    :letters(width) => after_width(slot, before, width)
  }
}

// Whether the strokes get as far as the letters do, from anywhere in the slot.
spec fn stands_for(slot: Slot, text: [Stroke], letters: [Char]) -> Bool {
  every pen: Pen {
    after_strokes(slot, pen.place(), text) == after_letters(slot, pen.place(), letters)
  }
}

spec fn Pen.place(self) -> Place {
  Place { line: @line, x: @x, word: @word, has_written: @has_written }
}

proof fn overflow_is_final(slot: Slot, start: Place?, text: [Stroke], at: Int) {
  require 0 <= at <= text.size
  decreases text.size
  claim if after_strokes(slot, start, text[..at]) is none {
    after_strokes(slot, start, text) is none
  }

  if at < text.size { overflow_is_final(slot, start, text[..text.size - 1], at) }
}

spec fn place_after(pieces: [Piece], picks: [Size], slot: Slot) -> Place? {
  after_text(slot, top_left(), text_for(pieces, picks))
}

// Whether it has an option for each choice of the first `at` pieces, and its pen is where they end.
spec fn Start.is_true_to(self, headline: Headline, slot: Slot, at: Int) -> Bool {
  0 <= at <= headline.pieces.size
    and @picks.size == choice_count(headline.pieces[..at])
    and @picks.size <= headline.option_counts.size
    and (every choice, pick in @picks { pick < headline.option_counts[choice] })
    and place_after(headline.pieces[..at], @picks, slot) == @pen.place()
}

spec fn Start.keeps_up_with(self, rival: [Size], headline: Headline, slot: Slot, at: Int) -> Bool {
  0 <= at <= headline.pieces.size
    and @picks.size <= rival.size
    and is_no_worse(@picks, rival[..@picks.size])
    and has_as_much_room(@pen.place(), place_after(headline.pieces[..at], rival, slot))
    and every later in at..headline.pieces.size {
      if headline.pieces[later] is :bracket(bracket) and bracket.choice < @picks.size {
        @picks[bracket.choice] == rival[bracket.choice]
      }
    }
}

spec fn keeps_up_with(
  starts: [Start],
  rival: [Size],
  headline: Headline,
  slot: Slot,
  at: Int,
) -> Bool {
  0 <= at <= headline.pieces.size
    and (place_after(headline.pieces[..at], rival, slot) is none
      or any start in starts { start.keeps_up_with(rival, headline, slot, at) })
}

spec fn is_best_first(starts: [Start]) -> Bool {
  every later in 0..starts.size {
    every earlier in 0..later { is_no_worse(starts[earlier].picks, starts[later].picks) }
  }
}

spec fn Start.is_after_text(self, start: Start, text: [u8], slot: Slot) -> Bool {
  @picks == start.picks and after_text(slot, start.pen.place(), text) == @pen.place()
}

// Whether `longer` has each start that doesn't overflow with the text added, and nothing else.
spec fn are_all_after_text(longer: [Start], starts: [Start], text: [u8], slot: Slot) -> Bool {
  (every next in longer {
    any start in starts { next.is_after_text(start, text, slot) }
  })
    and every start in starts {
      after_text(slot, start.pen.place(), text) is none
        or any next in longer { next.is_after_text(start, text, slot) }
    }
}

spec fn Start.may_pick(self, bracket: Bracket, rank: Int) -> Bool {
  0 <= rank < bracket.options.size
    and (bracket.choice >= @picks.size or @picks[bracket.choice] == rank)
}

spec fn Start.is_after_option(self, start: Start, bracket: Bracket, rank: Int, slot: Slot) -> Bool {
  start.may_pick(bracket, rank)
    and @picks
      == (if bracket.choice < start.picks.size { start.picks } else { start.picks + [Size(rank)] })
    and after_text(slot, start.pen.place(), bracket.options[rank]) == @pen.place()
}

spec fn Start.follows_one_of(self, starts: [Start], bracket: Bracket, slot: Slot) -> Bool {
  any start in starts {
    any rank in 0..bracket.options.size { @is_after_option(start, bracket, rank, slot) }
  }
}

spec fn has_all_after_option(
  longer: [Start],
  starts: [Start],
  bracket: Bracket,
  rank: Int,
  slot: Slot,
) -> Bool {
  every start in starts {
    if start.may_pick(bracket, rank)
        and after_text(slot, start.pen.place(), bracket.options[rank]) is not none {
      any next in longer { next.is_after_option(start, bracket, rank, slot) }
    }
  }
}

spec fn are_all_after(longer: [Start], starts: [Start], piece: Piece, slot: Slot) -> Bool {
  match piece {
    :fixed(text) => are_all_after_text(longer, starts, text, slot)
    :bracket(bracket) => (every next in longer { next.follows_one_of(starts, bracket, slot) })
      and every rank in 0..bracket.options.size {
        has_all_after_option(longer, starts, bracket, rank, slot)
      }
  }
}

spec fn Start.has_outlook(self, outlook: Outlook, open: [Size]) -> Bool {
  outlook.word == @pen.word
    and outlook.has_written == @pen.has_written
    and outlook.tied_picks.size == open.size
    and every at, choice in open { @picks.get(choice) == outlook.tied_picks[at] }
}

spec fn Start.outdoes(self, other: Start, open: [Size]) -> Bool {
  is_no_worse(@picks, other.picks)
    and @pen.word == other.pen.word
    and @pen.has_written == other.pen.has_written
    and (@pen.line, @pen.x) <= (other.pen.line, other.pen.x)
    and every choice in open { @picks.get(choice) == other.picks.get(choice) }
}

proof fn no_worse_is_transitive(first: [Size], second: [Size], third: [Size]) {
  require is_no_worse(first, second), is_no_worse(second, third)
  claim is_no_worse(first, third)
}

proof fn no_worse_after_same_pick(picks: [Size], others: [Size], rank: Size) {
  require picks.size == others.size, is_no_worse(picks, others)
  claim is_no_worse(picks + [rank], others + [rank])
}

proof fn later_picks_are_unused(pieces: [Piece], picks: [Size], rank: Size) {
  require choice_count(pieces) <= picks.size
  decreases pieces.size
  claim text_for(pieces, picks + [rank]) == text_for(pieces, picks)

  if pieces.size > 0 {
    later_picks_are_unused(pieces[..pieces.size - 1], picks, rank)
  }
}

proof fn one_more_piece(pieces: [Piece], picks: [Size], slot: Slot, at: Int) {
  require 0 <= at < pieces.size
  claim place_after(pieces[..at + 1], picks, slot)
    == after_text(slot, place_after(pieces[..at], picks, slot), pieces[at].text_for(picks))
  claim choice_count(pieces[..at + 1])
    == if pieces[at] is :bracket(bracket) {
      max(choice_count(pieces[..at]), bracket.choice + 1)
    } else {
      choice_count(pieces[..at])
    }

  place.text_in_two(slot, top_left(), text_for(pieces[..at], picks), pieces[at].text_for(picks))
}

proof fn longer_start_is_true(
  starts: [Start],
  longer: [Start],
  next: Start,
  headline: Headline,
  slot: Slot,
  at: Int,
) {
  require 0 <= at < headline.pieces.size,
    every start in starts { start.is_true_to(headline, slot, at) }
  require are_all_after(longer, starts, headline.pieces[at], slot), longer.has(next)
  claim next.is_true_to(headline, slot, at + 1)

  one_more_piece(headline.pieces, next.picks, slot, at)
  if headline.pieces[at] is :bracket(bracket) {
    prove every start in starts {
      every rank in 0..bracket.options.size {
        if next.is_after_option(start, bracket, rank, slot) {
          next.is_true_to(headline, slot, at + 1)
        }
      }
    } by {
      later_picks_are_unused(headline.pieces[..at], start.picks, Size(rank))
    }
  }
}

proof fn some_start_keeps_up(
  starts: [Start],
  longer: [Start],
  rival: [Size],
  headline: Headline,
  slot: Slot,
  at: Int,
) {
  require 0 <= at < headline.pieces.size,
    every start in starts { start.is_true_to(headline, slot, at) }
  require are_all_after(longer, starts, headline.pieces[at], slot)
  require headline.offers(rival), keeps_up_with(starts, rival, headline, slot, at)
  claim keeps_up_with(longer, rival, headline, slot, at + 1)

  piece = headline.pieces[at]
  reached = place_after(headline.pieces[..at], rival, slot)
  letters = letters_in(piece.text_for(rival))
  one_more_piece(headline.pieces, rival, slot, at)
  place.overflow_stays(slot, letters)
  if place_after(headline.pieces[..at + 1], rival, slot) is none { return }
  start = starts.first_where(start => start.keeps_up_with(rival, headline, slot, at)) else return
  place.room_is_kept(slot, start.pen.place(), reached, letters)
  :bracket(bracket) = piece else return
  rank = rival[bracket.choice]
  prove start.may_pick(bracket, rank) and has_all_after_option(longer, starts, bracket, rank, slot)
  next = longer.first_where(next => next.is_after_option(start, bracket, rank, slot)) else return
  if bracket.choice >= start.picks.size {
    no_worse_after_same_pick(start.picks, rival[..start.picks.size], rank)
  }

  prove next.keeps_up_with(rival, headline, slot, at + 1)
}

proof fn some_contender_keeps_up(
  longer: [Start],
  kept: [Start],
  open: [Size],
  rival: [Size],
  headline: Headline,
  slot: Slot,
  at: Int,
) {
  require keeps_up_with(longer, rival, headline, slot, at)
  require every start in longer { start.is_true_to(headline, slot, at) }
  require every start in kept { longer.has(start) }
  require every start in longer {
    any better in kept { better.outdoes(start, open) }
  }

  require longer.is_empty() or every later in at..headline.pieces.size {
    if headline.pieces[later] is :bracket(bracket) and bracket.choice < longer[0].picks.size {
      open.has(bracket.choice)
    }
  }

  claim keeps_up_with(kept, rival, headline, slot, at)

  start = longer.first_where(start => start.keeps_up_with(rival, headline, slot, at)) else return
  better = kept.first_where(better => better.outdoes(start, open)) else return
  prove better.picks.size == start.picks.size and start.picks.size == longer[0].picks.size
  no_worse_is_transitive(better.picks, start.picks, rival[..start.picks.size])
  prove better.keeps_up_with(rival, headline, slot, at)
}

proof fn first_start_wins(starts: [Start], rival: [Size], headline: Headline, slot: Slot) {
  spec end = headline.pieces.size

  require every start in starts { start.is_true_to(headline, slot, end) }
  require is_best_first(starts), keeps_up_with(starts, rival, headline, slot, end)
  require headline.offers(rival), fits(slot, text_for(headline.pieces, rival))

  claim starts.first_where(start => start.pen.has_written) is some(best)
    and is_no_worse(best.picks, rival)

  at = starts.find_where(start => start.keeps_up_with(rival, headline, slot, end)) else return
  first = starts.find_where(start => start.pen.has_written) else return
  if first < at {
    no_worse_is_transitive(starts[first].picks, starts[at].picks, rival)
  }
}
