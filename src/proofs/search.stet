// Why the search misses no wording that fits, and none that's better than the one it returns.
//
// Take any rival wording that obeys the pins. For as long as it hasn't overflowed, some start keeps
// up with it: one with as much room left, picks that are no worse, and the same picks for the ties
// that are still open.
part of search

spec fn is_space_width(slot: Slot, width: Int) -> Bool {
  slot.font.widths.get(' ') is some(listed) and width == listed
}

spec fn after_strokes(slot: Slot, start: Place?, text: [Stroke]) -> Place? {
  last = text.last() else return start
  before = after_strokes(slot, start, text[..text.size - 1])
  match last {
    :space => after_gap(slot, before)
    :letters(width) => after_width(slot, before, width)
  }
}

// Whether the strokes get as far as the letters do, from anywhere in the slot.
spec fn stands_for(slot: Slot, text: [Stroke], letters: [Char]) -> Bool {
  every pen: Pen {
    after_strokes(slot, pen.place(), text) == after_letters(slot, pen.place(), letters)
  }
}

spec fn Pen.place(self) -> Place { Place { line: @line, x: @x, word: @word } }

proof fn overflow_is_final(slot: Slot, start: Place?, text: [Stroke], at: Int) {
  require 0 <= at <= text.size
  decreases text.size
  claim if after_strokes(slot, start, text[..at]) is none {
    after_strokes(slot, start, text) is none
  }

  if at < text.size { overflow_is_final(slot, start, text[..text.size - 1], at) }
}

spec fn place_after(headline: Headline, picks: [Size], count: Int, slot: Slot) -> Place? {
  after_letters(slot, top_left(), shown_up_to(headline, picks, count))
}

spec fn Start.shows(self, phrase: Phrase) -> List<Char> {
  @lead.progress().shows(letters_in(@seam.text_of(phrase)), phrase.is_last)
}

spec fn Start.progress_after(self, phrase: Phrase) -> Progress {
  @lead.progress().after(letters_in(@seam.text_of(phrase)), phrase.is_drop, phrase.is_last)
}

spec fn Start.place_after(self, phrase: Phrase, slot: Slot) -> Place? {
  after_letters(slot, @pen.place(), @shows(phrase))
}

proof fn spaces_are_strokes(start: Start, phrase: Phrase, slot: Slot) {
  spec pen = start.pen.place()
  spec before = if start.seam.puts_space_before(phrase) { after_gap(slot, pen) } else { pen }
  spec end = after_text(slot, before, phrase.text)

  require start.lead is not :after_drop(_)

  claim start.place_after(phrase, slot)
    == if start.seam.puts_space_after(phrase) { after_gap(slot, end) } else { end }

  first = space_if(start.seam.puts_space_before(phrase))
  place.a_space_is_a_gap(slot, pen)
  place.text_in_two(slot, pen, first, phrase.text)
}

proof fn spaces_need_no_width(seam: Seam, phrase: Phrase, slot: Slot) {
  require can_measure(slot, phrase.text)
  claim can_measure(slot, seam.text_of(phrase))

  first = space_if(seam.puts_space_before(phrase))
  place.text_in_two(slot, none, first, phrase.text)
  place.text_in_two(slot, none, first + phrase.text.bytes, space_if(seam.puts_space_after(phrase)))
}

proof fn phrases_need_the_same_widths(texts: [Text], phrases: [Phrase], slot: Slot) {
  require phrases.size == texts.size,
    every rank, text in texts { phrases[rank].text == text.trim() }
  claim every rank, text in texts {
    can_measure(slot, phrases[rank].text) == can_measure(slot, text) and every letter: Char {
      lacks(slot, phrases[rank].text, letter) == lacks(slot, text, letter)
    }
  } by {
    place.trimming_keeps_letters(text)
  }
}

// Whether it has an option for each choice of the first `at` pieces, and its pen is where they end.
spec fn Start.is_true_to(self, headline: Headline, slot: Slot, at: Int) -> Bool {
  0 <= at <= headline.pieces.size
    and @picks.size == choice_count(headline.pieces[..at])
    and @picks.size <= headline.option_counts.size
    and (every choice, pick in @picks { pick < headline.option_counts[choice] })
    and place_after(headline, @picks, at, slot) == @pen.place()
    and headline.seam_after(@picks, at) == @seam
    and progress_after(headline, @picks, at) == @lead.progress()
    and headline.shows_a_word(@picks, at) == @has_a_word
}

spec fn Start.keeps_up_with(self, rival: [Size], headline: Headline, slot: Slot, at: Int) -> Bool {
  0 <= at <= headline.pieces.size
    and @picks.size <= rival.size
    and is_no_worse(@picks, rival[..@picks.size])
    and has_as_much_room(@pen.place(), place_after(headline, rival, at, slot))
    and @seam == headline.seam_after(rival, at)
    and @lead.progress() == progress_after(headline, rival, at)
    and @has_a_word == headline.shows_a_word(rival, at)
    and every later in at..headline.pieces.size {
      if headline.pieces[later] is :bracket(bracket) and bracket.choice < @picks.size {
        @picks[bracket.choice] == rival[bracket.choice]
      }
    }
}

spec fn keeps_up_with(
  starts: [Start],
  rival: [Size],
  headline: Headline,
  slot: Slot,
  at: Int,
) -> Bool {
  0 <= at <= headline.pieces.size
    and (place_after(headline, rival, at, slot) is none
      or any start in starts { start.keeps_up_with(rival, headline, slot, at) })
}

spec fn is_best_first(starts: [Start]) -> Bool {
  every later in 0..starts.size {
    every earlier in 0..later { is_no_worse(starts[earlier].picks, starts[later].picks) }
  }
}

spec fn Start.ends_after(self, start: Start, phrase: Phrase, slot: Slot) -> Bool {
  @pen.place() == start.place_after(phrase, slot)
    and @seam == start.seam.after(phrase)
    and @lead.progress() == start.progress_after(phrase)
    and @has_a_word == (start.has_a_word or phrase.has_a_word)
}

spec fn Start.is_after_text(self, start: Start, phrase: Phrase, slot: Slot) -> Bool {
  @picks == start.picks and @ends_after(start, phrase, slot)
}

// Whether `longer` has each start that doesn't overflow with the phrase added, and nothing else.
spec fn are_all_after_text(longer: [Start], starts: [Start], phrase: Phrase, slot: Slot) -> Bool {
  (every next in longer {
    any start in starts { next.is_after_text(start, phrase, slot) }
  })
    and every start in starts {
      start.place_after(phrase, slot) is none
        or any next in longer { next.is_after_text(start, phrase, slot) }
    }
}

spec fn Start.may_pick(self, choice: Size, options: [Phrase], rank: Int) -> Bool {
  0 <= rank < options.size and (choice >= @picks.size or @picks[choice] == rank)
}

spec fn Start.is_after_option(
  self,
  start: Start,
  choice: Size,
  options: [Phrase],
  rank: Int,
  slot: Slot,
) -> Bool {
  start.may_pick(choice, options, rank)
    and @picks == (if choice < start.picks.size { start.picks } else { start.picks + [Size(rank)] })
    and @ends_after(start, options[rank], slot)
}

spec fn permits(pin: Size?, rank: Int) -> Bool {
  if pin is some(pinned) { pinned == rank } else { true }
}

spec fn Start.follows_one_of(
  self,
  starts: [Start],
  choice: Size,
  pin: Size?,
  options: [Phrase],
  slot: Slot,
) -> Bool {
  any start in starts {
    any rank in 0..options.size {
      permits(pin, rank) and @is_after_option(start, choice, options, rank, slot)
    }
  }
}

spec fn has_all_after_option(
  longer: [Start],
  starts: [Start],
  choice: Size,
  options: [Phrase],
  rank: Int,
  slot: Slot,
) -> Bool {
  every start in starts {
    if start.may_pick(choice, options, rank)
        and start.place_after(options[rank], slot) is not none {
      any next in longer { next.is_after_option(start, choice, options, rank, slot) }
    }
  }
}

// Whether `longer` has the ways to carry the starts on through the piece at `at`.
spec fn are_all_after(
  longer: [Start],
  starts: [Start],
  headline: Headline,
  at: Int,
  slot: Slot,
  pinned: [Size?],
) -> Bool {
  if not (0 <= at < headline.pieces.size) { return false }
  phrases = headline.phrases(Size(at))
  match headline.pieces[at] {
    :fixed(_) => phrases.size == 1 and are_all_after_text(longer, starts, phrases[0], slot)
    :bracket(bracket) => (every next in longer {
      next.follows_one_of(starts, bracket.choice, pin_of(bracket.choice, pinned), phrases, slot)
    })
      and every rank in 0..phrases.size {
        if permits(pin_of(bracket.choice, pinned), rank) {
          has_all_after_option(longer, starts, bracket.choice, phrases, rank, slot)
        }
      }
  }
}

spec fn Start.has_outlook(self, outlook: Outlook, open: [Size]) -> Bool {
  outlook.word == @pen.word
    and outlook.has_a_word == @has_a_word
    and outlook.seam == @seam
    and outlook.lead == @lead
    and outlook.tied_picks.size == open.size
    and every at, choice in open { @picks.get(choice) == outlook.tied_picks[at] }
}

spec fn Start.outdoes(self, other: Start, open: [Size]) -> Bool {
  is_no_worse(@picks, other.picks)
    and @pen.word == other.pen.word
    and @has_a_word == other.has_a_word
    and @seam == other.seam
    and @lead == other.lead
    and (@pen.line, @pen.x) <= (other.pen.line, other.pen.x)
    and every choice in open { @picks.get(choice) == other.picks.get(choice) }
}

proof fn no_worse_is_transitive(first: [Size], second: [Size], third: [Size]) {
  require is_no_worse(first, second), is_no_worse(second, third)
  claim is_no_worse(first, third)
}

proof fn no_worse_after_same_pick(picks: [Size], others: [Size], rank: Size) {
  require picks.size == others.size, is_no_worse(picks, others)
  claim is_no_worse(picks + [rank], others + [rank])
}

proof fn later_picks_are_unused(headline: Headline, picks: [Size], rank: Size, count: Int) {
  require 0 <= count <= headline.pieces.size, choice_count(headline.pieces[..count]) <= picks.size
  decreases count
  claim shown_up_to(headline, picks + [rank], count) == shown_up_to(headline, picks, count)
  claim progress_after(headline, picks + [rank], count) == progress_after(headline, picks, count)
  claim headline.seam_after(picks + [rank], count) == headline.seam_after(picks, count)
  claim headline.shows_a_word(picks + [rank], count) == headline.shows_a_word(picks, count)

  if count > 0 { later_picks_are_unused(headline, picks, rank, count - 1) }
}

proof fn one_more_piece(headline: Headline, picks: [Size], slot: Slot, at: Int) {
  spec pieces = headline.pieces
  spec seam = headline.seam_after(picks, at)
  spec progress = progress_after(headline, picks, at)

  require 0 <= at < pieces.size

  claim if headline.phrase_for(picks, at) is some(phrase) {
    letters = letters_in(seam.text_of(phrase))
    headline.seam_after(picks, at + 1) == seam.after(phrase)
      and progress_after(headline, picks, at + 1)
        == progress.after(letters, phrase.is_drop, phrase.is_last)
      and headline.shows_a_word(picks, at + 1)
        == (headline.shows_a_word(picks, at) or phrase.has_a_word)
      and place_after(headline, picks, at + 1, slot) == after_letters(
        slot,
        place_after(headline, picks, at, slot),
        progress.shows(letters, phrase.is_last),
      )
  }

  claim choice_count(pieces[..at + 1])
    == if pieces[at] is :bracket(bracket) {
      max(choice_count(pieces[..at]), bracket.choice + 1)
    } else {
      choice_count(pieces[..at])
    }

  phrase = headline.phrase_for(picks, at) else return
  shown = progress.shows(letters_in(seam.text_of(phrase)), phrase.is_last)
  place.letters_in_two(slot, top_left(), shown_up_to(headline, picks, at), shown)
}

proof fn longer_start_is_true(
  starts: [Start],
  longer: [Start],
  next: Start,
  headline: Headline,
  slot: Slot,
  pinned: [Size?],
  at: Int,
) {
  require 0 <= at < headline.pieces.size,
    every start in starts { start.is_true_to(headline, slot, at) }
  require are_all_after(longer, starts, headline, at, slot, pinned), longer.has(next)
  claim next.is_true_to(headline, slot, at + 1)

  one_more_piece(headline, next.picks, slot, at)
  if headline.pieces[at] is :bracket(bracket) {
    prove every start in starts {
      every rank in 0..bracket.options.size {
        if next.is_after_option(start, bracket.choice, headline.phrases(Size(at)), rank, slot) {
          next.is_true_to(headline, slot, at + 1)
        }
      }
    } by {
      later_picks_are_unused(headline, start.picks, Size(rank), at)
    }
  } else {
    phrase = headline.phrases(Size(at))[0]
    prove headline.phrase_for(next.picks, at) == phrase
    start = starts.first_where(start => next.is_after_text(start, phrase, slot)) else return
    prove start.is_true_to(headline, slot, at)
    prove place_after(headline, next.picks, at + 1, slot) == start.place_after(phrase, slot)
  }
}

proof fn some_start_keeps_up(
  starts: [Start],
  longer: [Start],
  rival: [Size],
  headline: Headline,
  slot: Slot,
  pinned: [Size?],
  at: Int,
) {
  require 0 <= at < headline.pieces.size,
    every start in starts { start.is_true_to(headline, slot, at) }
  require are_all_after(longer, starts, headline, at, slot, pinned)
  require headline.offers(rival),
    obeys(rival, pinned),
    keeps_up_with(starts, rival, headline, slot, at)
  claim keeps_up_with(longer, rival, headline, slot, at + 1)

  piece = headline.pieces[at]
  reached = place_after(headline, rival, at, slot)
  phrases = headline.phrases(Size(at))
  phrase = phrases[piece.rank_in(rival)]
  added = letters_in(headline.seam_after(rival, at).text_of(phrase))
  letters = progress_after(headline, rival, at).shows(added, phrase.is_last)
  one_more_piece(headline, rival, slot, at)
  place.overflow_stays(slot, letters)
  if place_after(headline, rival, at + 1, slot) is none { return }
  start = starts.first_where(start => start.keeps_up_with(rival, headline, slot, at)) else return
  place.room_is_kept(slot, start.pen.place(), reached, letters)
  :bracket(bracket) = piece else return
  rank = rival[bracket.choice]
  prove start.may_pick(bracket.choice, phrases, rank)
  prove has_all_after_option(longer, starts, bracket.choice, phrases, rank, slot)
  next = longer.first_where(
    next => next.is_after_option(start, bracket.choice, phrases, rank, slot)
  ) else return
  if bracket.choice >= start.picks.size {
    no_worse_after_same_pick(start.picks, rival[..start.picks.size], rank)
  }

  prove next.keeps_up_with(rival, headline, slot, at + 1)
}

proof fn some_contender_keeps_up(
  longer: [Start],
  kept: [Start],
  open: [Size],
  rival: [Size],
  headline: Headline,
  slot: Slot,
  at: Int,
) {
  require keeps_up_with(longer, rival, headline, slot, at)
  require every start in longer { start.is_true_to(headline, slot, at) }
  require every start in kept { longer.has(start) }
  require every start in longer {
    any better in kept { better.outdoes(start, open) }
  }

  require longer.is_empty() or every later in at..headline.pieces.size {
    if headline.pieces[later] is :bracket(bracket) and bracket.choice < longer[0].picks.size {
      open.has(bracket.choice)
    }
  }

  claim keeps_up_with(kept, rival, headline, slot, at)

  start = longer.first_where(start => start.keeps_up_with(rival, headline, slot, at)) else return
  better = kept.first_where(better => better.outdoes(start, open)) else return
  prove better.picks.size == start.picks.size and start.picks.size == longer[0].picks.size
  no_worse_is_transitive(better.picks, start.picks, rival[..start.picks.size])
  prove better.keeps_up_with(rival, headline, slot, at)
}

proof fn first_start_wins(starts: [Start], rival: [Size], headline: Headline, slot: Slot) {
  spec end = headline.pieces.size

  require every start in starts { start.is_true_to(headline, slot, end) }
  require is_best_first(starts), keeps_up_with(starts, rival, headline, slot, end)
  require is_candidate(headline, slot, rival)

  claim starts.first_where(start => start.has_a_word) is some(best)
    and is_no_worse(best.picks, rival)

  lead.all_is_shown_in_the_end(headline, rival)
  at = starts.find_where(start => start.keeps_up_with(rival, headline, slot, end)) else return
  first = starts.find_where(start => start.has_a_word) else return
  if first < at {
    no_worse_is_transitive(starts[first].picks, starts[at].picks, rival)
  }
}
