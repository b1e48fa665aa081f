// Why a wording gets the same capital piece by piece as it does whole.
part of lead

// This is a Lead, with no limit on what it holds.
pub spec type Progress = no_drop | after_drop(held: List<Char>) | settled

pub spec fn Lead.progress(self) -> Progress {
  match self {
    :no_drop => :no_drop
    :after_drop(held) => :after_drop(held)
    :settled => :settled
  }
}

// What can be shown once a piece has added these letters.
pub spec fn Progress.shows(self, letters: [Char], is_last: Bool) -> List<Char> {
  opaque

  :after_drop(held) = self else return letters
  waiting = held + letters
  first = waiting.find_where(letter => not is_lead_in(letter)) else return waiting
  if is_last or is_decided(waiting) { with_capital(waiting) } else { waiting[..first] }
}

pub spec fn Progress.after(self, letters: [Char], is_drop: Bool, is_last: Bool) -> Progress {
  opaque

  :after_drop(held) = self else {
    if self is :settled or not letters.all(is_lead_in) { return :settled }
    return if is_drop { :after_drop([]) } else { :no_drop }
  }

  waiting = held + letters
  first = waiting.find_where(letter => not is_lead_in(letter)) else return :after_drop([])
  if is_last or is_decided(waiting) { :settled } else { :after_drop(waiting[first..]) }
}

// How far the first `count` pieces have got, with these picks.
pub spec fn progress_after(headline: Headline, picks: [Size], count: Int) -> Progress {
  decreases count

  if count <= 0 { return :no_drop }
  earlier = progress_after(headline, picks, count - 1)
  phrase = headline.phrase_for(picks, count - 1) else return earlier
  letters = letters_in(headline.seam_after(picks, count - 1).text_of(phrase))
  earlier.after(letters, phrase.is_drop, phrase.is_last)
}

// What can be shown of the first `count` pieces, with these picks.
pub spec fn shown_up_to(headline: Headline, picks: [Size], count: Int) -> List<Char> {
  decreases count

  if count <= 0 { return [] }
  earlier = shown_up_to(headline, picks, count - 1)
  phrase = headline.phrase_for(picks, count - 1) else return earlier
  letters = letters_in(headline.seam_after(picks, count - 1).text_of(phrase))
  earlier + progress_after(headline, picks, count - 1).shows(letters, phrase.is_last)
}

// Whether `shown` is as much as can be shown of the letters that were typed so far.
spec fn Progress.is_true_to(
  self,
  shown: [Char],
  typed: [Char],
  has_drop: Bool,
  is_end: Bool,
) -> Bool {
  match self {
    :no_drop => not has_drop and shown == typed and typed.all(is_lead_in)
    :after_drop(held) => has_drop
      and shown + held == typed
      and shown.all(is_lead_in)
      and (held.is_empty() or not is_end)
    :settled if has_drop => shown == with_capital(typed) and (is_end or is_decided(typed))
    :settled => shown == typed and not typed.all(is_lead_in)
  }
}

proof fn one_more_piece(
  progress: Progress,
  shown: [Char],
  typed: [Char],
  has_drop: Bool,
  letters: [Char],
  is_drop: Bool,
  is_last: Bool,
) {
  require progress.is_true_to(shown, typed, has_drop, false)
  claim progress.after(letters, is_drop, is_last).is_true_to(
    shown + progress.shows(letters, is_last),
    typed + letters,
    has_drop or (is_drop and (typed + letters).all(is_lead_in)),
    is_last,
  )

  if progress is :after_drop(held) {
    capital.lead_in_stays(shown, held + letters)
  } else if has_drop {
    capital.later_letters_stay(typed, letters)
  }
}

proof fn progress_is_true(headline: Headline, picks: [Size], count: Int) {
  require headline.offers(picks), 0 <= count <= headline.pieces.size
  decreases count
  claim progress_after(headline, picks, count).is_true_to(
    shown_up_to(headline, picks, count),
    letters_in(headline.text_up_to(picks, count)),
    headline.opens_with_drop(picks, count),
    count == headline.pieces.size,
  )

  if count == 0 { return }
  at = count - 1
  progress_is_true(headline, picks, at)
  phrase = headline.phrase_for(picks, at) else return
  added = headline.seam_after(picks, at).text_of(phrase)
  place.letters_add_up(headline.text_up_to(picks, at), added)
  one_more_piece(
    progress_after(headline, picks, at),
    shown_up_to(headline, picks, at),
    letters_in(headline.text_up_to(picks, at)),
    headline.opens_with_drop(picks, at),
    letters_in(added),
    phrase.is_drop,
    phrase.is_last,
  )
}

pub proof fn all_is_shown_in_the_end(headline: Headline, picks: [Size]) {
  require headline.offers(picks)
  claim shown_up_to(headline, picks, headline.pieces.size) == letters_in(headline.shown_for(picks))

  progress_is_true(headline, picks, headline.pieces.size)
}
