// What a slot shows for a headline.
import ./capital
import ./font { NoWidth }
import ./headline { Headline, without_spaces }
import ./marks { has_a_word }
import ./place { letters_in }
import ./search
import ./slot { Line, Overflow, Slot }
import ./stray

// `parts` has the text that `picks` gives each of the headline's pieces, and `changes` says how
// they differ from the preferred wording. A wording with stray marks is shown, but can't be
// exported.
pub data Fit {
  picks: List<Size>,
  parts: List<Text>,
  lines: List<Line>,
  changes: List<Text>,
  has_stray_marks: Bool,
}

pub type Preview =
  | fits(Fit)
  | no_fit(Overflow)  // This says why the last resort overflows.
  | ruled_out         // Some wording fits, but none that obeys the pins.
  | no_width(Char)
  | blank

pub fn Fit.text(self) -> Text { @lines.map(line => line.text).join(" ") }

pub fn Preview.has_stray_marks(self) -> Bool { self is :fits(fit) and fit.has_stray_marks }

// Returns why the slot has no headline, or none if it has one.
pub fn Preview.complaint(self) -> Text? {
  match self {
    :fits(_) => none
    :no_fit(:wide_word(word)) => "No version fits. “{word.text}” is {word.width} px wide by itself."
    :no_fit(:lines_needed(count)) =>
      "No version fits. With every last option, it needs {count} lines."
    :ruled_out => "No version fits with your pins."
    :no_width(letter) => {
      code = Int(letter).hex(4).upper_ascii()
      "Can't be measured. The table has no width for “{letter}” (U+{code})."
    }
    :blank => "There are no words yet."
  }
}

// Whether the lines are within the slot and full, and are the words of a wording that the editor
// allowed. No letter but the first differs from what she typed.
pub spec fn Fit.is_sound(self, headline: Headline, slot: Slot) -> Bool {
  typed = headline.text_for(@picks)
  shown = headline.shown_for(@picks)
  headline.allows(@parts)
    and headline.has_parts(@picks, @parts)
    and typed.word_list().flat_map(word => word) == without_spaces(@parts.join(""))
    and capital.differs_only_at_first(letters_in(shown), letters_in(typed))
    and slot.holds(@lines, shown.word_list())
    and slot.is_filled_by(@lines)
}

// Whether the picks give a wording that has words, and these lines show it within the slot.
pub spec fn is_layout(headline: Headline, slot: Slot, picks: [Size], lines: [Line]) -> Bool {
  words = headline.shown_for(picks).word_list()
  headline.offers(picks)
    and headline.shows_a_word(picks, headline.pieces.size)
    and slot.holds(lines, words)
}

// Whether the picks give a wording that opens with a drop, and the table lacks its capital.
spec fn lacks_capital(headline: Headline, slot: Slot, picks: [Size]) -> Bool {
  headline.offers(picks)
    and headline.opens_with_drop(picks, headline.pieces.size)
    and not place.can_measure(slot, headline.shown_for(picks))
}

// Whether these picks would do as well as any that fit and obey the pins, given the room.
spec fn may_be_best(headline: Headline, slot: Slot, pinned: [Size?], picks: [Size]) -> Bool {
  every rival: List<Size> {
    if search.is_candidate(headline, slot, rival) and search.obeys(rival, pinned) {
      search.is_candidate(headline, slot, picks)
        and search.obeys(picks, pinned)
        and search.is_no_worse(picks, rival)
    }
  }
}

// Whether the table lacks the letter, and either it's in the headline, or a capital is missing that
// the slot's answer depends on.
spec fn cant_be_measured(headline: Headline, slot: Slot, pinned: [Size?], letter: Char) -> Bool {
  search.needs_missing(headline, slot, letter)
    or (not slot.font.widths.has(letter) and any picks: List<Size> {
      lacks_capital(headline, slot, picks) and may_be_best(headline, slot, pinned, picks)
    })
}

// `pinned` has the rank that each choice is pinned to in this slot, if it is.
pub fn of(headline: Headline, slot: Slot, pinned: [Size?] = []) -> Preview {
  claim if result is :fits(fit) {
    fit.is_sound(headline, slot) and is_layout(headline, slot, fit.picks, fit.lines)
  }

  claim if result is :fits(fit) { search.obeys(fit.picks, pinned) }

  // A reader is never shown mere punctuation.
  claim if result is :fits(fit) { fit.parts.any(part => has_a_word(part)) }

  // It's the very wording that's shown that is checked for stray marks.
  claim if result is :fits(fit) { fit.has_stray_marks == stray.has_marks(headline, fit.parts) }

  // If any wording that obeys the pins fits, however its lines are broken, the slot shows one
  // that's no worse. It gives a reason other than the pins only when no wording at all fits.
  claim every picks: List<Size> {
    every lines: List<Line> {
      if is_layout(headline, slot, picks, lines) and result is not :no_width(_) {
        if search.obeys(picks, pinned) {
          result is :fits(fit) and search.is_no_worse(fit.picks, picks)
        } else {
          result is :fits(_) | :ruled_out
        }
      }
    }
  }

  // Nor is a better wording passed over for a capital that can't be measured.
  claim if result is :fits(fit) { may_be_best(headline, slot, pinned, fit.picks) }

  // The pins are only blamed if a wording would fit without them.
  claim if result is :ruled_out {
    any picks: List<Size> {
      any lines: List<Line> { is_layout(headline, slot, picks, lines) }
    }
  }

  // The search and the layout never disagree. Only sums beyond 64 bits are left to guards.
  claim never panics except [
    font.Font.measure,
    search.least_strokes,
    search.Pen.after,
    search.Start.picking,
  ]

  // The other two answers aren't a way out.
  claim (result is :blank) == not headline.has_words()
  claim if result is :no_width(letter) {
    cant_be_measured(headline, slot, pinned, letter)
  } else {
    result is :blank or search.can_measure_all(headline, slot)
  }

  if not headline.has_words() { return :blank }

  prove every picks: List<Size> {
    every lines: List<Line> {
      if is_layout(headline, slot, picks, lines) { search.is_candidate(headline, slot, picks) }
    }
  } by {
    place.fits_if_any_lines_hold_it(slot, headline.shown_for(picks), lines)
  }

  best = best_layout(headline, slot, pinned) catch e { return :no_width(e.letter) }
  if best is none and pinned.any(pin => pin is not none) {
    unpinned = best_layout(headline, slot, []) catch e { return :no_width(e.letter) }
    if unpinned is not none { return :ruled_out }
  }

  (picks, lines) = best else return why_nothing_fits(headline, slot)
  parts = headline.parts(picks)
  proof headline.keeps_every_letter(picks, parts)
  proof capital.only_the_first_is_raised(letters_in(headline.text_for(picks)))
  has_stray_marks = stray.has_marks(headline, parts)
  :fits(Fit { picks, parts, lines, changes: headline.changes(parts), has_stray_marks })
}

// Whether the slot would show a wording with these pins. It's quicker than working that out.
pub fn has_fit(headline: Headline, slot: Slot, pinned: [Size?]) -> Bool {
  claim result == (of(headline, slot, pinned) is :fits(_))

  best = best_layout(headline, slot, pinned) catch _ { return false }
  best is not none
}

// Returns the best picks that fit and obey the pins, with their lines. Fails if the table lacks a
// letter of the headline, or the capital of a wording that may be the best.
fn best_layout(headline: Headline, slot: Slot, pinned: [Size?]) -> (List<Size>, List<Line>)? {
  claim if succeeds and result is some((picks, lines)) {
    is_layout(headline, slot, picks, lines)
      and slot.is_filled_by(lines)
      and search.obeys(picks, pinned)
      and may_be_best(headline, slot, pinned, picks)
  }

  claim every rival: List<Size> {
    if succeeds and search.is_candidate(headline, slot, rival) and search.obeys(rival, pinned) {
      result is not none
    }
  }

  claim if succeeds { search.can_measure_all(headline, slot) }
  claim if fails NoWidth { letter } { cant_be_measured(headline, slot, pinned, letter) }

  picks = try search.best_picks(headline, slot, pinned)
  words = headline.words(picks)
  proof place.words_of_a_fit_have_room(slot, headline.shown_for(picks))
  proof only_a_capital_is_missing(headline, slot, picks, words)
  lines = slot.wrap(words) catch Overflow(_) {
    panic("the search proposed a wording that overflows")
  }

  (picks, lines)
}

proof fn only_a_capital_is_missing(headline: Headline, slot: Slot, picks: [Size], words: [Text]) {
  require headline.offers(picks), search.can_measure_all(headline, slot)
  require words.map(word => word.bytes) == headline.shown_for(picks).word_list()
  require every word in words { word.size <= Size.max_items() }
  claim every word in headline.shown_for(picks).word_list() { place.is_word(word) }
  claim lacks_capital(headline, slot, picks) or every word in words { slot.font.covers(word) }

  search.every_wording_can_be_measured(headline, picks, headline.pieces.size, slot)
  if lacks_capital(headline, slot, picks) { return }
  place.words_can_be_measured(slot, headline.shown_for(picks))
  prove every word in words { slot.font.covers(word) } by { place.word_is_covered(slot, word) }
}

fn why_nothing_fits(headline: Headline, slot: Slot) -> Preview {
  proved require headline.has_words(), search.can_measure_all(headline, slot)
  proved require every picks: List<Size> { not search.is_candidate(headline, slot, picks) }
  claim never panics except [font.Font.measure]
  claim result is :no_fit(_)
    or (result is :no_width(letter)
      and not slot.font.widths.has(letter)
      and any picks: List<Size> { lacks_capital(headline, slot, picks) })

  picks = last_resort(headline)
  words = headline.words(picks)
  proof only_a_capital_is_missing(headline, slot, picks, words)
  lines = slot.wrap(words) catch e {
    return match e {
      Overflow(overflow) => :no_fit(overflow)
      NoWidth(missing) => :no_width(missing.letter)
    }
  }

  proof place.fits_if_any_lines_hold_it(slot, headline.shown_for(picks), lines)
  panic("the search missed a wording that fits")
}

// Picks the last option of every bracket, which is normally the shortest wording. If that leaves no
// words, one bracket takes its last option that has some.
fn last_resort(headline: Headline) -> List<Size> {
  claim headline.offers(result)
  claim if headline.has_words() { headline.shows_a_word(result, headline.pieces.size) }

  var picks = headline.option_counts.map(count => Size(count - 1))
  if headline.parts(picks).any(part => has_a_word(part)) { return picks }
  for piece in headline.pieces {
    :bracket(bracket) = piece else continue
    picks[bracket.choice] =
      bracket.options.find_last_where(option => has_a_word(option)) else continue
    break
  }

  picks
}
