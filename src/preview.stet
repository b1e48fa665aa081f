// What a slot shows for a headline.
import ./font { NoWidth }
import ./headline { Headline, without_spaces }
import ./place
import ./punctuation { has_a_word }
import ./search
import ./slot { Line, Overflow, Slot }
import ./stray

// `parts` has the text that `picks` gives each of the headline's pieces, and `changes` says how
// they differ from the preferred wording. A wording with stray marks is shown, but can't be
// exported.
pub data Fit {
  picks: List<Size>,
  parts: List<Text>,
  lines: List<Line>,
  changes: List<Text>,
  has_stray_marks: Bool,
}

pub type Preview =
  | fits(Fit)
  | no_fit(Overflow)  // This says why the last resort overflows.
  | ruled_out         // Some wording fits, but none that obeys the pins.
  | no_width(Char)
  | blank

pub fn Fit.text(self) -> Text { @lines.map(line => line.text).join(" ") }

pub fn Preview.has_stray_marks(self) -> Bool { self is :fits(fit) and fit.has_stray_marks }

// Returns why the slot has no headline, or none if it has one.
pub fn Preview.complaint(self) -> Text? {
  match self {
    :fits(_) => none
    :no_fit(:wide_word(word)) => "No version fits. “{word.text}” is {word.width} px wide by itself."
    :no_fit(:lines_needed(count)) =>
      "No version fits. With every last option, it needs {count} lines."
    :ruled_out => "No version fits with your pins."
    :no_width(letter) => {
      code = Int(letter).hex(4).upper_ascii()
      "Can't be measured. The table has no width for “{letter}” (U+{code})."
    }
    :blank => "There are no words yet."
  }
}

// Whether the lines are within the slot and full, and are the words of a wording that the editor
// allowed.
pub spec fn Fit.is_sound(self, headline: Headline, slot: Slot) -> Bool {
  words = headline.text_for(@picks).word_list()
  headline.allows(@parts)
    and headline.has_parts(@picks, @parts)
    and words.flat_map(word => word) == without_spaces(@parts.join(""))
    and slot.holds(@lines, words)
    and slot.is_filled_by(@lines)
}

// Whether the picks give a wording that has words, and these lines show it within the slot.
pub spec fn is_layout(headline: Headline, slot: Slot, picks: [Size], lines: [Line]) -> Bool {
  words = headline.text_for(picks).word_list()
  headline.offers(picks)
    and headline.shows_a_word(picks, headline.pieces.size)
    and slot.holds(lines, words)
}

// `pinned` has the rank that each choice is pinned to in this slot, if it is.
pub fn of(headline: Headline, slot: Slot, pinned: [Size?] = []) -> Preview {
  claim if result is :fits(fit) {
    fit.is_sound(headline, slot) and is_layout(headline, slot, fit.picks, fit.lines)
  }

  claim if result is :fits(fit) { search.obeys(fit.picks, pinned) }

  // A reader is never shown mere punctuation.
  claim if result is :fits(fit) { fit.parts.any(part => has_a_word(part)) }

  // It's the very wording that's shown that is checked for stray marks.
  claim if result is :fits(fit) { fit.has_stray_marks == stray.has_marks(headline, fit.parts) }

  // If any wording that obeys the pins fits, however its lines are broken, the slot shows one
  // that's no worse. It gives a reason other than the pins only when no wording at all fits.
  claim every picks: List<Size> {
    every lines: List<Line> {
      if is_layout(headline, slot, picks, lines) and result is not :no_width(_) {
        if search.obeys(picks, pinned) {
          result is :fits(fit) and search.is_no_worse(fit.picks, picks)
        } else {
          result is :fits(_) | :ruled_out
        }
      }
    }
  }

  // The pins are only blamed if a wording would fit without them.
  claim if result is :ruled_out {
    any picks: List<Size> { search.is_candidate(headline, slot, picks) }
  }

  // The search and the layout never disagree. Only sums beyond 64 bits are left to guards.
  claim never panics except [
    font.Font.measure,
    search.strokes,
    search.Pen.after,
    search.Start.picking,
  ]

  // The other two answers aren't a way out.
  claim (result is :blank) == not headline.has_words()
  claim if result is :no_width(letter) {
    search.needs_missing(headline, slot, letter)
  } else {
    result is :blank or search.can_measure_all(headline, slot)
  }

  if not headline.has_words() { return :blank }

  prove every picks: List<Size> {
    every lines: List<Line> {
      if is_layout(headline, slot, picks, lines) { search.is_candidate(headline, slot, picks) }
    }
  } by {
    place.fits_if_any_lines_hold_it(slot, headline.text_for(picks), lines)
  }

  best = best_layout(headline, slot, pinned) catch e { return :no_width(e.letter) }
  if best is none and pinned.any(pin => pin is not none) {
    unpinned = best_layout(headline, slot, []) catch e { return :no_width(e.letter) }
    if unpinned is not none { return :ruled_out }
  }

  (picks, lines) = best else return why_nothing_fits(headline, slot)
  parts = headline.parts(picks)
  proof headline.keeps_every_letter(picks, parts)
  has_stray_marks = stray.has_marks(headline, parts)
  :fits(Fit { picks, parts, lines, changes: headline.changes(parts), has_stray_marks })
}

// Whether the slot would show a wording with these pins. It's quicker than working that out.
pub fn has_fit(headline: Headline, slot: Slot, pinned: [Size?]) -> Bool {
  claim result == (of(headline, slot, pinned) is :fits(_))

  best = best_layout(headline, slot, pinned) catch _ { return false }
  best is not none
}

// Returns the best picks that fit and obey the pins, with their lines. Fails if the table lacks a
// letter of the headline, or the capital of a wording that may be the best.
fn best_layout(headline: Headline, slot: Slot, pinned: [Size?]) -> (List<Size>, List<Line>)? {
  picks = try search.best_picks(headline, slot, pinned)
  proof place.words_of_a_fit_have_room(slot, headline.text_for(picks))
  lines = slot.wrap(headline.words(picks)) catch Overflow(_) {
    panic("the search proposed a wording that overflows")
  }

  (picks, lines)
}

fn why_nothing_fits(headline: Headline, slot: Slot) -> Preview {
  proved require headline.has_words(), search.can_measure_all(headline, slot)
  proved require every picks: List<Size> { not search.is_candidate(headline, slot, picks) }
  claim never panics except [font.Font.measure]

  picks = last_resort(headline)
  words = headline.words(picks)
  spec text = headline.text_for(picks)
  proof search.every_wording_can_be_measured(headline, picks, headline.pieces.size, slot)
  proof place.words_can_be_measured(slot, text)
  prove every word in words { slot.font.covers(word) } by { place.word_is_covered(slot, word) }
  lines = slot.wrap(words) catch e {
    return match e {
      Overflow(overflow) => :no_fit(overflow)
      NoWidth(missing) => :no_width(missing.letter)
    }
  }

  proof place.fits_if_any_lines_hold_it(slot, text, lines)
  panic("the search missed a wording that fits")
}

// Picks the last option of every bracket, which is normally the shortest wording. If that leaves no
// words, one bracket takes its last option that has some.
fn last_resort(headline: Headline) -> List<Size> {
  claim headline.offers(result)
  claim if headline.has_words() { headline.shows_a_word(result, headline.pieces.size) }

  var picks = headline.option_counts.map(count => Size(count - 1))
  if headline.parts(picks).any(part => has_a_word(part)) { return picks }
  for piece in headline.pieces {
    :bracket(bracket) = piece else continue
    picks[bracket.choice] =
      bracket.options.find_last_where(option => has_a_word(option)) else continue
    break
  }

  picks
}
