// What a slot shows for a headline.
import ./font { NoWidth }
import ./headline { Headline, words_in, words_of }
import ./search
import ./slot { Line, Overflow, Slot }

// `parts` has the chosen text of each of the headline's pieces, and `changes` says how they differ
// from the preferred wording.
pub data Fit { parts: List<Text>, lines: List<Line>, changes: List<Text> }

pub type Preview =
  | fits(Fit)
  | no_fit(Overflow)  // This says why the last resort overflows.
  | no_width(Char)
  | blank

pub fn Fit.text(self) -> Text { @lines.map(line => line.text).join(" ") }

// Returns why the slot has no headline, or none if it has one.
pub fn Preview.complaint(self) -> Text? {
  match self {
    :fits(_) => none
    :no_fit(:wide_word(word)) => "No version fits. “{word.text}” is {word.width} px wide by itself."
    :no_fit(:lines_needed(count)) =>
      "No version fits. With every last option, it needs {count} lines."
    :no_width(letter) => {
      code = Int(letter).hex(4).upper_ascii()
      "Can't be measured. The table has no width for “{letter}” (U+{code})."
    }
    :blank => "There are no words yet."
  }
}

// Whether the lines are within the slot and full, and are the words of a wording that the editor
// allowed.
pub spec fn Fit.is_sound(self, headline: Headline, slot: Slot) -> Bool {
  headline.allows(@parts) and slot.holds(@lines, words_in(@parts)) and slot.is_filled_by(@lines)
}

pub fn of(headline: Headline, slot: Slot) -> Preview {
  claim if result is :fits(fit) { fit.is_sound(headline, slot) }

  best = search.best_picks(headline, slot) catch missing { return :no_width(missing.letter) }
  picks = best else return why_nothing_fits(headline, slot)
  parts = headline.parts(picks)
  lines = slot.wrap(words_of(parts)) catch _ {
    panic("the search proposed a wording that overflows")
  }

  :fits(Fit { parts, lines, changes: headline.changes(parts) })
}

fn why_nothing_fits(headline: Headline, slot: Slot) -> Preview {
  claim result is not :fits(_)

  words = last_resort(headline)
  if words.is_empty() { return :blank }
  _ = slot.wrap(words) catch e {
    return match e {
      Overflow(overflow) => :no_fit(overflow)
      NoWidth(_) => panic("the search has measured every option")
    }
  }

  panic("the search missed a wording that fits")
}

// Takes the last option of every bracket, which is normally the shortest wording. If that leaves no
// words, one bracket takes its last option that has some.
fn last_resort(headline: Headline) -> List<Text> {
  claim every word in result { not word.has(' ') }

  var picks = headline.option_counts.map(count => Size(count - 1))
  words = words_of(headline.parts(picks))
  if not words.is_empty() { return words }
  for piece in headline.pieces {
    :bracket(bracket) = piece else continue
    picks[bracket.choice] =
      bracket.options.find_last_where(option => not option.is_blank()) else continue
    break
  }

  words_of(headline.parts(picks))
}
