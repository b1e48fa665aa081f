// Gives a wording its capital piece by piece, so that the search can measure it as it goes.
//
// In `[New] i[Phone|ce rink]`, the capital depends on a later piece. So a first letter is held back
// until what comes straight after it is known.
part proofs/lead

import ./capital { capitalized, is_accent, is_decided, is_lead_in, with_capital }
import ./headline { Headline }
import ./place { letters_in }

// How far a wording has got towards its first character.
pub type Lead =
  | no_drop
  | after_drop(held: List<Char>)
  | settled  // The rest is as it was typed.

// Returns the letters that can be shown once a piece has added these, and the lead after it.
pub fn Lead.add(self, letters: [Char], is_drop: Bool, is_last: Bool) -> (List<Char>, Lead) {
  claim result.0 == @progress().shows(letters, is_last)
  claim result.1.progress() == @progress().after(letters, is_drop, is_last)

  match self {
    :settled => (letters, :settled)
    :no_drop if not letters.all(is_lead_in) => (letters, :settled)
    :no_drop => (letters, if is_drop { :after_drop([]) } else { :no_drop })
    :after_drop(held) => {
      waiting = held + letters
      first =
        waiting.find_where(letter => not is_lead_in(letter)) else return (waiting, :after_drop([]))

      if is_last or not waiting[first + 1..].all(is_accent) {
        return (capitalized(waiting), :settled)
      }

      (copy waiting[..first], :after_drop(copy waiting[first..]))
    }
  }
}
