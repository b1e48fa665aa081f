// Gives a wording its capital, for when a drop comes before its first character.
import unicode

// A wording's first character is the first that isn't one of these.
pub fn is_lead_in(letter: Char) -> Bool {
  letter.is_space() or letter is '(' | '‘' | '“' | '\'' | '"'
}

fn is_small(letter: Char) -> Bool { unicode.category(letter) is :lowercase_letter }

fn is_capital(letter: Char) -> Bool {
  unicode.category(letter) is :uppercase_letter | :titlecase_letter
}

// An accent that's typed as a separate character is part of the letter before it.
pub fn is_accent(letter: Char) -> Bool { unicode.category(letter) is :nonspacing_mark }

// Returns none unless it's a small letter.
fn capital_of(letter: Char) -> List<Char>? {
  if not is_small(letter) { return none }
  if unicode.upper_char(letter) != letter { return [unicode.title_char(letter)] }

  // Some have no capital of their own and are spelled out, as ß is by Ss.
  var capital = List<Char>()
  for part in unicode.upper("{letter}").char_list() {
    capital.push(if capital.any(is_capital) { unicode.lower_char(part) } else { part })
  }

  capital
}

// Whether the first character is the one at `at`.
pub spec fn is_first(letters: [Char], at: Int) -> Bool {
  0 <= at < letters.size and not is_lead_in(letters[at]) and letters[..at].all(is_lead_in)
}

spec fn starts_with_capital(letters: [Char]) -> Bool {
  letters.first_where(letter => not is_accent(letter)) is some(next) and is_capital(next)
}

// The rule for a wording that opens with a drop.
pub spec fn with_capital(letters: [Char]) -> List<Char> {
  opaque

  first = letters.find_where(letter => not is_lead_in(letter)) else return letters
  capital = capital_of(letters[first]) else return letters
  rest = letters[first + 1..]
  if starts_with_capital(rest) { letters } else { letters[..first] + capital + rest }
}

// Whether what's shown is what was typed, but for the capital of a small first letter.
pub spec fn differs_only_at_first(shown: [Char], typed: [Char]) -> Bool {
  shown == typed or any at in 0..typed.size {
    is_first(typed, at)
      and is_small(typed[at])
      and capital_of(typed[at]) is some(capital)
      and shown == typed[..at] + capital + typed[at + 1..]
  }
}

pub proof fn only_the_first_is_raised(letters: [Char]) {
  claim differs_only_at_first(with_capital(letters), letters)
}

// Whether the first character and the one after it are both there.
pub spec fn is_decided(letters: [Char]) -> Bool {
  letters.find_where(letter => not is_lead_in(letter)) is some(first)
    and not letters[first + 1..].all(is_accent)
}

pub proof fn lead_in_stays(marks: [Char], letters: [Char]) {
  require marks.all(is_lead_in)
  claim with_capital(marks + letters) == marks + with_capital(letters)
  claim is_decided(marks + letters) == is_decided(letters)
}

pub proof fn later_letters_stay(letters: [Char], later: [Char]) {
  require is_decided(letters)
  claim with_capital(letters + later) == with_capital(letters) + later
  claim is_decided(letters + later)
}

// Raises the first character if it's a small letter, unless a capital comes straight after it.
pub fn capitalized(letters: [Char]) -> List<Char> {
  claim result == with_capital(letters)

  first = letters.find_where(letter => not is_lead_in(letter)) else return letters
  capital = capital_of(letters[first]) else return letters
  rest = letters[first + 1..]
  is_name = rest.first_where(letter => not is_accent(letter)) is some(next) and is_capital(next)
  if is_name { letters } else { letters[..first] + capital + rest }
}
