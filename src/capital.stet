// Gives a wording its capital, for when a drop comes before its first character.
import unicode

// A wording's first character is the first that isn't one of these.
pub fn is_lead_in(letter: Char) -> Bool {
  letter.is_space() or letter is '(' | '‘' | '“' | '\'' | '"'
}

fn is_small(letter: Char) -> Bool { unicode.category(letter) is :lowercase_letter }

fn is_capital(letter: Char) -> Bool {
  unicode.category(letter) is :uppercase_letter | :titlecase_letter
}

// An accent that's typed as a separate character is part of the letter before it.
pub fn is_accent(letter: Char) -> Bool { unicode.category(letter) is :nonspacing_mark }

fn capital_of(letter: Char) -> List<Char> {
  if unicode.upper_char(letter) != letter { return [unicode.title_char(letter)] }

  // Some have no capital of their own and are spelled out, as ß is by Ss.
  var capital = List<Char>()
  for part in unicode.upper("{letter}").char_list() {
    capital.push(if capital.any(is_capital) { unicode.lower_char(part) } else { part })
  }

  capital
}

// Raises the first character if it's a small letter, unless a capital comes straight after it.
pub fn capitalized(letters: [Char]) -> List<Char> {
  first = letters.find_where(letter => not is_lead_in(letter)) else return letters
  rest = letters[first + 1..]
  is_name = rest.first_where(letter => not is_accent(letter)) is some(next) and is_capital(next)
  if is_name or not is_small(letters[first]) { return letters }
  letters[..first] + capital_of(letters[first]) + rest
}
