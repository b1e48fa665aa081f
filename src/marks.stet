// Says what each punctuation mark is, and which way one that could open or close is facing.
//
// Closing up (src/punctuation.stet) and the search for stray marks (src/stray.stet) both read marks
// this way. A plain quote is judged by its two sides, with any dropped words put back. Its
// `Context` is what comes before it and its `Tail` is what comes after, and those two give its
// `Facing`:
//
//     PM:'[very] sorry'
//        ^ a :joint before it, and a tail that :runs_on, so it faces :forward
//                     ^ a :word before it, so it faces :back
import unicode

// Whether the text has more than punctuation and spaces, of whatever kind.
pub fn has_a_word(text: Str) -> Bool { text.char_list().any(makes_a_word) }

pub fn makes_a_word(letter: Char) -> Bool {
  not letter.is_space()
    and unicode.category(letter) is not :connector_punctuation | :dash_punctuation
      | :open_punctuation | :close_punctuation | :initial_punctuation | :final_punctuation
      | :other_punctuation | :format
}

// A plain quote is both an opening mark and a closing one.
pub fn is_plain_quote(letter: Char) -> Bool { letter is '\'' | '"' }

pub fn is_opening_mark(letter: Char) -> Bool { letter is '(' | '[' | '‘' | '“' | '\'' | '"' }

pub fn is_closing_mark(letter: Char) -> Bool {
  letter is ',' | '.' | ':' | ';' | '!' | '?' | '…' | ')' | ']' | '’' | '”' | '\'' | '"'
}

pub fn is_dash(letter: Char) -> Bool { letter is '-' | '–' | '—' }

pub fn may_be_stop(letter: Char) -> Bool { letter is '.' | '?' | '!' }

// An apostrophe and an s may also start a word, as in 'S Club' or ’s-Hertogenbosch. So they have a
// facing too, and are only a possessive if that's :back.
pub fn may_be_possessive(mark: Char, next: Char) -> Bool {
  mark is '\'' | '’' and next is 's' | 'S'
}

// What comes before a mark, past any opening marks. A *joint* is a dash or a colon, and the start
// of the headline counts as a space.
pub type Context = space | joint | word

// `last` is the nearest letter before the mark that isn't an opening mark.
pub fn context_of(last: Char) -> Context {
  if last.is_space() { :space } else if is_dash(last) or last == ':' { :joint } else { :word }
}

// What comes after a mark, as far as the end of its word. Each case is more than the one before.
pub type Tail =
  | marks     // Closing marks other than those below, and then a space or the end.
  | stops     // They include a full stop, ? or !.
  | quotable  // A quotation may start that way too: with an ellipsis, an s or a dash.
  | runs_on   // The word has more than closing marks.

pub fn Tail.at_least(self, other: Tail) -> Tail {
  if Int(other) > Int(self) { other } else { self }
}

// Returns the tail that the text starts with, and false if it runs out before that's settled.
pub fn tail_of(text: Str) -> (Tail, Bool) {
  var tail = Tail.marks, previous = ' '
  for letter in text.chars {
    if letter.is_space() { return (tail, true) }
    if is_dash(letter) { return (:quotable, true) }
    if may_be_possessive(previous, letter) or letter == '…' or (previous == '.' and letter == '.') {
      tail = :quotable
    } else if may_be_stop(letter) {
      tail = tail.at_least(:stops)
    } else if not is_closing_mark(letter) {
      return (:runs_on, true)
    }

    previous = letter
  }

  (tail, false)
}

// The first two columns say whether the quote belongs to the word before it, or the one after. They
// move spaces, so they need good evidence. The other two say whether it could be half of a pair
// with nothing left inside. There the other half is evidence too, so they need less.
pub table Facing | joins_back: Bool | joins_forward: Bool | may_open: Bool | may_close: Bool {
  back           | true             | false               | false          | true
  likely_back    | true             | false               | true           | true
  both_ways      | true             | true                | true           | true
  unclear        | false            | false               | true           | false
  likely_forward | false            | true                | true           | true
  forward        | false            | true                | true           | false
}

pub table facing(before: Context, after: Tail) -> Facing {
  :word  | _                => :back            // sorry'
  :joint | :marks or :stops => :likely_back     // Wait—' he said
  :joint | :quotable        => :unclear         // PM:'… sorry
  :space | :marks           => :both_ways       // sorry ', he said
  :space | :stops           => :likely_forward  // a '?' on the form
  _      | _                => :forward         // PM says 'sorry
}
