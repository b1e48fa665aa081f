// Keeps punctuation next to its word when the bracket between them is dropped.
//
// In `Man held [in Leeds], police say`, a plain drop would leave "Man held , police say". Whether a
// space is wanted can depend on several brackets, as in `‘[very] [risky]’`. So a wording is put
// together phrase by phrase, and the space after each is held back until the next one is known.
import unicode

// One of the texts that a piece may show. `text` leaves out the spaces at its two ends.
pub data Phrase {
  text: Text,
  has_space_before: Bool,
  has_space_after: Bool,
  is_drop: Bool,
  has_a_word: Bool,
  is_one_word: Bool,
  // It starts with marks that end a word, unlike the one in ".5".
  starts_closing: Bool,
  // Its last word is nothing but opening marks.
  ends_opening: Bool,
  // A closing mark may be the next thing after it.
  may_precede_mark: Bool,
  is_last: Bool,
}

// What can come after a piece, whatever is picked.
pub data Ahead {
  // Nothing but closing marks can be added to the piece's last word.
  ends_word: Bool,
  may_be_closing_mark: Bool,
  is_end: Bool,
}

pub fn Phrase.new(typed: Str, is_option: Bool, ahead: Ahead) -> Phrase {
  claim result.text == typed.trim() and result.has_a_word == has_a_word(typed)
  claim result.is_drop == (is_option and typed.trim().is_empty()) and result.is_last == ahead.is_end

  text = typed.trim()
  has_space_before = typed.trim_start() != typed
  last_word = text.words().last() else ""
  Phrase {
    text,
    has_space_before,
    has_space_after: typed.trim_end() != typed,
    is_drop: is_option and text.is_empty(),
    has_a_word: has_a_word(typed),
    is_one_word: last_word == text,
    starts_closing: not has_space_before and (ends_word(typed) else ahead.ends_word),
    ends_opening: last_word.char_list().all(is_opening_mark),
    may_precede_mark: ahead.may_be_closing_mark,
    is_last: ahead.is_end,
  }
}

// Whether the text has more than punctuation and spaces, of whatever kind.
pub fn has_a_word(text: Str) -> Bool { text.char_list().any(makes_a_word) }

pub fn makes_a_word(letter: Char) -> Bool {
  not letter.is_space()
    and unicode.category(letter) is not :connector_punctuation | :dash_punctuation
      | :open_punctuation | :close_punctuation | :initial_punctuation | :final_punctuation
      | :other_punctuation | :format
}

pub fn is_opening_mark(letter: Char) -> Bool { letter is '(' | '[' | '‘' | '“' | '\'' | '"' }

pub fn is_closing_mark(letter: Char) -> Bool {
  letter is ',' | '.' | ':' | ';' | '!' | '?' | '…' | ')' | ']' | '’' | '”' | '\'' | '"'
}

pub fn starts_with_closing_mark(text: Str) -> Bool {
  text.bytes.decode_char(0) is some((letter, _)) and is_closing_mark(letter)
}

// Whether the text has only closing marks, or a possessive, before its first space. Returns none if
// it runs out before that's settled.
pub fn ends_word(text: Str) -> Bool? {
  var follows_apostrophe = false
  for letter in text.chars {
    if letter is ' ' | '\t' | '\n' | '\r' | '\x0c' { return true }
    if not (is_closing_mark(letter) or (follows_apostrophe and letter is 's' | 'S')) {
      return false
    }

    follows_apostrophe = letter is '\'' | '’'
  }

  none
}

// How a wording ends so far, which decides whether its next phrase gets a space.
pub type Seam =
  | space            // A space is being held back. A wording starts here too.
  | space_then_drop  // That space goes if a closing mark comes next.
  | word
  | opening            // The word so far is nothing but opening marks.
  | opening_then_drop  // Any spaces that come next go.

table past_space(seam: Seam) -> Seam {
  :opening_then_drop => :opening_then_drop
  else               => :space
}

table past_drop(seam: Seam) -> Seam {
  :space or :space_then_drop     => :space_then_drop
  :opening or :opening_then_drop => :opening_then_drop
  :word                          => :word
}

// Returns the seam that the phrase's own text meets.
fn Seam.up_to(self, phrase: Phrase) -> Seam {
  if phrase.is_drop {
    return past_drop(if phrase.has_space_before { past_space(past_drop(self)) } else { self })
  }

  if phrase.has_space_before { past_space(self) } else { self }
}

pub fn Seam.puts_space_before(self, phrase: Phrase) -> Bool {
  not phrase.text.is_empty() and match @up_to(phrase) {
    :space => true
    :space_then_drop => not phrase.starts_closing
    :word | :opening | :opening_then_drop => false
  }
}

pub fn Seam.after(self, phrase: Phrase) -> Seam {
  met = @up_to(phrase)
  if phrase.text.is_empty() { return met }

  // A plain quote can open or close, and only opens if no word is just before it.
  extends_a_word = match met {
    :word => true
    :space_then_drop | :opening_then_drop => phrase.starts_closing
    :space | :opening => false
  }

  is_opening = phrase.ends_opening and not (phrase.is_one_word and extends_a_word)
  if phrase.has_space_after { :space } else if is_opening { :opening } else { :word }
}

// A space that no mark can take away is also written at once, which changes no word. The search
// can then forget the width of the word before it, and is far quicker on a long run of brackets.
pub fn Seam.puts_space_after(self, phrase: Phrase) -> Bool {
  not phrase.may_precede_mark and @after(phrase) is :space | :space_then_drop
}

pub fn Seam.spaced(self, phrase: Phrase) -> Text {
  claim result == @text_of(phrase)

  var text = ""
  if @puts_space_before(phrase) { text.push(' ') }
  text.add(phrase.text)
  if @puts_space_after(phrase) { text.push(' ') }
  text
}

// What the phrase adds to a wording.
pub spec fn Seam.text_of(self, phrase: Phrase) -> List<u8> {
  claim is_utf8(result)

  space_if(@puts_space_before(phrase)) + phrase.text.bytes + space_if(@puts_space_after(phrase))
}

pub spec fn space_if(is_wanted: Bool) -> List<u8> {
  if is_wanted { [' '] } else { [] }
}
