// Keeps punctuation next to its word when the bracket between them is dropped.
//
// In `Man held [in Leeds], police say`, a plain drop would leave "Man held , police say". Whether a
// space is wanted can depend on several brackets, as in `‘[very] [risky]’`. So a wording is put
// together phrase by phrase, and the space after each is held back until the next one is known.
//
// A plain quote can open or close. It faces the way that it does with the dropped words put back.
import unicode

// What comes before a mark, past any opening marks. A *joint* is a dash or a colon.
pub type Context = space | joint | word

// What's left of a word, from some point in it. Each case is more than the one before.
pub type Tail =
  | marks     // Closing marks other than those below, and then a space or the end.
  | stops     // They include a full stop, ? or !.
  | quotable  // A quotation may start that way too: with an ellipsis, an s or a dash.
  | runs_on

pub fn Tail.at_least(self, other: Tail) -> Tail {
  if Int(other) > Int(self) { other } else { self }
}

// One of the texts that a piece may show. `text` leaves out the spaces at its two ends.
pub data Phrase {
  text: Text,
  has_space_before: Bool,
  has_space_after: Bool,
  is_drop: Bool,
  has_a_word: Bool,
  // These two describe its start and its end. A drop has those of the words that it leaves out.
  tail: Tail,
  context_after: Context?,
  first: Mark,
  last: Mark,
  // A closing mark may be the next thing after it.
  may_precede_mark: Bool,
  is_last: Bool,
}

// Whether there's a mark that can close up at one end of a phrase. One that's `two_faced` may
// belong to the word on its other side.
pub type Mark = absent | sure | two_faced

// What can come after a piece, whatever is picked.
pub data Ahead {
  // The most that can be added to the piece's last word.
  tail: Tail,
  may_be_closing_mark: Bool,
  is_end: Bool,
}

// `put_back` is the same as `typed`, unless that's a drop.
pub fn Phrase.new(typed: Str, put_back: Str, is_option: Bool, ahead: Ahead) -> Phrase {
  claim result.text == typed.trim() and result.has_a_word == has_a_word(typed)
  claim result.is_drop == (is_option and typed.trim().is_empty()) and result.is_last == ahead.is_end

  text = typed.trim()
  (tail, is_settled) = tail_of(put_back)
  Phrase {
    text,
    has_space_before: typed.trim_start() != typed,
    has_space_after: typed.trim_end() != typed,
    is_drop: is_option and text.is_empty(),
    has_a_word: has_a_word(typed),
    tail: if is_settled { tail } else { tail.at_least(ahead.tail) },
    context_after: context_after(put_back),
    first: closing_mark_at_start(typed),
    last: opening_mark_at_end(typed),
    may_precede_mark: ahead.may_be_closing_mark,
    is_last: ahead.is_end,
  }
}

// Whether the text has more than punctuation and spaces, of whatever kind.
pub fn has_a_word(text: Str) -> Bool { text.char_list().any(makes_a_word) }

pub fn makes_a_word(letter: Char) -> Bool {
  not letter.is_space()
    and unicode.category(letter) is not :connector_punctuation | :dash_punctuation
      | :open_punctuation | :close_punctuation | :initial_punctuation | :final_punctuation
      | :other_punctuation | :format
}

pub fn is_opening_mark(letter: Char) -> Bool { letter is '(' | '[' | '‘' | '“' | '\'' | '"' }

pub fn is_closing_mark(letter: Char) -> Bool {
  letter is ',' | '.' | ':' | ';' | '!' | '?' | '…' | ')' | ']' | '’' | '”' | '\'' | '"'
}

pub fn is_dash(letter: Char) -> Bool { letter is '-' | '–' | '—' }

pub fn starts_with_closing_mark(text: Str) -> Bool {
  text.bytes.decode_char(0) is some((letter, _)) and is_closing_mark(letter)
}

// A ’s may be a possessive, or may start a word such as ’s-Hertogenbosch.
fn closing_mark_at_start(text: Str) -> Mark {
  if ["'", "\"", "’s", "’S"].any(mark => text.starts_with(mark)) { return :two_faced }
  if starts_with_closing_mark(text) { :sure } else { :absent }
}

fn opening_mark_at_end(text: Str) -> Mark {
  letter = text.char_list().last() else return :absent
  if letter is '\'' | '"' { :two_faced } else if is_opening_mark(letter) { :sure } else { :absent }
}

// Returns none if the text has nothing but opening marks.
fn context_after(text: Str) -> Context? {
  letters = text.char_list()
  context_of(try letters.last_where(letter => not is_opening_mark(letter)))
}

pub fn context_of(last: Char) -> Context {
  if last.is_space() { :space } else if is_dash(last) or last == ':' { :joint } else { :word }
}

// Returns the tail that the text starts with, and false if it runs out before that's settled.
pub fn tail_of(text: Str) -> (Tail, Bool) {
  var tail = Tail.marks, previous = ' '
  for letter in text.chars {
    if letter.is_space() { return (tail, true) }
    if is_dash(letter) { return (:quotable, true) }
    is_possessive = previous is '\'' | '’' and letter is 's' | 'S'
    if is_possessive or letter == '…' or (previous == '.' and letter == '.') {
      tail = :quotable
    } else if letter is '.' | '?' | '!' {
      tail = tail.at_least(:stops)
    } else if not is_closing_mark(letter) {
      return (:runs_on, true)
    }

    previous = letter
  }

  (tail, false)
}

// Whether a two-faced mark belongs to the word before it.
pub table faces_back(before: Context, after: Tail) -> Bool {
  :word  | _                => true
  :joint | :marks or :stops => true
  :space | :marks           => true
  _      | _                => false
}

// What the end of a wording so far does to the spaces around it.
pub type Edge =
  | space            // A space is being held back. A wording starts here too.
  | space_then_drop  // That space goes if a closing mark comes next.
  | word
  | joint              // A word can start here with no ordinary space.
  | opening            // The word so far is nothing but opening marks.
  | quote_after_joint  // This opens in `PM:'[very] sorry'`, but not in `'Wait—'[ he said] today`.
  | opening_then_drop  // Any spaces that come next go.

// How a wording ends so far, which decides whether its next phrase gets a space. `context` is how
// it ends with the dropped words put back.
pub data Seam { edge: Edge = :space, context: Context = :space }

table past_space(edge: Edge) -> Edge {
  :opening_then_drop => :opening_then_drop
  else               => :space
}

// `dropped` is the tail that the dropped words start with.
table past_drop(edge: Edge, dropped: Tail) -> Edge {
  :space or :space_then_drop     | _        => :space_then_drop
  :opening or :opening_then_drop | _        => :opening_then_drop
  :quote_after_joint             | :runs_on => :opening_then_drop
  :quote_after_joint or :word    | _        => :word
  :joint                         | _        => :joint
}

// The edge after a phrase's last mark, or its lack of one, if no word is just before that.
table edge_of(last: Mark, put_back: Context) -> Edge {
  :absent    | _      => :joint
  :sure      | _      => :opening
  :two_faced | :space => :opening
  :two_faced | :joint => :quote_after_joint
  :two_faced | :word  => :word
}

// Returns the edge that the phrase's own text meets.
fn Seam.up_to(self, phrase: Phrase) -> Edge {
  if phrase.is_drop {
    edge = past_drop(@edge, phrase.tail)
    return if phrase.has_space_before { past_drop(past_space(edge), phrase.tail) } else { edge }
  }

  if phrase.has_space_before { past_space(@edge) } else { @edge }
}

// Whether the phrase starts with marks that end the word before it, unlike the one in ".5".
fn Seam.is_closed_by(self, phrase: Phrase) -> Bool {
  phrase.tail is not :runs_on and match phrase.first {
    :absent => false
    :sure => true
    :two_faced => faces_back(@context, phrase.tail)
  }
}

pub fn Seam.puts_space_before(self, phrase: Phrase) -> Bool {
  not phrase.text.is_empty() and match @up_to(phrase) {
    :space => true
    :space_then_drop => not @is_closed_by(phrase)
    :word | :joint | :opening | :quote_after_joint | :opening_then_drop => false
  }
}

pub fn Seam.after(self, phrase: Phrase) -> Seam {
  context = phrase.context_after else @context
  met = @up_to(phrase)
  if phrase.text.is_empty() { return Seam { edge: met, context } }
  if phrase.has_space_after { return Seam { edge: :space, context } }

  // Opening marks that are joined on to a word don't close up, or two words would run together.
  extends_a_word = match met {
    :word => true
    :space_then_drop | :opening_then_drop => @is_closed_by(phrase)
    :space | :joint | :opening | :quote_after_joint => false
  }

  is_in_word = if phrase.context_after is some(own) { own is :word } else { extends_a_word }
  Seam { edge: if is_in_word { :word } else { edge_of(phrase.last, context) }, context }
}

// A space that no mark can take away is also written at once, which changes no word. The search
// can then forget the width of the word before it, and is far quicker on a long run of brackets.
pub fn Seam.puts_space_after(self, phrase: Phrase) -> Bool {
  not phrase.may_precede_mark and @after(phrase).edge is :space | :space_then_drop
}

pub fn Seam.spaced(self, phrase: Phrase) -> Text {
  claim result == @text_of(phrase)

  var text = ""
  if @puts_space_before(phrase) { text.push(' ') }
  text.add(phrase.text)
  if @puts_space_after(phrase) { text.push(' ') }
  text
}

// What the phrase adds to a wording.
pub spec fn Seam.text_of(self, phrase: Phrase) -> List<u8> {
  claim is_utf8(result)

  space_if(@puts_space_before(phrase)) + phrase.text.bytes + space_if(@puts_space_after(phrase))
}

pub spec fn space_if(is_wanted: Bool) -> List<u8> {
  if is_wanted { [' '] } else { [] }
}
