// Sums up each text that a piece may show, so that closing up (src/punctuation.stet) never has to
// read a letter.
//
// The search builds wordings from left to right, so it has to close up before the later picks are
// known. A phrase therefore also says what may come after it, whatever is picked. That's its
// `Ahead`.
import ./marks {
  Context, Tail, context_of, has_a_word, is_closing_mark, is_opening_mark, is_plain_quote,
  may_be_possessive, tail_of,
}
import ./piece { Piece }

// One of the texts that a piece may show. `text` leaves out the spaces at its two ends.
pub data Phrase {
  text: Text,
  has_space_before: Bool,
  has_space_after: Bool,
  is_drop: Bool,
  has_a_word: Bool,
  // The tail that it gives a mark at or just before its start, and the context that it gives one at
  // or just after its end. A drop has those of the words that it leaves out.
  tail: Tail,
  context_after: Context?,
  // The closing mark that it starts with, and the opening mark that it ends with.
  first: EndMark,
  last: EndMark,
  // A closing mark may be the next thing after it.
  may_precede_mark: Bool,
  is_last: Bool,
}

// Whether there's a mark that can close up at one end of a phrase. One that's `two_faced` may
// belong to the word on its other side, as its facing says.
pub type EndMark = absent | sure | two_faced

// `typed` is the text that the piece shows.
pub fn Phrase.new(piece: Piece, typed: Str, ahead: Ahead) -> Phrase {
  claim result.text == typed.trim() and result.has_a_word == has_a_word(typed)
  claim result.is_drop == (piece is :bracket(_) and typed.trim().is_empty())
    and result.is_last == ahead.is_end

  put_back = piece.put_back(typed)
  (tail, is_settled) = tail_of(put_back)
  Phrase {
    text: typed.trim(),
    has_space_before: typed.trim_start() != typed,
    has_space_after: typed.trim_end() != typed,
    is_drop: piece.is_drop(typed),
    has_a_word: has_a_word(typed),
    tail: if is_settled { tail } else { tail.at_least(ahead.tail) },
    context_after: context_after(put_back),
    first: closing_mark_at_start(typed),
    last: opening_mark_at_end(typed),
    may_precede_mark: ahead.may_be_closing_mark,
    is_last: ahead.is_end,
  }
}

fn closing_mark_at_start(text: Str) -> EndMark {
  (mark, size) = text.bytes.decode_char(0) else return :absent
  if is_plain_quote(mark)
      or (text.bytes.decode_char(size) is some((next, _)) and may_be_possessive(mark, next)) {
    return :two_faced
  }

  if is_closing_mark(mark) { :sure } else { :absent }
}

fn opening_mark_at_end(text: Str) -> EndMark {
  mark = text.char_list().last() else return :absent
  if is_plain_quote(mark) { :two_faced } else if is_opening_mark(mark) { :sure } else { :absent }
}

// Returns none if the text has nothing but opening marks.
fn context_after(text: Str) -> Context? {
  letters = text.char_list()
  context_of(try letters.last_where(letter => not is_opening_mark(letter)))
}

// What can come after a piece, whatever is picked. It's the same for all the piece's texts.
pub data Ahead {
  // The most that can be added to the piece's last word.
  tail: Tail,
  may_be_closing_mark: Bool,
  is_end: Bool,
}

// `later` has all the pieces after it.
pub fn Ahead.new(later: [Piece]) -> Ahead {
  Ahead {
    tail: longest_tail(later),
    may_be_closing_mark: may_start_closing(later),
    is_end: later.is_empty(),
  }
}

// The most that any picks let these pieces add to the word before them.
fn longest_tail(pieces: [Piece]) -> Tail {
  var longest = Tail.marks
  for piece in pieces {
    var may_go_on = false
    for text in piece.texts() {
      (tail, is_settled) = tail_of(text)
      longest = longest.at_least(tail)
      if not is_settled { may_go_on = true }
    }

    if longest is :runs_on or not may_go_on { break }
  }

  longest
}

// Whether some picks put a closing mark first in these pieces, apart from spaces.
fn may_start_closing(pieces: [Piece]) -> Bool {
  for piece in pieces {
    texts = piece.texts()
    if texts.any(text => starts_with_closing_mark(text)) { return true }
    if not texts.any(text => text.trim().is_empty()) { return false }
  }

  false
}

fn starts_with_closing_mark(text: Str) -> Bool {
  text.bytes.decode_char(0) is some((letter, _)) and is_closing_mark(letter)
}
