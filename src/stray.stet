// Finds the marks that a drop leaves stray, as in "Woman,, charged" or "PM drops ‘’ plan".
import ./headline { Headline, Piece }
import ./punctuation { is_closing_mark, is_dash, is_opening_mark, makes_a_word }

// A drop is stood in for by the letters that it leaves out, since they tell which way a plain quote
// beside it faces.
data Letter { char: Char, is_dropped: Bool }

// A letter of the wording, and all that's on each side of it.
data Mark { before: [Letter], char: Char, after: [Letter] }

fn is_drop(piece: Piece, part: Str) -> Bool { piece is :bracket(_) and part.trim().is_empty() }

// Whether the wording with these parts, one for each piece, has stray marks.
pub fn has_marks(headline: Headline, parts: [Text]) -> Bool {
  require parts.size == headline.pieces.size

  // Marks that were simply typed that way are the editor's own business.
  claim if result {
    any at, piece in headline.pieces { is_drop(piece, parts[at]) }
  }

  letters = letters_of(headline, parts)
  var previous: Mark? = none, follows_drop = false
  for at, letter in letters {
    if letter.is_dropped {
      follows_drop = true
    } else if not letter.char.is_space() {
      mark = Mark { before: letters[..at], char: letter.char, after: letters[at + 1..] }
      if follows_drop and are_stray(previous, mark) { return true }
      (previous, follows_drop) = (mark, false)
    }
  }

  follows_drop and previous is some(last) and last.is_pause_before_drop()
}

fn letters_of(headline: Headline, parts: [Text]) -> List<Letter> {
  require parts.size == headline.pieces.size
  claim if result.any(letter => letter.is_dropped) {
    any at, piece in headline.pieces { is_drop(piece, parts[at]) }
  }

  var letters = List<Letter>()
  for at, piece in headline.pieces {
    is_dropped = is_drop(piece, parts[at])
    for char in piece.put_back(parts[at]).chars { letters.push(Letter { char, is_dropped }) }
  }

  letters
}

// Only drops and spaces lie between the two. `left` is none at the wording's start.
fn are_stray(left: Mark?, right: Mark) -> Bool {
  is_pause_or_stop = right.is_pause_after_drop() or right.is_stop()
  mark = left else return is_pause_or_stop
  (mark.is_pause_before_drop() and is_pause_or_stop) or (mark.opens() and right.closes())
}

// To tell whether a dash stands alone, only its side away from the drop matters. On the other side
// there's a space, an end of the wording, or the very mark that it clashes with.
fn is_pause(char: Char, beyond: read Letter?) -> Bool {
  char is ',' | ':' | ';' or (is_dash(char) and is_space_or_edge(beyond))
}

fn is_space_or_edge(letter: read Letter?) -> Bool { letter?.char.is_space() else true }

fn Mark.is_pause_before_drop(self) -> Bool {
  is_pause(@char, @before.last_where(letter => not letter.is_dropped))
}

fn Mark.is_pause_after_drop(self) -> Bool {
  is_pause(@char, @after.first_where(letter => not letter.is_dropped))
}

fn may_be_stop(char: Char) -> Bool { char is '.' | '?' | '!' }

// A stop ends a word, unlike the one in ".5".
fn Mark.is_stop(self) -> Bool {
  next = @after.first_where(letter => not letter.is_dropped and not may_be_stop(letter.char))
  may_be_stop(@char) and not (next is some(letter) and makes_a_word(letter.char))
}

fn Mark.opens(self) -> Bool {
  @char is '(' | '‘' | '“' or (@char is '\'' | '"' and @starts_typed_word())
}

// A quote that only starts a word is an opening one, or an apostrophe as in "’90s".
fn Mark.closes(self) -> Bool {
  @char is ')' | '”'
    or (@char is '’' | '\'' | '"' and (@ends_typed_word() or not @starts_typed_word()))
}

fn Mark.starts_typed_word(self) -> Bool {
  letter = @before.last_where(earlier => not is_opening_mark(earlier.char)) else return true
  letter.char.is_space() or is_dash(letter.char) or letter.char == ':'
}

fn Mark.ends_typed_word(self) -> Bool {
  is_space_or_edge(@after.first_where(letter => not is_closing_mark(letter.char)))
}
