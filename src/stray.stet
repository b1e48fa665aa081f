// Finds the marks that a drop leaves stray, as in "Woman,, charged" or "PM drops ‘’ plan".
//
// This reads one finished wording, as a list of `Letter`s with the dropped ones put back. Wherever
// a drop was, `are_stray` judges the `Spot` on each side of it and the `Gap` that closing up leaves
// between them. The rule is the one in README.md.
import ./headline { Headline }
import ./marks {
  Facing, context_of, facing, is_closing_mark, is_dash, is_opening_mark, is_plain_quote,
  makes_a_word, may_be_possessive, may_be_stop, tail_of,
}
import ./phrase { Ahead, Phrase }
import ./punctuation { Seam }

// A drop is stood in for by the letters that it leaves out, since they tell which way a plain quote
// beside it faces. `follows_space` is only set on a piece's first character, and says whether
// closing up would leave a space before it if every no-break space were an ordinary one.
data Letter { char: Char, is_dropped: Bool, follows_space: Bool }

// A letter of the wording, and all that's on each side of it.
data Spot { before: [Letter], char: Char, after: [Letter] }

// What closing up leaves between two spots. A gap that's `stuck` would have closed, but for a
// no-break space.
type Gap = closed | spaced | stuck

fn is_no_break_space(char: Char) -> Bool { char.is_space() and Int(char) > 127 }

// Whether the wording with these parts, one for each piece, has stray marks.
pub fn has_marks(headline: Headline, parts: [Text]) -> Bool {
  require parts.size == headline.pieces.size

  // Marks that were simply typed that way are the editor's own business.
  claim if result {
    any at, piece in headline.pieces { piece.is_drop(parts[at]) }
  }

  letters = letters_of(headline, parts)
  var previous: Spot? = none, follows_drop = false, follows_no_break = false
  for at, letter in letters {
    if letter.is_dropped {
      follows_drop = true
    } else if letter.char.is_space() {
      if is_no_break_space(letter.char) { follows_no_break = true }
    } else {
      spot = Spot { before: letters[..at], char: letter.char, after: letters[at + 1..] }
      gap: Gap = if letter.follows_space {
        :spaced
      } else if follows_no_break {
        :stuck
      } else {
        :closed
      }

      if follows_drop and are_stray(previous, gap, spot) { return true }
      (previous, follows_drop, follows_no_break) = (spot, false, false)
    }
  }

  follows_drop
    and previous is some(last)
    and (last.is_pause_before_drop() or last.is_joining_dash())
}

fn letters_of(headline: Headline, parts: [Text]) -> List<Letter> {
  require parts.size == headline.pieces.size
  claim if result.any(letter => letter.is_dropped) {
    any at, piece in headline.pieces { piece.is_drop(parts[at]) }
  }

  var letters = List<Letter>(), seam = Seam {}
  for at, piece in headline.pieces {
    is_dropped = piece.is_drop(parts[at])
    ordinary = parts[at].char_list().map(char => if is_no_break_space(char) { ' ' } else { char })
    phrase = Phrase.new(piece, Text.from_chars(ordinary), Ahead.new(headline.pieces[at + 1..]))
    var follows_space = seam.puts_space_before(phrase)
    seam = seam.after(phrase)
    for char in piece.put_back(parts[at]).chars {
      letters.push(Letter { char, is_dropped, follows_space })
      if not char.is_space() { follows_space = false }
    }
  }

  letters
}

// Only drops and spaces lie between the two. `previous` is none at the wording's start.
fn are_stray(previous: Spot?, gap: Gap, right: Spot) -> Bool {
  needs_a_word = right.is_pause_after_drop() or right.is_stop() or right.is_possessive()
  left = previous else return needs_a_word or right.is_closing_quote() or right.is_joining_dash()
  (left.is_pause_before_drop() and needs_a_word)
    or (left.may_open() and right.may_close())
    or (gap is :spaced and (left.is_joining_dash() or right.is_joining_dash()))
    or gap is :stuck
}

// Whether it's a dash with no space or end on either side, once the dropped words are put back.
fn Spot.is_joining_dash(self) -> Bool {
  is_dash(@char) and not is_space_or_edge(@before.last()) and not is_space_or_edge(@after.first())
}

// Returns the letters and numbers that come straight after it in the wording.
fn Spot.rest_of_word(self) -> List<Char> {
  var rest = List<Char>()
  for letter in @after {
    if letter.is_dropped { continue }
    if letter.follows_space or not makes_a_word(letter.char) { break }
    rest.push(letter.char)
  }

  rest
}

fn Spot.next_shown(self) -> read Letter? { @after.first_where(letter => not letter.is_dropped) }

fn Spot.is_possessive(self) -> Bool {
  @next_shown() is some(next)
    and may_be_possessive(@char, next.char)
    and @rest_of_word().size == 1
    and @facing() is :back
}

// To tell whether a dash stands alone, only its side away from the drop matters. On the other side
// there's a space, an end of the wording, or the very mark that it clashes with.
fn is_pause(char: Char, beyond: read Letter?) -> Bool {
  char is ',' | ':' | ';' or (is_dash(char) and is_space_or_edge(beyond))
}

fn is_space_or_edge(letter: read Letter?) -> Bool { letter?.char.is_space() else true }

fn Spot.is_pause_before_drop(self) -> Bool {
  is_pause(@char, @before.last_where(letter => not letter.is_dropped))
}

fn Spot.is_pause_after_drop(self) -> Bool { is_pause(@char, @next_shown()) }

// A stop ends a word, unlike the one in ".5".
fn Spot.is_stop(self) -> Bool {
  next = @after.first_where(letter => not letter.is_dropped and not may_be_stop(letter.char))
  may_be_stop(@char) and not (next is some(letter) and makes_a_word(letter.char))
}

// Whether it could open a pair of quotes or round brackets.
fn Spot.may_open(self) -> Bool {
  if is_plain_quote(@char) { @facing().may_open } else { @char is '(' | '‘' | '“' }
}

// Whether it could close a pair that has just opened. A ’ that only starts a word, as in "’90s",
// is an apostrophe.
fn Spot.may_close(self) -> Bool {
  if is_plain_quote(@char) { return @facing().may_close }
  @char is ')' | '”' or (@char == '’' and (@facing() is :back or @ends_typed_word()))
}

// Whether it's a closing quote, or a possessive's bare apostrophe, at the wording's start. Nothing
// has opened there, so this needs more evidence than `may_close` does: "’90s" and "'?' row" are
// both good ways to begin.
fn Spot.is_closing_quote(self) -> Bool {
  faces_back = @char == '’' or (is_plain_quote(@char) and @facing().joins_back)
  @char == '”' or (faces_back and @rest_of_word().is_empty())
}

fn Spot.ends_typed_word(self) -> Bool {
  is_space_or_edge(@after.first_where(letter => not is_closing_mark(letter.char)))
}

// The way that it faces with the dropped words put back.
fn Spot.facing(self) -> Facing {
  last = @before.last_where(letter => not is_opening_mark(letter.char))
  end = @after.find_where(letter => letter.char.is_space()) else @after.size
  (tail, _) = tail_of(Text.from_chars(@after[..end].map(letter => letter.char)))
  facing(context_of(last?.char else ' '), tail)
}
