// How far a text gets in a slot, letter by letter. This is for proofs, and none of it runs.
//
// It's what the search's Pen works out. Its lemmas say that it never overflows on a text that could
// be broken into the slot's lines, and that a start with more room can be finished in more ways.
part proofs/place

import ./slot { Line, Slot }

// The next word would start `x` pixels along `line`. `word` is the width of one that isn't placed
// yet. Where a Place is optional, none means that the text has overflowed.
pub spec data Place { line: Int, x: Int, word: Int?, has_written: Bool }

pub spec fn top_left() -> Place { Place { line: 1, x: 0, word: none, has_written: false } }

pub spec fn is_gap(letter: Char) -> Bool { letter is ' ' | '\t' | '\n' | '\r' | '\x0c' }

pub spec fn after_width(slot: Slot, start: Place?, width: Int) -> Place? {
  place = try start
  word = (place.word else 0) + width
  (line, x) = if place.x + word > slot.width { (place.line + 1, 0) } else { (place.line, place.x) }
  if word > slot.width or line > slot.max_lines { return none }
  Place { line, x, word, has_written: true }
}

pub spec fn after_gap(slot: Slot, start: Place?) -> Place? {
  place = try start
  word = place.word else return place
  Place { ..place, x: place.x + word + (slot.font.widths.get(' ') else 0), word: none }
}

pub spec fn after_letters(slot: Slot, start: Place?, letters: [Char]) -> Place? {
  last = letters.last() else return start
  before = after_letters(slot, start, letters[..letters.size - 1])
  if is_gap(last) { return after_gap(slot, before) }
  after_width(slot, before, slot.font.widths.get(last) else 0)
}

// This is `text.chars`, for a text of any size.
pub spec fn letters_in(text: [u8]) -> List<Char> { utf8_chars(text).map(code => letter_for(code)) }

spec fn letter_for(code: Int) -> Char {
  if 0 <= code < 0x11_0000 { Char.of(u32(code)) else '?' } else { '?' }
}

pub proof fn letters_are_chars(text: Str) {
  require text.size <= Size.max_items()
  claim letters_in(text) == text.chars.remaining()
}

pub spec fn after_text(slot: Slot, start: Place?, text: [u8]) -> Place? {
  after_letters(slot, start, letters_in(text))
}

// Whether the text has some words, and doesn't overflow.
pub spec fn fits(slot: Slot, text: [u8]) -> Bool {
  after_text(slot, top_left(), text) is some(end) and end.has_written
}

// Whether `first` has as much room left as `second`, with the same word under way.
pub spec fn has_as_much_room(first: Place?, second: Place?) -> Bool {
  other = second else return true
  place = first else return false
  place.word == other.word
    and place.has_written == other.has_written
    and (place.line < other.line or (place.line == other.line and place.x <= other.x))
    and other.x >= 0
    and (other.word else 0) >= 0
}

pub proof fn room_is_kept(slot: Slot, first: Place?, second: Place?, letters: [Char]) {
  require has_as_much_room(first, second)
  decreases letters.size
  claim has_as_much_room(after_letters(slot, first, letters), after_letters(slot, second, letters))

  if letters.size > 0 {
    room_is_kept(slot, first, second, letters[..letters.size - 1])
  }
}

pub proof fn text_in_two(slot: Slot, start: Place?, first: [u8], second: [u8]) {
  require is_utf8(first), is_utf8(second)
  claim is_utf8(first + second)
  claim letters_in(first + second) == letters_in(first) + letters_in(second)
  claim after_text(slot, start, first + second)
    == after_text(slot, after_text(slot, start, first), second)

  letters_add_up(first, second)
  letters_in_two(slot, start, letters_in(first), letters_in(second))
}

pub proof fn what_fits_has_words(slot: Slot, text: [u8]) {
  require is_utf8(text), fits(slot, text)
  claim text.word_list().size > 0

  only_words_matter(slot, top_left(), text)
  gaps_are_space_bytes([])
}

// No way of breaking the lines does better than taking as many words as fit.
pub proof fn fits_if_any_lines_hold_it(slot: Slot, text: [u8], lines: [Line]) {
  require is_utf8(text), text.word_list().size > 0, slot.holds(lines, text.word_list())
  claim fits(slot, text)

  words = text.word_list()
  texts = lines.map(line => line.text.bytes)
  only_words_matter(slot, top_left(), text)
  spaced_is_joined(words)
  prove words[words.size - 1].size > 0
  prove texts.size > 0
  spaced_is_joined(texts)
  prove spaced(texts) == spaced(words)
  words_have_plain_gaps(words)
  lines_dont_overflow(slot, lines)
  prove any letter in letters_in(spaced(words)) { not is_gap(letter) }
  a_letter_is_written(slot, top_left(), letters_in(spaced(words)))
}
