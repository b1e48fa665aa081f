// How far a text gets in a slot, letter by letter. This is for proofs, and none of it runs.
//
// It's what the search's Pen works out. Its lemmas say that it never overflows on a text that could
// be broken into the slot's lines, and that a start with more room can be finished in more ways.
part proofs/place

import unicode
import ./slot { Line, Slot }

// The next word would start `x` pixels along `line`. `word` is the width of one that isn't placed
// yet. Where a Place is optional, none means that the text has overflowed. A letter that the table
// lacks takes no room.
pub spec data Place { line: Int, x: Int, word: Int? }

pub spec fn top_left() -> Place { Place { line: 1, x: 0, word: none } }

pub spec fn is_gap(letter: Char) -> Bool { letter is ' ' | '\t' | '\n' | '\r' | '\x0c' }

pub spec fn after_width(slot: Slot, start: Place?, width: Int) -> Place? {
  place = try start
  word = (place.word else 0) + width
  (line, x) = if place.x + word > slot.width { (place.line + 1, 0) } else { (place.line, place.x) }
  if word > slot.width or line > slot.max_lines { return none }
  Place { line, x, word }
}

pub spec fn after_gap(slot: Slot, start: Place?) -> Place? {
  place = try start
  word = place.word else return place
  Place { ..place, x: place.x + word + (slot.font.widths.get(' ') else 0), word: none }
}

pub spec fn after_letters(slot: Slot, start: Place?, letters: [Char]) -> Place? {
  last = letters.last() else return start
  before = after_letters(slot, start, letters[..letters.size - 1])
  if is_gap(last) { return after_gap(slot, before) }
  after_width(slot, before, slot.font.widths.get(last) else 0)
}

// This is `text.chars`, for a text of any size.
pub spec fn letters_in(text: [u8]) -> List<Char> { utf8_chars(text).map(code => letter_for(code)) }

spec fn letter_for(code: Int) -> Char {
  if 0 <= code < 0x11_0000 { Char.of(u32(code)) else '?' } else { '?' }
}

pub proof fn letters_are_chars(text: Str) {
  require text.size <= Size.max_items()
  claim letters_in(text) == text.chars.remaining()
}

pub spec fn text_from(letters: [Char]) -> List<u8> {
  claim is_utf8(result) and letters_in(result) == letters

  last = letters.last() else return []
  text_from(letters[..letters.size - 1]) + "{last}".bytes
}

pub proof fn letters_make_one_text(text: [u8], letters: [Char]) {
  require is_utf8(text), utf8_chars(text) == letters.map(letter => Int(u32(letter)))
  claim text == text_from(letters)

  other = text_from(letters)
  unicode.utf8_decodes_to_scalars(other)
  utf8_back(text, other)
}

pub spec fn after_text(slot: Slot, start: Place?, text: [u8]) -> Place? {
  after_letters(slot, start, letters_in(text))
}

// Whether the text doesn't overflow.
pub spec fn fits(slot: Slot, text: [u8]) -> Bool { after_text(slot, top_left(), text) is not none }

// Whether `first` has as much room left as `second`, with the same word under way.
pub spec fn has_as_much_room(first: Place?, second: Place?) -> Bool {
  other = second else return true
  place = first else return false
  place.word == other.word
    and (place.line < other.line or (place.line == other.line and place.x <= other.x))
    and other.x >= 0
    and (other.word else 0) >= 0
}

pub proof fn room_is_kept(slot: Slot, first: Place?, second: Place?, letters: [Char]) {
  require has_as_much_room(first, second)
  decreases letters.size
  claim has_as_much_room(after_letters(slot, first, letters), after_letters(slot, second, letters))

  if letters.size > 0 {
    room_is_kept(slot, first, second, letters[..letters.size - 1])
  }
}

pub proof fn text_in_two(slot: Slot, start: Place?, first: [u8], second: [u8]) {
  require is_utf8(first), is_utf8(second)
  claim is_utf8(first + second)
  claim letters_in(first + second) == letters_in(first) + letters_in(second)
  claim after_text(slot, start, first + second)
    == after_text(slot, after_text(slot, start, first), second)

  letters_in_two(slot, start, letters_in(first), letters_in(second))
}

// The texts, each with a space after it.
pub spec fn spaced(texts: [[u8]]) -> List<u8> { texts.flat_map(text => text + " ") }

pub spec fn is_word(text: [u8]) -> Bool {
  text.size > 0 and is_utf8(text) and every byte in text { not byte.is_space() }
}

pub proof fn overflow_stays(slot: Slot, letters: [Char]) {
  decreases letters.size
  claim after_letters(slot, none, letters) is none

  if letters.size > 0 { overflow_stays(slot, letters[..letters.size - 1]) }
}

// Tabs and line breaks are measured as spaces, so they need no width of their own.
pub spec fn can_measure(slot: Slot, text: [u8]) -> Bool {
  every letter in letters_in(text) { is_gap(letter) or slot.font.widths.has(letter) }
}

pub proof fn trimming_keeps_letters(text: [u8]) {
  require is_utf8(text)
  claim every letter: Char {
    is_gap(letter) or letters_in(text.trim()).has(letter) == letters_in(text).has(letter)
  }

  start = spaces_from(text, 0)
  end = spaces_back(text, start, text.size)
  gaps_are_space_bytes(text[..start])
  gaps_are_space_bytes(text[end..])
  letters_add_up(text.trim(), text[end..])
  letters_add_up(text[..start], text.trim() + text[end..])
}

pub proof fn words_can_be_measured(slot: Slot, text: [u8]) {
  require is_utf8(text), can_measure(slot, text)
  decreases text.size
  claim every word in text.word_list() { is_word(word) and can_measure(slot, word) }

  from = text.word_start(0)
  if from == text.size { return }
  to = text.word_end(from + 1)
  (gaps, word, rest) = (text[..from], text[from..to], text[to..])
  letters_add_up(word, rest)
  letters_add_up(gaps, word + rest)
  words_can_be_measured(slot, rest)
}

pub proof fn word_is_covered(slot: Slot, word: Str) {
  require word.size <= Size.max_items(), is_word(word), can_measure(slot, word)
  claim slot.font.covers(word)

  letters_are_chars(word)
  gaps_are_space_bytes(word)
}

// Whether the words, with a space after each, don't overflow.
pub spec fn has_room_for_words(slot: Slot, words: [[u8]]) -> Bool {
  after_text(slot, top_left(), spaced(words)) is not none
}

// What the word at `at` does to the place, for a loop that lays out one word at a time.
pub proof fn one_more_word(slot: Slot, words: [[u8]], at: Int, word: Str) {
  spec start = after_text(slot, top_left(), spaced(words[..at]))
  spec end = after_text(slot, top_left(), spaced(words[..at + 1]))

  require 0 <= at < words.size, words[at] == word, word.size <= Size.max_items()
  require every each in words { is_word(each) }

  claim end == after_gap(slot, after_width(slot, start, slot.font.width_of(word)))
  claim if end is none { not has_room_for_words(slot, words) }

  words_have_plain_gaps(words[..at])
  letters_are_chars(word)
  gaps_are_space_bytes(word)
  a_word_is_one_stroke(slot, start, letters_in(word))
  a_space_is_a_gap(slot, after_text(slot, start, word))
  text_in_two(slot, start, word, " ")
  text_in_two(slot, top_left(), spaced(words[..at]), word.bytes + " ")
  text_in_two(slot, top_left(), spaced(words[..at + 1]), spaced(words[at + 1..]))
  overflow_stays(slot, letters_in(spaced(words[at + 1..])))
}

pub proof fn words_of_a_fit_have_room(slot: Slot, text: [u8]) {
  require is_utf8(text), fits(slot, text)
  claim has_room_for_words(slot, text.word_list())
  claim every word in text.word_list() { is_word(word) }

  only_words_matter(slot, top_left(), text)
}

// No way of breaking the lines does better than taking as many words as fit.
pub proof fn fits_if_any_lines_hold_it(slot: Slot, text: [u8], lines: [Line]) {
  require is_utf8(text), slot.holds(lines, text.word_list())
  claim fits(slot, text)

  words = text.word_list()
  texts = lines.map(line => line.text.bytes)
  only_words_matter(slot, top_left(), text)
  if words.size == 0 { return }
  spaced_is_joined(words)
  prove texts.size > 0
  words_have_plain_gaps(words)
  lines_dont_overflow(slot, lines)
}
