part of place

pub proof fn letters_in_two(slot: Slot, start: Place?, first: [Char], second: [Char]) {
  decreases second.size
  claim after_letters(slot, start, first + second)
    == after_letters(slot, after_letters(slot, start, first), second)

  if second.size == 0 { return }
  letters_in_two(slot, start, first, second[..second.size - 1])
}

proof fn gaps_are_space_bytes(text: [u8]) {
  require is_utf8(text)
  claim if every byte in text { byte.is_space() } {
    every letter in letters_in(text) { is_gap(letter) }
  }

  claim if every byte in text { not byte.is_space() } {
    every letter in letters_in(text) { not is_gap(letter) }
  }

  claim (letters_in(text).size == 0) == (text.size == 0)
}

proof fn gaps_count_once(slot: Slot, start: Place?, letters: [Char]) {
  require every letter in letters { is_gap(letter) }
  decreases letters.size
  claim after_letters(slot, start, letters)
    == if letters.size == 0 { start } else { after_gap(slot, start) }

  if letters.size > 0 { gaps_count_once(slot, start, letters[..letters.size - 1]) }
}

pub proof fn a_space_is_a_gap(slot: Slot, start: Place?) {
  claim is_utf8(" ") and letters_in(" ") == [' ']
  claim after_text(slot, start, " ") == after_gap(slot, start)
}

proof fn spaced_is_joined(texts: [[u8]]) {
  require texts.size > 0
  decreases texts.size
  claim spaced(texts) == texts.join(" ") + " "

  if texts.size > 1 { spaced_is_joined(texts[..texts.size - 1]) }
}

proof fn only_words_matter(slot: Slot, start: Place?, text: [u8]) {
  require is_utf8(text)
  decreases text.size
  claim is_utf8(spaced(text.word_list()))
  claim every word in text.word_list() { is_word(word) }
  claim if after_gap(slot, start) == start
      or (text.size > 0 and text[0].is_space())
      or text.size == 0 {
    after_gap(slot, after_text(slot, start, text))
      == after_text(slot, after_gap(slot, start), spaced(text.word_list()))
  }

  from = text.word_start(0)
  gaps = text[..from]
  gaps_are_space_bytes(gaps)
  gaps_count_once(slot, start, letters_in(gaps))
  if from == text.size { return }

  to = text.word_end(from + 1)
  (word, rest) = (text[from..to], text[to..])
  text_in_two(slot, after_text(slot, start, gaps), word, rest)
  text_in_two(slot, start, gaps, word + rest)
  after_word = after_text(slot, after_gap(slot, start), word)
  only_words_matter(slot, after_word, rest)
  prove spaced(text.word_list()) == (word + " ") + spaced(rest.word_list())
  a_space_is_a_gap(slot, after_word)
  text_in_two(slot, after_gap(slot, start), word, " ")
  text_in_two(slot, after_gap(slot, start), word + " ", spaced(rest.word_list()))
}

// A tab would be measured as itself in a line, and as a space here.
spec fn has_plain_gaps(letters: [Char]) -> Bool {
  every letter in letters { letter == ' ' or not is_gap(letter) }
}

proof fn words_have_plain_gaps(words: [[u8]]) {
  require every word in words { is_word(word) }
  decreases words.size
  claim is_utf8(spaced(words)) and has_plain_gaps(letters_in(spaced(words)))

  gaps_are_space_bytes([])
  word = words.last() else return
  earlier = words[..words.size - 1]
  words_have_plain_gaps(earlier)
  gaps_are_space_bytes(word)
  letters_add_up(spaced(earlier), word + " ")
}

pub proof fn letters_add_up(first: [u8], second: [u8]) {
  require is_utf8(first), is_utf8(second)
  claim is_utf8(first + second)
  claim letters_in(first + second) == letters_in(first) + letters_in(second)
}

// Whether the text has got no further than `x` pixels along `line`.
spec fn is_within(place: Place?, line: Int, x: Int) -> Bool {
  reached = place else return false
  word = reached.word else 0
  0 <= word <= x and (reached.line < line or (reached.line == line and reached.x + word <= x))
}

proof fn a_line_doesnt_overflow(slot: Slot, start: Place?, line: Int, letters: [Char]) {
  require is_within(start, line, 0), line <= slot.max_lines
  require every letter in letters { slot.font.widths.has(letter) }
  require has_plain_gaps(letters), slot.font.total_width(letters) <= slot.width
  decreases letters.size
  claim is_within(after_letters(slot, start, letters), line, slot.font.total_width(letters))

  if letters.size > 0 {
    a_line_doesnt_overflow(slot, start, line, letters[..letters.size - 1])
  }
}

proof fn lines_dont_overflow(slot: Slot, lines: [Line]) {
  spec text = spaced(lines.map(line => line.text.bytes))

  require lines.size <= slot.max_lines, every line in lines { slot.has_room_for(line) }
  decreases lines.size

  claim is_utf8(text)
  claim if has_plain_gaps(letters_in(text)) {
    is_within(after_text(slot, top_left(), text), lines.size + 1, 0)
  }

  last = lines.last() else return
  earlier = spaced(lines[..lines.size - 1].map(line => line.text.bytes))
  lines_dont_overflow(slot, lines[..lines.size - 1])
  letters_are_chars(last.text)
  prove text == earlier + (last.text.bytes + " ")
  start = after_text(slot, top_left(), earlier)
  a_space_is_a_gap(slot, after_text(slot, start, last.text))
  text_in_two(slot, start, last.text, " ")
  text_in_two(slot, top_left(), earlier, last.text.bytes + " ")
  if has_plain_gaps(letters_in(text)) {
    a_line_doesnt_overflow(slot, start, lines.size, letters_in(last.text))
  }
}

proof fn a_word_is_one_stroke(slot: Slot, start: Place?, letters: [Char]) {
  require letters.size > 0, every letter in letters { not is_gap(letter) }
  decreases letters.size
  claim after_letters(slot, start, letters)
    == after_width(slot, start, slot.font.total_width(letters))

  if letters.size > 1 {
    a_word_is_one_stroke(slot, start, letters[..letters.size - 1])
  }
}
