// Why a wording has every letter of its parts.
part of headline

// Closing up takes out nothing but spaces.
pub proof fn Headline.keeps_every_letter(self, picks: [Size], parts: [Text]) {
  require @has_parts(picks, parts)
  claim @text_for(picks).word_list().flat_map(word => word) == without_spaces(parts.join(""))

  @keeps_letters_up_to(picks, parts, parts.size)
  words_keep_every_letter(@text_for(picks))
}

proof fn Headline.keeps_letters_up_to(self, picks: [Size], parts: [Text], count: Int) {
  require @has_parts(picks, parts), 0 <= count <= parts.size
  decreases count
  claim without_spaces(@text_up_to(picks, count)) == without_spaces(parts[..count].join(""))

  if count == 0 { return }
  @keeps_letters_up_to(picks, parts, count - 1)
  trimming_keeps_letters(parts[count - 1])
  phrase = @phrase_for(picks, count - 1) else return
  prove phrase.text == parts[count - 1].trim()
  prove without_spaces(@seam_after(picks, count - 1).text_of(phrase)) == without_spaces(phrase.text)
  prove parts[..count].join("") == parts[..count - 1].join("") + parts[count - 1].bytes
}

proof fn trimming_keeps_letters(text: [u8]) {
  claim without_spaces(text.trim()) == without_spaces(text)

  // What's trimmed from each end is all spaces.
  start = spaces_from(text, 0)
  filter_none(text[..start], byte => not byte.is_space())

  // The prover finds this half by itself, but a reader would miss it.
  filter_none(text[spaces_back(text, start, text.size)..], byte => not byte.is_space())
}

proof fn words_keep_every_letter(text: [u8]) {
  decreases text.size
  claim text.word_list().flat_map(word => word) == without_spaces(text)

  start = text.word_start(0)
  filter_none(text[..start], byte => not byte.is_space())
  if start == text.size { return }
  end = text.word_end(start + 1)
  words_keep_every_letter(text[end..])
  prove text[start..end].filter(byte => not byte.is_space()) == text[start..end]
}
