test "a word needs more than punctuation and spaces" {
  expect has_a_word(each("a", "(é)", "7", "£", "中", "💔"))
  expect not has_a_word(each("", " \t", "?!", "‘’", "[…] – «»", "\u{a0}", "\u{200b}"))
}
