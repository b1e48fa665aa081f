fn raised(text: Str) -> Text { Text.from_chars(capitalized(text.char_list())) }

test "a small first letter becomes its capital" {
  expect raised("health minister") == "Health minister"
  expect raised("émigrés") == "Émigrés"
    and raised("e\u{301}migre\u{301}s") == "E\u{301}migre\u{301}s"
  expect raised("anti-EU MP") == "Anti-EU MP" and raised("a") == "A"
}

test "it's looked for past spaces, opening quotes and opening round brackets" {
  lead_in = each(" ", "\t", "\u{a0}", "‘", "“", "'", "\"", "(", " (“ ‘")
  expect raised("{lead_in}we did") == "{lead_in}We did"
}

test "a letter with a capital straight after it stays" {
  name = each("iPhone", "‘eBay’", "éÉ", "e\u{301}Bay", "e\u{323}\u{302}B")
  expect raised(name) == name
  expect raised("a Tory") == "A Tory" and raised("e-Bike") == "E-Bike"
}

test "no later letter is raised in place of any other first character" {
  text =
    each("£5m lost", "40 homes", "[sic] a", "’s plan", ", a", "#a", "Storm hits", "ⅷ a", "‘ ", "")
  expect raised(text) == text
}

test "a letter with no capital of its own is spelled out, or else stays" {
  expect raised("ßa") == "Ssa" and raised("ﬁre") == "Fire" and raised("ǆa") == "ǅa"
  expect raised("ĸa") == "ĸa" and raised("აბ") == "აბ"
}

// Georgian has capitals, but never starts a word with one.
test "every small letter that has a capital gets one, and is still the same letter" {
  for code in 0..0x2_0000 {
    letter = Char.of(u32(code)) else continue
    if not is_small(letter) or unicode.script(letter) is :georgian { continue }
    shown = raised("{letter}")
    expect unicode.upper(shown) == unicode.upper("{letter}")
    expect is_small(shown.char_list()[0]) == (unicode.upper(shown) == "{letter}")
  }
}
