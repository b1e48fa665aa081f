import ./samples { sample_font }

test "a text is as wide as its letters and spaces" {
  expect sample_font().measure("") == 0
  expect sample_font().measure("Win it") == 20 + 5 + 10 + 5 + 5 + 10
}

test "a letter is measured once, however many bytes it has" {
  expect Font { widths: Map.of_pairs([('é', Pixels(7))]) }.measure("éé") == 14
}

test "a missing width isn't guessed" {
  expect sample_font().measure("café") fails NoWidth { letter: 'é' }
}
