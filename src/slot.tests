import ./samples { sample_slot }

fn broken(text: Str, width: Width, max_lines: LineCount) -> List<Text> {
  words: List<Text> = text.words().map(word => copy word)
  sample_slot(width, max_lines).wrap(words).map(line => "{line.text}:{line.width}")
}

test "a line may fill its slot to the pixel, and no further" {
  expect broken("ab cd", 45, 2) == ["ab cd:45"]
  expect broken("ab cd", 44, 2) == ["ab:20", "cd:20"]
}

test "lines break by width, and not by the count of letters" {
  expect broken("iii iii", 60, 2) == ["iii iii:35"]
  expect broken("WWW WWW", 60, 2) == ["WWW:60", "WWW:60"]
}

test "each line takes as many words as it can" {
  expect broken("a b c d e", 40, 2) == ["a b c:40", "d e:25"]
}

test "a word is never split, even at a hyphen" {
  expect broken("a re-run", 59, 9) fails Overflow.wide_word(Line { text: "re-run", width: 60 })
}

test "too many lines are refused" {
  expect broken("ab cd ef", 44, 2) fails Overflow.lines_needed(3)
}
