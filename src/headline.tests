fn Headline.wording(self, picks: [Size]) -> Text { @words(picks).join(" ") }

fn officers() -> Headline {
  var headline = Headline.new()
  headline.add_bracket(["Officers", "Force"], "who")
  headline.add_fixed(" ")
  headline.add_bracket(["now", ""], none)
  headline.add_fixed(" face")
  headline.add_bracket(["", "s"], "who")
  headline.add_fixed(" alleged leak")
  headline
}

test "tied brackets are one choice" {
  expect officers().option_counts == [2, 2]
  expect officers().wording([0, 0]) == "Officers now face alleged leak"
  expect officers().wording([1, 0]) == "Force now faces alleged leak"
}

test "a dropped word leaves no gap" {
  expect officers().wording([0, 1]) == "Officers face alleged leak"
}

test "brackets in different ties, or in none, are separate choices" {
  var headline = officers()
  headline.add_bracket(["a", "b", "c"], "other")
  headline.add_bracket(["d", "e"], none)
  expect headline.option_counts == [2, 2, 3, 2]
}

test "a bracket can't join a tie that has another number of options" {
  var headline = officers()
  expect headline.add_bracket(["a", "b", "c"], "who") fails UnevenTie { expected: 2 }
  expect headline == officers()
}

test "each drop and swap is listed" {
  expect officers().changes(officers().parts([0, 0])).is_empty()
  expect officers().changes(officers().parts([1, 1])) == ["Officers → Force", "−now", "+s"]
}

fn words_of_texts(texts: [Str]) -> List<Text> {
  var headline = Headline.new()
  for text in texts { headline.add_fixed(text) }
  headline.words([])
}

test "words part at every ASCII space, and nowhere else" {
  space = each(" ", "\t", "\n", "\r\n", "\x0c", "  ")
  expect words_of_texts(["alleged{space}", "fraud"]) == ["alleged", "fraud"]
  expect words_of_texts(["alleged{space}fraud"]) == ["alleged", "fraud"]
  expect words_of_texts([" re-", "", "run\u{a0}2 "]) == ["re-run\u{a0}2"]
}
