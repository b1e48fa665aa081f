import ./markup

fn choices_in(source: Str) -> List<Choice> { choices_of(markup.parse(source)) }

// Pins a bracket of one source to its second option, and returns which bracket of the other source
// has the pin, or none if it's lost.
fn pin_after_edit(before: Str, bracket: Size, after: Str) -> Size? {
  var pins = Pins.new()
  pins.pin(choices_in(before)[bracket], 1)
  choices = choices_in(after)
  ranks = pins.ranks(choices)
  expect ranks.count(rank => rank is not none) + pins.lost(choices).size == 1
  ranks.find(1)
}

test "a tie is listed once, where it first appears" {
  choices = choices_in("[=a Police  officers|Force] [now] face[=a |s] [|new] [case|probe]")
  expect choices.map(choice => copy choice.names) == [
    ["Police officers … (drop s)", "Force … s"],
    ["now", "(drop now)"],
    ["(drop new)", "new"],
    ["case", "probe"],
  ]
}

test "an option that's just a no-break space is named as a drop, and never names one" {
  expect choices_in("a [\u{a0}|b|]")[0].names == ["(drop b)", "b", "(drop b)"]
}

test "a pin stays with its bracket while anything else is edited" {
  expect pin_after_edit("[a] [b|c] d", 1, "[new] [a|e] f [b|c]") == 2
  expect pin_after_edit("[a] [b|c] d", 1, "[b|c] [a]") == 0
  expect pin_after_edit("[a]", 0, "[a|]") == 0
}

test "a pin is lost if its bracket's options or tie name change" {
  after = each("a", "[a|c]", "[b|a]", "[a|b|]", "[a |b]", "[=t a|b] [=t c|d]")
  expect pin_after_edit("[a|b]", 0, after) is none
}

test "a tie is the same one while all its brackets are" {
  tie = "[=t a|b] [=t c|d]"
  expect pin_after_edit(tie, 0, "[a|b] [=t a|b] e [=t c|d]") == 1
  expect pin_after_edit(tie, 0, "[=t c|d] [=t a|b]") == 0
  after = each("[=t a|b] [=t c|e]", "[=u a|b] [=u c|d]", "[=t a|b] [=t c|d] [=t c|d]")
  expect pin_after_edit(tie, 0, after) is none
}

test "identical brackets are told apart by their order, while there are as many" {
  twin = each(0, 1)
  expect pin_after_edit("[a] [a]", twin, "[b] [a] c [a]") == twin + 1
  expect pin_after_edit("[a] [a]", twin, each("[a]", "[a] [a] [a]")) is none
  expect pin_after_edit("[a]", 0, "[a] [a]") is none
}

test "a bracket has one pin at most, and unpinning it leaves the others" {
  choices = choices_in("[a] [a] [b|c|d]")
  var pins = Pins.new()
  for choice in choices { pins.pin(choice, 1) }
  pins.pin(choices[2], 2)
  pins.unpin(choices[0].anchor)
  expect pins.ranks(choices) == [none, 1, 2] and pins.lost(choices).is_empty()
}
