import ./samples { draft_of, with_pin }

test "an export is refused for a mistake, or for having no words" {
  expect of(draft_of("a [b")) == :has_mistake
  expect of(draft_of(" ")) == :has_no_words
}

test "lost pins are refused after a mistake, and ahead of stray marks or having no words" {
  draft = with_pin(with_pin(draft_of("[a] b"), 0, 0, 0), 1, 0, 1)
  expect of(draft.retyped("[a")) == :has_mistake
  expect of(draft.retyped(each("b", "[Storm]: b", " "))) == :has_lost_pins(["Card", "Ticker"])
}
