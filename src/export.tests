import ./samples { draft_of, with_pin }

test "a slot's pins are exported in bracket order, even if they leave it no fit" {
  exported = of(with_pin(with_pin(draft_of("[=t a|b] [=t c|d] [e] [long]"), 1, 2, 0), 1, 0, 1))
  expect not json.encode(exported.slots[0]).contains("pins")
  expect json.encode(exported.slots[1])
    == `{"name":"Ticker","fits":false,"lines":[],"problem":"No version fits with your pins.",`
      + `"pins":[{"bracket":1,"option":2},{"bracket":3,"option":1}]}`
}
