const top_slot = `{"name": "Top", "width": 90, "lines": 2, "font": "big"}`
const big_font = `"big": {" ": 4, "é": 9}`

fn file_with(slots: Str, fonts: Str) -> Text { "\{\"slots\": [{slots}], \"fonts\": \{{fonts}}}" }

fn refusal(slots: Str = top_slot, fonts: Str = big_font) -> Text {
  _ = read_slots(file_with(slots, fonts)) catch invalid { return invalid.reason }
  "accepted"
}

test "each slot gets its size and the table that it names" {
  side_slot = `{"name": "Side", "width": 30, "lines": 3, "font": "small"}`
  small_font = `"small": {" ": 2, "é": 5}`
  slots = read_slots(file_with("{top_slot}, {side_slot}", "{small_font}, {big_font}"))
  expect slots.map(slot => "{slot.name} {slot.width}x{slot.max_lines}") == ["Top 90x2", "Side 30x3"]
  expect slots[0].font.measure("é é") == 22 and slots[1].font.measure("é é") == 12
}

test "slots have to make sense" {
  expect refusal(slots: "") == "it has no slots"
  expect refusal(slots: "{top_slot}, {top_slot}") == "two slots are named “Top”"
  expect refusal(slots: top_slot.replace("big", "huge")) == "there's no font named “huge”"
  expect refusal(slots: top_slot.replace("Top", " ")).contains("slots[0].name")
  expect refusal(slots: top_slot.replace("90", "0")).contains("slots[0].width")
  expect refusal(slots: top_slot.replace("2", "0")).contains("slots[0].lines")
}

test "a width is a whole number of pixels, given once" {
  expect refusal(fonts: big_font.replace("9", each("9.5", "-1", `9, "é": 8`))).contains("é")
}

test "a table has single characters, including the space" {
  expect refusal(fonts: big_font.replace("é", "fi"))
    == "“fi” in the font “big” isn't a single character"
  expect refusal(fonts: `"big": {"a": 1}`) == "the font “big” has no width for a space"
}
