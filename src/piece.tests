fn bracket_of(options: [Text]) -> Piece { :bracket(Bracket { options, tie: none, choice: 0 }) }

test "a drop leaves out its bracket's first option that isn't one" {
  piece = bracket_of(["", " ", "big", "huge"])
  drop = each("", " ")
  expect piece.is_drop(drop) and piece.put_back(drop) == "big"
  expect not piece.is_drop("huge") and piece.put_back("huge") == "huge"
}

test "a space outside the brackets isn't a drop" {
  expect not Piece.fixed(" ").is_drop(" ") and Piece.fixed(" ").put_back(" ") == " "
}

test "a no-break space is only a drop where every kind of space counts" {
  options: List<Text> = ["\u{a0}", "big", ""]
  expect not bracket_of(options).is_drop("\u{a0}") and bracket_of(options).put_back("") == "\u{a0}"
  expect dropped_words(options, each("\u{a0}", ""), :any_kind) == "big"
}
