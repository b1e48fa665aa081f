// Returns what can be shown after each piece. An empty one is a drop.
fn shown_after_each(pieces: [Str]) -> List<Text> {
  var lead = Lead.no_drop, shown = List<Text>()
  for at, piece in pieces {
    (letters, next) = lead.add(piece.char_list(), piece.is_empty(), at + 1 == pieces.size)
    shown.push(Text.from_chars(letters))
    lead = next
  }

  shown
}

test "a first letter after a drop waits for the next character, or for the end" {
  expect shown_after_each(["", "‘i", "", "Phone"]) == ["", "‘", "", "iPhone"]
  expect shown_after_each(["", "‘i", "", "ce"]) == ["", "‘", "", "Ice"]
  expect shown_after_each(["", "i", ""]) == ["", "", "I"]
}

test "nothing waits or is raised if the first character comes before any drop" {
  expect shown_after_each(["a", "", "b"]) == ["a", "", "b"]
}

test "however a wording is cut up, it gets the same capital as it does whole" {
  texts: List<Str> = ["", " ", "‘", "i", "P", "\u{301}", "5", "(ice"]
  first = each(texts)
  for second in texts {
    for third in texts {
      for fourth in texts {
        pieces = [first, second, third, fourth]
        whole = pieces.join("").char_list()
        has_drop = pieces.first_where(piece => piece != " " and piece != "‘") == ""
        expect shown_after_each(pieces).join("").char_list()
          == if has_drop { capitalized(whole) } else { whole }
      }
    }
  }
}
