import ./piece { Bracket, Piece }

fn wording(source: Str, picks: [Size]) -> Text { parse(source).words(picks).join(" ") }

// Returns the problem and the text that it points at.
fn mistake_in(source: Str) -> (Problem, Text)? {
  _ = parse(source) catch mistake {
    return (mistake.problem, copy source[mistake.span.start..mistake.span.end])
  }

  none
}

test "bracketed words may be dropped" {
  expect wording("A [very senior] minister", [0]) == "A very senior minister"
  expect wording("A [very senior] minister", [1]) == "A minister"
}

test "alternatives can't be dropped unless one is empty" {
  expect parse("[investigate|probe]").option_counts == [2]
  expect wording("Police [investigate|probe]", [1]) == "Police probe"
  expect wording("Fire [in north London|in London|]", [2]) == "Fire"
}

test "a tie's name isn't part of the headline" {
  source = "[=a Officers|Force] face[=a |s] inquiry"
  expect wording(source, [0]) == "Officers face inquiry"
  expect wording(source, [1]) == "Force faces inquiry"
  expect wording("[=1 either] A [=1 or B]", [1]) == "A"
}

test "the marks can be typed as themselves" {
  expect wording(`Live | \[sic\] a\b = \\[\=c\|d]`, [0]) == `Live | [sic] a\b = \=c|d`
}

test "a mistake is pointed out" {
  expect mistake_in("é [b") == (:unclosed, "[")
  expect mistake_in("a b]") == (:unopened, "]")
  expect mistake_in("[a [=x b]]") == (:nested, "[=x ")
  expect mistake_in("a [] b") == (:no_words, "[]")
  expect mistake_in("a [ | ] b") == (:no_words, "[ | ]")
  expect mistake_in("[= a|b]") == (:unnamed_tie, "[= ")
  expect mistake_in("[=who a|b] [=hwo c|d]") == (:lone_tie("who"), "[=who a|b]")
  expect mistake_in("[=x a|b] [=x c|d|e]") == (:uneven_tie("x", 2), "[=x c|d|e]")
}

table Keystroke | typed: Str {
  letter        | "a"
  accent        | "é"
  space         | " "
  open          | "["
  close         | "]"
  bar           | "|"
  equals        | "="
  backslash     | `\`
}

test "any typing is either read or pointed out" (keys: List<Keystroke>) {
  source = keys.map(key => key.typed).join("")
  expect tokens(source).map(token => source[token.span.start..token.span.end]).join("") == source
  if mistake_in(source) is some((_, pointed_at)) { expect not pointed_at.is_empty() }
}

fn escaped(keys: [Keystroke]) -> Text {
  keys
    .map(key => if key is :letter | :accent | :space { "{key.typed}" } else { "\\{key.typed}" })
    .join("")
}

fn as_text(keys: [Keystroke]) -> Text { keys.map(key => key.typed).join("") }

test "text is read back as it was written, inside brackets and out" (
  before: List<Keystroke>,
  first: List<Keystroke>,
  second: List<Keystroke>,
  after: List<Keystroke>,
) {
  parsed = parse("x{escaped(before)}[{escaped(first)}y|{escaped(second)}]{escaped(after)}z")
  options: List<Text> = ["{as_text(first)}y", as_text(second)]
  expected: List<Piece> = [
    :fixed("x{as_text(before)}"),
    :bracket(Bracket { options, tie: none, choice: 0 }),
    :fixed("{as_text(after)}z"),
  ]
  expect parsed.pieces == expected
}
