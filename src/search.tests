import random
import ./font { NoWidth }
import ./markup
import ./samples { sample_slot }
import ./slot { LineCount, Width }

fn best(source: Str, width: Width, max_lines: LineCount = 1) -> Text? {
  parsed = markup.parse(source)
  picks = try best_picks(parsed, sample_slot(width, max_lines))
  parsed.words(picks).join(" ")
}

test "the first alternative that fits is taken" {
  expect best("a [bbb|cc|d]", 45) == "a bbb"
  expect best("a [bbb|cc|d]", 44) == "a cc"
  expect best("a [bbb|cc|d]", 25) == "a d"
  expect best("a [bbb|cc|d]", 24) is none
}

test "an alternative with more letters may be the narrower" {
  expect best("[WW|iiiii]", 30) == "iiiii"
}

test "one step is better than two" { expect best("[aaaa] b [c] [d]", 69) == "B c d" }

test "between equals, the earlier bracket keeps its words" { expect best("[a] [b] c", 25) == "a c" }

test "a tie is one step, and switches even where half of it would do" {
  expect best("[a] [=t bb|b] [=t cc|c]", 55) == "a b c"
}

test "a wording that's wider in all may break better" {
  expect best("[aaaaa|a a a a]", 40, 2) == "a a a a"
}

test "a bracket inside a word moves the whole word to the next line" {
  expect best("a b[cc|c]d", 45, 1) == "a bcd"
  expect best("a b[cc|c]d", 45, 2) == "a bccd"
}

test "dropping every word doesn't count as fitting" {
  expect best("[aa] [bb]", 19) is none
  expect best("[|a]", 10) == "a"
  expect best(" ", 10) is none
}

test "a letter with no width is reported, wherever it is" {
  expect best("too wide [a|é]", 1) fails NoWidth { letter: 'é' }
}

test "a hundred brackets are searched in good time" {
  expect best("[a] ".repeat(100), 100, 3) == "a ".repeat(21).trim()
}

// The rest compares the search with trying every wording. It uses none of the program's own code to
// say what's right.
table Snippet | text: Str {
  dropped     | ""
  narrow      | "i"
  wide        | "WW"
  two_words   | "a bb"
  spaced      | " a\t"
}

type TieName = p | q
type Rank = Size where it < 3

// A tie's pin is that of its first bracket.
data Typed {
  lead: Snippet,
  has_space: Bool,
  options: [Snippet; 3],
  has_third: Bool,
  tie: TieName?,
  pin: Rank? = none,
}

type TypedLine = List<Typed> where it.size <= 6
type SmallWidth = Width where it <= 200
type FewLines = LineCount where it <= 4

fn Typed.option_count(self) -> Size {
  if @tie == :p or (@tie is none and @has_third) { 3 } else { 2 }
}

fn Typed.before(self) -> Text {
  if @has_space { " {@lead.text} " } else { copy @lead.text }
}

fn model_fits(text: Str, width: Int, max_lines: Int) -> Bool {
  var lines = 0, used = 0
  for word in text.words() {
    size = word.bytes.sum(byte => if byte == 'i' { 5 } else if byte == 'W' { 20 } else { 10 })
    if size > width { return false }
    if lines > 0 and used + 5 + size <= width {
      used += 5 + size
    } else {
      (lines, used) = (lines + 1, size)
    }
  }

  1 <= lines <= max_lines
}

// Raises the first letter, unless a capital comes straight after it.
fn model_capital(text: Str) -> Text {
  wording = text.trim()
  if wording.is_empty() or wording.get(1) is some('A'..='Z') { return wording }
  wording[..1].upper_ascii() + wording[1..]
}

// Returns the best wording, by counting through a rank for every bracket.
fn model_best(typed: [Typed], width: Int, max_lines: Int) -> Text? {
  var winner: (Int, Text)? = none
  for number in 0..3.pow(typed.size) {
    ranks = List.filled_by(typed.size, at => number / 3.pow(typed.size - 1 - at) % 3)
    var steps = 0, text = "", is_allowed = true, opens_with_drop = false
    for at, item in typed {
      leader =
        typed[..at].find_where(other => item.tie is not none and other.tie == item.tie) else at
      if ranks[at] >= item.option_count() or ranks[at] != ranks[leader] { is_allowed = false }
      if leader == at and item.pin is some(pin) and ranks[at] != pin { is_allowed = false }
      if leader == at { steps += ranks[at] }
      text.add("{item.before()}{item.options[ranks[at]].text}")
      if text.is_blank() { opens_with_drop = true }
    }

    if opens_with_drop { text = model_capital(text) }
    is_better = winner is none or (winner is some((least, _)) and steps < least)
    if is_allowed and is_better and model_fits(text, width, max_lines) {
      winner = (steps, text.words().list().join(" "))
    }
  }

  winner.map(((_, text)) => copy text)
}

fn expect_same_as_model(typed: [Typed], width: Width, max_lines: LineCount) {
  var built = Headline.new(), pinned = List<Size?>()
  for item in typed {
    built.add_fixed(item.before())
    options: List<Text> = item.options[..item.option_count()].map(option => copy option.text)
    built.add_bracket(options, item.tie.map(tie => "{tie.name}"))
    if pinned.size < built.option_counts.size { pinned.push(item.pin) }
  }

  found = best_picks(built, sample_slot(width, max_lines), pinned)
  expect found.map(picks => built.words(picks).join(" ")) == model_best(typed, width, max_lines)
}

test "the search agrees with trying every wording" (
  typed: TypedLine,
  width: SmallWidth,
  max_lines: FewLines,
) {
  expect_same_as_model(typed, width, max_lines)
}

// Generated values lean to the small and the extreme, where most slots are roomy or hopeless.
test "the search agrees with trying every wording of full-length headlines in tight slots" {
  var rng = random.new(2027)
  for _ in 0..400 {
    var typed = List<Typed>()
    for _ in 0..5 {
      typed.push(Typed {
        lead: Snippet.all[rng.below(2)],
        has_space: rng.below(4) > 0,
        options: [Snippet.all[rng.below(5)], Snippet.all[rng.below(5)], Snippet.all[rng.below(5)]],
        has_third: rng.below(2) == 0,
        tie: TieName.all.get(rng.below(4)),
      })
    }

    max_lines = 1 + rng.below(3)
    width = Width((90 + rng.below(90)) / max_lines)
    expect_same_as_model(typed, width, LineCount(max_lines))

    for edit item in typed { item.pin = Rank.of(rng.below(10)) }
    expect_same_as_model(typed, width, LineCount(max_lines))
  }
}
