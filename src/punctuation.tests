import system { FakeDisk }
import ./markup
import ./running { expect_exported_with_drops }

with Fs, Disk, FileInfo, FileControl = FakeDisk.new()

fn wording(source: Str, picks: [Size]) -> Text { markup.parse(source).words(picks).join(" ") }

test "punctuation closes up when the words beside it are dropped" {
  expect wording("Man held [in Leeds], police say", [0]) == "Man held in Leeds, police say"
  expect wording("Man held [in Leeds], police say", [1]) == "Man held, police say"
  expect wording("Is it over [at last]?", [1]) == "Is it over?"
  expect wording("Plan is ‘[very] risky [indeed]’", [0, 0]) == "Plan is ‘very risky indeed’"
  expect wording("Plan is ‘[very] risky [indeed]’", [1, 1]) == "Plan is ‘risky’"
}

test "punctuation closes up across several brackets" {
  source = "Man [held] [in Leeds], jailed [again]."
  expect wording(source, [1, 1, 1]) == "Man, jailed."
  expect wording(source, [1, 0, 0]) == "Man in Leeds, jailed again."
  expect wording(source, [0, 1, 0]) == "Man held, jailed again."
}

test "punctuation closes up after an opening mark when the next bracket comes before a closing one" {
  expect wording("Plan is ‘[very] [risky|bad]’", [1, 0]) == "Plan is ‘risky’"
  expect wording("Plan is ‘[very] [risky|bad]’", [0, 1]) == "Plan is ‘very bad’"
  expect wording("Plan is ‘[very] [risky|bad] [indeed]’", [1, 1, 1]) == "Plan is ‘bad’"
}

test "punctuation closes up when the mark is in another bracket, or touches one" {
  expect wording("Man held [in Leeds][, police say]", [1, 0]) == "Man held, police say"
  expect wording("Man held [in Leeds],[ police say]", [1, 0]) == "Man held, police say"
  expect wording("Plan ‘risky [for now]’[, says MP]", [1, 1]) == "Plan ‘risky’"
  expect wording("[Minister: ]‘[Very] risky plan’", [0, 1]) == "Minister: ‘risky plan’"
}

test "punctuation closes up when all that's between two marks may be dropped" {
  expect wording("Plan is ‘[very] [risky]’", [1, 0]) == "Plan is ‘risky’"
  expect wording("Plan is ‘[very] [risky]’", [0, 1]) == "Plan is ‘very’"
}

test "a possessive and a real bracket close up too" {
  expect wording("PM [Keir Starmer]’s plan fails", [1]) == "PM’s plan fails"
  expect wording(`Man \[[now] held [again]\]`, [1, 1]) == "Man [held]"
}

test "every closing mark closes up to the word before a drop" {
  mark = each(",.:;!?…)]’”'\"".char_list())
  typed = "{mark}".replace("]", `\]`)
  expect wording("a [b]{typed} c", [1]) == "a{mark} c"
}

test "every opening mark closes up to the word after a drop" {
  mark = each("([‘“'\"".char_list())
  typed = "{mark}".replace("[", `\[`)
  expect wording("a {typed}[b] c", [1]) == "a {mark}c"
}

test "a no-break space is an option like any other, and not a drop" {
  expect wording("a [b|\u{a0}], c", [1]) == "a \u{a0}, c"
}

test "a mark inside a word stays where it is" {
  expect wording("up [0].5%", [1]) == "up .5%"
  expect wording("the [=a MPs|MP]'[=a |s] plan", [0]) == "the MPs' plan"
  expect wording("an [un][lawful], act", [1, 0]) == "an lawful, act"
}

// Each has the text that's typed, and the text that it stands for when it's kept.
table Fragment  | typed: Str | kept: Str {
  word          | "a"        | "a"
  gap           | " "        | " "
  comma         | ","        | ","
  quote         | "'"        | "'"
  dash          | "-"        | "-"
  colon         | ":"        | ":"
  optional      | "[b]"      | "b"
  spaced_before | "[ c]"     | " c"
  spaced_after  | "[d ]"     | "d "
}

fn words_without_marks(text: Str) -> List<Text> {
  parted = text.replace("-", " ").replace(":", " ")
  parted.words().map(word => copy word.replace(",", "").replace("'", "")).filter(word => word != "")
}

test "closing up never joins or splits words, or loses a mark" (fragments: List<(Fragment, Bool)>) {
  var source = "", literal = "", picks = List<Size>(), opens_with_drop = false
  for (fragment, is_dropped) in fragments {
    source.add(fragment.typed)
    is_bracket = fragment.typed != fragment.kept
    if is_bracket {
      picks.push(if is_dropped { 1 } else { 0 })
    }

    if not (is_bracket and is_dropped) { literal.add(fragment.kept) }
    if is_bracket and is_dropped and literal.replace("'", "").is_blank() { opens_with_drop = true }
  }

  if opens_with_drop
      and literal.bytes.find_where(byte => byte != ' ' and byte != '\'') is some(at) {
    literal = literal[..at + 1].upper_ascii() + literal[at + 1..]
  }

  found = wording(source, picks)
  expect found.replace(" ", "") == literal.replace(" ", "")
  expect words_without_marks(found) == words_without_marks(literal)
  if not picks.has(1) { expect found == literal.words().list().join(" ") }
}

// The ways to carry on a well-spaced sentence, with what each says when its brackets take their
// first options, and their second. A _ marks the side on which a mark touches its neighbor.
table Sequel       | typed: Str       | first: Str    | second: Str {
  word             | " a"             | "a"           | "a"
  optional         | " [b]"           | "b"           | ""
  with_its_space   | "[ b]"           | "b"           | ""
  blank_option     | " [b| ]"         | "b"           | ""
  alternatives     | " [b|c]"         | "b"           | "c"
  comma            | ","              | "_,"          | "_,"
  optional_comma   | "[,]"            | "_,"          | ""
  aside            | "[, c]"          | "_, c"        | ""
  either_mark      | "[: c|?]"        | "_: c"        | "_?"
  closing_quote    | "’"              | "_’"          | "_’"
  plain_closing    | "'"              | "_'"          | "_'"
  closing_bracket  | `\]`             | "_]"          | "_]"
  possessive       | "’s"             | "_’s"         | "_’s"
  opening_quote    | " ‘[b]"          | "‘_ b"        | "‘_"
  plain_opening    | " '[b]"          | "'_ b"        | "'_"
  opening_bracket  | ` \[[b]`         | "[_ b"        | "[_"
  either_opening   | " [(|‘][b]"      | "(_ b"        | "‘_"
  after_a_lead     | " [c: ]'[b]"     | "c: '_ b"     | "'_"
  after_any_lead   | " [c: |d: ]‘[b]" | "c: ‘_ b"     | "d: ‘_"
  fraction         | " [0].5"         | "0.5"         | ".5"
  either_fraction  | " [0].[5|7]"     | "0.5"         | ".7"
  after_a_dash     | " a-‘[b]"        | "a-‘_ b"      | "a-‘_"
  after_a_colon    | " a:'[b]"        | "a:'_ b"      | "a:'_"
  after_no_break   | " a\u{a0}'[b]"   | "a\u{a0}'_ b" | "a\u{a0}'_"
  after_either     | " [c—|d:]([b]"   | "c—(_ b"      | "d:(_"
  after_a_prefix   | " [c–]'[b]"      | "c–'_ b"      | "'_"
  before_a_dash    | "’—a"            | "_’—a"        | "_’—a"
  before_no_break  | ",\u{a0}a"       | "_,\u{a0}a"   | "_,\u{a0}a"
  before_a_suffix  | "'[-c]"          | "_'-c"        | "_'"
  hyphenated_s     | "'s-a"           | "_'s-a"       | "_'s-a"
  quoted_s         | " [c ]'S a"      | "c 'S a"      | "'S a"
  s_after_a_colon  | " [c:]'S a"      | "c:'S a"      | "'S a"
  elided_s         | " [c ]’s-a"      | "c ’s-a"      | "’s-a"
  quoted_minus     | " [c ]'-5"       | "c '-5"       | "'-5"
  quoted_ellipsis  | " [c:]'… a"      | "c:'… a"      | "'… a"
  quoted_stop      | " [c ]'?' a"     | "c '?' a"     | "'?' a"
  cut_off_ellipsis | " '[…] a"        | "'… a"        | "'a"
  broken_off       | " a—'[ c]"       | "a—' c"       | "a—'"
  ends_in_a_colon  | " a:'[-c]"       | "a:'-c"       | "a:'"
  ends_in_a_dash   | " [c-]'? a"      | "c-'? a"      | "_'? a"
}

fn expect_well_spaced(sequels: [(Sequel, Bool)]) {
  var source = "a", said = "a", picks = List<Size>()
  for (sequel, takes_second) in sequels {
    source.add(sequel.typed)
    said.add(" {if takes_second { sequel.second } else { sequel.first }}")
    brackets = sequel.typed.count("[") - sequel.typed.count(`\[`)
    picks.grow_by(brackets, if takes_second { 1 } else { 0 })
  }

  expected = said.words().list().join(" ").replace("_ ", "").replace(" _", "").replace("_", "")
  expect wording(source, picks) == expected
}

test "whatever is dropped from a well-spaced sentence, it stays well spaced" (
  sequels: List<(Sequel, Bool)>,
) {
  expect_well_spaced(sequels)
}

test "a sentence stays well spaced for any two ways to carry it on" {
  first = (each(Sequel.all), each(false, true))
  for sequel in Sequel.all {
    for takes_second in [false, true] { expect_well_spaced([first, (sequel, takes_second)]) }
  }
}

test "a mark closes up beside a dash, a colon or a no-break space" {
  (typed, banner) = each(
    ("New anti-‘[very] woke’ row", "New anti-‘woke’ row"),
    ("‘We were wrong [from day one]’—minister", "‘We were wrong’—minister"),
    ("PM:‘[very] sorry’", "PM:‘sorry’"),
    ("PM:'[very] sorry'", "PM:'sorry'"),
    ("Man held [in Leeds],\u{a0}police say", "Man held,\u{a0}police say"),
  )

  expect_exported_with_drops(typed, banner)
}

test "a plain quote stays with its own word" {
  (typed, banner) = each(
    ("Fans cheer [reunited ]'S Club' stars", "Fans cheer 'S Club' stars"),
    ("Minister makes 'sorry [not sorry]'[-style] apology", "Minister makes 'sorry' apology"),
  )

  expect_exported_with_drops(typed, banner)
}

test "one mark closes up to another" {
  expect_exported_with_drops("‘Sorry’ [today], says PM", "‘Sorry’, says PM")
}

test "a possessive closes up to whichever word is left, with no warning" {
  expect_exported_with_drops("Police quiz [Starmer]’s aide", "Police quiz’s aide")
}
