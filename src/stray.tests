// Types headlines from fragments whose roles are known, and compares what can be exported with the
// rule for stray marks. For dashes and no-break spaces the model reads the wording, once it has
// closed up. Otherwise it never looks at a letter, and uses none of the program's code.
import ./draft { Draft }
import ./export
import ./markup
import ./samples { sample_slot }

// A narrow slot has no room for a W, so there a bracket that starts with one takes its next option.
// The roles are w for a word, p for a pause, s for a stop, _ for a drop, ( for an opening mark,
// q for a closing quote, S for a possessive and ) for any other closing mark.
table Fragment    | typed: Str      | wide: Str | narrow: Str {
  word            | "a"             | "w"       | "w"
  gap             | " "             | ""        | ""
  no_break_gap    | "\u{a0}"        | ""        | ""
  optional        | "[W]"           | "w"       | "_"
  blank_option    | "[W| ]"         | "w"       | "_"
  empty_at_first  | "[|W]"          | "_"       | "_"
  shorter         | "[W|a]"         | "w"       | "w"
  aside           | "[, W,]"        | "pwp"     | "_"
  word_or_comma   | "[W|,]"         | "w"       | "p"
  comma           | ","             | "p"       | "p"
  colon           | ":"             | "p"       | "p"
  semicolon       | ";"             | "p"       | "p"
  hyphen          | " - "           | "p"       | "p"
  en_dash         | "\u{a0}– "      | "p"       | "p"
  em_dash         | " —\u{a0}"      | "p"       | "p"
  dash_and_aside  | " –[ W] "       | "pw"      | "p_"
  minus           | " –5"           | "w"       | "w"
  prefix          | "a-"            | "w"       | "w"
  suffix          | "-a"            | "w"       | "w"
  long_suffix     | "—a"            | "w"       | "w"
  range           | "[W]–5"         | "w"       | "_w"
  spaced_option   | "[W | ]"        | "w"       | "_"
  full_stop       | ". "            | "s"       | "s"
  question        | "?\u{a0}"       | "s"       | "s"
  exclamation     | "! "            | "s"       | "s"
  two_stops       | "?! "           | "ss"      | "ss"
  quoted_stop     | ".’ "           | "sq"      | "sq"
  fraction        | ".5"            | "w"       | "w"
  split_fraction  | ".[W]5"         | "w"       | "w_w"
  ellipsis        | "… "            | "w"       | "w"
  single_opening  | " ‘"            | "("       | "("
  double_opening  | " “"            | "("       | "("
  round_opening   | "("             | "("       | "("
  single_closing  | "’ "            | "q"       | "q"
  double_closing  | "”"             | "q"       | "q"
  round_closing   | ")"             | ")"       | ")"
  square_opening  | ` \[`           | "w"       | "w"
  square_closing  | `\] `           | "w"       | "w"
  apostrophe      | " ’90s"         | "w"       | "w"
  plain_opening   | " 'a"           | "(w"      | "(w"
  plain_closing   | "a' "           | "wq"      | "wq"
  opens_optional  | " '[W]"         | "(w"      | "(_"
  closes_optional | "[W]' "         | "wq"      | "_q"
  opens_double    | " \"[W]"        | "(w"      | "(_"
  closes_double   | "[W]\" "        | "wq"      | "_q"
  possessive      | "[W]’s "        | "wS"      | "_S"
  plain_s         | "[W]'s[ W | ]a" | "wSw"     | "_S_w"
  quoted_s        | " [W ]'S "      | "w(w"     | "_(w"
  quoted_ellipsis | " [W:]'… "      | "wp(w"    | "_(w"
  decade          | "[W]’90s"       | "w"       | "_)w"
  broken_off      | "[W:]', "       | "wpqp"    | "_qp"
}

fn has_stray_roles(roles: Str) -> Bool {
  var marked = "^{roles}$"
  while marked.contains("__") { marked = marked.replace("__", "_") }
  ["^_p", "^_s", "p_p", "p_s", "p_$", "(_)", "(_q", "(_S", "^_q", "^_S", "p_S"].any(
    stray => marked.contains(stray)
  )
}

fn draft_of(source: Str, is_narrow: Bool) -> Draft {
  var slot = sample_slot(if is_narrow { 1000 } else { 1_000_000 })
  for letter in "\u{a0}–—…‘’“”".chars { slot.font.widths[letter] = 10 }
  slot.font.widths['W'] = 2000
  Draft.new(source, [slot])
}

// Its no-break spaces are made ordinary ones, once it has closed up.
fn wording_in(draft: Draft) -> Text {
  :read([:fits(fit)]) = draft.reading else panic("every wording fits once its Ws are gone")
  fit.text().replace("\u{a0}", " ").words().list().join(" ")
}

// Says of each dash whether it has a space or an end beside it.
fn loose_dashes(text: Str) -> List<Bool> {
  letters = " {text} ".char_list()
  var loose = List<Bool>()
  for at, letter in letters {
    if letter is '-' | '–' | '—' {
      loose.push(letters[at - 1].is_space() or letters[at + 1].is_space())
    }
  }

  loose
}

fn expect_same_as_model(fragments: [Fragment]) {
  source = fragments.map(fragment => fragment.typed).join("")
  for is_narrow in [false, true] {
    roles = fragments.map(fragment => if is_narrow { fragment.narrow } else { fragment.wide })
    draft = draft_of(source, is_narrow)
    wording = wording_in(draft)

    // No fragment has a dash in a bracket, so a bracket stands in for the words that it drops.
    were_loose = loose_dashes(source.replace("[W | ]", "W "))
    are_loose = loose_dashes(wording)
    is_stray = has_stray_roles(roles.join(""))
      or List.filled_by(are_loose.size, at => are_loose[at] and not were_loose[at]).has(true)
      or wording != wording_in(draft_of(source.replace("\u{a0}", " "), is_narrow))

    is_exported = export.of(draft).slots[0].fits catch _ { false }
    expect is_exported == not is_stray
  }
}

type Fragments = List<Fragment> where it.size <= 6

test "a headline is refused exactly when its wording has stray marks" (
  before: Fragments,
  after: Fragments,
) {
  expect_same_as_model(before + [Fragment.word] + after)
}

test "that's so for whatever is on the two sides of a drop" {
  left = each(Fragment.all)
  expect_same_as_model([left, :optional, :word])
  expect_same_as_model([:word, :optional, left])
  expect_same_as_model([:optional, left, :word])
  expect_same_as_model([:word, left, :optional])
  for right in Fragment.all { expect_same_as_model([:word, left, :optional, right, :word]) }
}

fn is_stray_with_every_drop(source: Str) -> Bool {
  parsed = markup.parse(source)
  has_marks(parsed, parsed.parts(parsed.option_counts.map(count => Size(count - 1))))
}

test "a plain quote faces the way that it was typed" {
  expect not is_stray_with_every_drop(
    each(
      `"He said 'no [way]' [today]"`,
      `"[Really] '[very] bad' plan"`,
      `"Is it 'over?' [she asks]"`,
      `"[Trending] '#MeToo' row"`,
      `"[PM:] '… we were wrong'"`,
    )
  )

  expect is_stray_with_every_drop(
    each(
      `'[Reckless]' plan`,
      `Plan is [very ]'[risky]' today`,
      `PM drops '[reckless ]', says MP`,
      `PM drops "'[reckless]'" plan`,
      `An anti-'[woke]'-style plan`,
      `PM:"[sorry]"`,
    )
  )
}

test "a plain quote between a space and a stop closes an opening mark, but may start a wording" {
  expect is_stray_with_every_drop("PM drops '[reckless ]'? No")
  expect not is_stray_with_every_drop("[The ]'?' row")
}

test "an apostrophe that's typed on to a dropped word closes an opening mark, but may start a wording" {
  expect is_stray_with_every_drop("‘[The]’90s") and not is_stray_with_every_drop("[The]’90s")
}

test "a dash that's joined to a word isn't a pause" {
  expect not is_stray_with_every_drop(each("Hits ex-[minister], MP", "a:[b]-c", "a, [b] -[c]d"))
  expect is_stray_with_every_drop(each("Is it over –[ at last]?", "[Anti]-[war] march"))
}

test "a dash that joined two words is stray if the wording has a space or an end beside it" {
  expect is_stray_with_every_drop(
    each("Hits ex-[minister]", "[Anti]-war march", "Anti-[vaccine| ]protest", "PM\u{a0}[X]—again")
  )

  expect not is_stray_with_every_drop(
    each("Both [pro]- and anti-war", "A ‘[big] [anti]-war’ march")
  )
}

test "a no-break space is only stray where it keeps a mark from closing up" {
  expect is_stray_with_every_drop(
    each(
      "‘[very]\u{a0}woke’",
      "held\u{a0} [in Leeds], police",
      "held\u{202f}[in Leeds] [today]?",
      "William\u{a0}[of Wales]’s visit",
    )
  )

  expect not is_stray_with_every_drop(
    each("[Sir]\u{a0}Keir", "up\u{a0}[0].5%", "held [in Leeds]\u{a0}?", "‘\u{a0}[very] woke’")
  )
}
