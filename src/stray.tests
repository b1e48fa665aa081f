// Types headlines from fragments whose roles are known, and compares what can be exported with the
// rule for stray marks. The model never looks at a letter, and uses none of the program's code.
import ./draft { Draft }
import ./export
import ./markup
import ./samples { sample_slot }

// A narrow slot has no room for a W, so there a bracket that starts with one takes its next option.
// The roles are w for a word, p for a pause, s for a stop, _ for a drop, and ( and ) for opening
// and closing marks.
table Fragment    | typed: Str | wide: Str | narrow: Str {
  word            | "a"        | "w"       | "w"
  gap             | " "        | ""        | ""
  no_break_gap    | "\u{a0}"   | ""        | ""
  optional        | "[W]"      | "w"       | "_"
  blank_option    | "[W| ]"    | "w"       | "_"
  empty_at_first  | "[|W]"     | "_"       | "_"
  shorter         | "[W|a]"    | "w"       | "w"
  aside           | "[, W,]"   | "pwp"     | "_"
  word_or_comma   | "[W|,]"    | "w"       | "p"
  comma           | ","        | "p"       | "p"
  colon           | ":"        | "p"       | "p"
  semicolon       | ";"        | "p"       | "p"
  hyphen          | " - "      | "p"       | "p"
  en_dash         | "\u{a0}– " | "p"       | "p"
  em_dash         | " —\u{a0}" | "p"       | "p"
  dash_and_aside  | " –[ W] "  | "pw"      | "p_"
  minus           | " –5"      | "w"       | "w"
  prefix          | "a-"       | "w"       | "w"
  full_stop       | ". "       | "s"       | "s"
  question        | "?\u{a0}"  | "s"       | "s"
  exclamation     | "! "       | "s"       | "s"
  two_stops       | "?! "      | "ss"      | "ss"
  quoted_stop     | ".’ "      | "s)"      | "s)"
  fraction        | ".5"       | "w"       | "w"
  split_fraction  | ".[W]5"    | "w"       | "w_w"
  ellipsis        | "… "       | "w"       | "w"
  single_opening  | " ‘"       | "("       | "("
  double_opening  | " “"       | "("       | "("
  round_opening   | "("        | "("       | "("
  single_closing  | "’ "       | ")"       | ")"
  double_closing  | "”"        | ")"       | ")"
  round_closing   | ")"        | ")"       | ")"
  square_opening  | ` \[`      | "w"       | "w"
  square_closing  | `\] `      | "w"       | "w"
  apostrophe      | " ’90s"    | "w"       | "w"
  plain_opening   | " 'a"      | "(w"      | "(w"
  plain_closing   | "a' "      | "w)"      | "w)"
  opens_optional  | " '[W]"    | "(w"      | "(_"
  closes_optional | "[W]' "    | "w)"      | "_)"
  opens_double    | " \"[W]"   | "(w"      | "(_"
  closes_double   | "[W]\" "   | "w)"      | "_)"
}

fn model_has_stray_marks(roles: Str) -> Bool {
  var marked = "^{roles}$"
  while marked.contains("__") { marked = marked.replace("__", "_") }
  ["^_p", "^_s", "p_p", "p_s", "p_$", "(_)"].any(stray => marked.contains(stray))
}

fn can_be_exported(source: Str, is_narrow: Bool) -> Bool {
  var slot = sample_slot(if is_narrow { 1000 } else { 1_000_000 })
  for letter in "\u{a0}–—…‘’“”".chars { slot.font.widths[letter] = 10 }
  slot.font.widths['W'] = 2000
  exported = export.of(Draft.new(source, [slot])) catch _ { return false }
  exported.slots[0].fits
}

fn expect_same_as_model(fragments: [Fragment]) {
  source = fragments.map(fragment => fragment.typed).join("")
  wide = fragments.map(fragment => fragment.wide).join("")
  narrow = fragments.map(fragment => fragment.narrow).join("")
  expect can_be_exported(source, is_narrow: false) == not model_has_stray_marks(wide)
  expect can_be_exported(source, is_narrow: true) == not model_has_stray_marks(narrow)
}

type Fragments = List<Fragment> where it.size <= 6

test "a headline is refused exactly when its wording has stray marks" (
  before: Fragments,
  after: Fragments,
) {
  expect_same_as_model(before + [Fragment.word] + after)
}

test "that's so for whatever is on the two sides of a drop" {
  left = each(Fragment.all)
  expect_same_as_model([left, :optional, :word])
  expect_same_as_model([:word, :optional, left])
  expect_same_as_model([:optional, left, :word])
  expect_same_as_model([:word, left, :optional])
  for right in Fragment.all { expect_same_as_model([:word, left, :optional, right, :word]) }
}

fn is_stray_with_every_drop(source: Str) -> Bool {
  parsed = markup.parse(source)
  has_marks(parsed, parsed.parts(parsed.option_counts.map(count => Size(count - 1))))
}

test "a plain quote faces the way that it was typed" {
  expect not is_stray_with_every_drop(
    each(
      `"He said 'no [way]' [today]"`,
      `"[Really] '[very] bad' plan"`,
      `"Is it 'over?' [she asks]"`,
      `"[Trending] '#MeToo' row"`,
    )
  )

  expect is_stray_with_every_drop(
    each(
      `'[Reckless]' plan`,
      `Plan is [very ]'[risky]' today`,
      `PM drops '[reckless ]', says MP`,
      `PM drops "'[reckless]'" plan`,
      `An anti-'[woke]'-style plan`,
      `PM:"[sorry]"`,
    )
  )
}

test "a dash that's joined to a word isn't a pause" {
  expect not is_stray_with_every_drop(
    each("Hits ex-[minister]", "[Anti]-war march", "a, [b] -[c]d")
  )
  expect is_stray_with_every_drop(each("Is it over –[ at last]?", "[Anti]-[war] march"))
}
