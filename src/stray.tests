// Types headlines from fragments whose roles are known, and compares what can be exported with the
// rule for stray marks. For dashes and no-break spaces the model reads the wording, once it has
// closed up. Otherwise it never looks at a letter, and uses none of the program's code.
import io
import json
import system { FakeDisk }
import ./draft { Draft }
import ./export
import ./markup
import ./refusal
import ./running {
  Running, after_exporting_drops, ctrl_s, escape, example_slots, expect_exported_with_drops,
  exported, paste, screen_after,
}
import ./samples { sample_slot }
import ./slot { Line }
import ./version { Version }

with Fs, Disk, FileInfo, FileControl = FakeDisk.new()

// A narrow slot has no room for a W, so there a bracket that starts with one takes its next option.
// The roles are w for a word, p for a pause, s for a stop, _ for a drop, ( for an opening mark,
// q for a closing quote, S for a possessive and ) for any other closing mark.
table Fragment    | typed: Str      | wide: Str | narrow: Str {
  word            | "a"             | "w"       | "w"
  gap             | " "             | ""        | ""
  no_break_gap    | "\u{a0}"        | ""        | ""
  optional        | "[W]"           | "w"       | "_"
  blank_option    | "[W| ]"         | "w"       | "_"
  empty_at_first  | "[|W]"          | "_"       | "_"
  shorter         | "[W|a]"         | "w"       | "w"
  aside           | "[, W,]"        | "pwp"     | "_"
  word_or_comma   | "[W|,]"         | "w"       | "p"
  comma           | ","             | "p"       | "p"
  colon           | ":"             | "p"       | "p"
  semicolon       | ";"             | "p"       | "p"
  hyphen          | " - "           | "p"       | "p"
  en_dash         | "\u{a0}– "      | "p"       | "p"
  em_dash         | " —\u{a0}"      | "p"       | "p"
  dash_and_aside  | " –[ W] "       | "pw"      | "p_"
  minus           | " –5"           | "w"       | "w"
  prefix          | "a-"            | "w"       | "w"
  suffix          | "-a"            | "w"       | "w"
  long_suffix     | "—a"            | "w"       | "w"
  range           | "[W]–5"         | "w"       | "_w"
  spaced_option   | "[W | ]"        | "w"       | "_"
  full_stop       | ". "            | "s"       | "s"
  question        | "?\u{a0}"       | "s"       | "s"
  exclamation     | "! "            | "s"       | "s"
  two_stops       | "?! "           | "ss"      | "ss"
  quoted_stop     | ".’ "           | "sq"      | "sq"
  fraction        | ".5"            | "w"       | "w"
  split_fraction  | ".[W]5"         | "w"       | "w_w"
  ellipsis        | "… "            | "w"       | "w"
  single_opening  | " ‘"            | "("       | "("
  double_opening  | " “"            | "("       | "("
  round_opening   | "("             | "("       | "("
  single_closing  | "’ "            | "q"       | "q"
  double_closing  | "”"             | "q"       | "q"
  round_closing   | ")"             | ")"       | ")"
  square_opening  | ` \[`           | "w"       | "w"
  square_closing  | `\] `           | "w"       | "w"
  apostrophe      | " ’90s"         | "w"       | "w"
  plain_opening   | " 'a"           | "(w"      | "(w"
  plain_closing   | "a' "           | "wq"      | "wq"
  opens_optional  | " '[W]"         | "(w"      | "(_"
  closes_optional | "[W]' "         | "wq"      | "_q"
  opens_double    | " \"[W]"        | "(w"      | "(_"
  closes_double   | "[W]\" "        | "wq"      | "_q"
  possessive      | "[W]’s "        | "wS"      | "_S"
  plain_s         | "[W]'s[ W | ]a" | "wSw"     | "_S_w"
  quoted_s        | " [W ]'S "      | "w(w"     | "_(w"
  quoted_ellipsis | " [W:]'… "      | "wp(w"    | "_(w"
  decade          | "[W]’90s"       | "w"       | "_)w"
  broken_off      | "[W:]', "       | "wpqp"    | "_qp"
}

fn has_stray_roles(roles: Str) -> Bool {
  var marked = "^{roles}$"
  while marked.contains("__") { marked = marked.replace("__", "_") }
  ["^_p", "^_s", "p_p", "p_s", "p_$", "(_)", "(_q", "(_S", "^_q", "^_S", "p_S"].any(
    stray => marked.contains(stray)
  )
}

fn draft_of(source: Str, is_narrow: Bool) -> Draft {
  var slot = sample_slot(if is_narrow { 1000 } else { 1_000_000 })
  for letter in "\u{a0}–—…‘’“”".chars { slot.font.widths[letter] = 10 }
  slot.font.widths['W'] = 2000
  Draft.new(source, [slot])
}

// Its no-break spaces are made ordinary ones, once it has closed up.
fn wording_in(draft: Draft) -> Text {
  :read([:fits(fit)]) = draft.reading else panic("every wording fits once its Ws are gone")
  fit.text().replace("\u{a0}", " ").words().list().join(" ")
}

// Says of each dash whether it has a space or an end beside it.
fn loose_dashes(text: Str) -> List<Bool> {
  letters = " {text} ".char_list()
  var loose = List<Bool>()
  for at, letter in letters {
    if letter is '-' | '–' | '—' {
      loose.push(letters[at - 1].is_space() or letters[at + 1].is_space())
    }
  }

  loose
}

fn expect_same_as_model(fragments: [Fragment]) {
  source = fragments.map(fragment => fragment.typed).join("")
  for is_narrow in [false, true] {
    roles = fragments.map(fragment => if is_narrow { fragment.narrow } else { fragment.wide })
    draft = draft_of(source, is_narrow)
    wording = wording_in(draft)

    // No fragment has a dash in a bracket, so a bracket stands in for the words that it drops.
    were_loose = loose_dashes(source.replace("[W | ]", "W "))
    are_loose = loose_dashes(wording)
    is_stray = has_stray_roles(roles.join(""))
      or List.filled_by(are_loose.size, at => are_loose[at] and not were_loose[at]).has(true)
      or wording != wording_in(draft_of(source.replace("\u{a0}", " "), is_narrow))

    is_exported = refusal.of(draft) is none and export.of(draft).slots[0].fits
    expect is_exported == not is_stray
  }
}

type Fragments = List<Fragment> where it.size <= 6

test "a headline is refused exactly when its wording has stray marks" (
  before: Fragments,
  after: Fragments,
) {
  expect_same_as_model(before + [Fragment.word] + after)
}

test "stray marks are refused by the rule, whatever is on the two sides of a drop" {
  left = each(Fragment.all)
  expect_same_as_model([left, :optional, :word])
  expect_same_as_model([:word, :optional, left])
  expect_same_as_model([:optional, left, :word])
  expect_same_as_model([:word, left, :optional])
  for right in Fragment.all { expect_same_as_model([:word, left, :optional, right, :word]) }
}

fn is_stray_with_every_drop(source: Str) -> Bool {
  parsed = markup.parse(source)
  has_marks(parsed, parsed.parts(parsed.option_counts.map(count => Size(count - 1))))
}

test "a plain quote faces the way that it was typed" {
  expect not is_stray_with_every_drop(
    each(
      `"He said 'no [way]' [today]"`,
      `"[Really] '[very] bad' plan"`,
      `"Is it 'over?' [she asks]"`,
      `"[Trending] '#MeToo' row"`,
      `"[PM:] '… we were wrong'"`,
    )
  )

  expect is_stray_with_every_drop(
    each(
      `'[Reckless]' plan`,
      `Plan is [very ]'[risky]' today`,
      `PM drops '[reckless ]', says MP`,
      `PM drops "'[reckless]'" plan`,
      `An anti-'[woke]'-style plan`,
      `PM:"[sorry]"`,
    )
  )
}

test "a plain quote between a space and a stop closes an opening mark, but may start a wording" {
  expect is_stray_with_every_drop("PM drops '[reckless ]'? No")
  expect not is_stray_with_every_drop("[The ]'?' row")
}

test "an apostrophe that's typed on to a dropped word closes an opening mark, but may start a wording" {
  expect is_stray_with_every_drop("‘[The]’90s") and not is_stray_with_every_drop("[The]’90s")
}

test "a dash that's joined to a word isn't a pause" {
  expect not is_stray_with_every_drop(each("Hits ex-[minister], MP", "a:[b]-c", "a, [b] -[c]d"))
  expect is_stray_with_every_drop(each("Is it over –[ at last]?", "[Anti]-[war] march"))
}

test "a dash that joined two words is stray if the wording has a space or an end beside it" {
  expect is_stray_with_every_drop(
    each("Hits ex-[minister]", "[Anti]-war march", "Anti-[vaccine| ]protest", "PM\u{a0}[X]—again")
  )

  expect not is_stray_with_every_drop(
    each("Both [pro]- and anti-war", "A ‘[big] [anti]-war’ march")
  )
}

test "a no-break space is only stray where it keeps a mark from closing up" {
  expect is_stray_with_every_drop(
    each(
      "‘[very]\u{a0}woke’",
      "held\u{a0} [in Leeds], police",
      "held\u{202f}[in Leeds] [today]?",
      "William\u{a0}[of Wales]’s visit",
    )
  )

  expect not is_stray_with_every_drop(
    each("[Sir]\u{a0}Keir", "up\u{a0}[0].5%", "held [in Leeds]\u{a0}?", "‘\u{a0}[very] woke’")
  )
}

// The rest see the warning on the screen, and try to export.
const stray_warning = "A drop leaves stray marks. Put them inside its bracket."

// Types the headline for the example homepage, presses Ctrl-S, and returns the screen.
fn screen_after_exporting(source: Str) -> Text {
  screen_after("{paste(source)}{ctrl_s}", example_slots(), (100, 30))
}

fn exported_headlines() -> List<Text> { exported().slots.filter_map(entry => entry.headline) }

test "a wording with stray marks is shown with a warning, and isn't exported" {
  _ = screen_after("kept{ctrl_s}")
  before = io.read("out.json")
  var running = Running.new()
  screen = running.export_as("Woman, [35], charged with murder after Leeds stabbing")
  expect screen.contains("Not exported: stray marks in Sidebar.") and io.read("out.json") == before
  expect running.lines("Banner")[0]
    .starts_with("1 Woman, 35, charged with murder after Leeds stabbing")
  expect running.lines("Phone card")[0].starts_with("1 Woman, 35, charged")
  expect running.lines("Sidebar")
    == ["1 Woman,, charged 146 px", "2 with murder after 146 px", "3 Leeds stabbing 128 px"]

  Fs.files.clear()
  _ = screen_after_exporting("Woman[, 35,] charged with murder after Leeds stabbing")
  expect exported_headlines()[2] == "Woman charged with murder after Leeds stabbing"
}

test "only the slot with stray marks is warned of" {
  source = each(
    "Woman, [35], charged with murder after Leeds stabbing",
    "Man charged with murder after Leeds stabbing, [police confirm]",
    "[Storm latest]: Schools shut across Northern Ireland",
    "Schools shut across Northern Ireland – [live updates]",
    "PM drops ‘[reckless]’ plan to sell off the nation’s forests",
  )

  screen = screen_after_exporting(source)
  (above, some(sidebar)) = screen.cut_text("╭ Sidebar") else panic("it isn't on the screen")
  expect sidebar.contains(stray_warning) and not above.contains(stray_warning)
  expect screen.contains("Not exported: stray marks in Sidebar.") and not io.exists("out.json")
}

test "marks that no drop has left stray are exported with no warning" {
  (source, sidebar) = each(
    ("Man, [35], held", "Man, 35, held"),
    ("Man,, held", "Man,, held"),
    (
      "Schools shut across Northern Ireland [at] –5C today",
      "Schools shut across Northern Ireland –5C today",
    ),
    (
      "PM drops 'risky' [and] 'rash' plan to sell off the forests",
      "PM drops 'risky' 'rash' plan to sell off the forests",
    ),
    (
      "[Inflation slows down to 0].5% as food prices fall in Northern Ireland",
      ".5% as food prices fall in Northern Ireland",
    ),
    (
      "PM says “[very] sorry [indeed]”; Labour members cheer [loudly]!",
      "PM says “very sorry”; Labour members cheer!",
    ),
  )

  screen = screen_after_exporting(source)
  expect screen.contains("Exported a headline for every slot.")
  expect not screen.contains(stray_warning) and exported_headlines()[2] == sidebar
}

test "every slot with stray marks is named, even if another has no fit" {
  slots = [
    sample_slot(400, 1, "A"),
    sample_slot(60, 1, "B"),
    sample_slot(9),
    sample_slot(55, 1, "C"),
  ]
  screen = screen_after("[Storm]: shut{ctrl_s}", slots)
  expect screen.contains("Not exported: stray marks in B, C.") and not io.exists("out.json")
}

test "a wording with stray marks is red, and the others aren't" {
  var running = Running.opening(Version { source: "[Unprecedented]: rain" }, [
    sample_slot(400),
    sample_slot(60),
  ])
  red = running.red_text()
  expect red.contains(": rain") and red.contains("Slot · 60 px") and red.contains(stray_warning)
  expect not red.contains("Unprecedented") and not red.contains("Slot · 400 px")
}

test "an earlier export with stray marks still opens, and matches the screen" {
  entry = export.Entry {
    name: "Slot",
    fits: true,
    headline: ": rain",
    lines: [Line { text: ": rain", width: 50 }],
  }

  io.save("out.json", json.encode(export.Export { source: "[Storm]: rain", slots: [entry] }))
  var running = Running.new(slots: [sample_slot(60)])
  expect running.press(ctrl_s).contains("Not exported: stray marks in Slot.")
  _ = running.press(escape)
  expect running.session.has_quit()
}

test "what's left of a dropped word is warned of, and isn't exported" {
  var running = after_exporting_drops(
    each(
      "[Starmer]’s plan fails",
      "[Starmer]'s plan fails",
      "Breaking: [Starmer]’s plan fails",
      "[Nurses]’ strike ends",
      "[Anti]-war march ends",
      "Anti-[vaccine] protest ends",
      "PM [Starmer]—again",
      "Man held\u{a0}[in Leeds], police say",
    )
  )

  expect running.rows("Banner").has(stray_warning)
  expect running.red_text().contains("Not exported: stray marks in Banner.")
  expect not io.exists("out.json")
}

test "a mark that still has its word isn't stray" {
  (typed, banner) = each(
    ("PM[ Starmer]—again", "PM—again"),
    ("Prince William [of Wales]’s visit", "Prince William’s visit"),
    ("Lows of [about ]-5C", "Lows of -5C"),
    ("[Minister: ]'S Club' reunite", "'S Club' reunite"),
    ("[The ]’90s are back", "’90s are back"),
    ("Prices up [0].5%", "Prices up .5%"),
  )

  expect_exported_with_drops(typed, banner)
}

test "a leftover that the rule on stray marks doesn't list is exported with no warning" {
  (typed, banner) = each(
    ("‘[Anti]-war’ march", "‘-war’ march"),
    ("Breaking: [Nurses]’ strike ends", "Breaking:’ strike ends"),
    ("PM [Starmer]:‘sorry’", "PM :‘sorry’"),
  )

  expect_exported_with_drops(typed, banner)
}
