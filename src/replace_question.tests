import io
import json
import system { FakeDisk }
import ./export
import ./running {
  Running, backspace, ctrl_s, current_on, down, enter, escape, exported_pins, exported_source,
  paste, pinned_storm, right, tab, up,
}
import ./samples { two_slots }

with Fs, Disk, FileInfo, FileControl = FakeDisk.new()

// Whether the screen asks about replacing an export, and shows this source in the question.
fn asks_about(screen: Str, source: Str) -> Bool {
  screen.cut_text("Replace the newer export?").1 is some(below) and below.contains("│ {source} ")
}

// Returns two copies, of which the second has corrected the first one's export.
fn after_a_correction() -> (Running, Running) {
  var first = Running.new()
  _ = first.export_as("Minister in fraud probe")
  var second = Running.new()
  expect second.export_as("Minister in alleged fraud probe").contains("Exported a headline")
  (first, second)
}

test "Ctrl-S asks before it replaces a colleague's correction" {
  var mine = after_a_correction().0
  expect asks_about(mine.press("s{ctrl_s}"), "Minister in alleged fraud probe")
  expect asks_about(mine.press(each(ctrl_s, enter)), "Minister in alleged fraud probe")
  screen = mine.press(each("n", escape))
  expect screen.contains("│ Minister in fraud probes ") and not screen.contains("?")
  expect exported_source() == "Minister in alleged fraud probe"

  expect asks_about(mine.press(ctrl_s), "Minister in alleged fraud probe")
  expect mine.press("y").contains("Exported a headline for every slot.")
  expect exported_source() == "Minister in fraud probes"
  expect mine.press("!{ctrl_s}").contains("Exported a headline for every slot.")
  expect exported_source() == "Minister in fraud probes!"
}

test "a y is asked for again if the export changes during the question" {
  copies = after_a_correction()
  var mine = copy copies.0, theirs = copy copies.1
  _ = mine.press("s{ctrl_s}")
  _ = theirs.export_as("Minister cleared")
  expect asks_about(mine.press("y"), "Minister cleared")
  expect exported_source() == "Minister cleared"
  _ = mine.press("y")
  expect exported_source() == "Minister in fraud probes"
}

test "Ctrl-S from the question about quitting asks about a newer export, and doesn't quit" {
  var mine = after_a_correction().0
  expect mine.press(escape).contains("Quit without exporting?")
  screen = mine.press(ctrl_s)
  expect asks_about(screen, "Minister in alleged fraud probe") and not screen.contains("Quit with")
  _ = mine.press("y")
  expect exported_source() == "Minister in fraud probe" and not mine.session.has_quit()
}

test "Ctrl-S asks about an export that was made since the program started with no file" {
  var mine = Running.new(), theirs = Running.new()
  _ = theirs.export_as("Storm hits")
  expect asks_about(mine.export_as("Storm nears"), "Storm hits")
}

test "Ctrl-S doesn't ask if the file has my headline, or is missing or empty" {
  var mine = Running.new(), theirs = Running.new()
  _ = theirs.export_as("Storm hits")
  expect mine.export_as("Storm hits").contains("Exported a headline for every slot.")

  _ = theirs.export_as("Storm hits hard")
  if each(false, true) { Fs.files.clear() } else { Fs.files["out.json"] = [] }
  expect mine.export_as("Storm nears").contains("Exported a headline for every slot.")
}

test "a y that was typed before the question was on the screen isn't an answer" {
  copies = after_a_correction()
  var mine = copy copies.0, theirs = copy copies.1
  expect asks_about(mine.press("{ctrl_s}y"), "Minister in alleged fraud probe")
  _ = theirs.export_as("Minister cleared")
  expect asks_about(mine.press("yy"), "Minister cleared")
  expect exported_source() == "Minister cleared"
}

test "a y that arrives along with Ctrl-S isn't an answer, even about an export that was declined" {
  var mine = after_a_correction().0
  _ = mine.press("s{ctrl_s}")
  _ = mine.press(each("n", escape, ""))
  expect asks_about(mine.press("{ctrl_s}y"), "Minister in alleged fraud probe")
  expect exported_source() == "Minister in alleged fraud probe"
  _ = mine.press("y")
  expect exported_source() == "Minister in fraud probes"
}

test "a y that was typed while Ctrl-S waited for the file isn't an answer" {
  var mine = after_a_correction().0
  expect not mine.one_round("s{ctrl_s}").contains("alleged")
  expect asks_about(mine.press("y"), "Minister in alleged fraud probe")
  expect exported_source() == "Minister in alleged fraud probe"
}

test "a question that's asked again just as it appears is still drawn, and can be answered" {
  var mine = after_a_correction().0
  _ = mine.one_round("s{ctrl_s}")
  expect asks_about(mine.press("{each("", "n")}{ctrl_s}y"), "Minister in alleged fraud probe")
  expect exported_source() == "Minister in alleged fraud probe"
  _ = mine.press("y")
  expect exported_source() == "Minister in fraud probes"
}

const not_replaced = "Not exported: there's a newer export."

test "typing on after Ctrl-S answers no, and is entered in the headline" {
  var mine = after_a_correction().0
  expect asks_about(mine.press("s{ctrl_s}"), "Minister in alleged fraud probe")
  screen = mine.press(each(" today", paste(" today\n")))
  expect screen.contains("│ Minister in fraud probes today ") and not screen.contains("?")
  expect screen.contains(not_replaced)
  expect exported_source() == "Minister in alleged fraud probe"

  expect asks_about(mine.press(ctrl_s), "Minister in alleged fraud probe")
  expect not mine.press("y").contains(not_replaced)
  expect exported_source() == "Minister in fraud probes today"
}

test "typing on from a slot says that there's a newer export, until the next Ctrl-S" {
  var mine = pinned_storm(), theirs = Running.new("Storm hits")
  _ = theirs.press(ctrl_s)
  _ = mine.press(ctrl_s)
  expect current_on(mine.press(" today")) is none and mine.wordings()[0].ends_with(" today")
  for keys in [backspace, "{tab}{down}", escape, escape, "n"] { _ = mine.press(keys) }
  expect mine.red_text().trim() == "Not exported: there's a newer export."
  expect not mine.press("{ctrl_s}n").contains("newer export")
}

test "Backspace does nothing during the question about a newer export, so a y after it is a yes" {
  var mine = after_a_correction().0
  question = mine.press("s{ctrl_s}")
  expect question.contains("Replace the newer export?")
  expect mine.press(backspace) == question and question.contains("│ Minister in fraud probes ")
  _ = mine.press("y")
  expect exported_source() == "Minister in fraud probes"
}

test "Ctrl-S asks before it replaces a colleague's pins, and shows them" {
  var mine = pinned_storm()
  _ = mine.press(ctrl_s)
  var theirs = Running.new()
  expect theirs.press("{tab}{tab}{down}{ctrl_s}").contains("Exported a headline for every slot.")
  expect theirs.wordings()[1] == "Storm Éowyn closes hundreds of schools in Scotland"
  before = io.read("out.json")

  question = mine.press(ctrl_s)
  expect question.contains("Replace the newer export?")
  expect question.contains("Phone card pins #1 (drop Breaking:)")
  expect question.contains("Sidebar pins #4 in Scotland")
  expect mine.press("{down}{right}{backspace}") == question
  expect current_on(mine.press(each("n", escape))) == "Sidebar" and io.read("out.json") == before

  // Their pins change again while I'm being asked, so my y isn't an answer to those.
  _ = mine.press(ctrl_s)
  _ = theirs.press("{up}{ctrl_s}")
  expect mine.press("yy").contains("Phone card pins #1 Breaking:")
    and exported_pins()[1] is not none
  _ = mine.press("y")
  expect exported_pins() == [none, none, `[{"bracket":4,"option":2}]`]
}

test "a headline that can't be exported is refused before any question about a newer export" {
  var mine = after_a_correction().0
  screen = mine.press(" [now{ctrl_s}")
  expect screen.contains("Not exported: mend the brackets first.") and not screen.contains("?")
  expect exported_source() == "Minister in alleged fraud probe"
}

type Story = fire | flood | storm  // None has a y or an n, which the question would take.
type Deed = exporting(Story) | agreeing | declining | restarting | emptying_file
type Deeds = List<(Bool, Deed)> where it.size <= 10

// What one editor has typed, has last opened or exported, and is being asked about.
data Desk { typed: Text? = none, known: Text? = none, asked: Text? = none }

// Exports to the model's file, unless that has a source that she would have to be asked about.
fn Desk.export(edit self, edit file: Text?, agreed: Text?) {
  is_news = file is not none and file != @typed and file != @known and file != agreed
  @asked = if is_news { file } else { none }
  if not is_news { (file, @known) = (@typed, @typed) }
}

test "whatever two editors do, a headline is only replaced by one who has seen it" (deeds: Deeds) {
  run_as_written()
  var copies = [Running.new(slots: two_slots()), Running.new(slots: two_slots())]
  var desks = [Desk {}, Desk {}]
  var file: Text? = none
  for (is_second, deed) in deeds {
    who = if is_second { 1 } else { 0 }
    edit running = copies[who]
    edit desk = desks[who]
    match deed {
      :exporting(story_name) => {
        // While she's being asked, her Ctrl-U doesn't get through.
        _ = running.export_as(story_name.name)
        kept = if desk.asked is none { "" } else { desk.typed else "" }
        desk.typed = "{kept}{story_name.name}"
        desk.export(edit file, none)
      }
      :agreeing => if desk.asked is not none {
        _ = running.press("y")
        desk.export(edit file, copy desk.asked)
      }
      :declining => if desk.asked.take() is not none { _ = running.press("n") }
      :restarting =>
        (running, desk) = (Running.new(slots: two_slots()), Desk { typed: file, known: file })
      :emptying_file => (Fs.files["out.json"], file) = ([], none)
    }

    screen = running.press("")
    expect screen.contains("Replace the newer export?") == (desk.asked is not none)
    if desk.asked is some(source) { expect asks_about(screen, source) }
    contents = Fs.files.get("out.json") else []
    expect json.try_decode<export.Export>(contents.utf8_lossy())?.source == file
  }
}

// `text` is what the key enters in the headline.
table Press | keys: Str             | text: Str {
  save      | ctrl_s                | ""
  yes       | "y"                   | "y"
  no        | "n"                   | "n"
  capital   | "Y"                   | "Y"
  space     | " "                   | " "
  pasted    | "\x1b[200~y\x1b[201~" | "y"
  enter     | enter                 | ""
}

type Presses = List<Press> where it.size <= 3

// `together` arrive all at once, and `meanwhile` before the screen has been drawn for those.
data Burst { follows_rival: Bool, together: Presses, meanwhile: Presses }
type Bursts = List<Burst> where it.size <= 4

test "whatever is typed and however fast, only a y that's first after the question says yes" (
  is_in_slot: Bool,
  bursts: Bursts,
) {
  run_as_written()
  var mine = Running.new(slots: two_slots()), file: Text? = none
  var desk = Desk { typed: "mine" }, is_warned = false
  _ = mine.press(if is_in_slot { "mine{tab}" } else { "mine" })
  for at, burst in [Burst { follows_rival: true, together: [:save], meanwhile: [] }] + bursts {
    if burst.follows_rival {
      file = "theirs {at}"
      io.save("out.json", json.encode(export.Export { source: "theirs {at}", slots: [] }))
    }

    var has_seen_question = desk.asked is not none
    for key in burst.together + burst.meanwhile {
      is_asked = desk.asked is not none
      if key is :save or (key is :yes and is_asked and has_seen_question) {
        desk.export(edit file, if key is :yes { copy desk.asked } else { none })
        (has_seen_question, is_warned) = (false, false)
      } else if key is :no and is_asked {
        desk.asked = none
      } else if key is not :enter and not (key is :yes and is_asked) {
        (desk.typed, desk.asked) = ("{desk.typed else ""}{key.text}", none)
        if is_asked { is_warned = true }
      }
    }

    _ = mine.one_round(burst.together.map(key => key.keys).join(""))
    screen = mine.press(burst.meanwhile.map(key => key.keys).join(""))
    expect exported_source() == file and mine.app.editor.text() == desk.typed
    expect screen.contains("Replace the newer export?") == (desk.asked is not none)
    expect screen.contains(not_replaced) == is_warned
  }
}
