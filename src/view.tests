import io
import json
import system { FakeDisk }
import extra/tui { Key, Mods }
import ./running {
  Running, backspace, ctrl_r, ctrl_s, ctrl_u, enter, escape, exported, exported_source, left,
  lines_of, page_down, paste, screen_after, tab,
}
import ./samples { sample_slot, story, two_slots }

with Fs, Disk, FileInfo, FileControl = FakeDisk.new()

test "the preview follows each key" {
  expect screen_after("abc{backspace}").contains("1 ab ")
  expect screen_after("ac{left}b").contains("1 abc ")
}

test "a pasted line break is a space" { expect screen_after(paste("a\r\nb")).contains("1 a b ") }

test "Ctrl-R does nothing" {
  var running = Running.new(slots: two_slots())
  before = running.press("Storm")
  expect running.press(ctrl_r) == before
  expect running.press(" hits") == screen_after("Storm hits")
}

// These leave out Esc, which asks about quitting.
fn editing_keys() -> List<Key> {
  named: List<Key> = [
    :enter,
    :tab,
    :backspace,
    :insert,
    :delete,
    :function(1),
    :up,
    :down,
    :left,
    :right,
    :home,
    :end,
    :page_up,
    :page_down,
  ]

  named + "abcdefghijklmnopqrstuvwxyz_".char_list().map(letter => Key.char(letter))
}

test "no key hides the headline, or swallows what's typed next" {
  run_as_written()
  key = each(editing_keys())
  mods = each(Mods.plain, :shift, :ctrl, :alt, :ctrl_alt, :ctrl_shift)
  if key is :char('c' | 'z') and mods is :ctrl { return }  // These end or suspend the program.

  var running = Running.opening(Version { source: "Storm" }, [], (30, 7))
  running.session.send_event(:key(key, mods))
  screen = running.press("7")
  expect running.app.editor.text().has('7')
  expect running.app.editor.text().lines().all(line => screen.contains(line))
}

test "a mistake is explained, and the last preview is taken down" {
  screen = screen_after("a [b")
  expect screen.contains("This [ has no ] yet.") and not screen.contains("1 a")
}

test "every kind of mistake has its own explanation" {
  (keys, explanation) = each(
    ("a]", "This ] has no [."),
    ("[a [b]]", "Brackets can't nest."),
    ("a [ ]", "These brackets have no words."),
    ("[= a]", "A tie needs a name"),
    ("[=who a]", "Nothing else is tied to =who yet."),
    ("[=t a|b|c] [=t d]", "Each bracket tied by =t needs 3 options"),
  )

  expect screen_after(keys).contains(explanation)
}

test "slots that don't fit on the screen can be scrolled to" {
  slots = List.filled_by(6, at => sample_slot(100, 1, "Slot {at + 1}"))
  expect not screen_after("a", slots, (80, 16)).contains("Slot 6")
  expect screen_after("a{page_down}", slots, (80, 16)).contains("Slot 6")
}

test "a tiny terminal is survived" {
  expect screen_after(story + each("", tab), size: (each(0, 1, 12), each(0, 1, 5))) succeeds
}

test "Ctrl-S exports the headline as it is at that key" {
  var running = Running.new(slots: two_slots())
  expect running.export_as("ab").contains("Exported a headline for every slot.")
  expect not running.press("{ctrl_u}cd{ctrl_s}e").contains("Exported")
  expect exported_source() == "cd"
}

table Stroke | keys: Str {
  word       | "alleged "
  wide_word  | "WWWWWWW"
  optional   | "[new] "
  tie        | "[=a Officers|Force] face[=a |s] "
  pasted     | "\x1b[200~[fraud|con]\n\x1b[201~"
  comma      | ","
  backspace  | backspace
  left       | left
  enter      | enter
  clear      | ctrl_u
  save       | ctrl_s
}

type Strokes = List<Stroke> where it.size <= 6

test "after any editing, the file has just the lines that are on the screen" (strokes: Strokes) {
  run_as_written()
  keys = strokes.map(stroke => stroke.keys).join("")
  var running = Running.new(slots: two_slots())
  if running.press("{keys}{ctrl_s}").contains("Not exported") {
    expect running.lines(each("Banner", "Sidebar")).is_empty()
    return
  }

  expect exported().slots.map(entry => copy entry.name) == ["Banner", "Sidebar"]
  for entry in exported().slots {
    expect running.lines(entry.name) == lines_of(entry)
    expect entry.fits == not entry.lines.is_empty()
  }
}

test "an export names the slots that got no headline" {
  expect screen_after("WWWWWWW{ctrl_s}").contains("Exported, but with no headline for: Sidebar.")
}

test "a broken or empty headline doesn't replace an export" {
  _ = screen_after("kept{ctrl_s}")
  expect screen_after("{each("a [b", " ")}{ctrl_s}").contains("Not exported")
  expect exported_source() == "kept"
}

test "an export that fails says so" {
  Fs.free_bytes = 0
  expect screen_after("ab{ctrl_s}").contains("Not exported")
}

fn export_resumed() {
  export.save("out.json", export.of(Draft.new("resumed", two_slots())))
}

// Sends each group of keys in turn, and returns whether the view has quit.
fn quits_after(groups: [Str]) -> Bool {
  var running = Running.opening(Version { source: "resumed" }, two_slots())
  for keys in groups { _ = running.press(keys) }
  running.session.has_quit()
}

test "Esc quits at once if nothing would be lost" {
  export_resumed()
  expect quits_after([escape])
  expect quits_after(["s", ctrl_s, escape])
}

test "Esc asks first if the headline has changed since the export" {
  export_resumed()
  expect screen_after("a{escape}").contains("Quit without exporting?")
  expect quits_after(["s", escape, "y"])
  expect not quits_after(["s", escape, each("n", escape, ctrl_s), "y"])
}

test "Esc doesn't quit at once after an export that failed" {
  export_resumed()
  Fs.free_bytes = 0
  expect not quits_after(["s", ctrl_s, escape])
}

fn export_as_rival() {
  var rival = Running.new(slots: two_slots())
  _ = rival.export_as("theirs")
}

test "Esc asks if another editor's export has replaced this one" {
  var running = Running.new(slots: two_slots())
  _ = running.press("mine{ctrl_s}")
  export_as_rival()
  expect running.press(escape).contains("Quit without exporting?")
}

test "Esc asks if a slot has shrunk since the export" {
  _ = screen_after("[new] alleged leak{ctrl_s}", [sample_slot(400)])
  var running = Running.new(slots: [sample_slot(120)])
  expect running.press(escape).contains("Quit without exporting?")
}

type Happening = typing | exporting | rival_export | file_removed | restart(is_narrower: Bool)
type Happenings = List<Happening> where it.size <= 5

// Whether the file has the source and the lines that are on the screen.
fn file_matches(edit running: Running) -> Bool {
  io.exists("out.json")
    and exported().source == running.app.editor.text()
    and exported().slots.all(entry => running.lines(entry.name) == lines_of(entry))
}

test "whatever has happened, Esc quits at once exactly when the file matches the screen" (
  happenings: Happenings,
) {
  run_as_written()
  var running = Running.new(slots: two_slots())
  _ = running.press(story)
  for happening in happenings {
    match happening {
      :typing => _ = running.press(" a")
      :exporting => if running.press(ctrl_s).contains("Replace the newer export?") {
        _ = running.press("y")
      }
      :rival_export => export_as_rival()
      :file_removed => Fs.files.clear()
      :restart(is_narrower) => {
        var slots = two_slots()
        if is_narrower { slots[0].width = 280 }
        running = Running.new(slots: slots)
      }
    }
  }

  has_nothing_to_lose = running.app.editor.text() == "" or file_matches(edit running)
  _ = running.press(escape)
  expect running.session.has_quit() == has_nothing_to_lose
}

test "a headline that's changed by hand in the file makes Esc ask, but not Ctrl-S" {
  var running = Running.new("Minister in fraud probe")
  _ = running.press(ctrl_s)
  mine = io.read("out.json")
  var changed = json.decode<export.Export>(mine)
  changed.slots[0].headline = "Minister in alleged fraud probe"
  io.save("out.json", json.encode(changed))

  expect running.press(escape).contains("Quit without exporting?")
  screen = running.press(ctrl_s)
  expect screen.contains("Exported a headline for every slot.") and not screen.contains("?")
  expect io.read("out.json") == mine and not running.session.has_quit()
}

test "an export goes ahead even if no slot can be measured" {
  var running = Running.new("Snow closes schools")
  _ = running.press(ctrl_s)
  expect running.press(" in Łódź{ctrl_s}")
    .contains("Exported, but with no headline for: Banner, Phone card, Sidebar.")

  problem = "Can't be measured. The table has no width for “Ł” (U+0141)."
  expect running.panels().values() == [[problem], [problem], [problem]]
  expect exported().slots
    == ["Banner", "Phone card", "Sidebar"].map(name => export.Entry { name, fits: false, problem })
}

test "Esc asks if a space and a lost pin are all that's left" {
  var running = Running.new(" [Storm]")
  _ = running.press("{tab}{enter}{escape}")
  expect running.press("{backspace.repeat(7)}{escape}").contains("Quit without exporting?")
}
