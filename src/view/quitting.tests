import io
import json
import system { FakeDisk }
import ../running {
  Running, backspace, ctrl_s, enter, escape, exported, lines_of, screen_after, tab,
}
import ../samples { sample_slot, story, two_slots }

with Fs, Disk, FileInfo, FileControl = FakeDisk.new()

fn export_resumed() {
  export_file.save("out.json", export.of(Draft.new("resumed", two_slots())))
}

// Sends each group of keys in turn, and returns whether the view has quit.
fn quits_after(groups: [Str]) -> Bool {
  var running = Running.opening(Version { source: "resumed" }, two_slots())
  for keys in groups { _ = running.press(keys) }
  running.session.has_quit()
}

test "Esc quits at once if nothing would be lost" {
  export_resumed()
  expect quits_after([escape])
  expect quits_after(["s", ctrl_s, escape])
}

test "Esc asks first if the headline has changed since the export" {
  export_resumed()
  expect screen_after("a{escape}").contains("Quit without exporting?")
  expect quits_after(["s", escape, "y"])
  expect not quits_after(["s", escape, each("n", escape, ctrl_s), "y"])
}

test "Esc doesn't quit at once after an export that failed" {
  export_resumed()
  Fs.free_bytes = 0
  expect not quits_after(["s", ctrl_s, escape])
}

fn export_as_rival() {
  var rival = Running.new(slots: two_slots())
  _ = rival.export_as("theirs")
}

test "Esc asks if another editor's export has replaced this one" {
  var running = Running.new(slots: two_slots())
  _ = running.press("mine{ctrl_s}")
  export_as_rival()
  expect running.press(escape).contains("Quit without exporting?")
}

test "Esc asks if a slot has shrunk since the export" {
  _ = screen_after("[new] alleged leak{ctrl_s}", [sample_slot(400)])
  var running = Running.new(slots: [sample_slot(120)])
  expect running.press(escape).contains("Quit without exporting?")
}

type Happening = typing | exporting | rival_export | file_removed | restart(is_narrower: Bool)
type Happenings = List<Happening> where it.size <= 5

// Whether the file has the source and the lines that are on the screen.
fn file_matches(edit running: Running) -> Bool {
  io.exists("out.json")
    and exported().source == running.app.editor.text()
    and exported().slots.all(entry => running.lines(entry.name) == lines_of(entry))
}

test "whatever has happened, Esc quits at once exactly when the file matches the screen" (
  happenings: Happenings,
) {
  run_as_written()
  var running = Running.new(slots: two_slots())
  _ = running.press(story)
  for happening in happenings {
    match happening {
      :typing => _ = running.press(" a")
      :exporting => if running.press(ctrl_s).contains("Replace the newer export?") {
        _ = running.press("y")
      }
      :rival_export => export_as_rival()
      :file_removed => Fs.files.clear()
      :restart(is_narrower) => {
        var slots = two_slots()
        if is_narrower { slots[0].width = 280 }
        running = Running.new(slots: slots)
      }
    }
  }

  has_nothing_to_lose = running.app.editor.text() == "" or file_matches(edit running)
  _ = running.press(escape)
  expect running.session.has_quit() == has_nothing_to_lose
}

test "a headline that's changed by hand in the file makes Esc ask, but not Ctrl-S" {
  var running = Running.new("Minister in fraud probe")
  _ = running.press(ctrl_s)
  mine = io.read("out.json")
  var changed = json.decode<export.Export>(mine)
  changed.slots[0].headline = "Minister in alleged fraud probe"
  io.save("out.json", json.encode(changed))

  expect running.press(escape).contains("Quit without exporting?")
  screen = running.press(ctrl_s)
  expect screen.contains("Exported a headline for every slot.") and not screen.contains("?")
  expect io.read("out.json") == mine and not running.session.has_quit()
}

test "Esc asks if a space and a lost pin are all that's left" {
  var running = Running.new(" [Storm]")
  _ = running.press("{tab}{enter}{escape}")
  expect running.press("{backspace.repeat(7)}{escape}").contains("Quit without exporting?")
}
