import system { FakeDisk }
import ../running {
  Running, backspace, ctrl_s, ctrl_u, enter, exported, exported_source, left, lines_of,
  screen_after,
}
import ../samples { two_slots }

with Fs, Disk, FileInfo, FileControl = FakeDisk.new()

test "Ctrl-S exports the headline as it is at that key" {
  var running = Running.new(slots: two_slots())
  expect running.export_as("ab").contains("Exported a headline for every slot.")
  expect not running.press("{ctrl_u}cd{ctrl_s}e").contains("Exported")
  expect exported_source() == "cd"
}

table Stroke | keys: Str {
  word       | "alleged "
  wide_word  | "WWWWWWW"
  optional   | "[new] "
  tie        | "[=a Officers|Force] face[=a |s] "
  pasted     | "\x1b[200~[fraud|con]\n\x1b[201~"
  comma      | ","
  backspace  | backspace
  left       | left
  enter      | enter
  clear      | ctrl_u
  save       | ctrl_s
}

type Strokes = List<Stroke> where it.size <= 6

test "after any editing, the file has just the lines that are on the screen" (strokes: Strokes) {
  run_as_written()
  keys = strokes.map(stroke => stroke.keys).join("")
  var running = Running.new(slots: two_slots())
  if running.press("{keys}{ctrl_s}").contains("Not exported") {
    expect running.lines(each("Banner", "Sidebar")).is_empty()
    return
  }

  expect exported().slots.map(entry => copy entry.name) == ["Banner", "Sidebar"]
  for entry in exported().slots {
    expect running.lines(entry.name) == lines_of(entry)
    expect entry.fits == not entry.lines.is_empty()
  }
}

test "an export names the slots that got no headline" {
  expect screen_after("WWWWWWW{ctrl_s}").contains("Exported, but with no headline for: Sidebar.")
}

test "a broken or empty headline doesn't replace an export" {
  _ = screen_after("kept{ctrl_s}")
  expect screen_after("{each("a [b", " ")}{ctrl_s}").contains("Not exported")
  expect exported_source() == "kept"
}

test "an export that fails says so" {
  Fs.free_bytes = 0
  expect screen_after("ab{ctrl_s}").contains("Not exported")
}

test "an export goes ahead even if no slot can be measured" {
  var running = Running.new("Snow closes schools")
  _ = running.press(ctrl_s)
  expect running.press(" in Łódź{ctrl_s}")
    .contains("Exported, but with no headline for: Banner, Phone card, Sidebar.")

  problem = "Can't be measured. The table has no width for “Ł” (U+0141)."
  expect running.panels().values() == [[problem], [problem], [problem]]
  expect exported().slots
    == ["Banner", "Phone card", "Sidebar"].map(name => export.Entry { name, fits: false, problem })
}
