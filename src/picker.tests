// These press keys on the whole screen, at 80 × 24 and with the example homepage.
import system { FakeDisk }
import extra/tui
import ./export
import ./homepage
import ./view { App }

with Fs, Disk, FileInfo, FileControl = FakeDisk.new()

const example: [u8] = embed "../examples/homepage.json"
const storm = "[Breaking:] Storm [Éowyn] closes [hundreds of] schools [across Scotland and Northern Ireland|in Scotland|]"

const tab = "\t"
const shift_tab = "\x1b[Z"
const left = "\x1b[D"
const right = "\x1b[C"
const escape = "\x1b"

// One running copy of the program. Every copy has the same export file.
type Running { app: App, session: ui.Session }

fn Running.new(typed: Str = "") -> Running {
  var running = Running {
    app: App.new(export.load("out.json"), homepage.read_slots(example)),
    session: ui.Session.new((80, 24)),
  }

  _ = running.press("\x1b[200~{typed}\x1b[201~")
  running
}

fn Running.frame(edit self) -> tui.Frame {
  @session.render((edit provider) => with ui.View = edit provider {
    view.show(edit @app, "out.json")
  })
}

// Waits a moment, types the keys all at once, and returns the text on the screen.
fn Running.press(edit self, keys: Str) -> Text {
  @session.advance(1ms)
  @session.send_keys(keys)
  @frame().text()
}

// Returns the name of the slot that's marked as the current one.
fn current_on(screen: Str) -> Text? {
  title = try screen.lines().first_where(row => row.contains("◀ pinning"))
  copy title.trim_prefix("╭ ").cut_text(" ·").0
}

fn Running.selected(edit self) -> Text { copy ui.highlighted_text(@frame()).trim() }

test "Tab goes from the headline through the slots and back, and Shift-Tab the other way" {
  var running = Running.new(each(storm, "No brackets", ""))
  forward: List<Text?> = ["Banner", "Phone card", "Sidebar", none]
  for name in forward { expect current_on(running.press(tab)) == name }
  backward: List<Text?> = ["Sidebar", "Phone card", "Banner", none]
  for name in backward { expect current_on(running.press(shift_tab)) == name }
}

test "neither does anything while the brackets have a mistake" {
  var running = Running.new("Storm [Éowyn")
  before = running.press("")
  expect running.press(each(tab, shift_tab)) == before
}

test "the current slot lists its brackets, and the options of the selected one" {
  var running = Running.new(storm)
  expect running.press(shift_tab).contains("""
    ╭ Sidebar · 150 px × 3 lines ◀ pinning ───────────────────────────────────────╮┃
    │ ▸#1 Breaking:  #2 Éowyn  #3 (drop hundreds of)                              │┃
    │  #4 (drop across Scotland and Northern Ireland)                             │┃
    │   ● Breaking:                                                               │┃
    │   ○ (drop Breaking:)                                                        │┃
    │ ─────────────────────────────────────────────────────────────────────────── │┃
    │ 1 Breaking: Storm                                          ███████░  135 px │┃
    │ 2 Éowyn closes                                             █████░░░  110 px │┃
    │ 3 schools                                                  ███░░░░░   62 px │┃
    │ −hundreds of · −across Scotland and Northern Ireland                        │┃
    ╰─────────────────────────────────────────────────────────────────────────────╯┃
    """)
}

test "Left and Right stop at the ends, and each slot starts at its first bracket" {
  var running = Running.new(storm)
  _ = running.press("{tab}{left}{right}")
  expect running.selected() == "▸#2 Éowyn"
  _ = running.press("{right.repeat(5)}{left}")
  expect running.selected() == "▸#3 hundreds of"
  _ = running.press(tab)
  expect running.selected() == "▸#1 Breaking:"
}

test "with a hundred brackets, the selected one and the wording stay in view" {
  var running = Running.new("[ab] ".repeat(100))
  screen = running.press("{shift_tab}{right.repeat(each(0, 50, 99))}")
  expect running.selected().starts_with("▸#") and screen.contains("│ 3 ab ab ")
}

test "twenty options are all in view, with the wording" {
  options = List.filled_by(20, at => "no.{at + 10}")
  var running = Running.new("Route [{options.join("|")}] closes")
  screen = running.press(shift_tab).cut_text("◀ pinning").1 else ""
  expect options.all(option => screen.contains(option)) and screen.contains("│ 1 Route no.10")
}

test "Esc or a click returns to the headline, and doesn't quit" {
  var running = Running.new("Storm")
  _ = running.press(tab)
  screen = running.press(each(escape, "\x1b[<0;20;2M\x1b[<0;20;2m"))
  expect current_on(screen) is none and not screen.contains("Quit without")
  expect running.press("\x7f").contains("│ Stor ")
}

test "typed or pasted text returns to the headline, and is entered as it would be there" {
  pasted = each("a", "a\n", "a\r\n", "a\r", "a\n\n", "a\nb\n", "\n", "\na", "a\tb")
  keys = each("É", " [b", "\x1b[200~{pasted}\x1b[201~")
  var direct = Running.new("Storm"), from_slot = Running.new("Storm")
  expect from_slot.press("{left}{tab}{keys}!") == direct.press("{left}{keys}!")
}

test "a slot keeps the other editing keys from the headline" {
  var running = Running.new("Storm hits")
  before = running.press("{left}{tab}")
  expect running.press(each("\x7f", "\x1b[3~", "\x15", "\x17", "\x0b", "\n", "\x1f", "\x12"))
    == before
}

test "the slots still scroll, and a key brings the current one back" {
  var running = Running.new(storm)
  expect current_on(running.press("{tab}\x1b[6~")) is none
  expect current_on(running.press(right)) == "Banner"
}

test "Ctrl-C still quits" {
  var running = Running.new(storm)
  _ = running.press("{tab}\x03")
  expect running.session.has_quit()
}
