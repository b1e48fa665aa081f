// Runs the whole screen with no terminal, for every test that presses keys. A file that uses this
// has to provide a disk.
import io
import json
import extra/term_ui as ui
import extra/tui
import ./export { Export }
import ./export_file
import ./homepage
import ./samples { two_slots }
import ./slot { Slot }
import ./version { Version }
import ./view { App }

pub const tab = "\t"
pub const shift_tab = "\x1b[Z"
pub const up = "\x1b[A"
pub const down = "\x1b[B"
pub const left = "\x1b[D"
pub const right = "\x1b[C"
pub const page_down = "\x1b[6~"
pub const home = "\x01"
pub const end = "\x05"
pub const enter = "\r"
pub const backspace = "\x7f"
pub const escape = "\x1b"
pub const ctrl_c = "\x03"
pub const ctrl_r = "\x12"
pub const ctrl_s = "\x13"
pub const ctrl_u = "\x15"

pub fn paste(text: Str) -> Text { "\x1b[200~{text}\x1b[201~" }

pub const example_homepage: [u8] = embed "../examples/homepage.json"

// These are Banner, Phone card and Sidebar.
pub fn example_slots() -> List<Slot> { homepage.read_slots(example_homepage) }

// One running copy of the program. Copies share one export file, unless a test changes its path.
pub data Running { app: App, session: ui.Session, size: (Int, Int), export_path: Path }

// Starts a copy as main does, and adds this text to its headline.
pub fn Running.new(typed: Str = "", slots: [Slot] = example_slots()) -> Running {
  var running = Running.opening(export_file.load("out.json"), slots)
  if not typed.is_empty() { _ = running.press(paste(typed)) }
  running
}

// Starts a copy as if the export file held this version, whatever it does hold.
pub fn Running.opening(opened: Version?, slots: [Slot], size: (Int, Int) = (80, 24)) -> Running {
  Running {
    app: App.new(opened, slots),
    session: ui.Session.new(size),
    size,
    export_path: "out.json",
  }
}

fn Running.frame(edit self) -> tui.Frame {
  @session.render((edit provider) => with ui.View = edit provider {
    view.show(edit @app, @export_path)
  })
}

// Types the keys all at once, and returns the text on the screen once any question has been drawn.
pub fn Running.press(edit self, keys: Str) -> Text {
  screen = @one_round(keys)
  if @session.next_timeout() is none { screen } else { @one_round("") }
}

// The next keys after these were typed while the program was still busy with them.
pub fn Running.one_round(edit self, keys: Str) -> Text {
  @session.advance(1ms)
  @session.send_keys(keys)
  @frame().text()
}

// Replaces the headline with this one, and presses Ctrl-S.
pub fn Running.export_as(edit self, source: Str) -> Text { @press("{ctrl_u}{source}{ctrl_s}") }

pub fn Running.selected(edit self) -> Text { copy ui.highlighted_text(@frame()).trim() }

pub fn Running.red_text(edit self) -> Text {
  runs = @frame().runs().flat_map(row => row)
  runs.filter(run => run.style.color is :red).map(run => copy run.text).join("")
}

// Returns the rows inside each slot's panel, by its name, on a screen with room for them all.
pub fn Running.panels(edit self) -> Map<Text, List<Text>> {
  @session.resize((120, 60))
  screen = @press("")
  @session.resize(@size)
  Map.of(screen.split_text("╭ ").list()[2..], panel => {
    rows = panel.cut_text("╰").0.lines()[1..]
    name = copy panel.cut_text(" ·").0
    (name, rows.map(row => copy row.trim().trim_prefix("│").trim_suffix("│").trim()))
  })
}

pub fn Running.rows(edit self, slot_name: Str) -> List<Text> {
  copy @panels().get(slot_name) else panic("the slot isn't on the screen")
}

// Returns a slot's numbered rows without their gauges, as in "1 Storm hits 95 px".
pub fn Running.lines(edit self, slot_name: Str) -> List<Text> {
  words_of_lines(@rows(slot_name)).map(words => words.join(" "))
}

// Returns the wording that each slot shows, which is empty if it has none.
pub fn Running.wordings(edit self) -> List<Text> {
  @panels().map((_, rows) => {
    words_of_lines(rows).map(words => words[1..words.size - 2].join(" ")).join(" ")
  })
}

fn words_of_lines(rows: [Text]) -> List<List<Text>> {
  rows.filter(row => row.ends_with(" px")).map(row => {
    var words = row.words().map(word => copy word)
    gauge = words.size - 3
    words.remove(gauge)
    words
  })
}

// Types the keys into a new headline, and returns the text on the screen.
pub fn screen_after(keys: Str, slots: [Slot] = two_slots(), size: (Int, Int) = (80, 24)) -> Text {
  var running = Running.opening(none, slots, size)
  running.press(keys)
}

pub fn exported() -> Export { json.decode<Export>(io.read("out.json")) }

pub fn exported_source() -> Text? { export_file.load("out.json")?.source }

// Returns the lines that the screen should have for an exported slot.
pub fn lines_of(entry: export.Entry) -> List<Text> {
  lines = entry.lines
  List.filled_by(lines.size, at => "{at + 1} {lines[at].text} {lines[at].width} px")
}

// Pins each of the banner's brackets to its drop, and presses Ctrl-S.
pub fn after_exporting_drops(typed: Str) -> Running {
  var running = Running.new(typed)
  _ = running.press("{tab}{"{down}{right}".repeat(typed.count("["))}{ctrl_s}")
  running
}

pub fn expect_exported_with_drops(typed: Str, banner: Str) {
  var running = after_exporting_drops(typed)
  expect running.wordings()[0] == banner and running.red_text() == ""
  expect exported().slots[0].headline == banner
}

// Returns the options that are marked as not fitting.
pub fn unfit_on(screen: Str) -> List<Text> {
  rows = screen.lines().filter(row => row.contains("can't fit"))
  rows.map(row => row.cut_text(" ·").0.words().list()[2..].join(" "))
}

// Returns the name of the slot that's marked as the current one.
pub fn current_on(screen: Str) -> Text? {
  title = try screen.lines().first_where(row => row.contains("◀ pinning"))
  copy title.trim_prefix("╭ ").cut_text(" ·").0
}

pub fn exported_pins() -> List<Text?> {
  exported().slots.map(entry => entry.pins.map(listed => json.encode(listed)))
}

pub const storm = "[Breaking:] Storm [Éowyn] closes [hundreds of] schools [across Scotland and Northern Ireland|in Scotland|]"

// The sidebar is current, with its first bracket selected and its fourth pinned to "in Scotland".
pub fn pinned_storm() -> Running {
  var running = Running.new(storm)
  _ = running.press("{shift_tab}{right.repeat(3)}{up}{left.repeat(3)}")
  running
}
