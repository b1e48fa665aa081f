// A Session runs the view with no terminal.
import ./samples { sample_slot }

const story = "[=a Officers|Force] face[=a |s] [new] alleged [corruption|fraud] case"
const page_down = "\x1b[6~"

fn two_slots() -> List<Slot> {
  [sample_slot(400, 1, "Banner"), sample_slot(125, 3, "Sidebar")]
}

// Returns the text on the screen after these keys are typed.
fn screen_after(keys: Str, slots: [Slot] = two_slots(), size: (Int, Int) = (80, 16)) -> Text {
  var app = App.new("", slots), session = ui.Session.new(size)
  session.send_keys(keys)
  frame = session.render((edit provider) => with ui.View = edit provider { show(edit app, slots) })
  frame.text()
}

test "the screen shows each slot's wording, line by line" {
  expect screen_after(story).contains("""
    ╭ Banner · 400 px × 1 line ───────────────────────────────────────────────────╮
    │ 1 Officers face new alleged corruption case                ███████░  375 px │
    ╰─────────────────────────────────────────────────────────────────────────────╯
    ╭ Sidebar · 125 px × 3 lines ─────────────────────────────────────────────────╮
    │ 1 Officers face                                            ███████░  120 px │
    │ 2 new alleged                                              ██████░░  105 px │
    │ 3 fraud case                                               ██████░░   95 px │
    ╰─────────────────────────────────────────────────────────────────────────────╯
    """)
}

test "the preview follows each key" {
  expect screen_after("abc\x7f").contains("1 ab ")
  expect screen_after("ac\x1b[Db").contains("1 abc ")
}

test "a pasted line break is a space" {
  expect screen_after("\x1b[200~a\r\nb\x1b[201~").contains("1 a b ")
}

test "a slot with no fitting version says so, and why" {
  crowded = screen_after(story, [sample_slot(100, 2)])
  expect crowded.contains("No version fits.") and crowded.contains("The last resort needs 4 lines.")
  expect screen_after(story, [sample_slot(69, 9)]).contains("“alleged” is 70 px wide by itself.")
}

test "a letter with no width is named" {
  expect screen_after("café").contains("The table has no width for “é” (U+00E9).")
}

test "a mistake is explained, and the last preview is taken down" {
  screen = screen_after("a [b")
  expect screen.contains("This [ has no ] yet.") and not screen.contains("1 a")
}

test "slots that don't fit on the screen can be scrolled to" {
  slots = List.filled_by(6, at => sample_slot(100, 1, "Slot {at + 1}"))
  expect not screen_after("a", slots).contains("Slot 6")
  expect screen_after("a{page_down}", slots).contains("Slot 6")
}

test "a tiny terminal is survived" {
  expect screen_after(story, size: (each(0, 1, 12), each(0, 1, 5))) succeeds
}
