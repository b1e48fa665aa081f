// What the screen shows, and what each key does.
import extra/term_ui as ui
import extra/tui { Editor, Style }
import ./draft { Draft }
import ./preview { Preview }
import ./slot { Line, Slot }

pub data App { editor: Editor, draft: Draft }

pub fn App.new(source: Str, slots: [Slot]) -> App {
  App { editor: Editor.with_text(source, []), draft: Draft.new(source, slots) }
}

const muted = Style { dim: true }
const good = Style { color: :green }
const bad = Style { color: :red, bold: true }

// Room for four digits, so that the gauges of ordinary slots line up.
const pixels_column = "1000 px".size

const syntax_help = "[may be dropped]   [best|shorter|shortest]   [=a tied|…] … [=a together|…]"

// This runs again after every key, so the state changes only inside a handler.
pub fn show(edit app: App, slots: [Slot]) {
  ui.panel("Headline", padding: (1, 0), () => {
    _ = ui.command_input("headline", edit app.editor, placeholder: "Type it once", max_rows: 4)
  })

  source = app.editor.text()
  if source != app.draft.source { app.draft = Draft.new(source, slots) }

  match app.draft.reading {
    :mistaken(mistake) => ui.text(" {mistake.problem.message()}", style: bad)
    :read(..) => ui.label(" {syntax_help}", style: muted)
  }

  ui.scroll_list("slots", slots.size, takes_focus: false, at => {
    shown: Preview = if app.draft.reading is :read(_, previews) { previews[at] } else { :blank }
    slot_panel(slots[at], shown)
  })

  if ui.is_pressed(:escape, help: "quit") { ui.quit() }
  ui.key_help()
}

fn slot_panel(slot: Slot, shown: Preview) {
  title = "{slot.name} · {slot.width} px × {Int(slot.max_lines).with_noun("line", "lines")}"
  border_style = match shown {
    :fits(_) => good
    :no_fit(_) | :no_width(_) => bad
    :blank => muted
  }

  ui.panel(title, padding: (1, 0), border_style: border_style, () => match shown {
    :fits(fit) => for at, line in fit.lines { line_row(at + 1, line, slot) }
    :no_fit(overflow) => {
      ui.text("No version fits.", style: bad)
      ui.text(match overflow {
        :wide_word(word) => "“{word.text}” is {word.width} px wide by itself."
        :lines_needed(count) => "The last resort needs {count} lines."
      })
    }
    :no_width(letter) => {
      ui.text("Can't be measured.", style: bad)
      ui.text("The table has no width for “{letter}” (U+{Int(letter).hex(4).upper_ascii()}).")
    }
    :blank => ui.label("—", style: muted)
  })
}

// The terminal's letters are all one width, so a gauge shows how full the line really is. Lines are
// numbered, since a narrow terminal may wrap one where the slot doesn't.
fn line_row(number: Int, line: Line, slot: Slot) {
  ui.row(gap: 1, () => {
    ui.label("{number}".pad_start("{slot.max_lines}".size), style: muted)
    ui.text(line.text, style: Style { bold: true }, width: :fill)
    ui.progress_bar(Size(line.width), slot.width, style: good, width: :fixed(8))
    ui.label("{line.width} px".pad_start(max("{slot.width} px".size, pixels_column)))
  })
}
