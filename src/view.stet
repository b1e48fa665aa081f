// The program's state, and how the screen is laid out.
part view/keys, view/exporting, view/quitting

import extra/term_ui as ui
import extra/tui { Editor, Event, Key, Style }
import ./draft { Draft }
import ./export
import ./export_file
import ./highlight
import ./picker { Picker }
import ./refusal
import ./replace_question { ReplaceQuestion }
import ./slot { Slot }
import ./slot_panel
import ./styles { bad, good, muted }
import ./version { Version }

type Question = quit | replace(ReplaceQuestion)

pub type App {
  pub readonly editor: Editor,
  draft: Draft,
  // The current slot, or none while the keys go to the headline.
  current: Picker? = none,
  notice: Notice? = none,
  question: Question? = none,
  // The version that was most recently opened or exported.
  known_version: Version?,
}

// `opened` is the version in the export file, if it has one.
pub fn App.new(opened: Version?, slots: [Slot]) -> App {
  draft = if opened is some(version) { version.draft_for(slots) } else { Draft.new("", slots) }
  App { editor: Editor.with_text(draft.source, []), draft, known_version: opened }
}

const key_help = "Tab/Shift-Tab to pin   Ctrl-S export   PgUp/PgDn scroll the slots   Esc quit"
const slot_key_help = "Tab/Shift-Tab other slots   Ctrl-S export   PgUp/PgDn scroll   Esc headline"
const picker_help = "Left/Right select   Up/Down pin an option   Enter pin this   Backspace unpin"
const syntax_help = "[may be dropped]   [best|shorter|shortest]   [=a tied|…] … [=a together|…]"

// This runs several times for every key, so it changes the state only in a handler, or when the
// input's text has changed.
pub fn show(edit app: App, export_path: Path) {
  ui.intercept_keys(event => app.takes(event, export_path))

  ui.panel("Headline", padding: (1, 0), () => {
    _ = ui.command_input(
      "headline",
      edit app.editor,
      placeholder: "Type it once",
      max_rows: 4,
      highlight: (before, after) => highlight.styles("{before}{after}"),
    )
  })

  // A click can take the focus back to the headline too.
  is_editing = ui.has_focus("headline")
  if ui.has_changed("focus", "{is_editing}") and is_editing { app.current = none }

  source = app.editor.text()
  if source != app.draft.source {
    app.draft = app.draft.retyped(source)
    app.clear_notice_after_edit()
  }

  match app.draft.reading {
    :mistaken(mistake) => ui.text(" {mistake.problem.message()}", style: bad)
    :read(_) =>
      ui.label(" {if app.current is none { syntax_help } else { picker_help }}", style: muted)
  }

  ui.scroll_list("slots", app.draft.slots.size, takes_focus: false, at => {
    slot_panel.draw(app.draft, at, if app.current?.slot == at { app.current } else { none })
  })

  if app.notice is some(notice) { ui.text(" {notice.text}", style: notice.style) }
  if app.current is none {
    ui.label(" {key_help}", style: muted)
  } else {
    // This holds the focus for the current slot, which isn't drawn while it's scrolled out of
    // sight.
    ui.control("slot keys", _ => ui.label(" {slot_key_help}", style: muted))
    ui.autofocus("slot keys")
  }

  if ui.is_pressed(:escape) { app.quit_or_ask(export_path) }
  if app.question is some(:quit) { quit_dialog(edit app) }
  if edit app.question is some(:replace(question)) { question.show() }
}
