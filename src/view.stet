// What the screen shows, and what each key does.
import extra/term_ui as ui
import extra/tui { Editor, Event, Key, Style }
import ./draft { Draft }
import ./export { Version }
import ./highlight
import ./picker { Picker }
import ./replace_question { ReplaceQuestion }
import ./slot { Slot }
import ./slot_panel
import ./styles { bad, good, muted }

// What came of the last Ctrl-S. Most are only shown until the headline or a pin is changed.
data Notice { text: Text, style: Style, outlasts_edits: Bool = false }

type Question = quit | replace(ReplaceQuestion)

pub type App {
  pub readonly editor: Editor,
  draft: Draft,
  // The current slot, or none while the keys go to the headline.
  current: Picker? = none,
  notice: Notice? = none,
  question: Question? = none,
  // The version that was most recently opened or exported.
  known_version: Version?,
}

// `opened` is the version in the export file, if it has one.
pub fn App.new(opened: Version?, slots: [Slot]) -> App {
  draft = if opened is some(version) { version.draft_for(slots) } else { Draft.new("", slots) }
  App { editor: Editor.with_text(draft.source, []), draft, known_version: opened }
}

// Returns what's typed, unless the export file matches the screen. This reads the file, since it
// may have been replaced since the last export, or have been made for other slots.
pub fn App.unexported_source(self, export_path: Path) -> Text? {
  is_blank = @draft.source.is_blank() and @draft.pins.all(held => held.by_anchor.is_empty())
  if is_blank or export.is_up_to_date(export_path, @draft) { return none }
  @draft.source
}

const line_breaks = ascii_set("\r\n")

const key_help = "Tab/Shift-Tab to pin   Ctrl-S export   PgUp/PgDn scroll the slots   Esc quit"
const slot_key_help = "Tab/Shift-Tab other slots   Ctrl-S export   PgUp/PgDn scroll   Esc headline"
const picker_help = "Left/Right select   Up/Down pin an option   Enter pin this   Backspace unpin"
const syntax_help = "[may be dropped]   [best|shorter|shortest]   [=a tied|…] … [=a together|…]"

// This runs several times for every key, so it changes the state only in a handler, or when the
// input's text has changed.
pub fn show(edit app: App, export_path: Path) {
  ui.intercept_keys(event => app.takes_as_answer(event, export_path))
  ui.intercept_keys(event => {
    match event {
      // The input would take these two keys for a search of its history.
      :key(:char('r'), :ctrl) => {}
      :key(:char('s'), :ctrl) => app.export_to(export_path)
      else => if app.question is not none or not app.takes_for_slots(event) { return false }
    }

    if app.current is some(current) { ui.scroll_to("slots", current.slot) }
    true
  })

  ui.panel("Headline", padding: (1, 0), () => {
    _ = ui.command_input(
      "headline",
      edit app.editor,
      placeholder: "Type it once",
      max_rows: 4,
      highlight: (before, after) => highlight.styles("{before}{after}"),
    )
  })

  // A click can take the focus back to the headline too.
  is_editing = ui.has_focus("headline")
  if ui.has_changed("focus", "{is_editing}") and is_editing { app.current = none }

  source = app.editor.text()
  if source != app.draft.source {
    app.draft = app.draft.retyped(source)
    app.clear_notice_after_edit()
  }

  match app.draft.reading {
    :mistaken(mistake) => ui.text(" {mistake.problem.message()}", style: bad)
    :read(_) =>
      ui.label(" {if app.current is none { syntax_help } else { picker_help }}", style: muted)
  }

  ui.scroll_list("slots", app.draft.slots.size, takes_focus: false, at => {
    slot_panel.draw(app.draft, at, if app.current?.slot == at { app.current } else { none })
  })

  if app.notice is some(notice) { ui.text(" {notice.text}", style: notice.style) }
  if app.current is none {
    ui.label(" {key_help}", style: muted)
  } else {
    // This holds the focus for the current slot, which isn't drawn while it's scrolled out of
    // sight.
    ui.control("slot keys", _ => ui.label(" {slot_key_help}", style: muted))
    ui.autofocus("slot keys")
  }

  if ui.is_pressed(:escape) {
    if app.unexported_source(export_path) is none { ui.quit() } else { app.question = :quit }
  }

  if app.question is some(:quit) { quit_dialog(edit app) }
  if edit app.question is some(:replace(question)) { question.show() }
}

// Handles Tab, and the keys of the current slot. Returns false to pass the event on.
fn App.takes_for_slots(edit self, event: Event) -> Bool {
  match event {
    :key(:tab, :plain) => @current = picker.tabbed(@current, 1, @draft)
    :key(:tab, :shift) => @current = picker.tabbed(@current, -1, @draft)
    _ if @current is none => return false
    :key(:escape, :plain) => @current = none
    :key(:char(_), :plain) | :paste(_) => @type_in_headline(event)
    // Some terminals send it this way.
    :key(:char('h'), :ctrl) => return @press_in_slot(:backspace)
    :key(key, :plain) => return @press_in_slot(key)
    else => return false
  }

  true
}

fn App.press_in_slot(edit self, key: Key) -> Bool {
  edit current = @current else return false
  before = copy @draft.pins
  is_taken = current.press(key, edit @draft)
  if @draft.pins != before { @clear_notice_after_edit() }
  is_taken
}

fn App.clear_notice_after_edit(edit self) {
  if @notice is some(notice) and not notice.outlasts_edits { @notice = none }
}

// The input only gets the focus back after this event, so the text goes straight to its editor.
fn App.type_in_headline(edit self, event: Event) {
  @current = none
  _ = @editor.handle_event(if event is :paste(text) { :paste(as_entered(text)) } else { event })
}

// A paste of one line loses the line breaks at its end, as it does in the input.
fn as_entered(pasted: Str) -> Str {
  end = pasted.find_in(line_breaks) else return pasted
  if pasted.skip(end, line_breaks) == pasted.size { pasted[..end] } else { pasted }
}

fn quit_dialog(edit app: App) {
  ui.dialog("quit", "Quit without exporting?", () => {
    ui.label("The export file doesn't match the screen.")
    ui.label("y quit   n keep editing   Ctrl-S export")
    if ui.is_pressed(:char('y')) { ui.quit() }
    if ui.is_pressed(:char('n')) or ui.is_pressed(:escape) { app.question = none }
  })
}

// Acts on an answer to the question about a newer export. Returns false to pass the event on.
fn App.takes_as_answer(edit self, event: Event, export_path: Path) -> Bool {
  some(:replace(question)) = @question else return false
  answer = question.answer_to(event) else return false
  match answer {
    :yes => @export_to(export_path, agreed: question.newer)
    :no => @question = none
    :typing_on => {
      // The editor may not have looked up, so the notice has to be there when she does.
      text = "Not exported: there's a newer export."
      (@question, @notice) = (none, Notice { text, style: bad, outlasts_edits: true })
      @type_in_headline(event)
    }
  }

  true
}

// `agreed` is a newer export's version that the editor has just said yes to replacing.
fn App.export_to(edit self, path: Path, agreed: Version? = none) {
  // What's saved is the draft that's on the screen.
  claim before export.save(_, exported, _) {
    exported.source == (old @draft).source
      and exported.is_right_for((old @draft).slots, (old @draft).pins)
  }

  claim before export.save(_, exported, _) {
    (old @draft).has_every_pin_held()
      and not exported.has_stray_marks((old @draft).slots, (old @draft).pins)
  }

  claim before export.save(_, _, replaceable) {
    every version in replaceable { version == old @known_version or version == agreed }
  }

  (@question, @notice) = (none, none)
  exported = export.of(@draft) catch refusal {
    reason: Text = match refusal {
      :has_mistake => "mend the brackets first"
      :has_lost_pins(slot_names) => "lost pins in {slot_names.join(", ")}"
      :has_no_words => "there are no words yet"
      :has_stray_marks(slot_names) => "stray marks in {slot_names.join(", ")}"
    }

    @notice = Notice { text: "Not exported: {reason}.", style: bad }
    return
  }

  replaceable = [@known_version, agreed].filter_map(version => version)
  export.save(path, exported, replaceable) catch e {
    match e {
      export.NewerExport(newer) => @question = :replace(ReplaceQuestion.new(newer.version))
      else => @notice = Notice { text: "Not exported: {e}", style: bad }
    }

    return
  }

  @known_version = exported.version()
  unfilled = exported.slots.filter(entry => not entry.fits).map(entry => copy entry.name)
  @notice = if unfilled.is_empty() {
    Notice { text: "Exported a headline for every slot.", style: good }
  } else {
    Notice { text: "Exported, but with no headline for: {unfilled.join(", ")}.", style: bad }
  }
}
