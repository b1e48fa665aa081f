// What Esc does in the headline.
part of view

// Returns what's typed, unless the export file matches the screen. This reads the file, since it
// may have been replaced since the last export, or have been made for other slots.
pub fn App.unexported_source(self, export_path: Path) -> Text? {
  is_blank = @draft.source.is_blank() and @draft.pins.all(held => held.by_anchor.is_empty())
  if is_blank or export_file.is_up_to_date(export_path, @draft) { return none }
  @draft.source
}

fn App.quit_or_ask(edit self, export_path: Path) {
  if @unexported_source(export_path) is none { ui.quit() } else { @question = :quit }
}

fn quit_dialog(edit app: App) {
  ui.dialog("quit", "Quit without exporting?", () => {
    ui.label("The export file doesn't match the screen.")
    ui.label("y quit   n keep editing   Ctrl-S export")
    if ui.is_pressed(:char('y')) { ui.quit() }
    if ui.is_pressed(:char('n')) or ui.is_pressed(:escape) { app.question = none }
  })
}
