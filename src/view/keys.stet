// Decides who gets each key, before the headline's input or a dialog can see it.
part of view

const line_breaks = ascii_set("\r\n")

// Returns false to pass the event on.
fn App.takes(edit self, event: Event, export_path: Path) -> Bool {
  if @takes_as_answer(event, export_path) { return true }
  match event {
    // The input would take these two keys for a search of its history.
    :key(:char('r'), :ctrl) => {}
    :key(:char('s'), :ctrl) => @export_to(export_path)
    else => if @question is not none or not @takes_for_slots(event) { return false }
  }

  if @current is some(current) { ui.scroll_to("slots", current.slot) }
  true
}

// Handles Tab, and the keys of the current slot. Returns false to pass the event on.
fn App.takes_for_slots(edit self, event: Event) -> Bool {
  match event {
    :key(:tab, :plain) => @current = picker.tabbed(@current, 1, @draft)
    :key(:tab, :shift) => @current = picker.tabbed(@current, -1, @draft)
    _ if @current is none => return false
    :key(:escape, :plain) => @current = none
    :key(:char(_), :plain) | :paste(_) => @type_in_headline(event)
    // Some terminals send it this way.
    :key(:char('h'), :ctrl) => return @press_in_slot(:backspace)
    :key(key, :plain) => return @press_in_slot(key)
    else => return false
  }

  true
}

fn App.press_in_slot(edit self, key: Key) -> Bool {
  edit current = @current else return false
  before = copy @draft.pins
  is_taken = current.press(key, edit @draft)
  if @draft.pins != before { @clear_notice_after_edit() }
  is_taken
}

// The input only gets the focus back after this event, so the text goes straight to its editor.
fn App.type_in_headline(edit self, event: Event) {
  @current = none
  _ = @editor.handle_event(if event is :paste(text) { :paste(as_entered(text)) } else { event })
}

// A paste of one line loses the line breaks at its end, as it does in the input.
fn as_entered(pasted: Str) -> Str {
  end = pasted.find_in(line_breaks) else return pasted
  if pasted.skip(end, line_breaks) == pasted.size { pasted[..end] } else { pasted }
}
