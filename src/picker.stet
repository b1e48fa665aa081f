// The current slot's list of brackets: which one is selected, and what the keys do there.
import unicode
import extra/term_ui as ui
import extra/tui { Color, Key, Run, Style }
import ./draft { Draft }
import ./pins { Pins }
import ./styles { muted }

// However many brackets there are, their list leaves room for the wording on a screen of 24 rows.
const max_list_rows = 3

// More options than this share rows, for the same reason.
const max_option_rows = 5

const selection = Style { reverse: true }

// The headline can't be edited while a slot is current, so its brackets stay as they are. Its
// lost pins are listed after them.
pub type Picker {
  pub readonly slot: Size,
  selected: Size,
  // Whether each of the selected bracket's options can fit. That takes a search for each, so it's
  // kept until the selection moves. The slot's other pins can't change before then.
  fitting: List<Bool>,
}

fn Picker.new(slot: Size, selected: Size, draft: Draft) -> Picker {
  is_bracket = selected < draft.choices.size
  Picker {
    slot,
    selected,
    fitting: if is_bracket { draft.fitting_options(slot, selected) } else { [] },
  }
}

// Returns where Tab goes, or Shift-Tab if `step` is -1. The headline is none.
pub fn tabbed(current: Picker?, step: Int, draft: Draft) -> Picker? {
  if draft.reading is :mistaken(_) { return current }
  headline = draft.slots.size
  next = ((current?.slot else headline) + step).floor_mod(draft.slots.size + 1)
  if next == headline { none } else { Picker.new(Size(next), 0, draft) }
}

// Returns false if the key isn't one of a slot's.
pub fn Picker.press(edit self, key: Key, edit draft: Draft) -> Bool {
  var slot_pins = copy draft.pins[@slot]
  listed = draft.choices.map(choice => copy choice.anchor)
    + slot_pins.lost(draft.choices).map(((anchor, _)) => copy anchor)

  match key {
    :left => if @selected > 0 { self = Picker.new(@slot, @selected - 1, draft) }
    :right => if @selected + 1 < listed.size { self = Picker.new(@slot, @selected + 1, draft) }
    :up => @pin_selected(-1, draft, edit slot_pins)
    :down => @pin_selected(1, draft, edit slot_pins)
    :enter => @pin_selected(0, draft, edit slot_pins)
    :backspace => if listed.get(@selected) is some(anchor) {
      slot_pins.unpin(anchor)

      // A lost pin leaves the list.
      is_last_lost = @selected >= draft.choices.size and @selected + 1 == listed.size
      if is_last_lost and @selected > 0 { self = Picker.new(@slot, @selected - 1, draft) }
    }
    else => return false
  }

  if slot_pins != draft.pins[@slot] { draft = draft.repinned(@slot, slot_pins) }
  true
}

// Pins the option that's `step` places after the one in use. A lost pin has no options.
fn Picker.pin_selected(self, step: Int, draft: Draft, edit slot_pins: Pins) {
  choice = draft.choices.get(@selected) else return
  rank = (draft.ranks_in_use(@slot)[@selected] + step).floor_mod(choice.names.size)
  slot_pins.pin(choice, Size(rank))
}

pub fn Picker.draw(self, draft: Draft) {
  in_use = draft.ranks_in_use(@slot)
  names = List.filled_by(in_use.size, at => draft.choices[at].label(at, in_use[at]))
    + draft.pins[@slot].lost(draft.choices).map(((_, pin)) => "Lost: {pin.name}")

  if names.is_empty() {
    return ui.label("There are no brackets to pin.", style: muted)
  }

  ui.with_size(height: :fit, (columns, _) => {
    @draw_list(names, columns)
    choice = draft.choices.get(@selected)
      else return ui.label("  Its bracket is gone. Backspace removes the pin.")

    is_pinned = draft.pins[@slot].by_anchor.has(choice.anchor)
    @draw_options(choice.names, in_use[@selected], is_pinned, columns)
  })
}

fn Picker.draw_list(self, names: [Text], columns: Size) {
  items = List.filled_by(names.size, at => {
    if at == @selected {
      Run { text: "▸{names[at]}", style: selection }
    } else {
      Run { text: " {names[at]}" }
    }
  })

  rows = packed(items, columns)
  selected_row =
    rows.find_where(row => row.has(items[@selected])) else panic("every item is in a row")
  first = selected_row - selected_row % max_list_rows
  for row in rows[first..].first_items(max_list_rows) { ui.styled_text(row, wraps: false) }
  if rows.size > max_list_rows {
    ui.label(" {@selected + 1} of {names.size}. Left and Right show the others.", style: muted)
  }
}

fn Picker.draw_options(self, names: [Text], in_use: Size, is_pinned: Bool, columns: Size) {
  items = List.filled_by(names.size, rank => {
    mark = if rank == in_use { "●" } else { "○" }
    note = if rank == in_use and is_pinned { " · pinned" } else { "" }
    (warning, color) = if @fitting[rank] {
      ("", Color.usual)
    } else {
      (" · can't fit", Color.yellow)
    }

    Run {
      text: "  {mark} {names[rank]}{note}{warning}",
      style: Style { color, bold: rank == in_use },
    }
  })

  for row in packed(items, if items.size > max_option_rows { columns } else { 0 }) {
    ui.styled_text(row)
  }
}

// Puts as many items in each row as fit, and always at least one, so that none is split.
fn packed(items: [Run], columns: Size) -> List<List<Run>> {
  var rows = List<List<Run>>(), used = 0
  for item in items {
    width = unicode.display_width(item.text)
    if not rows.is_empty() and used + 1 + width <= columns {
      rows[rows.size - 1].extend([Run { text: " " }, item])
      used += 1 + width
    } else {
      rows.push([item])
      used = width
    }
  }

  rows
}
