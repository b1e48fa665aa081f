// Draws one slot: its list of brackets if it's the current one, its pins and its preview.
import extra/term_ui as ui
import extra/tui { Style }
import ./draft { Draft }
import ./picker { Picker }
import ./preview { Preview }
import ./slot { Line, Slot }
import ./styles { bad, good, muted }

// Room for four digits, so that the gauges of ordinary slots line up.
const pixels_column = "1000 px".size

// `current` is none unless this is the current slot.
pub fn draw(draft: Draft, at: Size, current: Picker?) {
  slot = draft.slots[at]

  // There's no preview while the brackets have a mistake.
  shown: Preview? = if draft.reading is :read(previews) { previews[at] } else { none }
  var title = "{slot.name} · {slot.width} px × {Int(slot.max_lines).with_noun("line", "lines")}"
  if current is not none { title.add(" ◀ pinning") }
  style = match shown {
    _ if draft.has_lost_pins(at) => bad
    some(:fits(fit)) => if fit.has_stray_marks { bad } else { good }
    some(:no_fit(_) | :ruled_out | :no_width(_)) => bad
    some(:blank) | none => muted
  }

  ui.panel(title, padding: (1, 0), border_style: style, () => {
    // The list comes first, so that it's in view however tall the slot is.
    if current is some(list) {
      list.draw(draft)
      ui.separator()
    }

    pin_rows(draft, at)
    preview_rows(shown, slot, style)
  })
}

fn pin_rows(draft: Draft, at: Size) {
  slot_pins = draft.pins[at]
  var held = List<Text>()
  if draft.reading is :mistaken(_) {
    // They just wait, and their brackets have no numbers.
    held = slot_pins.by_anchor.map((_, pin) => copy pin.name)
  } else {
    for choice, pinned in slot_pins.ranks(draft.choices) {
      if pinned is some(rank) { held.push(draft.choices[choice].label(choice, rank)) }
    }

    for (_, pin) in slot_pins.lost(draft.choices) { ui.text("Lost pin: {pin.name}", style: bad) }
  }

  if not held.is_empty() {
    ui.text("Pinned: {held.join(" · ")}", style: Style { color: :cyan })
  }
}

fn preview_rows(shown: Preview?, slot: Slot, style: Style) {
  previewed = shown else return ui.text("Mend the brackets to see a preview.", style: style)
  if previewed.complaint() is some(complaint) { ui.text(complaint, style: style) }
  :fits(fit) = previewed else return
  for at, line in fit.lines { line_row(at + 1, line, slot, fit.has_stray_marks) }
  if fit.has_stray_marks {
    ui.text("A drop leaves stray marks. Put them inside its bracket.", style: bad)
  }

  if not fit.changes.is_empty() { ui.text(fit.changes.join(" · "), style: muted) }
}

// The terminal's letters are all one width, so a gauge shows how full the line really is. Lines are
// numbered, since a narrow terminal may wrap one where the slot doesn't.
fn line_row(number: Int, line: Line, slot: Slot, is_warned_of: Bool) {
  (text_style, gauge_style) = if is_warned_of { (bad, bad) } else { (Style { bold: true }, good) }
  ui.row(gap: 1, () => {
    ui.label("{number}".pad_start("{slot.max_lines}".size), style: muted)
    ui.text(line.text, style: text_style, width: :fill)
    ui.progress_bar(Size(line.width), slot.width, style: gauge_style, width: :fixed(8))
    ui.label("{line.width} px".pad_start(max("{slot.width} px".size, pixels_column)))
  })
}
