// Slots and drafts for tests, with widths that are easy to add up.
import ./draft { Draft }
import ./font { Font, Pixels }
import ./slot { LineCount, Slot, Width }

// Printable ASCII is 10 pixels wide, except that i and the space are 5, and W is 20.
pub fn sample_font() -> Font {
  var widths = Map<Char, Pixels>()
  for byte in u8(' ')..=u8('~') { widths[Char(byte)] = 10 }
  widths['i'] = 5
  widths[' '] = 5
  widths['W'] = 20
  Font { widths }
}

pub fn sample_slot(width: Width, max_lines: LineCount = 1, name: Str = "Slot") -> Slot {
  Slot { name, width, max_lines, font: sample_font() }
}

pub fn two_slots() -> List<Slot> {
  [sample_slot(400, 1, "Banner"), sample_slot(125, 3, "Sidebar")]
}

pub const story = "[=a Officers|Force] face[=a |s] [new] alleged [corruption|fraud] case"

pub fn draft_of(source: Str) -> Draft {
  Draft.new(source, [sample_slot(80, 2, "Card"), sample_slot(40, 1, "Ticker")])
}

pub fn with_pin(draft: Draft, slot: Size, choice: Size, rank: Size) -> Draft {
  var slot_pins = copy draft.pins[slot]
  slot_pins.pin(draft.choices[choice], rank)
  draft.repinned(slot, slot_pins)
}
