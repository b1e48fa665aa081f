// What the editor decided in an export, which is its source and its pins. The rest follows from
// those.
import ./draft { Draft }
import ./export { Export, SavedPin }
import ./headline { Headline }
import ./markup
import ./pins { Choice, Pins, choices_of }
import ./slot { Slot }

// Each pin has the name of its slot. They're sorted, so that the order in the file doesn't count.
pub data Version { source: Text, pins: List<(Text, SavedPin)> = [] }

pub fn Version.of(exported: Export) -> Version {
  var named = List<(Text, SavedPin)>()
  for entry in exported.slots {
    for pin in entry.pins else [] { named.push((entry.name, pin)) }
  }

  Version { source: exported.source, pins: named.sorted() }
}

// A saved pin that has been found in the source. `at` and `rank` are counted from 0.
data FoundPin { slot_name: Text, at: Size, rank: Size }

// Returns the pins, with the headline that they were found in. Returns none unless each names a
// bracket and an option of the source, and no slot pins a bracket twice.
fn Version.find_pins(self) -> (Headline, List<FoundPin>)? {
  // With no pins to find, the source isn't read, and may even have a mistake.
  if @pins.is_empty() { return (Headline.new(), []) }

  parsed = markup.parse(@source) catch _ { return none }
  var found = List<FoundPin>(), seen = Set<(Text, Size)>()
  for (slot_name, pin) in @pins {
    at = try position_of(pin.bracket, parsed.option_counts.size)
    rank = try position_of(pin.option, parsed.option_counts[at])
    if seen.has((slot_name, at)) { return none }
    seen.add((slot_name, at))
    found.push(FoundPin { slot_name, at, rank })
  }

  (parsed, found)
}

// Turns a number that's counted from 1 into a position, if it's one of the first `count`.
fn position_of(number: Int, count: Size) -> Size? {
  if 1 <= number <= count { Size(number - 1) } else { none }
}

pub fn Version.has_valid_pins(self) -> Bool { @find_pins() is not none }

// Returns the pins of a version that was loaded, with the choices that they're positions in.
fn Version.loaded_pins(self) -> (List<Choice>, List<FoundPin>) {
  (parsed, found) = @find_pins() else panic("a version is only loaded if its pins are valid")
  (choices_of(parsed), found)
}

// Returns the draft that carries on from a version that was loaded. The pins of any other slots are
// forgotten.
pub fn Version.draft_for(self, slots: [Slot]) -> Draft {
  (choices, found) = @loaded_pins()
  var all_pins = List.filled(slots.size, Pins.new())
  for pin in found {
    at = slots.find_where(slot => slot.name == pin.slot_name) else continue
    all_pins[at].pin(choices[pin.at], pin.rank)
  }

  Draft.with_pins(@source, slots, all_pins)
}

// Says what a version that was loaded has pinned, with a line for each pin.
pub fn Version.pins_text(self) -> Text {
  (choices, found) = @loaded_pins()
  lines = found.map(pin => "{pin.slot_name} pins {choices[pin.at].label(pin.at, pin.rank)}")
  if lines.is_empty() { "No pins." } else { lines.join("\n") }
}
