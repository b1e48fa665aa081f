// Reads the file that describes a homepage: its slots, and its tables of letter widths.
import json { Json }
import ./font { Font, Pixels }
import ./slot { LineCount, Slot, Width }

type Name = Text where not it.is_blank(), "can't be blank"

data SlotEntry is Json { name: Name, width: Width, lines: LineCount, font: Text }
data HomepageFile is Json { slots: List<SlotEntry>, fonts: Map<Text, Map<Text, Pixels>> }

pub data Invalid { reason: Text }

pub fn read_slots(source: [u8]) -> List<Slot> {
  file = json.decode_strict<HomepageFile>(source) catch e {
    // The error's own text hides a Map's keys, and here those say which letter is wrong.
    fail Invalid { reason: if e.path.is_empty() { "{e}" } else { "{e.path}: {e.reason}" } }
  }

  if file.slots.is_empty() { fail Invalid { reason: "it has no slots" } }

  var fonts = Map<Text, Font>()
  for name, widths in file.fonts { fonts[name] = read_font(name, widths) }

  var slots = List<Slot>()
  for entry in file.slots {
    // Whatever reads the export finds a slot by its name.
    if slots.any(earlier => earlier.name == entry.name) {
      fail Invalid { reason: "two slots are named “{entry.name}”" }
    }

    font = fonts.get(entry.font)
      else fail Invalid { reason: "there's no font named “{entry.font}”" }
    slots.push(Slot { name: entry.name, width: entry.width, max_lines: entry.lines, font })
  }

  slots
}

fn read_font(name: Str, entries: Map<Text, Pixels>) -> Font {
  var widths = Map<Char, Pixels>()
  for key, width in entries {
    [letter] = key.char_list()
      else fail Invalid { reason: "“{key}” in the font “{name}” isn't a single character" }

    widths[letter] = width
  }

  if not widths.has(' ') {
    fail Invalid { reason: "the font “{name}” has no width for a space" }
  }

  Font { widths }
}
