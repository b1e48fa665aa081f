// The export's format, which holds the chosen headline for every slot.
import json { Json }
import ./draft { Draft }
import ./markup
import ./pins { Pins, choices_of }
import ./preview { Preview }
import ./slot { Line, Slot }

// Both are counted from 1, and a tie counts as one bracket.
pub data SavedPin is Json { bracket: Int, option: Int }

SavedPin is Ordered

// A slot has either a headline and its lines, or a problem. It has `pins` only if there are some.
pub data Entry is Json {
  name: Text,
  fits: Bool,
  headline: Text? = none,
  lines: List<Line> = [],
  problem: Text? = none,
  pins: List<SavedPin>? = none,
}

// `source` is the headline as it was typed, so that it can be edited again.
pub data Export { source: Text, slots: List<Entry> }

pub Export is Json { is_saved = true }

spec fn Entry.matches(self, shown: Preview) -> Bool {
  if shown is :fits(fit) {
    @fits and @lines == fit.lines and @headline == fit.lines.map(line => line.text).join(" ")
  } else {
    not @fits
      and @lines.is_empty()
      and @headline is none
      and @problem is not none
      and @problem == shown.complaint()
  }
}

// Whether the entry lists just these pinned ranks, in the order of their brackets.
spec fn Entry.lists(self, ranks: [Size?]) -> Bool {
  listed = @pins else return every rank in ranks { rank is none }
  not listed.is_empty()
    and (every pin in listed {
      1 <= pin.bracket <= ranks.size
        and ranks[pin.bracket - 1] is some(rank)
        and pin.option == rank + 1
    })
    and (every choice, rank in ranks {
      rank is none or any pin in listed { pin.bracket == choice + 1 }
    })
    and every at in 1..listed.size { listed[at - 1].bracket < listed[at].bracket }
}

// Whether each slot's entry has its pins, and its preview of the very source that's exported.
pub spec fn Export.is_right_for(self, slots: [Slot], slot_pins: [Pins]) -> Bool {
  @slots.size == slots.size == slot_pins.size
    and markup.parse(@source) returns parsed
    and every at, entry in @slots {
      ranks = slot_pins[at].ranks(choices_of(parsed))
      entry.name == slots[at].name
        and entry.lists(ranks)
        and entry.matches(preview.of(parsed, slots[at], ranks))
    }
}

// Whether some slot's wording of the exported source has stray marks.
pub spec fn Export.has_stray_marks(self, slots: [Slot], slot_pins: [Pins]) -> Bool {
  slots.size == slot_pins.size and markup.parse(@source) returns parsed and any at, slot in slots {
    preview.of(parsed, slot, slot_pins[at].ranks(choices_of(parsed))).has_stray_marks()
  }
}

// Returns what the draft shows. `refusal.of` says whether that may be published.
pub fn of(draft: Draft) -> Export {
  require draft.reading is :read(_)
  claim result.source == draft.source and result.is_right_for(draft.slots, draft.pins)

  :read(previews) = draft.reading else panic("that's required")
  Export {
    source: draft.source,
    slots: List.filled_by(previews.size, at => {
      entry_for(draft.slots[at].name, previews[at], draft.pins[at].ranks(draft.choices))
    }),
  }
}

fn entry_for(name: Str, shown: Preview, ranks: [Size?]) -> Entry {
  claim result.name == name and result.matches(shown) and result.lists(ranks)

  saved = saved_pins(ranks)
  :fits(fit) = shown
    else return Entry { name, fits: false, problem: shown.complaint(), pins: saved }

  Entry { name, fits: true, headline: fit.text(), lines: fit.lines, pins: saved }
}

fn saved_pins(ranks: [Size?]) -> List<SavedPin>? {
  var saved = List<SavedPin>()
  for choice, pinned in ranks {
    if pinned is some(rank) {
      saved.push(SavedPin { bracket: choice + 1, option: rank + 1 })
    }
  }

  if saved.is_empty() { none } else { saved }
}

pub fn Export.without_pins(take self) -> Export {
  for edit entry in @slots { entry.pins = none }
  self
}
