// What the editor has typed, and what every slot makes of it.
import ./markup { Mistake }
import ./preview { Preview }
import ./slot { Slot }

pub type Reading =
  | read(List<Preview>)  // There's a preview for each slot, in order.
  | mistaken(Mistake)

// A draft never changes. Each edit makes a new one, so its previews can't go stale.
pub type Draft {
  pub readonly source: Text,
  pub readonly slots: Frozen<List<Slot>>,
  pub readonly reading: Reading,
}
  // The previews are those of this source, slot for slot.
  claim if @reading is :read(previews) {
    previews.size == @slots.size
      and markup.parse(@source) returns parsed
      and every at, slot in @slots { previews[at] == preview.of(parsed, slot) }
  }
  // They're only withheld for a mistake that it really has.
  claim if @reading is :mistaken(mistake) { markup.parse(@source) fails found and found == mistake }

pub fn Draft.new(source: Str, take slots: List<Slot>) -> Draft {
  claim result.source == source and identical(result.slots.value, slots)

  previewed(source, Frozen.of(slots))
}

// Returns the draft of another source, for the same slots.
pub fn Draft.retyped(self, source: Str) -> Draft {
  claim result.source == source and identical(result.slots, @slots)

  previewed(source, @slots)
}

fn previewed(source: Str, slots: Frozen<List<Slot>>) -> Draft {
  parsed = markup.parse(source) catch mistake {
    return Draft { source, slots, reading: :mistaken(mistake) }
  }

  previews = slots.map(slot => preview.of(parsed, slot))
  Draft { source, slots, reading: :read(previews) }
}
