// What the editor has typed, and what every slot makes of it.
import ./markup { Mistake }
import ./preview { Preview }
import ./slot { Slot }

pub type Reading =
  | read(List<Preview>)  // There's a preview for each slot, in order.
  | mistaken(Mistake)

// A draft never changes. Each edit makes a new one, so its previews can't go stale.
pub type Draft { pub readonly source: Text, pub readonly reading: Reading }

pub fn Draft.new(source: Str, slots: [Slot]) -> Draft {
  parsed = markup.parse(source) catch mistake {
    return Draft { source, reading: :mistaken(mistake) }
  }

  previews = slots.map(slot => preview.of(parsed, slot))
  Draft { source, reading: :read(previews) }
}
