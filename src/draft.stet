// What the editor has typed and pinned, and what every slot makes of it.
import ./markup { Mistake }
import ./pins { Pins, choices_of }
import ./preview { Preview }
import ./slot { Slot }

pub type Reading =
  | read(List<Preview>)  // There's a preview for each slot, in order.
  | mistaken(Mistake)

// A draft never changes. Each edit makes a new one, so its previews can't go stale.
pub type Draft {
  pub readonly source: Text,
  pub readonly slots: Frozen<List<Slot>>,
  // Each slot's pins, in order, whether they hold or are lost.
  pub readonly pins: List<Pins>,
  // There are none while the brackets have a mistake.
  pub readonly choices: List<pins.Choice>,
  pub readonly reading: Reading,
}
  claim @pins.size == @slots.size
  // The previews are those of this source, slot for slot, each with its own pins and no others.
  claim if @reading is :read(previews) {
    previews.size == @slots.size
      and markup.parse(@source) returns parsed
      and @choices == choices_of(parsed)
      and every at, slot in @slots {
        previews[at] == preview.of(parsed, slot, @pins[at].ranks(@choices))
      }
  }
  // They're only withheld for a mistake that it really has.
  claim if @reading is :mistaken(mistake) { markup.parse(@source) fails found and found == mistake }

pub fn Draft.new(source: Str, take slots: List<Slot>) -> Draft {
  claim result.source == source and identical(result.slots.value, slots)

  unpinned = List.filled(slots.size, Pins.new())
  previewed(source, Frozen.of(slots), unpinned)
}

// `all_pins` has each slot's pins, in order.
pub fn Draft.with_pins(source: Str, take slots: List<Slot>, take all_pins: List<Pins>) -> Draft {
  require all_pins.size == slots.size

  previewed(source, Frozen.of(slots), all_pins)
}

// Returns the draft of another source, for the same slots.
pub fn Draft.retyped(self, source: Str) -> Draft {
  claim result.source == source and identical(result.slots, @slots)

  // Short of emptying the headline, no edit changes or removes a pin.
  claim if source.is_empty() {
    every slot_pins in result.pins { slot_pins.by_anchor.is_empty() }
  } else {
    identical(result.pins, @pins)
  }

  if source.is_empty() {
    return previewed(source, @slots, List.filled(@slots.size, Pins.new()))
  }

  previewed(source, @slots, copy @pins)
}

// Returns the draft with other pins in the slot at `at`.
pub fn Draft.repinned(self, at: Size, take slot_pins: Pins) -> Draft {
  require at < @slots.size
  claim result.source == @source and identical(result.slots, @slots)
  claim every other, now in result.pins {
    identical(now, if other == at { old slot_pins } else { @pins[other] })
  }

  var all_pins = copy @pins
  all_pins[at] = slot_pins
  previewed(@source, @slots, all_pins)
}

// Returns each choice's option in use in the slot at `at`. With no wording to show, that's its pin,
// or else its first.
pub fn Draft.ranks_in_use(self, at: Size) -> List<Size> {
  require at < @slots.size

  if @reading is :read(previews) and previews[at] is :fits(fit) { return fit.picks }
  @pins[at].ranks(@choices).map(pinned => pinned else 0)
}

// Returns whether each option of a choice is in some wording that fits the slot at `at`, and obeys
// its other pins.
pub fn Draft.fitting_options(self, at: Size, choice: Size) -> List<Bool> {
  require at < @slots.size, choice < @choices.size
  claim result.size == @choices[choice].names.size

  parsed = markup.parse(@source) catch _ { panic("a headline with a mistake has no choices") }
  var pinned = @pins[at].ranks(@choices), fitting = List<Bool>()
  for rank in 0..@choices[choice].names.size {
    pinned[choice] = rank
    fitting.push(preview.has_fit(parsed, @slots[at], pinned))
  }

  fitting
}

// Whether each pin of each slot is on one of the headline's brackets.
pub spec fn Draft.has_every_pin_held(self) -> Bool {
  every slot_pins in @pins { slot_pins.are_held_by(@choices) }
}

// Whether the slot at `at` has a pin whose bracket is gone. During a mistake, pins just wait.
pub fn Draft.has_lost_pins(self, at: Size) -> Bool {
  require at < @slots.size

  @reading is :read(_) and not @pins[at].lost(@choices).is_empty()
}

fn previewed(source: Str, slots: Frozen<List<Slot>>, take all_pins: List<Pins>) -> Draft {
  require all_pins.size == slots.size

  parsed = markup.parse(source) catch mistake {
    return Draft { source, slots, pins: all_pins, choices: [], reading: :mistaken(mistake) }
  }

  choices = choices_of(parsed)
  previews =
    List.filled_by(slots.size, at => preview.of(parsed, slots[at], all_pins[at].ranks(choices)))
  Draft { source, slots, pins: all_pins, choices, reading: :read(previews) }
}
