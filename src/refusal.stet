// Why a draft isn't fit to publish.
import ./draft { Draft }

// If there are several reasons, the first of these is given.
pub type Refusal =
  | has_mistake
  | has_lost_pins(slot_names: List<Text>)
  | has_no_words
  | has_stray_marks(slot_names: List<Text>)

pub fn Refusal.reason(self) -> Text {
  match self {
    :has_mistake => "mend the brackets first"
    :has_lost_pins(slot_names) => "lost pins in {slot_names.join(", ")}"
    :has_no_words => "there are no words yet"
    :has_stray_marks(slot_names) => "stray marks in {slot_names.join(", ")}"
  }
}

// Whether the draft has words, and nothing that's waiting to be mended but stray marks.
spec fn is_complete(draft: Draft) -> Bool {
  draft.reading is :read(previews) and draft.has_every_pin_held() and not previews.has(:blank)
}

// Returns none if the draft may be exported.
pub fn of(draft: Draft) -> Refusal? {
  claim (result is none | some(:has_stray_marks(_))) == is_complete(draft)
  claim (result is none)
    == (is_complete(draft)
      and draft.reading is :read(previews)
      and not previews.any(shown => shown.has_stray_marks()))

  :read(previews) = draft.reading else return :has_mistake
  with_lost_pins = slots_where(draft, at => draft.has_lost_pins(at))
  if not with_lost_pins.is_empty() { return :has_lost_pins(with_lost_pins) }
  if previews.has(:blank) { return :has_no_words }
  with_stray_marks = slots_where(draft, at => previews[at].has_stray_marks())
  if with_stray_marks.is_empty() { none } else { :has_stray_marks(with_stray_marks) }
}

// Returns the names of the slots whose positions pass the test.
inline fn slots_where(draft: Draft, is_wanted: fn(Size) -> Bool) -> List<Text> {
  var names = List<Text>()
  for at, slot in draft.slots {
    if is_wanted(at) { names.push(slot.name) }
  }

  names
}
