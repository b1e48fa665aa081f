// The file that holds the chosen headline for every slot.
import io
import json { Json }
import ./draft { Draft }
import ./markup
import ./pins { Pins, choices_of }
import ./preview { Preview }
import ./refusal
import ./slot { Line, Slot }
import ./version { Version }

// The screen is frozen while an export waits for another copy of the program to finish its own.
const lock_wait = 5s

// Both are counted from 1, and a tie counts as one bracket.
pub data SavedPin is Json { bracket: Int, option: Int }

SavedPin is Ordered

// A slot has either a headline and its lines, or a problem. It has `pins` only if there are some.
pub data Entry is Json {
  name: Text,
  fits: Bool,
  headline: Text? = none,
  lines: List<Line> = [],
  problem: Text? = none,
  pins: List<SavedPin>? = none,
}

// `source` is the headline as it was typed, so that it can be edited again.
pub data Export { source: Text, slots: List<Entry> }

pub Export is Json { is_saved = true }

pub data NotAnExport {}

pub NotAnExport is Shown {
  fn text(self) -> LogLine { "the file is already there, and isn't an export" }
}

// The file holds an export of a headline that the editor hasn't seen.
pub data NewerExport { version: Version }

pub NewerExport is Shown {
  fn text(self) -> LogLine { "the file holds a newer export" }
}

spec fn Entry.matches(self, shown: Preview) -> Bool {
  if shown is :fits(fit) {
    @fits and @lines == fit.lines and @headline == fit.lines.map(line => line.text).join(" ")
  } else {
    not @fits
      and @lines.is_empty()
      and @headline is none
      and @problem is not none
      and @problem == shown.complaint()
  }
}

// Whether the entry lists just these pinned ranks, in the order of their brackets.
spec fn Entry.lists(self, ranks: [Size?]) -> Bool {
  listed = @pins else return every rank in ranks { rank is none }
  not listed.is_empty()
    and (every pin in listed {
      1 <= pin.bracket <= ranks.size
        and ranks[pin.bracket - 1] is some(rank)
        and pin.option == rank + 1
    })
    and (every choice, rank in ranks {
      rank is none or any pin in listed { pin.bracket == choice + 1 }
    })
    and every at in 1..listed.size { listed[at - 1].bracket < listed[at].bracket }
}

// Whether each slot's entry has its pins, and its preview of the very source that's exported.
pub spec fn Export.is_right_for(self, slots: [Slot], slot_pins: [Pins]) -> Bool {
  @slots.size == slots.size == slot_pins.size
    and markup.parse(@source) returns parsed
    and every at, entry in @slots {
      ranks = slot_pins[at].ranks(choices_of(parsed))
      entry.name == slots[at].name
        and entry.lists(ranks)
        and entry.matches(preview.of(parsed, slots[at], ranks))
    }
}

// Whether some slot's wording of the exported source has stray marks.
pub spec fn Export.has_stray_marks(self, slots: [Slot], slot_pins: [Pins]) -> Bool {
  slots.size == slot_pins.size and markup.parse(@source) returns parsed and any at, slot in slots {
    preview.of(parsed, slot, slot_pins[at].ranks(choices_of(parsed))).has_stray_marks()
  }
}

// Returns what the draft shows. `refusal.of` says whether that may be published.
pub fn of(draft: Draft) -> Export {
  require draft.reading is :read(_)
  claim result.source == draft.source and result.is_right_for(draft.slots, draft.pins)

  :read(previews) = draft.reading else panic("that's required")
  Export {
    source: draft.source,
    slots: List.filled_by(previews.size, at => {
      entry_for(draft.slots[at].name, previews[at], draft.pins[at].ranks(draft.choices))
    }),
  }
}

fn entry_for(name: Str, shown: Preview, ranks: [Size?]) -> Entry {
  claim result.name == name and result.matches(shown) and result.lists(ranks)

  saved = saved_pins(ranks)
  :fits(fit) = shown
    else return Entry { name, fits: false, problem: shown.complaint(), pins: saved }

  Entry { name, fits: true, headline: fit.text(), lines: fit.lines, pins: saved }
}

fn saved_pins(ranks: [Size?]) -> List<SavedPin>? {
  var saved = List<SavedPin>()
  for choice, pinned in ranks {
    if pinned is some(rank) {
      saved.push(SavedPin { bracket: choice + 1, option: rank + 1 })
    }
  }

  if saved.is_empty() { none } else { saved }
}

pub fn Export.without_pins(take self) -> Export {
  for edit entry in @slots { entry.pins = none }
  self
}

// An empty file has nothing to lose, so it has no version.
fn version_in(contents: [u8]) -> Version? {
  if contents.is_empty() { return none }
  earlier = json.decode_strict<Export>(contents) catch _ { fail NotAnExport {} }
  version = Version.of(earlier)
  if not version.has_valid_pins() { fail NotAnExport {} }
  version
}

// Fails unless the path leads to an ordinary file, or to nothing. Reading a named pipe could keep
// the program waiting for ever.
fn check_is_file(path: Path) {
  found = io.stat(path) else return
  if found.kind is :folder { fail io.error(path, :is_folder) }
  if found.kind is not :file { fail io.error(path, :not_file) }
}

fn contents_of(path: Path) -> List<u8> {
  check_is_file(path)
  io.read(path)
}

// Returns the headline that was last exported here, if one was.
pub fn load(path: Path) -> Version? {
  contents = contents_of(path) catch io.Error { reason: :missing, .. } { return none }
  version_in(contents)
}

// Whether the file holds just what this draft shows, even if that has stray marks and couldn't be
// exported now. One that can't be read doesn't, as far as anyone can tell.
pub fn is_up_to_date(path: Path, draft: Draft) -> Bool {
  earlier = json.decode_strict<Export>(contents_of(path)) catch _ { return false }
  if refusal.of(draft) is not none | some(:has_stray_marks(_)) { return false }

  // The versions have the pins, in an order that doesn't depend on the file's.
  shown = of(draft)
  Version.of(earlier) == Version.of(shown) and earlier.without_pins() == shown.without_pins()
}

// Replaces the file whole, or else leaves it as it was. `replaceable` has the other versions whose
// exports may be replaced. They're checked in the same turn as the write, so no other copy of the
// program can export in between.
pub fn save(path: Path, exported: Export, replaceable: [Version] = []) {
  claim never uses files except [io.stat, io.update]

  check_is_file(path)
  io.update(path, wait: lock_wait, before => {
    // Only an empty file or an earlier export is replaced. Something else may have taken the name
    // since the program started.
    claim if succeeds and before is some(contents) {
      contents.is_empty()
        or (json.decode_strict<Export>(contents) returns earlier
          and Version.of(earlier).has_valid_pins())
    }

    // No headline or pin is lost, apart from those.
    claim if succeeds and before is some(contents) and not contents.is_empty() {
      json.decode_strict<Export>(contents) returns earlier
        and (Version.of(earlier) == Version.of(exported) or replaceable.has(Version.of(earlier)))
    }

    if before is some(contents) and version_in(contents) is some(version) {
      if version != Version.of(exported) and not replaceable.has(version) {
        fail NewerExport { version }
      }
    }

    "{json.pretty(json.encode(exported))}\n".into_bytes()
  })
}
