// The file that holds the chosen headline for every slot.
import io
import json { Json }
import ./draft { Draft }
import ./markup
import ./preview { Preview }
import ./slot { Line, Slot }

// The screen is frozen while an export waits for another copy of the program to finish its own.
const lock_wait = 5s

// A slot has either a headline and its lines, or a problem.
pub data Entry is Json {
  name: Text,
  fits: Bool,
  headline: Text? = none,
  lines: List<Line> = [],
  problem: Text? = none,
}

// `source` is the headline as it was typed, so that it can be edited again.
pub data Export { source: Text, slots: List<Entry> }

pub Export is Json { is_saved = true }

pub data NotAnExport {}

pub NotAnExport is Shown {
  fn text(self) -> LogLine { "the file is already there, and isn't an export" }
}

// The file holds an export of a headline that the editor hasn't seen.
pub data NewerExport { source: Text }

pub NewerExport is Shown {
  fn text(self) -> LogLine { "the file holds a newer export" }
}

spec fn Entry.matches(self, shown: Preview) -> Bool {
  if shown is :fits(fit) {
    @fits and @lines == fit.lines and @headline == fit.lines.map(line => line.text).join(" ")
  } else {
    not @fits
      and @lines.is_empty()
      and @headline is none
      and @problem is not none
      and @problem == shown.complaint()
  }
}

// Whether each slot's entry is its preview of the very source that's exported with it.
pub spec fn Export.is_right_for(self, slots: [Slot]) -> Bool {
  @slots.size == slots.size and markup.parse(@source) returns parsed and every at, entry in @slots {
    entry.name == slots[at].name and entry.matches(preview.of(parsed, slots[at]))
  }
}

// Whether some slot's wording of the exported source has stray marks.
pub spec fn Export.has_stray_marks(self, slots: [Slot]) -> Bool {
  markup.parse(@source) returns parsed
    and any slot in slots { preview.of(parsed, slot).has_stray_marks() }
}

pub type Refusal = has_mistake | has_no_words | has_stray_marks(slot_names: List<Text>)

// Returns what to export, unless the draft isn't fit to publish.
pub fn of(draft: Draft) -> Export {
  claim if succeeds {
    result.source == draft.source
      and result.is_right_for(draft.slots)
      and not result.has_stray_marks(draft.slots)
  }

  claim succeeds
    == (draft.reading is :read(previews)
      and not previews.has(:blank)
      and not previews.any(shown => shown.has_stray_marks()))

  :read(previews) = draft.reading else fail Refusal.has_mistake
  var slot_names = List<Text>()
  for at, shown in previews {
    if shown.has_stray_marks() { slot_names.push(draft.slots[at].name) }
  }

  if not slot_names.is_empty() { fail Refusal.has_stray_marks(slot_names) }
  record_of(draft)
}

fn record_of(draft: Draft) -> Export {
  claim if succeeds {
    result.source == draft.source and result.is_right_for(draft.slots)
  }

  claim succeeds == (draft.reading is :read(previews) and not previews.has(:blank))

  :read(previews) = draft.reading else fail Refusal.has_mistake
  if previews.has(:blank) { fail Refusal.has_no_words }
  Export {
    source: draft.source,
    slots: List.filled_by(previews.size, at => entry_for(draft.slots[at].name, previews[at])),
  }
}

fn entry_for(name: Str, shown: Preview) -> Entry {
  :fits(fit) = shown else return Entry { name, fits: false, problem: shown.complaint() }
  Entry { name, fits: true, headline: fit.text(), lines: fit.lines }
}

// An empty file has nothing to lose, so it has no source.
fn source_in(contents: [u8]) -> Text? {
  if contents.is_empty() { return none }
  earlier = json.decode_strict<Export>(contents) catch _ { fail NotAnExport {} }
  earlier.source
}

// Returns the headline that was last exported here, if one was.
pub fn load_source(path: Path) -> Text? {
  contents = io.read(path) catch io.Error { reason: :missing, .. } { return none }
  source_in(contents)
}

// Whether the file holds just what this draft shows, even if that has stray marks and couldn't be
// exported now. One that can't be read doesn't, as far as anyone can tell.
pub fn is_up_to_date(path: Path, draft: Draft) -> Bool {
  (json.decode_strict<Export>(io.read(path)) == record_of(draft)) catch _ { false }
}

// Replaces the file whole, or else leaves it as it was. `replaceable` has the other sources whose
// exports may be replaced. They're checked in the same turn as the write, so no other copy of the
// program can export in between.
pub fn save(path: Path, exported: Export, replaceable: [Text] = []) {
  claim never uses files except [io.update]

  io.update(path, wait: lock_wait, before => {
    // Only an empty file or an earlier export is replaced. Something else may have taken the name
    // since the program started.
    claim if succeeds and before is some(contents) {
      contents.is_empty() or json.decode_strict<Export>(contents) succeeds
    }

    // No headline is lost, apart from those.
    claim if succeeds and before is some(contents) and not contents.is_empty() {
      json.decode_strict<Export>(contents) returns earlier
        and (earlier.source == exported.source or replaceable.has(earlier.source))
    }

    if before is some(contents) and source_in(contents) is some(source) {
      if source != exported.source and not replaceable.has(source) { fail NewerExport { source } }
    }

    "{json.pretty(json.encode(exported))}\n".into_bytes()
  })
}
