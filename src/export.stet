// The file that holds the chosen headline for every slot.
import io
import json { Json }
import ./draft { Draft }
import ./markup
import ./preview { Preview }
import ./slot { Line, Slot }

// The screen is frozen while an export waits for another copy of the program to finish its own.
const lock_wait = 5s

// A slot has either a headline and its lines, or a problem.
pub data Entry is Json {
  name: Text,
  fits: Bool,
  headline: Text? = none,
  lines: List<Line> = [],
  problem: Text? = none,
}

// `source` is the headline as it was typed, so that it can be edited again.
pub data Export { source: Text, slots: List<Entry> }

pub Export is Json { is_saved = true }

pub data NotAnExport {}

pub NotAnExport is Shown {
  fn text(self) -> LogLine { "the file is already there, and isn't an export" }
}

spec fn Entry.matches(self, shown: Preview) -> Bool {
  if shown is :fits(fit) {
    @fits and @lines == fit.lines and @headline == fit.lines.map(line => line.text).join(" ")
  } else {
    not @fits
      and @lines.is_empty()
      and @headline is none
      and @problem is not none
      and @problem == shown.complaint()
  }
}

// Whether each slot's entry is its preview of the very source that's exported with it.
pub spec fn Export.is_right_for(self, slots: [Slot]) -> Bool {
  @slots.size == slots.size and markup.parse(@source) returns parsed and every at, entry in @slots {
    entry.name == slots[at].name and entry.matches(preview.of(parsed, slots[at]))
  }
}

pub type Refusal = has_mistake | has_no_words

pub fn of(draft: Draft) -> Export {
  claim if succeeds {
    result.source == draft.source and result.is_right_for(draft.slots)
  }

  claim succeeds == (draft.reading is :read(previews) and not previews.has(:blank))

  :read(previews) = draft.reading else fail Refusal.has_mistake
  if previews.has(:blank) { fail Refusal.has_no_words }
  Export {
    source: draft.source,
    slots: List.filled_by(previews.size, at => entry_for(draft.slots[at].name, previews[at])),
  }
}

fn entry_for(name: Str, shown: Preview) -> Entry {
  :fits(fit) = shown else return Entry { name, fits: false, problem: shown.complaint() }
  Entry { name, fits: true, headline: fit.text(), lines: fit.lines }
}

// An empty file has nothing to lose, so it counts as an export of nothing.
fn source_in(contents: [u8]) -> Text {
  if contents.is_empty() { return "" }
  earlier = json.decode_strict<Export>(contents) catch _ { fail NotAnExport {} }
  earlier.source
}

// Returns the headline that was last exported here, or "" if none was.
pub fn load_source(path: Path) -> Text {
  contents = io.read(path) catch io.Error { reason: :missing, .. } { return "" }
  source_in(contents)
}

// Whether the file holds just what exporting this draft would put there. One that can't be read
// doesn't, as far as anyone can tell.
pub fn is_up_to_date(path: Path, draft: Draft) -> Bool {
  (json.decode_strict<Export>(io.read(path)) == of(draft)) catch _ { false }
}

// Replaces the file whole, or else leaves it as it was.
pub fn save(path: Path, exported: Export) {
  claim never uses files except [io.update]

  io.update(path, wait: lock_wait, before => {
    // Only an empty file or an earlier export is replaced. Something else may have taken the name
    // since the program started.
    claim if succeeds and before is some(contents) {
      contents.is_empty() or json.decode_strict<Export>(contents) succeeds
    }

    if before is some(contents) { _ = source_in(contents) }
    "{json.pretty(json.encode(exported))}\n".into_bytes()
  })
}
