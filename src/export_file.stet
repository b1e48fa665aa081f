// Reads and replaces the export on disk, which other editors may be using too.
import io
import json
import ./draft { Draft }
import ./export { Export }
import ./refusal
import ./version { Version }

// The screen is frozen while an export waits for another copy of the program to finish its own.
const lock_wait = 5s

pub data NotAnExport {}

pub NotAnExport is Shown {
  fn text(self) -> LogLine { "the file is already there, and isn't an export" }
}

// The file holds an export of a headline that the editor hasn't seen.
pub data NewerExport { version: Version }

pub NewerExport is Shown {
  fn text(self) -> LogLine { "the file holds a newer export" }
}

// An empty file has nothing to lose, so it has no version.
fn version_in(contents: [u8]) -> Version? {
  if contents.is_empty() { return none }
  earlier = json.decode_strict<Export>(contents) catch _ { fail NotAnExport {} }
  version = Version.of(earlier)
  if not version.has_valid_pins() { fail NotAnExport {} }
  version
}

// Fails unless the path leads to an ordinary file, or to nothing. Reading a named pipe could keep
// the program waiting for ever.
fn check_is_file(path: Path) {
  found = io.stat(path) else return
  if found.kind is :folder { fail io.error(path, :is_folder) }
  if found.kind is not :file { fail io.error(path, :not_file) }
}

fn contents_of(path: Path) -> List<u8> {
  check_is_file(path)
  io.read(path)
}

// Returns the headline that was last exported here, if one was.
pub fn load(path: Path) -> Version? {
  contents = contents_of(path) catch io.Error { reason: :missing, .. } { return none }
  version_in(contents)
}

// Whether the file holds just what this draft shows, even if that has stray marks and couldn't be
// exported now. One that can't be read doesn't, as far as anyone can tell.
pub fn is_up_to_date(path: Path, draft: Draft) -> Bool {
  earlier = json.decode_strict<Export>(contents_of(path)) catch _ { return false }
  if refusal.of(draft) is not none | some(:has_stray_marks(_)) { return false }

  // The versions have the pins, in an order that doesn't depend on the file's.
  shown = export.of(draft)
  Version.of(earlier) == Version.of(shown) and earlier.without_pins() == shown.without_pins()
}

// Replaces the file whole, or else leaves it as it was. `replaceable` has the other versions whose
// exports may be replaced. They're checked in the same turn as the write, so no other copy of the
// program can export in between.
pub fn save(path: Path, exported: Export, replaceable: [Version] = []) {
  claim never uses files except [io.stat, io.update]

  check_is_file(path)
  io.update(path, wait: lock_wait, before => {
    // Only an empty file or an earlier export is replaced. Something else may have taken the name
    // since the program started.
    claim if succeeds and before is some(contents) {
      contents.is_empty()
        or (json.decode_strict<Export>(contents) returns earlier
          and Version.of(earlier).has_valid_pins())
    }

    // No headline or pin is lost, apart from those.
    claim if succeeds and before is some(contents) and not contents.is_empty() {
      json.decode_strict<Export>(contents) returns earlier
        and (Version.of(earlier) == Version.of(exported) or replaceable.has(Version.of(earlier)))
    }

    if before is some(contents) and version_in(contents) is some(version) {
      if version != Version.of(exported) and not replaceable.has(version) {
        fail NewerExport { version }
      }
    }

    "{json.pretty(json.encode(exported))}\n".into_bytes()
  })
}
