import system { FakeDisk }
import tasks
import ./export { Entry, SavedPin }
import ./samples { draft_of, sample_slot, with_pin }

with Fs, Disk, FileInfo, FileControl = FakeDisk.new()

fn export_of(source: Str) -> Export { export.of(draft_of(source)) }

test "every slot is exported, with its headline or its problem" {
  save("out.json", export_of("[Alarm over] alleged leak"))
  expect io.read_text("out.json") == """
    \{
      "source": "[Alarm over] alleged leak",
      "slots": [
        \{
          "name": "Card",
          "fits": true,
          "headline": "Alleged leak",
          "lines": [
            \{
              "text": "Alleged",
              "width": 70
            },
            \{
              "text": "leak",
              "width": 40
            }
          ]
        },
        \{
          "name": "Ticker",
          "fits": false,
          "lines": [],
          "problem": "No version fits. “Alleged” is 70 px wide by itself."
        }
      ]
    }

    """
}

test "what was typed is read back" (source: Text) {
  run_as_written()
  save("out.json", Export { source, slots: [] })
  expect load("out.json")?.source == source
}

test "a missing or empty file is a fresh start" {
  expect load("out.json") is none
  Fs.files["out.json"] = []
  expect load("out.json") is none
}

test "a file that isn't an export is left alone" {
  other = each("shopping list", `{"source": "wire", "slots": [], "editor": "Ann"}`)
  Fs.files["out.json"] = copy other.bytes
  expect save("out.json", export_of("new")) fails NotAnExport {}
  expect io.read_text("out.json") == other
}

test "a power cut leaves the old export or the new one" {
  save("out.json", export_of("old"))
  Disk.power_loss_after = each(0..10)
  var is_saved = true
  save("out.json", export_of("new"), [Version { source: "old" }]) catch _ { is_saved = false }
  Disk.restart(each(0..10))
  found = load("out.json")?.source
  expect found == "new" or (found == "old" and not is_saved)
}

test "two exports at once leave one of them whole" {
  sources: List<Text> = ["first", "[a much longer] second"]
  versions = sources.map(source => Version { source })
  _ = tasks.map(sources, source => save("out.json", export_of(source), versions))
  expect load("out.json")?.source is some(found) and sources.has(found)
}

test "of several editors who export over the same headline at once, just one succeeds" {
  save("out.json", export_of("old"))
  sources: List<Text> = ["first", "second", "third"]
  simulate(only: [], () => {
    refusals = tasks.map(sources, source => {
      save("out.json", export_of(source), [Version { source: "old" }]) catch NewerExport(newer) {
        return some(newer.version.source)
      }

      none
    })

    winner = refusals.find(none) else panic("one of them gets there first")
    expect load("out.json")?.source == sources[winner]
    expect refusals.count(refusal => refusal == sources[winner]) == 2
  })
}

test "of several editors who pin the same headline differently at once, just one succeeds" {
  save("out.json", export_of("[a|b|c] d"))
  exports = List.filled_by(3, rank => export.of(with_pin(draft_of("[a|b|c] d"), 0, 0, rank)))
  simulate(only: [], () => {
    saved = tasks.map(exports, exported => {
      save("out.json", exported, [Version { source: "[a|b|c] d" }]) catch NewerExport(_) {
        return false
      }

      true
    })

    winner = saved.find(true) else panic("one of them gets there first")
    expect saved.count(is_saved => is_saved) == 1
      and load("out.json") == Version.of(exports[winner])
  })
}

test "the file doesn't match a draft with other pins, or with a lost one" {
  draft = with_pin(draft_of("[a] b"), 0, 0, 0)
  save("out.json", export.of(draft))
  expect is_up_to_date("out.json", draft) and not is_up_to_date("out.json", draft_of("[a] b"))
  with_lost_pin = with_pin(draft.retyped("[c] b"), 1, 0, 0).retyped("[a] b")
  expect not is_up_to_date("out.json", with_lost_pin)
}

test "the file doesn't match a draft with no words, even if it says that there are none" {
  save("out.json", export.of(draft_of("?")))
  expect not is_up_to_date("out.json", draft_of("?"))
}

test "pins are restored by slot name, and those of a slot that's gone are forgotten" {
  save("out.json", export.of(with_pin(with_pin(draft_of("[a] [b] c"), 0, 0, 0), 1, 1, 1)))
  opened = load("out.json") else panic("it was just saved")
  draft = opened.draft_for([sample_slot(90, 1, "Ticker"), sample_slot(90, 1, "New")])
  expect Version.of(export.of(draft)).pins == [("Ticker", SavedPin { bracket: 2, option: 2 })]
  expect export.of(draft).slots.map(entry => copy entry.headline) == ["a c", "a b c"]
}

test "a file whose pins don't suit its source isn't an export" {
  (source, listed) = each(
    ("[a] b", [(0, 1), (1, 1)]),
    ("[a] [b]", [(1, 1), (3, 1)]),
    ("[a] [b]", [(1, 1), (Int.min_value(), 1)]),
    ("[a] [b]", [(1, 1), (2, 0)]),
    ("[a|b|c] [d]", [(1, 3), (2, 3)]),
    ("[=t a] [=t b]", [(1, 1), (2, 1)]),
    ("[a] [b]", [(1, 1), (1, 1)]),
    ("[a] [b]", [(1, 1), (1, 2)]),
    ("[a] [b] [c", [(1, 1), (2, 1)]),
  )

  saved = listed.map(((bracket, option)) => SavedPin { bracket, option })
  entry = Entry { name: "Gone", fits: false, pins: saved }
  contents = json.encode(Export { source, slots: [entry] })
  io.save("out.json", contents)
  expect load("out.json") fails NotAnExport {}
  expect save("out.json", export_of("new")) fails NotAnExport {}
  expect io.read_text("out.json") == contents
}

test "the order of a file's pins doesn't count, and nor does an empty list" {
  draft = with_pin(with_pin(draft_of("[a] [b] c"), 0, 0, 0), 0, 1, 1)
  var shuffled = export.of(draft)
  shuffled.slots[0].pins = shuffled.slots[0].pins?.reversed()
  shuffled.slots[1].pins = []
  save("out.json", shuffled)
  expect is_up_to_date("out.json", draft) and load("out.json") == Version.of(export.of(draft))
}

test "an export with my source but other pins is a newer one" {
  theirs = export.of(with_pin(draft_of("[a] b"), 0, 0, 1))
  save("out.json", theirs)
  mine = export.of(
    each(
      draft_of("[a] b"),
      with_pin(draft_of("[a] b"), 0, 0, 0),
      with_pin(draft_of("[a] b"), 1, 0, 1),
    )
  )
  expect save("out.json", mine, [Version { source: "[a] b" }]) fails NewerExport(newer)
    and newer.version.pins_text() == "Card pins #1 (drop a)"

  save("out.json", mine, [Version.of(theirs)])
  expect load("out.json") == Version.of(mine)
}
