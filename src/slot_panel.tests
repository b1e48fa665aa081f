import system { FakeDisk }
import ./running { screen_after }
import ./samples { sample_slot, story }

with Fs, Disk, FileInfo, FileControl = FakeDisk.new()

test "the screen shows each slot's wording, line by line" {
  expect screen_after(story).contains("""
    ╭ Banner · 400 px × 1 line ───────────────────────────────────────────────────╮
    │ 1 Officers face new alleged corruption case                ███████░  375 px │
    ╰─────────────────────────────────────────────────────────────────────────────╯
    ╭ Sidebar · 125 px × 3 lines ─────────────────────────────────────────────────╮
    │ 1 Officers face                                            ███████░  120 px │
    │ 2 new alleged                                              ██████░░  105 px │
    │ 3 fraud case                                               ██████░░   95 px │
    │ corruption → fraud                                                          │
    ╰─────────────────────────────────────────────────────────────────────────────╯
    """)
}

test "a slot with no fitting version says so, and why" {
  crowded = screen_after(story, [sample_slot(100, 2)])
  expect crowded.contains("No version fits.") and crowded.contains("it needs 4 lines.")
  expect screen_after(story, [sample_slot(69, 9)]).contains("“alleged” is 70 px wide by itself.")
}

test "a letter with no width is named" {
  expect screen_after("café").contains("The table has no width for “é” (U+00E9).")
}

test "a mistake doesn't make the slots say that there are no words" {
  expect not screen_after("Man held [in").contains("There are no words yet.")
}

table Fragment | keys: Str {
  word         | "a"
  gap          | " "
  comma        | ","
  open         | "["
  close        | "]"
}

test "whatever is typed, a slot says that there are no words only if there are none" {
  run_as_written()
  keys = [each(Fragment.all), each(Fragment.all), each(Fragment.all)]
    .map(fragment => fragment.keys)
    .join("")
  says_no_words =
    screen_after(keys, [sample_slot(100)], (60, 9)).contains("There are no words yet.")
  if keys.has('a') { expect not says_no_words }
  if keys.trim_chars(ascii_set(" ,")).is_empty() { expect says_no_words }
}
