import system { FakeDisk }
import extra/tui { Key, Mods }
import ./running {
  Running, backspace, ctrl_r, ctrl_s, enter, escape, exported, exported_pins, left, lines_of,
  page_down, paste, right, screen_after, shift_tab, tab, up,
}
import ./samples { sample_slot, story, two_slots }

with Fs, Disk, FileInfo, FileControl = FakeDisk.new()

test "the preview follows each key" {
  expect screen_after("abc{backspace}").contains("1 ab ")
  expect screen_after("ac{left}b").contains("1 abc ")
}

test "a pasted line break is a space" { expect screen_after(paste("a\r\nb")).contains("1 a b ") }

test "Ctrl-R does nothing" {
  var running = Running.new(slots: two_slots())
  before = running.press("Storm")
  expect running.press(ctrl_r) == before
  expect running.press(" hits") == screen_after("Storm hits")
}

// These leave out Esc, which asks about quitting.
fn editing_keys() -> List<Key> {
  named: List<Key> = [
    :enter,
    :tab,
    :backspace,
    :insert,
    :delete,
    :function(1),
    :up,
    :down,
    :left,
    :right,
    :home,
    :end,
    :page_up,
    :page_down,
  ]

  named + "abcdefghijklmnopqrstuvwxyz_".char_list().map(letter => Key.char(letter))
}

test "no key hides the headline, or swallows what's typed next" {
  run_as_written()
  key = each(editing_keys())
  mods = each(Mods.plain, :shift, :ctrl, :alt, :ctrl_alt, :ctrl_shift)
  if key is :char('c' | 'z') and mods is :ctrl { return }  // These end or suspend the program.

  var running = Running.opening(Version { source: "Storm" }, [], (30, 7))
  running.session.send_event(:key(key, mods))
  screen = running.press("7")
  expect running.app.editor.text().has('7')
  expect running.app.editor.text().lines().all(line => screen.contains(line))
}

test "a mistake is explained, and the last preview is taken down" {
  screen = screen_after("a [b")
  expect screen.contains("This [ has no ] yet.") and not screen.contains("1 a")
}

test "every kind of mistake has its own explanation" {
  (keys, explanation) = each(
    ("a]", "This ] has no [."),
    ("[a [b]]", "Brackets can't nest."),
    ("a [ ]", "These brackets have no words."),
    ("[= a]", "A tie needs a name"),
    ("[=who a]", "Nothing else is tied to =who yet."),
    ("[=t a|b|c] [=t d]", "Each bracket tied by =t needs 3 options"),
  )

  expect screen_after(keys).contains(explanation)
}

test "slots that don't fit on the screen can be scrolled to" {
  slots = List.filled_by(6, at => sample_slot(100, 1, "Slot {at + 1}"))
  expect not screen_after("a", slots, (80, 16)).contains("Slot 6")
  expect screen_after("a{page_down}", slots, (80, 16)).contains("Slot 6")
}

test "a tiny terminal is survived" {
  expect screen_after(story + each("", tab), size: (each(0, 1, 12), each(0, 1, 5))) succeeds
}

test "the README's example runs as shown, from typing to export" {
  var running = Running.new(
    "[=a Police officers|Force] face[=a |s] [fresh] [investigation|inquiry|probe] over alleged "
      + "[expenses] fraud [in north London|in London|]"
  )

  whole = "Police officers face fresh investigation over alleged fraud"
  expect running.wordings() == [whole, whole, "Police officers face inquiry over alleged fraud"]
  screen = running.press("{shift_tab}{right.repeat(3)}{up}{ctrl_s}")
  expect screen.contains("Exported a headline for every slot.")
  expect lines_of(exported().slots[2])
    == ["1 Force faces probe 150 px", "2 over alleged 104 px", "3 expenses fraud 129 px"]
  expect exported_pins() == [none, none, `[{"bracket":4,"option":1}]`]
  for _ in 0..2 { _ = running.press(escape) }
  expect running.session.has_quit()
}
