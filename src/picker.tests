// These press keys on the whole screen, at 80 × 24 and with the example homepage.
import io
import random
import system { FakeDisk }
import ./export_file
import ./running {
  Running, backspace, ctrl_c, ctrl_r, ctrl_s, ctrl_u, current_on, down, end, enter, escape,
  exported, exported_pins, home, left, page_down, paste, pinned_storm, right, shift_tab, storm, tab,
  unfit_on, up,
}
import ./samples { sample_slot }
import ./view { App }

with Fs, Disk, FileInfo, FileControl = FakeDisk.new()

test "Tab goes from the headline through the slots and back, and Shift-Tab the other way" {
  var running = Running.new(each(storm, "No brackets", ""))
  forward: List<Text?> = ["Banner", "Phone card", "Sidebar", none]
  for name in forward { expect current_on(running.press(tab)) == name }
  backward: List<Text?> = ["Sidebar", "Phone card", "Banner", none]
  for name in backward { expect current_on(running.press(shift_tab)) == name }
}

test "Tab and Shift-Tab do nothing while the brackets have a mistake" {
  var running = Running.new("Storm [Éowyn")
  before = running.press("")
  expect running.press(each(tab, shift_tab)) == before
}

test "the current slot lists its brackets, and the options of the selected one" {
  var running = Running.new(storm)
  expect running.press(shift_tab).contains("""
    ╭ Sidebar · 150 px × 3 lines ◀ pinning ───────────────────────────────────────╮┃
    │ ▸#1 Breaking:  #2 Éowyn  #3 (drop hundreds of)                              │┃
    │  #4 (drop across Scotland and Northern Ireland)                             │┃
    │   ● Breaking:                                                               │┃
    │   ○ (drop Breaking:)                                                        │┃
    │ ─────────────────────────────────────────────────────────────────────────── │┃
    │ 1 Breaking: Storm                                          ███████░  135 px │┃
    │ 2 Éowyn closes                                             █████░░░  110 px │┃
    │ 3 schools                                                  ███░░░░░   62 px │┃
    │ −hundreds of · −across Scotland and Northern Ireland                        │┃
    ╰─────────────────────────────────────────────────────────────────────────────╯┃
    """)
}

test "Left and Right stop at the ends, and each slot starts at its first bracket" {
  var running = Running.new(storm)
  _ = running.press("{tab}{left}{right}")
  expect running.selected() == "▸#2 Éowyn"
  _ = running.press("{right.repeat(5)}{left}")
  expect running.selected() == "▸#3 hundreds of"
  _ = running.press(tab)
  expect running.selected() == "▸#1 Breaking:"
}

test "with a hundred brackets, the selected one and the wording stay in view" {
  var running = Running.new("[ab] ".repeat(100))
  screen = running.press("{shift_tab}{right.repeat(each(0, 50, 99))}")
  expect running.selected().starts_with("▸#") and screen.contains("│ 3 ab ab ")
}

test "twenty options are all in view, with the wording" {
  options = List.filled_by(20, at => "no.{at + 10}")
  var running = Running.new("Route [{options.join("|")}] closes")
  screen = running.press(shift_tab).cut_text("◀ pinning").1 else ""
  expect options.all(option => screen.contains(option)) and screen.contains("│ 1 Route no.10")
}

test "Esc or a click returns to the headline, and doesn't quit" {
  var running = Running.new("Storm")
  _ = running.press(tab)
  screen = running.press(each(escape, "\x1b[<0;20;2M\x1b[<0;20;2m"))
  expect current_on(screen) is none and not screen.contains("Quit without")
  expect running.press(backspace).contains("│ Stor ")
}

test "typed or pasted text returns to the headline, and is entered as it would be there" {
  pasted = each("a", "a\n", "a\r\n", "a\r", "a\n\n", "a\nb\n", "\n", "\na", "a\tb")
  keys = each("É", " [b", paste(pasted))
  var direct = Running.new("Storm"), from_slot = Running.new("Storm")
  expect from_slot.press("{left}{tab}{keys}!") == direct.press("{left}{keys}!")
}

test "a slot keeps the other editing keys from the headline" {
  var running = Running.new("Storm hits")
  before = running.press("{left}{tab}")
  expect running.press(each(backspace, "\x1b[3~", ctrl_u, "\x17", "\x0b", "\n", "\x1f", ctrl_r))
    == before
}

test "the slots scroll while one is current, and a key brings it back" {
  var running = Running.new(storm)
  expect current_on(running.press("{tab}{page_down}")) is none
  expect current_on(running.press(right)) == "Banner"
}

test "Ctrl-C quits from a slot" {
  var running = Running.new(storm)
  _ = running.press("{tab}{ctrl_c}")
  expect running.session.has_quit()
}

fn Running.sidebar_after(edit self, keys: Str) -> Text {
  _ = @press(keys)
  @wordings()[2]
}

const in_scotland = "Breaking: Storm closes schools in Scotland"
const roomy = "Breaking: Storm Éowyn closes hundreds of schools in Scotland"

// Goes from a slot to just after this text in the storm's headline.
fn Running.go_past(edit self, text: Str) {
  _ = @press(escape)
  _ = @press(home + right.repeat(storm.cut_text(text).0.char_count() + text.char_count()))
}

test "a pin overrules one slot, and the rest is fitted around it" {
  var running = Running.new(storm)
  expect running.wordings() == [roomy, roomy, "Breaking: Storm Éowyn closes schools"]
  screen = running.press("{shift_tab}{right.repeat(3)}{up}")
  expect screen.contains("│ Pinned: #4 in Scotland ") and screen.contains("● in Scotland · pinned")
  expect running.wordings() == [roomy, roomy, in_scotland]
  expect running.sidebar_after("{left.repeat(3)}{down}") == "Storm Éowyn closes schools in Scotland"
  expect running.sidebar_after(each(backspace, "\x08")) == in_scotland
}

test "a slot says so if its pins rule out every fit, and is exported with no headline" {
  var running = pinned_storm()
  _ = running.press("{right.repeat(3)}{up}")
  expect running.red_text().contains("No version fits with your pins.")
  expect running.press(ctrl_s).contains("Exported, but with no headline for: Sidebar.")
  expect not running.press(down).contains("Exported") and running.wordings()[2] == in_scotland
}

test "Up and Down wrap round, and start from the first option if there's no wording" {
  var running = Running.new("Incomprehensibilities [a|b|c]")
  expect running.press("{shift_tab}{up}").contains("Pinned: #1 c")
  expect running.press(down).contains("Pinned: #1 a")
  screen = running.press("{backspace}{down}")
  expect screen.contains("Pinned: #1 b") and screen.contains("No version fits. “Incomp")
}

test "a pin stays while another bracket is typed, and waits while that's unclosed" {
  var running = pinned_storm()
  running.go_past("[hundreds of] ")
  for letter in "[primary".chars {
    screen = running.press("{letter}")
    expect screen.contains("Pinned: in Scotland") and not screen.contains("Lost")
  }

  expect running.sidebar_after("] ") == in_scotland
  expect running.rows("Sidebar").has("Pinned: #5 in Scotland")
  expect running.wordings()[0] == "Breaking: Storm Éowyn closes hundreds of primary schools"
}

test "a pin stays while the unbracketed words are changed" {
  var running = pinned_storm()
  running.go_past("closes")
  expect running.sidebar_after("{backspace.repeat(6)}may close")
    == "Breaking: Storm may close schools in Scotland"
}

fn storm_with_lost_pin() -> Running {
  var running = pinned_storm()
  running.go_past("in Scotland")
  _ = running.press("{backspace.repeat(8)}Wales")
  running
}

test "a lost pin is shown in red and stops the export, until its bracket is back" {
  var running = storm_with_lost_pin()
  expect running.rows("Sidebar").has("Lost pin: in Scotland")
  expect running.red_text().contains("Lost pin: in Scotland")
  expect running.press(ctrl_s).contains("Not exported: lost pins in Sidebar.")
  expect not io.exists("out.json")
  expect running.sidebar_after("{backspace.repeat(5)}Scotland") == in_scotland
  expect running.red_text() == ""
}

test "a lost pin is listed after the brackets, where only Backspace changes it" {
  var running = storm_with_lost_pin()
  before = running.press("{shift_tab}{right.repeat(9)}")
  expect running.selected() == "▸Lost: in Scotland"
  expect running.press("{up}{down}{enter}") == before
  expect running.press("{backspace}{ctrl_s}").contains("Exported a headline for every slot.")
  expect running.selected().starts_with("▸#4") and exported_pins() == [none, none, none]
}

test "lost pins can be removed from a headline that has no brackets left" {
  var running = Running.new("Storm [a] [b]")
  _ = running.press("{tab}{enter}{right}{enter}{escape}")
  _ = running.press("{backspace.repeat(8)}{tab}{right}{backspace}")
  expect running.selected() == "▸Lost: a"
  expect running.press("{backspace.repeat(2)}{up}").contains("There are no brackets to pin.")
}

test "pins are exported and restored, and Esc asks if they differ from the file's" {
  var first = pinned_storm()
  _ = first.press(ctrl_s)
  expect exported_pins() == [none, none, `[{"bracket":4,"option":2}]`]

  var running = Running.new()
  expect running.wordings()[2] == in_scotland
    and running.rows("Sidebar").has("Pinned: #4 in Scotland")
  is_repinned = each(false, true)
  if is_repinned {
    _ = running.press("{tab}{enter}")
    expect running.wordings() == [roomy, roomy, in_scotland]
    expect not running.press(escape).contains("Quit without exporting?")
  }

  expect running.press(escape).contains("Quit without exporting?") == is_repinned
  expect running.session.has_quit() != is_repinned
}

test "a tie is listed and pinned as one bracket" {
  var running = Running.new(
    "[=a Police officers|Force] face[=a |s] [fresh] [investigation|inquiry|probe] over alleged "
      + "[expenses] fraud [in north London|in London|]"
  )

  screen = running.press(shift_tab)
  expect screen.contains("#5 (drop in north London)") and not screen.contains("#6")
  expect running.sidebar_after("{right.repeat(3)}{up}")
    == "Force faces probe over alleged expenses fraud"
  expect running.sidebar_after("{backspace}{left.repeat(3)}{down}")
    == "Force faces fresh inquiry over alleged fraud"
}

test "removing either of two identical brackets loses the pin, and emptying the headline removes it" {
  var running = Running.new("A [very] wet and [very] windy day")
  expect running.sidebar_after("{shift_tab}{right}{down}{escape}") == "A very wet and windy day"
  _ = running.press("{home}{right.repeat(each(9, 24))}{backspace.repeat(7)}")
  expect running.rows("Sidebar").has("Lost pin: (drop very)")

  screen = running.press("{home}\x0bMan, [35], held")
  expect not screen.contains("Pinned") and not screen.contains("Lost")
  expect running.press("{tab}{down}").contains("A drop leaves stray marks.")
  expect running.wordings()[0] == "Man,, held"
  expect running.press(ctrl_s).contains("Not exported: stray marks in Banner.")
}

test "an option is marked if no fitting wording has it, whatever its own bracket is pinned to" {
  var running = Running.new(storm)
  expect unfit_on(running.press(shift_tab)).is_empty()
  for keys in [right.repeat(3), up, up, up] {
    expect unfit_on(running.press(keys)) == ["across Scotland and Northern Ireland"]
  }
}

test "whether an option can fit goes by the slot's other pins" {
  var running = pinned_storm()
  expect unfit_on(running.press(right)).is_empty()
  expect unfit_on(running.press("{left}{enter}{right}")) == ["Éowyn"]
  expect unfit_on(running.press("{shift_tab}{right}")).is_empty()
}

test "an option can't fit if it leaves no words, or the slot can't be measured" {
  var wordless = Running.new("[Storm]!"), unmeasured = Running.new("Storm [hits|☂]")
  expect unfit_on(wordless.press(tab)) == ["(drop Storm)"]
  expect unfit_on(unmeasured.press(tab)) == ["hits", "☂"]
}

test "a tie that a new bracket joins loses its pin" {
  var running = Running.new("[=a Officers|Force] face[=a |s] inquiry")
  expect running.press("{tab}{down}{escape}").contains("Pinned: #1 Force")
  _ = running.press(" [=a today|now]")
  expect running.rows("Banner").any(row => row.starts_with("Lost pin:"))
  expect running.press(ctrl_s).contains("Not exported: lost pins in Banner.")
}

// The rest compares runs of edits and pins with a model of the rules, which tries every wording. It
// uses none of the program's own code to say what's right.
table Item  | typed: Str            | options: Str | second_half: Str {
  word      | "x"                   | "x"          | ""
  very      | "[very]"              | "very|"      | ""
  place     | "[north|up|]"         | "north|up|"  | ""
  shortened | "[north|up]"          | "north|up"   | ""
  tie       | "[=t cops|c] [=t |s]" | "cops|c"     | "|s"
}

fn Item.texts(self) -> List<Text> {
  firsts = @options.split('|').list()
  seconds = @second_half.split('|').list()
  List.filled_by(firsts.size, rank => "{firsts[rank]} {seconds.get(rank) else ""}")
}

// The pin is on the `nth` of `count` brackets that were all this item.
data ModelPin { item: Item, nth: Int, count: Int, rank: Int }

// The headline is "news" and then the items, with a tie once at most. Each slot has one line.
data Model { items: List<Item> = [], pins: [List<ModelPin>; 2] = [[], []] }

const model_widths = [110, 170]

fn Model.brackets(self) -> List<Item> { @items.filter(item => item is not :word) }

fn Model.bracket_of(self, pin: ModelPin) -> Int? {
  brackets = @brackets()
  alike = List.filled_by(brackets.size, at => at).filter(at => brackets[at] == pin.item)
  if alike.size == pin.count { alike[pin.nth] } else { none }
}

fn Model.wording(self, ranks: [Int]) -> Text {
  var text = "news", next = 0
  for item in @items {
    text.add(" {item.texts()[if item is :word { 0 } else { ranks[next] }]}")
    if item is not :word { next += 1 }
  }

  text.words().list().join(" ")
}

// Returns the ranks of each wording that fits and obeys the slot's pins, best first. Any pin on the
// bracket `except` doesn't count.
fn Model.fitting(self, slot: Int, except: Int? = none) -> List<List<Int>> {
  var all: List<List<Int>> = [[]]
  for item in @brackets() {
    all = all.flat_map(ranks => List.filled_by(item.texts().size, rank => ranks + [Int(rank)]))
  }

  for pin in @pins[slot] {
    if @bracket_of(pin) is some(at) and except != at { all.retain(ranks => ranks[at] == pin.rank) }
  }

  all.retain(ranks => {
    @wording(ranks).bytes.sum(byte => if byte == ' ' { 5 } else { 10 }) <= model_widths[slot]
  })

  all.sorted().sorted_by(ranks => ranks.sum())
}

fn Model.lost(self, slot: Int) -> List<ModelPin> {
  @pins[slot].filter(pin => @bracket_of(pin) is none)
}

fn Model.press(edit self, slot: Int, selected: Int, key: Str) {
  brackets = @brackets()
  item = brackets.get(selected) else {
    lost = @lost(slot)
    if key == backspace and lost.get(selected - brackets.size) is some(removed) {
      @pins[slot].retain(pin => pin != removed)
    }

    return
  }

  own = @pins[slot].filter(pin => @bracket_of(pin) == selected)
  in_use = @fitting(slot).first().map(ranks => ranks[selected]) else own.first()?.rank else 0
  step = if key == down { 1 } else if key == up { -1 } else { 0 }
  pinned = ModelPin {
    item,
    nth: brackets[..selected].count(other => other == item),
    count: brackets.count(other => other == item),
    rank: (in_use + step).floor_mod(item.texts().size),
  }

  if key == backspace {
    @pins[slot].retain(pin => not own.has(pin))
  } else if @pins[slot].find_where(pin => own.has(pin)) is some(at) {
    @pins[slot][at] = pinned
  } else {
    @pins[slot].push(pinned)
  }
}

// Adds an item or removes one, a key at a time.
fn edit_at_random(edit running: Running, edit model: Model, edit rng: random.Rng) {
  at = rng.below(model.items.size + 1)
  _ = running.press("{end}{left.repeat(Size(model.items[at..].sum(item => item.typed.size + 1)))}")
  item = Item.all[rng.below(Item.all.size)]
  if at > 0 and (model.items.size == 4 or rng.below(3) == 0) {
    _ = running.press(backspace.repeat(model.items.remove(at - 1).typed.size + 1))
  } else if model.items.size < 4 and not (item is :tie and model.items.has(:tie)) {
    model.items.insert(at, item)
    _ = running.press(" {item.typed}")
  }
}

fn pin_at_random(edit running: Running, edit model: Model, edit rng: random.Rng) {
  slot = rng.below(2)
  selected = rng.below(max(model.brackets().size + model.lost(slot).size, 1))
  screen = running.press(tab.repeat(slot + 1) + right.repeat(selected))
  if model.brackets().get(selected) is some(item) {
    others = model.fitting(slot, except: selected)
    rows = screen.lines().filter(row => row.contains("●") or row.contains("○"))
    expect rows.map(row => not row.contains("can't fit"))
      == List.filled_by(item.texts().size, rank => others.any(ranks => ranks[selected] == rank))
  }

  key = [up, down, enter, backspace][rng.below(4)]
  model.press(slot, selected, key)
  _ = running.press(key + escape)
}

test "whatever is edited and pinned, the screen and the export agree with the model" (seed: u32) {
  run_as_written()
  set_time_limit(120s)
  slots = [sample_slot(110, 1, "Narrow"), sample_slot(170, 1, "Wide")]
  var running = Running.new(slots: slots)
  var model = Model {}, rng = random.new(seed)
  _ = running.press("news")
  for turn in 0..12 {
    if turn < 3 or rng.below(3) == 0 {
      edit_at_random(edit running, edit model, edit rng)
    } else {
      pin_at_random(edit running, edit model, edit rng)
    }

    best =
      [0, 1].map(slot => model.fitting(slot).first().map(ranks => model.wording(ranks)) else "")
    expect running.wordings() == best
    expect running.panels().map((_, rows) => rows.count(row => row.starts_with("Lost pin:")))
      == [0, 1].map(slot => model.lost(slot).size)
  }

  _ = running.press(ctrl_s)
  expect io.exists("out.json") == (model.lost(0).is_empty() and model.lost(1).is_empty())
  opened = export_file.load("out.json") else return
  for slot, entry in exported().slots {
    listed = (entry.pins else []).map(pin => (some(pin.bracket - 1), pin.option - 1))
    expect listed == model.pins[slot]
      .map(pin => (model.bracket_of(pin), pin.rank))
      .sorted_by(pair => pair.0 else 0)
    expect (entry.headline else "") == running.wordings()[slot]
  }

  expect App.new(opened, slots).unexported_source("out.json") is none
}
