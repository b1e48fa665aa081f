import io
import system { FakeDisk }
import ./running {
  Running, backspace, ctrl_s, down, enter, escape, expect_exported_with_drops, exported, left,
  right, tab, unfit_on,
}

with Fs, Disk, FileInfo, FileControl = FakeDisk.new()

fn raised(text: Str) -> Text { Text.from_chars(capitalized(text.char_list())) }

test "a small first letter becomes its capital" {
  expect raised("health minister") == "Health minister"
  expect raised("émigrés") == "Émigrés"
    and raised("e\u{301}migre\u{301}s") == "E\u{301}migre\u{301}s"
  expect raised("anti-EU MP") == "Anti-EU MP" and raised("a") == "A"
}

test "the first letter is looked for past spaces, opening quotes and opening round brackets" {
  lead_in = each(" ", "\t", "\u{a0}", "‘", "“", "'", "\"", "(", " (“ ‘")
  expect raised("{lead_in}we did") == "{lead_in}We did"
}

test "a letter with a capital straight after it stays" {
  name = each("iPhone", "‘eBay’", "éÉ", "e\u{301}Bay", "e\u{323}\u{302}B")
  expect raised(name) == name
  expect raised("a Tory") == "A Tory" and raised("e-Bike") == "E-Bike"
}

test "no later letter is raised in place of any other first character" {
  text =
    each("£5m lost", "40 homes", "[sic] a", "’s plan", ", a", "#a", "Storm hits", "ⅷ a", "‘ ", "")
  expect raised(text) == text
}

test "a letter with no capital of its own is spelled out, or else stays" {
  expect raised("ßa") == "Ssa" and raised("ﬁre") == "Fire" and raised("ǆa") == "ǅa"
  expect raised("ĸa") == "ĸa" and raised("აბ") == "აბ"
}

// Georgian has capitals, but never starts a word with one.
test "every small letter that has a capital gets one, and is still the same letter" {
  for code in 0..0x2_0000 {
    letter = Char.of(u32(code)) else continue
    if not is_small(letter) or unicode.script(letter) is :georgian { continue }
    shown = raised("{letter}")
    expect unicode.upper(shown) == unicode.upper("{letter}")
    expect is_small(shown.char_list()[0]) == (unicode.upper(shown) == "{letter}")
  }
}

const minister = "[Former] health minister [Jane Doe] faces [fresh] [investigation|inquiry] over alleged [expenses] fraud"

test "a slot that drops the opening words starts with a capital, on the screen and in the export" {
  var running = Running.new(minister)
  former = "Former health minister faces fresh inquiry over alleged fraud"
  health = "Health minister faces inquiry over alleged fraud"
  expect running.wordings() == [former, former, health]
  expect running.press(ctrl_s).contains("Exported a headline for every slot.")

  file = exported()
  expect file.source == minister and file.slots[2].headline == health
  expect file.slots[2].lines[0].text == "Health minister"
}

test "a pinned drop gives a capital too, and the slot's list and notes keep my spelling" {
  var running = Running.new("[Breaking:] [heavy] snow closes schools")
  whole = "Breaking: heavy snow closes schools"
  expect running.press("{tab}{down}").contains(" #2 heavy ")
  expect running.wordings() == ["Heavy snow closes schools", whole, whole]
  expect running.press("{right}{enter}").contains("Pinned: #1 (drop Breaking:) · #2 heavy ")
  expect running.press(down).contains("│ −Breaking: · −heavy ")
  expect running.wordings() == ["Snow closes schools", whole, whole]
  _ = running.press("{left}{backspace}")
  expect running.wordings() == ["Breaking: snow closes schools", whole, whole]
}

test "only a small first letter is raised, and only after a drop" {
  (typed, banner) = each(
    ("[Minister:] ‘we got it wrong’", "‘We got it wrong’"),
    ("‘[Very] rare’ bird seen", "‘Rare’ bird seen"),
    ("[Ex-]minister quits", "Minister quits"),
    ("[Two] émigrés return home", "Émigrés return home"),
    ("[New] iPhone goes on sale", "iPhone goes on sale"),
    ("[Former] anti-EU MP quits", "Anti-EU MP quits"),
    ("[Nearly] £5m lost in fraud", "£5m lost in fraud"),
    ("[About] 40 homes flooded", "40 homes flooded"),
    ("adidas cuts [more] jobs", "adidas cuts jobs"),
    ("[Sportswear firm|adidas] cuts jobs", "adidas cuts jobs"),
  )

  var running = Running.new(typed)
  expect running.press("{tab}{down}").contains("│ {typed} ") and running.wordings()[0] == banner
}

test "a capital that the table lacks stops only the slot that needs it" {
  var running = Running.new("[New] à la carte menu")
  expect unfit_on(running.press(tab)) == ["(drop New)"]
  expect running.press(down).contains("Can't be measured. The table has no width for “À” (U+00C0).")
  expect running.wordings() == ["", "New à la carte menu", "New à la carte menu"]
}

test "a capital that the table lacks stops a slot whose best wording needs it, with no pins" {
  var running = Running.new("[Restaurant owners warn] à la carte menus are dying out")
  whole = "Restaurant owners warn à la carte menus are dying out"
  expect running.wordings() == [whole, whole, ""]
  expect running.rows("Sidebar") == ["Can't be measured. The table has no width for “À” (U+00C0)."]
}

// This was written before drops gave capitals.
const export_without_capital: Str = embed "../test/export_without_capital.json"

test "an earlier export that lacks a capital opens with its pins, and no longer matches" {
  is_pinned = each(false, true)
  io.save(
    "out.json",
    if is_pinned {
      export_without_capital.replace(`"Banner",`, `"Banner","pins":[{"bracket":1,"option":1}],`)
    } else {
      export_without_capital
    },
  )
  var running = Running.new()
  expect running.wordings()[2].starts_with("Health minister")
  expect running.rows("Banner").has("Pinned: #1 Former") == is_pinned
  expect running.press(escape).contains("Quit without exporting?")
  _ = running.press("n")
  expect running.press(ctrl_s).contains("Exported a headline for every slot.")
  _ = running.press(escape)
  expect running.session.has_quit()
}

test "a name that wants a small letter gets a capital too, with no warning" {
  expect_exported_with_drops("[Sportswear firm] adidas cuts jobs", "Adidas cuts jobs")
}
