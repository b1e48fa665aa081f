import ./markup
import ./samples { sample_slot }
import ./slot { LineCount, Width }

fn previewed(source: Str, width: Width, max_lines: LineCount = 1) -> Preview {
  of(markup.parse(source), sample_slot(width, max_lines))
}

fn lines_of(source: Str, width: Width, max_lines: LineCount = 1) -> List<Text> {
  :fits(fit) = previewed(source, width, max_lines) else return []
  fit.lines.map(line => copy line.text)
}

const story = "[=a Officers|Force] face[=a |s] [new] alleged [corruption|fraud] case"

test "each slot gets its own wording and line breaks" {
  expect lines_of(story, 400) == ["Officers face new alleged corruption case"]
  expect lines_of(story, 170, 2) == ["Officers face new", "alleged fraud case"]
  expect lines_of(story, 125, 3) == ["Officers face", "new alleged", "fraud case"]
  expect lines_of(story, 280) == ["Force faces alleged fraud case"]
}

test "a slot with no fitting version says why" {
  expect previewed(story, 100, 2) == :no_fit(:lines_needed(4))
  expect previewed(story, 69, 9) == :no_fit(:wide_word(Line { text: "alleged", width: 70 }))
}

test "a headline that's all brackets doesn't fit by vanishing" {
  expect previewed("[aaa|aa|] [bbb]", 19) == :no_fit(:wide_word(Line { text: "aa", width: 20 }))
}

test "nothing is shown to fit if a width is missing, or there are no words" {
  expect previewed("café", 1000) == :no_width('é')
  expect previewed("", 1000) == :blank and previewed(" \t ", 1000) == :blank
  expect previewed("?", 1000) == :blank and previewed("¿[?]", 1000) == :blank
}

test "at every size, the unbracketed words stay and the verb agrees with its subject" {
  for max_lines in 1..=4 {
    for width in 1..=400 {
      :fits(fit) = previewed(story, Width(width), LineCount(max_lines)) else continue
      text = fit.text()
      expect text.contains(" alleged ") and text.ends_with(" case")
      expect text.starts_with("Officers face ") or text.starts_with("Force faces ")
    }
  }
}

test "a no-break space and a separate accent need widths of their own" {
  expect previewed("a\u{a0}b", 1000) == :no_width('\u{a0}')
  expect previewed("cafe\u{301}", 1000) == :no_width('\u{301}')
}

test "a line never breaks at a no-break space" {
  var slot = sample_slot(30, 2)
  slot.font.widths['\u{a0}'] = 5
  expect of(markup.parse("aa\u{a0}b"), slot)
    == :no_fit(:wide_word(Line { text: "aa\u{a0}b", width: 35 }))
}

test "a headline doesn't fit by dropping all but its punctuation" {
  expect previewed("[Is the drought] [over]?", 50) is :fits(_)
  expect previewed("[Is the drought] [over]?", 49) is :no_fit(_)
  expect previewed("'[Unprecedented] [floods]'", 60) is :no_fit(_)
}

test "what's left of a headline's punctuation isn't preferred to a word that fits" {
  expect lines_of("[Breaking news]: [|Floods]", 80) == [": Floods"]
}

fn with_pins(pinned: [Size?], width: Width, source: Str = story) -> Preview {
  of(markup.parse(source), sample_slot(width), pinned)
}

test "the rest of the wording is fitted around a pin" {
  expect with_pins([], 340) is :fits(fit) and fit.text() == "Officers face new alleged fraud case"
  expect with_pins([none, none, 0], 340) is :fits(fit)
    and fit.text() == "Officers face alleged corruption case"
  expect with_pins([1], 400) is :fits(fit)
    and fit.text() == "Force faces new alleged corruption case"
}

test "the pins are blamed only if a wording would fit without them" {
  expect with_pins([none, 0], 280).complaint() == "No version fits with your pins."
  expect with_pins([1], 400, "[Storm]!") == :ruled_out
  expect with_pins([none, 0], 279) is :no_fit(_) and with_pins([none, 0], 279) == with_pins([], 279)
}

test "a pin doesn't hide a missing width" {
  expect with_pins([0], 400, "[bar|café]") == :no_width('é')
}

test "it's the capital that's measured, whether it's wider or narrower" {
  expect lines_of("[aaaa] win", 35) == ["Win"] and lines_of("[aaaa] win", 34).is_empty()
  expect lines_of("[aaaa] [wa|ba]", 29) == ["Ba"]
  expect lines_of("[aaaaaa] win a", 49, 2) == ["Win", "a"]

  var slot = sample_slot(15)
  slot.font.widths['M'] = 5
  expect of(markup.parse("[aa] ma"), slot) is :fits(fit)
    and fit.lines == [Line { text: "Ma", width: 15 }]
}

test "the reason that nothing fits has the capital too" {
  expect previewed("[aaaa] win", 34) == :no_fit(:wide_word(Line { text: "Win", width: 35 }))
}

test "a later bracket can decide whether the first letter is raised" {
  expect lines_of("[aaaa] w[ab|AB]", 40) == ["Wab"] and lines_of("[aaaa] w[ab|AB]", 39) == ["wAB"]
  expect lines_of("[aaaa] w[bbbb]A", 20) == ["wA"] and lines_of("[aaaa] w [bbbb]A", 35) == ["W A"]
  expect lines_of("[aaaa] w[BBB]", 20) == ["W"] and lines_of("[aaaa] w[BBB]", 19).is_empty()
}

test "any bracket that shows nothing is a drop, and no other is" {
  expect lines_of(each("[|Big] storm", "[ |Big] storm"), 900) == ["Storm"]
  expect lines_of("[(|Big] storm", 900) == ["( storm"] and lines_of("a[|b] c", 900) == ["a c"]
}

// Its table has é, but not É.
fn without_capital(source: Str, width: Width, pinned: [Size?] = []) -> Preview {
  var slot = sample_slot(width)
  slot.font.widths['é'] = 10
  shown = of(markup.parse(source), slot, pinned)
  expect has_fit(markup.parse(source), slot, pinned) == (shown is :fits(_))
  shown
}

test "a capital's missing width is never guessed, and no worse wording is shown instead" {
  expect without_capital("[aaaa] éa", 900, [1]) == :no_width('É')
  expect without_capital("[aaaa] éa", each(64, 19, 1)) == :no_width('É')
  expect without_capital("[aaaa] éa", 30, [0]) == :no_width('É')
  expect without_capital("[aaaa] [éa|ba]", 30) == :no_width('É')
}

test "a capital's missing width doesn't matter to a slot whose wording can't need it" {
  expect without_capital("[aaaa] éa", 65) is :fits(fit) and fit.text() == "aaaa éa"
  expect without_capital("[aaaa] éA", 20) is :fits(fit) and fit.text() == "éA"
  expect without_capital("[aaaa] [éaaaa|ba]", 30) is :fits(fit) and fit.text() == "Ba"
}
