// Draws headlines, types them out, and compares each slot's preview with trying every wording.
//
// The model works from what was drawn, and uses none of the program's code to say what's right.
import random
import ./font { Font, Pixels }
import ./slot { LineCount, Width }

table Phrase | typed: Str | shown: Str {
  narrow     | "i"        | "i"
  wide       | "WW"       | "WW"
  accented   | "éa"       | "éa"
  two_words  | "a \t bb"  | "a bb"
  escaped    | `\[a\|b\]` | "[a|b]"
}

table Opening | mark: Str {
  parenthesis | "("
  curly_quote | "‘"
  plain_quote | "'"
}

table Closing | mark: Str {
  comma       | ","
  curly_quote | "’"
  plain_quote | "'"
}

// The brackets of a tie need the same number of options.
table Tie | option_count: Size {
  p       | 2
  q       | 3
}

// An option that's none drops the words.
data Choice { first: Phrase, second: Phrase?, third: Phrase?, has_third: Bool, tie: Tie? }

type Item =
  | word(Phrase)
  | bracket(Choice)
  | ending(Phrase, Choice)  // as in face[|s]

// An item, and any marks that are typed around it.
data Spot { opening: Opening?, item: Item, closing: Closing? }
type Spots = List<Spot> where it.size <= 5
type SmallWidth = Width where it <= 250
type FewLines = LineCount where it <= 4

fn Choice.options(self) -> List<Phrase?> {
  count = @tie?.option_count else (if @has_third { 3 } else { 2 })
  all: List<Phrase?> = [@first, @second, @third]
  copy all[..count]
}

fn Choice.typed(self) -> Text {
  name = if @tie is some(tie) { "={tie.name} " } else { "" }
  if @options() == [@first, none] { return "[{name}{@first.typed}]" }
  "[{name}{@options().map(option => option?.typed else "").join("|")}]"
}

fn Item.choice(self) -> Choice? {
  match self {
    :word(_) => none
    :bracket(choice) | :ending(_, choice) => choice
  }
}

fn Item.typed(self) -> Text {
  match self {
    :word(phrase) => copy phrase.typed
    :bracket(choice) => choice.typed()
    :ending(stem, choice) => "{stem.typed}{choice.typed()}"
  }
}

fn Item.shown(self, rank: Size) -> Text {
  match self {
    :word(phrase) => copy phrase.shown
    :bracket(choice) => copy choice.options()[rank]?.shown else ""
    :ending(stem, choice) => "{stem.shown}{choice.options()[rank]?.shown else ""}"
  }
}

fn Item.may_vanish(self) -> Bool { self is :bracket(choice) and choice.options().has(none) }

fn typed_out(spots: [Spot]) -> Text {
  spots
    .map(spot => "{spot.opening?.mark else ""}{spot.item.typed()}{spot.closing?.mark else ""}")
    .join(" ")
}

// Raises the first character past any spaces and opening marks, unless a capital comes next.
fn with_capital(text: Str) -> Text {
  var letters = text.char_list()
  first = letters.find_where(letter => not is_lead_in(letter)) else return text
  if letters.get(first + 1) == 'W' { return text }
  letters[first] = match letters[first] {
    'a' => 'A'
    'b' => 'B'
    'i' => 'I'
    'é' => 'É'
    else => letters[first]
  }

  Text.from_chars(letters)
}

fn is_lead_in(letter: Char) -> Bool { letter is ' ' | '(' | '‘' | '\'' }

// Items have a space between them, except after an opening mark or before a closing one.
fn wording(spots: [Spot], ranks: [Size]) -> Text {
  var text = "", gap = "", opens_with_drop = false
  for at, spot in spots {
    if spot.opening is some(opening) { (text, gap) = ("{text}{gap}{opening.mark}", "") }
    shown = spot.item.shown(ranks[at])
    if shown == "" and text.char_list().all(is_lead_in) { opens_with_drop = true }
    if shown != "" { (text, gap) = ("{text}{gap}{shown}", " ") }
    if spot.closing is some(closing) { (text, gap) = ("{text}{closing.mark}", " ") }
  }

  if opens_with_drop { with_capital(text) } else { text }
}

// Every wording that keeps the ties and is more than marks, best first.
fn wordings(spots: [Spot]) -> List<Text> {
  var found: List<(Int, List<Size>)> = [(0, [])]
  for at, spot in spots {
    tie = spot.item.choice()?.tie
    leader = spots[..at].find_where(other => tie is not none and other.item.choice()?.tie == tie)
    var longer = List<(Int, List<Size>)>()
    for (steps, ranks) in found {
      if leader is some(earlier) {
        longer.push((steps, ranks + [ranks[earlier]]))
        continue
      }

      count = spot.item.choice().map(choice => choice.options().size) else 1
      for rank in 0..count { longer.push((steps + rank, ranks + [Size(rank)])) }
    }

    found = longer
  }

  texts = found.sorted().map(((_, ranks)) => wording(spots, ranks))
  texts.filter(text => text.bytes.any(byte => byte.is_letter()))
}

table model_width(letter: Char) -> Int {
  ' '               => 4
  'i' or ',' or '’' => 3
  'W'               => 17
  'é'               => 11
  'A' or 'I'        => 14
  'É'               => 6
  else              => 9
}

// Returns the text and width of each line, or none if the wording doesn't fit.
fn model_lines(text: Str, width: Int, max_lines: Int) -> List<(Text, Int)>? {
  var lines = List<(Text, Int)>()
  for word in text.words() {
    size = word.char_list().sum(model_width)
    if size > width { return none }
    if lines.last() is some((start, used)) and used + model_width(' ') + size <= width {
      lines[lines.size - 1] = ("{start} {word}", used + model_width(' ') + size)
    } else {
      lines.push((copy word, size))
    }
  }

  if 1 <= lines.size <= max_lines { lines } else { none }
}

fn slot_of(width: Width, max_lines: LineCount) -> Slot {
  widths = Map.of(" iIWéÉaAbB[|](‘’',".char_list(), letter => (letter, Pixels(model_width(letter))))
  Slot { name: "Slot", width, max_lines, font: Font { widths } }
}

// Unties a bracket that has no partner, which would be a mistake.
fn without_lone_ties(drawn: [Spot]) -> List<Spot> {
  var spots = copy drawn
  for edit spot in spots {
    tie = spot.item.choice()?.tie else continue
    if drawn.count(other => other.item.choice()?.tie == tie) > 1 { continue }
    spot.item = match spot.item {
      :word(phrase) => :word(phrase)
      :bracket(choice) => :bracket(Choice { ..choice, tie: none })
      :ending(stem, choice) => :ending(stem, Choice { ..choice, tie: none })
    }
  }

  spots
}

fn expect_same_as_model(drawn: [Spot], slots: [Slot]) {
  spots = without_lone_ties(drawn)
  :read(previews) = Draft.new(typed_out(spots), slots).reading else panic("it has no mistake")
  all_wordings = wordings(spots)
  for at, slot in slots {
    best = all_wordings.filter_map(text => model_lines(text, slot.width, slot.max_lines)).first()
    match previews[at] {
      :fits(fit) => expect best == fit.lines.map(line => (copy line.text, line.width))
      :no_fit(_) => expect best is none and not spots.is_empty()
      :ruled_out => panic("nothing is pinned")
      :blank => expect spots.is_empty()
      :no_width(letter) => panic("the table has {letter}")
    }
  }
}

test "each slot shows the best wording of what was typed" (
  spots: Spots,
  sizes: [(SmallWidth, FewLines); 2],
) {
  expect_same_as_model(spots, sizes.map(((width, max_lines)) => slot_of(width, max_lines)))
}

fn drawn_spot(edit rng: random.Rng) -> Spot {
  phrase = Phrase.all[rng.below(5)]
  choice = Choice {
    first: Phrase.all[rng.below(5)],
    second: Phrase.all.get(rng.below(9)),
    third: Phrase.all.get(rng.below(9)),
    has_third: rng.below(2) == 0,
    tie: Tie.all.get(rng.below(3)),
  }

  item: Item = match rng.below(5) {
    0 => :word(phrase)
    1 => :ending(phrase, choice)
    else => :bracket(choice)
  }

  Spot { opening: Opening.all.get(rng.below(12)), item, closing: Closing.all.get(rng.below(9)) }
}

// Generated values lean to the small and the extreme, where most slots are roomy or hopeless.
test "tight slots show the best wording of a full-length headline" (seed: u32) {
  var rng = random.new(seed), spots = List<Spot>()
  for _ in 0..6 { spots.push(drawn_spot(edit rng)) }
  var slots = List<Slot>()
  for lines in 1..=3 {
    slots.push(slot_of(Width((100 + rng.below(180)) / lines), LineCount(lines)))
  }

  expect_same_as_model(spots, slots)
}

// The pieces of untidy typing, where marks, spaces and brackets come in any order.
table Fragment | typed: Str  | first: Str | second: Str {
  word         | "a"         | "a"        | "a"
  gap          | " "         | " "        | " "
  comma        | ","         | ","        | ","
  quote        | "'"         | "'"        | "'"
  optional     | "[b]"       | "b"        | ""
  spaced       | "[ b |é]"   | " b "      | "é"
  tied_word    | "[=t WW|i]" | "WW"       | "i"
  tied_drop    | "[=t  WW]"  | " WW"      | ""
  tied_ending  | "[=t |i]"   | ""         | "i"
}

type Fragments = List<Fragment> where it.size <= 10

fn Fragment.is_tied(self) -> Bool { self is :tied_word | :tied_drop | :tied_ending }

// What the fragments say with each choice of options, if no space is moved.
fn literal_wordings(fragments: [Fragment]) -> List<Text> {
  var found = List<Text>()
  for has_switched in [false, true] {
    // Each has whether a drop came before its first character.
    var texts: List<(Text, Bool)> = [("", false)]
    for fragment in fragments {
      var options: List<Str> = [fragment.first, fragment.second]
      if fragment.is_tied() {
        options.remove(if has_switched { 0 } else { 1 })
      }

      options.dedup()
      texts = texts.flat_map(((text, has_drop)) => options.map(option => {
        ("{text}{option}", has_drop or (option == "" and text.char_list().all(is_lead_in)))
      }))
    }

    found.append(texts.map(((text, has_drop)) => if has_drop {
      with_capital(text)
    } else {
      copy text
    }))
  }

  found
}

// What closing up can't change: the order of the letters and marks, and where the words part.
fn gist(text: Str) -> (Text, Text) {
  (text.replace(" ", ""), text.replace(",", "").replace("'", "").words().list().join(" "))
}

test "however it's typed, unbracketed text stays and a tie switches as one" (
  drawn: Fragments,
  width: SmallWidth,
  max_lines: FewLines,
) {
  var fragments: List<Fragment> = copy drawn
  if fragments.count(fragment => fragment.is_tied()) == 1 { fragments.push(:tied_word) }
  source = fragments.map(fragment => fragment.typed).join("")
  :read([shown]) =
    Draft.new(source, [slot_of(width, max_lines)]).reading else panic("it has no mistake")

  :fits(fit) = shown else return
  expect literal_wordings(fragments).any(text => gist(text) == gist(fit.text()))
}

// Returns a draft for two roomy slots, the first of which has the last bracket pinned to its drop.
fn pinned_draft() -> Draft {
  draft = Draft.new("[a] [b] i", [slot_of(250, 1), slot_of(250, 1)])
  var dropped = Pins.new()
  dropped.pin(draft.choices[1], 1)
  draft.repinned(0, dropped)
}

fn Draft.wordings(self) -> List<Text> {
  :read(previews) = @reading else return []
  previews.filter_map(shown => if shown is :fits(fit) { fit.text() } else { none })
}

test "a pin changes only its own slot" { expect pinned_draft().wordings() == ["a i", "a b i"] }

test "a lost pin has no effect, and holds again when its bracket is back" {
  lost = pinned_draft().retyped("[a] [bb] i")
  expect lost.wordings() == ["a bb i", "a bb i"]
  expect lost.retyped("[b] W").wordings() == ["W", "b W"]
}

test "pins outlast a mistake or a lone space, but not an empty headline" {
  expect pinned_draft().retyped(each("[a] [b", " ")).retyped("[b] W").wordings() == ["W", "b W"]
  expect pinned_draft().retyped("").retyped("[b] W").wordings() == ["b W", "b W"]
}
