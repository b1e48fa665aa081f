// One slot's pins, and how each finds its bracket again after an edit.
//
// A pin remembers what its bracket says, and not where it is. So an edit never has to change a pin,
// and one whose bracket is gone holds again as soon as that comes back.
import ./headline { Headline }
import ./piece { dropped_words }

// What makes a bracket, or a tie, the same one. `brackets` has the options of each of a tie's
// brackets, sorted so that they may change places. Twins are brackets that are just alike.
pub data Anchor { tie: Text?, brackets: List<List<Text>>, twins_before: Size, twin_count: Size }

// A bracket, or a whole tie, as a slot lists it. `names` has what each option is called there.
pub data Choice { anchor: Anchor, names: List<Text> }

// What an option of the choice at `at` is called on the screen.
pub fn Choice.label(self, at: Int, rank: Int) -> Text { "#{at + 1} {@names[rank]}" }

// Returns the headline's choices, in the order of their first brackets.
pub fn choices_of(headline: Headline) -> List<Choice> {
  claim result.size == headline.option_counts.size
  claim every at, choice in result { choice.names.size == headline.option_counts[at] }

  // So a pin can only ever hold on a bracket with the tie name and options that it was made for.
  claim every piece in headline.pieces {
    if piece is :bracket(bracket) {
      anchor = result[bracket.choice].anchor
      anchor.tie == bracket.tie and anchor.brackets.has(bracket.options)
    }
  }

  groups = List.filled_by(headline.option_counts.size, choice => brackets_of(headline, choice))
  List.filled_by(groups.size, choice => Choice {
    anchor: anchor_of(groups, choice),
    names: List.filled_by(headline.option_counts[choice], rank => name_of(groups[choice], rank)),
  })
}

// The brackets that one choice decides.
data Group { tie: Text?, brackets: List<List<Text>> }

fn brackets_of(headline: Headline, choice: Size) -> Group {
  claim every piece in headline.pieces {
    if piece is :bracket(bracket) and bracket.choice == choice {
      result.tie == bracket.tie and result.brackets.has(bracket.options)
    }
  }

  var group = Group { tie: none, brackets: [] }
  for piece in headline.pieces {
    if piece is :bracket(bracket) and bracket.choice == choice {
      group.tie = bracket.tie
      group.brackets.push(bracket.options)
    }
  }

  group
}

fn anchor_of(groups: [Group], choice: Size) -> Anchor {
  claim result.tie == groups[choice].tie
  claim every options in groups[choice].brackets { result.brackets.has(options) }

  group = groups[choice]
  Anchor {
    tie: group.tie,
    brackets: group.brackets.sorted(),
    twins_before: groups[..choice].count(other => other == group),
    twin_count: groups.count(other => other == group),
  }
}

// A drop is named after what it leaves out, so that one can be told from another.
fn name_of(group: Group, rank: Size) -> Text {
  names = group.brackets.map(options => {
    dropped = dropped_words(options, options[rank], :any_kind) else return tidied(options[rank])
    "(drop {tidied(dropped)})"
  })

  names.join(" … ")
}

fn tidied(option: Str) -> Text { option.words().list().join(" ") }

// `name` is what the option was called, which is all that's left to show once the pin is lost.
pub data Pin { rank: Size, name: Text }

pub type Pins { pub readonly by_anchor: Map<Anchor, Pin> = Map() }

pub fn Pins.new() -> Pins { Pins {} }

pub fn Pins.pin(edit self, choice: Choice, rank: Size) {
  require rank < choice.names.size

  @by_anchor[choice.anchor] = Pin { rank, name: choice.names[rank] }
}

pub fn Pins.unpin(edit self, anchor: Anchor) { @by_anchor.retain((other, _) => other != anchor) }

// Returns the rank that each choice is pinned to, if it is.
pub fn Pins.ranks(self, choices: [Choice]) -> List<Size?> {
  claim result.size == choices.size
  claim every at, choice in choices { result[at] == @by_anchor.get(choice.anchor)?.rank }

  choices.map(choice => @by_anchor.get(choice.anchor)?.rank)
}

// Whether each pin is on one of these choices.
pub spec fn Pins.are_held_by(self, choices: [Choice]) -> Bool {
  every anchor, _ in @by_anchor {
    any choice in choices { choice.anchor == anchor }
  }
}

// Returns the pins whose brackets are gone, the oldest first.
pub fn Pins.lost(self, choices: [Choice]) -> List<(Anchor, Pin)> {
  claim result.is_empty() == @are_held_by(choices)

  var lost = List<(Anchor, Pin)>()
  for anchor, pin in @by_anchor {
    if not choices.any(choice => choice.anchor == anchor) { lost.push((anchor, pin)) }
  }

  lost
}
