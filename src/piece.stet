// One piece of a headline, which is fixed text or a bracket, and what it means for one to drop.

// `options` is in order of preference, and an empty one drops the words. `choice` says which of the
// headline's choices decides this bracket. Tied brackets share one, so they can't disagree.
pub data Bracket { options: List<Text>, tie: Text?, choice: Size }

pub type Piece = fixed(Text) | bracket(Bracket)

pub spec fn Bracket.is_tied_to(self, other: Bracket) -> Bool {
  @tie is not none and @tie == other.tie
}

// The texts that the piece may show.
pub fn Piece.texts(self) -> List<Text> {
  match self {
    :fixed(text) => [text]
    :bracket(bracket) => bracket.options
  }
}

// Which of its texts the piece shows.
pub spec fn Piece.rank_in(self, picks: [Size]) -> Int {
  if self is :bracket(bracket) { picks.get(bracket.choice) else 0 } else { 0 }
}

// An option is a *drop* if it's nothing but spaces, and this says which ones count. In a wording
// only ordinary spaces do, since any other kind is shown and measured. In a slot's list every kind
// does, since an option that's just a no-break space would have no name to be seen.
pub type Spaces = ordinary | any_kind

fn Spaces.fill(self, text: Str) -> Bool {
  match self {
    :ordinary => text.trim().is_empty()
    :any_kind => text.is_blank()
  }
}

// If `shown` is a drop, returns the words that it leaves out: the first option that isn't one.
pub fn dropped_words(options: [Text], shown: Str, spaces: Spaces) -> Str? {
  if not spaces.fill(shown) { return none }
  words = try options.first_where(option => not spaces.fill(option))
  words[..]
}

// Whether the piece is a drop in a wording where it shows this text.
pub fn Piece.is_drop(self, shown: Str) -> Bool {
  self is :bracket(_) and Spaces.ordinary.fill(shown)
}

// Returns the text that the piece shows, or if that's a drop, the words that it leaves out.
pub fn Piece.put_back(self, shown: Str) -> Str {
  :bracket(bracket) = self else return shown
  dropped_words(bracket.options, shown, :ordinary) else shown
}
