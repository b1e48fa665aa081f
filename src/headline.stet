// A headline with its brackets, and the wording that a set of picks gives.

// `options` is in order of preference, and an empty one drops the words. `choice` says which of the
// headline's choices decides this bracket. Tied brackets share one, so they can't disagree.
pub data Bracket { options: List<Text>, tie: Text?, choice: Size }

pub type Piece = fixed(Text) | bracket(Bracket)

pub type Headline {
  pub readonly pieces: List<Piece> = [],
  // How many options each choice has.
  pub readonly option_counts: List<Size> = [],
}
  claim every piece in @pieces {
    if piece is :bracket(bracket) {
      bracket.choice < @option_counts.size
        and bracket.options.size == @option_counts[bracket.choice]
    }
  }
  claim every first in @pieces {
    every second in @pieces {
      if first is :bracket(a) and second is :bracket(b) and a.is_tied_to(b) { a.choice == b.choice }
    }
  }
  // Only a tie makes two brackets switch together.
  claim every at, second in @pieces {
    every first in @pieces[..at] {
      if first is :bracket(a) and second is :bracket(b) and a.choice == b.choice { a.is_tied_to(b) }
    }
  }
  // The choices are numbered in the order of their first brackets, and none is skipped.
  claim every at, piece in @pieces {
    if piece is :bracket(bracket) { bracket.choice <= choice_count(@pieces[..at]) }
  }
  claim @option_counts.size == choice_count(@pieces)
  claim every count in @option_counts { count > 0 }

pub spec fn choice_count(pieces: [Piece]) -> Int {
  claim result >= 0

  last = pieces.last() else return 0
  earlier = choice_count(pieces[..pieces.size - 1])
  if last is :bracket(bracket) { max(earlier, bracket.choice + 1) } else { earlier }
}

spec fn Bracket.is_tied_to(self, other: Bracket) -> Bool { @tie is not none and @tie == other.tie }

// The earlier brackets of the tie have `expected` options, and this one doesn't.
pub data UnevenTie { expected: Size }

pub fn Headline.new() -> Headline { Headline {} }

pub fn Headline.add_fixed(edit self, take text: Text) { @pieces.push(:fixed(text)) }

pub fn Headline.add_bracket(edit self, take options: List<Text>, take tie: Text?) {
  require not options.is_empty()

  var choice = @option_counts.size
  if tie is some(name) and @choice_tied_as(name) is some(earlier) {
    expected = @option_counts[earlier]
    if options.size != expected { fail UnevenTie { expected } }
    choice = earlier
  } else {
    @option_counts.push(options.size)
  }

  @pieces.push(:bracket(Bracket { options, tie, choice }))
}

fn Headline.choice_tied_as(self, name: Str) -> Size? {
  for piece in @pieces {
    if piece is :bracket(bracket) and bracket.tie == name { return bracket.choice }
  }

  none
}

// Whether the text has anything but the spaces that words are split at.
pub fn has_a_word(text: Text) -> Bool { text.bytes.any(byte => not byte.is_space()) }

// The texts that the piece may show.
pub spec fn Piece.texts(self) -> List<Text> {
  match self {
    :fixed(text) => [text]
    :bracket(bracket) => bracket.options
  }
}

pub spec fn Headline.has_words(self) -> Bool {
  any piece in @pieces {
    any text in piece.texts() { has_a_word(text) }
  }
}

// Whether the parts are a wording that the editor allowed, with one part for each piece.
pub spec fn Headline.allows(self, parts: [Text]) -> Bool {
  parts.size == @pieces.size and @keeps_fixed_text(parts) and @keeps_ties(parts)
}

// Whatever is outside the brackets is there, unchanged and in its place.
spec fn Headline.keeps_fixed_text(self, parts: [Text]) -> Bool {
  every at, piece in @pieces {
    if piece is :fixed(text) { parts.get(at) == text }
  }
}

// Each bracket shows one of its options, and those tied to it show theirs of the same rank.
spec fn Headline.keeps_ties(self, parts: [Text]) -> Bool {
  every at, piece in @pieces {
    if piece is :bracket(bracket) {
      any rank, option in bracket.options {
        parts.get(at) == option and @tie_shows(bracket, rank, parts)
      }
    }
  }
}

spec fn Headline.tie_shows(self, bracket: Bracket, rank: Int, parts: [Text]) -> Bool {
  every at, piece in @pieces {
    if piece is :bracket(other) and other.is_tied_to(bracket) {
      parts.get(at) == other.options.get(rank)
    }
  }
}

// Whether `picks` has the rank of an option for each choice.
pub spec fn Headline.offers(self, picks: [Size]) -> Bool {
  picks.size == @option_counts.size
    and every choice, pick in picks { pick < @option_counts[choice] }
}

pub spec fn Piece.text_for(self, picks: [Size]) -> List<u8> {
  claim is_utf8(result)

  match self {
    :fixed(text) => text.bytes
    :bracket(bracket) => (bracket.options.get(picks.get(bracket.choice) else 0) else "").bytes
  }
}

// What the pieces say with these picks, spaces and all.
pub spec fn text_for(pieces: [Piece], picks: [Size]) -> List<u8> {
  claim is_utf8(result)

  last = pieces.last() else return []
  text_for(pieces[..pieces.size - 1], picks) + last.text_for(picks)
}

proof fn parts_spell_the_text(pieces: [Piece], picks: [Size], parts: [Text]) {
  require parts.size == pieces.size,
    every at, piece in pieces { parts[at] == piece.text_for(picks) }
  decreases pieces.size
  claim parts.join("") == text_for(pieces, picks)

  if pieces.size > 0 {
    parts_spell_the_text(pieces[..pieces.size - 1], picks, parts[..parts.size - 1])
  }
}

// Returns the text of each piece. `picks` has the rank of an option for each choice, from 0.
pub fn Headline.parts(self, picks: [Size]) -> List<Text> {
  require picks.size == @option_counts.size
  require every choice, pick in picks { pick < @option_counts[choice] }
  claim @allows(result)
  claim result.join("") == text_for(@pieces, picks)
  claim every at, piece in @pieces { result[at] == piece.text_for(picks) }

  parts: List<Text> = @pieces.map(piece => match piece {
    :fixed(text) => copy text
    :bracket(bracket) => copy bracket.options[picks[bracket.choice]]
  })

  proof parts_spell_the_text(@pieces, picks, parts)
  parts
}

// Says what these parts give up, compared with the first option of every bracket.
pub fn Headline.changes(self, parts: [Text]) -> List<Text> {
  require parts.size == @pieces.size

  var changes = List<Text>()
  for at, piece in @pieces {
    :bracket(bracket) = piece else continue
    preferred = words_of([bracket.options[0]]).join(" ")
    chosen = words_of([parts[at]]).join(" ")
    if chosen == preferred { continue }
    changes.push(
      if chosen.is_empty() {
        "−{preferred}"
      } else if preferred.is_empty() {
        "+{chosen}"
      } else {
        "{preferred} → {chosen}"
      }
    )
  }

  changes
}

// The runs of letters between the spaces of the joined parts.
pub spec fn words_in(parts: [Text]) -> List<List<u8>> { parts.join("").word_list() }

// Joins the parts and splits them at spaces, so that a dropped word leaves no gap.
pub fn words_of(parts: [Text]) -> List<Text> {
  // No two words are run together, and none is split.
  claim result.map(word => word.bytes) == words_in(parts)
  claim every word in result { not word.is_empty() and not word.has(' ') }

  // Only spaces are taken out.
  claim result.flat_map(word => word.bytes)
    == parts.join("").bytes.filter(byte => not byte.is_space())

  claim if parts.any(has_a_word) { not result.is_empty() }

  proof words_keep_every_letter(parts.join(""))
  proof joining_keeps_a_word(parts)
  parts.join("").words().map(word => copy word)
}

proof fn joining_keeps_a_word(parts: [Text]) {
  decreases parts.size
  claim if parts.any(has_a_word) { parts.join("").any(byte => not byte.is_space()) }

  if parts.size > 0 { joining_keeps_a_word(parts[..parts.size - 1]) }
}

proof fn words_keep_every_letter(text: [u8]) {
  decreases text.size
  claim text.word_list().flat_map(word => word) == text.filter(byte => not byte.is_space())

  start = text.word_start(0)
  filter_none(text[..start], byte => not byte.is_space())
  if start == text.size { return }
  end = text.word_end(start + 1)
  words_keep_every_letter(text[end..])
  prove text[start..end].filter(byte => not byte.is_space()) == text[start..end]
}
