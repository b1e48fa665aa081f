// A headline with its brackets, and the wording that a set of picks gives.
part proofs/headline

import ./capital { capitalized, is_lead_in, with_capital }
import ./marks { has_a_word }
import ./phrase { Ahead, Phrase }
import ./piece { Bracket, Piece }
import ./place { letters_in, text_from }
import ./punctuation { Seam }

pub type Headline {
  pub readonly pieces: List<Piece> = [],
  // How many options each choice has.
  pub readonly option_counts: List<Size> = [],
}
  claim every piece in @pieces {
    if piece is :bracket(bracket) {
      bracket.choice < @option_counts.size
        and bracket.options.size == @option_counts[bracket.choice]
    }
  }
  claim every first in @pieces {
    every second in @pieces {
      if first is :bracket(a) and second is :bracket(b) and a.is_tied_to(b) { a.choice == b.choice }
    }
  }
  // Only a tie makes two brackets switch together.
  claim every at, second in @pieces {
    every first in @pieces[..at] {
      if first is :bracket(a) and second is :bracket(b) and a.choice == b.choice { a.is_tied_to(b) }
    }
  }
  // The choices are numbered in the order of their first brackets, and none is skipped.
  claim every at, piece in @pieces {
    if piece is :bracket(bracket) { bracket.choice <= choice_count(@pieces[..at]) }
  }
  claim @option_counts.size == choice_count(@pieces)
  claim every count in @option_counts { count > 0 }

pub spec fn choice_count(pieces: [Piece]) -> Int {
  claim result >= 0

  last = pieces.last() else return 0
  earlier = choice_count(pieces[..pieces.size - 1])
  if last is :bracket(bracket) { max(earlier, bracket.choice + 1) } else { earlier }
}

// The earlier brackets of the tie have `expected` options, and this one doesn't.
pub data UnevenTie { expected: Size }

pub fn Headline.new() -> Headline { Headline {} }

pub fn Headline.add_fixed(edit self, take text: Text) { @pieces.push(:fixed(text)) }

pub fn Headline.add_bracket(edit self, take options: List<Text>, take tie: Text?) {
  require not options.is_empty()

  var choice = @option_counts.size
  if tie is some(name) and @choice_tied_as(name) is some(earlier) {
    expected = @option_counts[earlier]
    if options.size != expected { fail UnevenTie { expected } }
    choice = earlier
  } else {
    @option_counts.push(options.size)
  }

  @pieces.push(:bracket(Bracket { options, tie, choice }))
}

fn Headline.choice_tied_as(self, name: Str) -> Size? {
  for piece in @pieces {
    if piece is :bracket(bracket) and bracket.tie == name { return bracket.choice }
  }

  none
}

pub fn Headline.has_words(self) -> Bool {
  @pieces.any(piece => piece.texts().any(text => has_a_word(text)))
}

// Whether the parts are a wording that the editor allowed, with one part for each piece.
pub spec fn Headline.allows(self, parts: [Text]) -> Bool {
  parts.size == @pieces.size and @keeps_fixed_text(parts) and @keeps_ties(parts)
}

// Whatever is outside the brackets is there, unchanged and in its place.
spec fn Headline.keeps_fixed_text(self, parts: [Text]) -> Bool {
  every at, piece in @pieces {
    if piece is :fixed(text) { parts.get(at) == text }
  }
}

// Each bracket shows one of its options, and those tied to it show theirs of the same rank.
spec fn Headline.keeps_ties(self, parts: [Text]) -> Bool {
  every at, piece in @pieces {
    if piece is :bracket(bracket) {
      any rank, option in bracket.options {
        parts.get(at) == option and @tie_shows(bracket, rank, parts)
      }
    }
  }
}

spec fn Headline.tie_shows(self, bracket: Bracket, rank: Int, parts: [Text]) -> Bool {
  every at, piece in @pieces {
    if piece is :bracket(other) and other.is_tied_to(bracket) {
      parts.get(at) == other.options.get(rank)
    }
  }
}

// Whether `picks` has the rank of an option for each choice.
pub spec fn Headline.offers(self, picks: [Size]) -> Bool {
  picks.size == @option_counts.size
    and every choice, pick in picks { pick < @option_counts[choice] }
}

// Whether any of the first `count` pieces shows a word, with these picks.
pub spec fn Headline.shows_a_word(self, picks: [Size], count: Int) -> Bool {
  any at, piece in @pieces {
    at < count and piece.texts().get(piece.rank_in(picks)) is some(text) and has_a_word(text)
  }
}

// Returns the text of each piece. `picks` has the rank of an option for each choice, from 0.
pub fn Headline.parts(self, picks: [Size]) -> List<Text> {
  require picks.size == @option_counts.size
  require every choice, pick in picks { pick < @option_counts[choice] }
  claim @allows(result)
  claim @has_parts(picks, result)

  @pieces.map(piece => match piece {
    :fixed(text) => copy text
    :bracket(bracket) => copy bracket.options[picks[bracket.choice]]
  })
}

// Returns a phrase for each text that the piece at `at` may show.
pub fn Headline.phrases(self, at: Size) -> List<Phrase> {
  require at < @pieces.size
  claim result.size == @pieces[at].texts().size
  claim every rank, text in @pieces[at].texts() {
    result[rank].text == text.trim() and result[rank].has_a_word == has_a_word(text)
  }

  claim every phrase in result {
    phrase.is_drop == (@pieces[at] is :bracket(_) and phrase.text.is_empty())
      and phrase.is_last == (at + 1 == @pieces.size)
  }

  piece = @pieces[at]
  ahead = Ahead.new(@pieces[at + 1..])
  piece.texts().map(text => Phrase.new(piece, text, ahead))
}

pub spec fn Headline.phrase_for(self, picks: [Size], at: Int) -> Phrase? {
  if not (0 <= at < @pieces.size) { return none }
  @phrases(Size(at)).get(@pieces[at].rank_in(picks))
}

// How the first `count` pieces end, with these picks.
pub spec fn Headline.seam_after(self, picks: [Size], count: Int) -> Seam {
  decreases count

  if count <= 0 { return Seam {} }
  earlier = @seam_after(picks, count - 1)
  if @phrase_for(picks, count - 1) is some(phrase) { earlier.after(phrase) } else { earlier }
}

// What the first `count` pieces say with these picks, once their punctuation has closed up.
pub spec fn Headline.text_up_to(self, picks: [Size], count: Int) -> List<u8> {
  decreases count
  claim is_utf8(result)

  if count <= 0 { return [] }
  earlier = @text_up_to(picks, count - 1)
  phrase = @phrase_for(picks, count - 1) else return earlier
  earlier + @seam_after(picks, count - 1).text_of(phrase)
}

pub spec fn Headline.text_for(self, picks: [Size]) -> List<u8> { @text_up_to(picks, @pieces.size) }

// Whether one of the first `count` pieces is a drop that comes before the first character.
pub spec fn Headline.opens_with_drop(self, picks: [Size], count: Int) -> Bool {
  decreases count

  if count <= 0 { return false }
  @opens_with_drop(picks, count - 1)
    or (@phrase_for(picks, count - 1) is some(phrase)
      and phrase.is_drop
      and letters_in(@text_up_to(picks, count)).all(is_lead_in))
}

// The wording as a slot shows it.
pub spec fn Headline.shown_for(self, picks: [Size]) -> List<u8> {
  claim is_utf8(result)
  claim if @opens_with_drop(picks, @pieces.size) {
    letters_in(result) == with_capital(letters_in(@text_for(picks)))
  }

  typed = @text_for(picks)
  if @opens_with_drop(picks, @pieces.size) {
    text_from(with_capital(letters_in(typed)))
  } else {
    typed
  }
}

// The text of each piece, as `parts` gives it.
pub spec fn Headline.has_parts(self, picks: [Size], parts: [Text]) -> Bool {
  parts.size == @pieces.size
    and every at, piece in @pieces { piece.texts().get(piece.rank_in(picks)) == parts[at] }
}

pub spec fn without_spaces(text: [u8]) -> List<u8> { text.filter(byte => not byte.is_space()) }

// Returns the words that the picks give, once their punctuation has closed up, and with a capital
// if they open with a drop.
pub fn Headline.words(self, picks: [Size]) -> List<Text> {
  require picks.size == @option_counts.size
  require every choice, pick in picks { pick < @option_counts[choice] }
  claim result.map(word => word.bytes) == @shown_for(picks).word_list()
  claim every word in result { not word.is_empty() and not word.has(' ') }

  var text = "", seam = Seam {}, is_open = true, opens_with_drop = false
  for at, part in @parts(picks) {
    invariant text == @text_up_to(picks, at) and seam == @seam_after(picks, at)
    invariant is_open == letters_in(text).all(is_lead_in)
    invariant opens_with_drop == @opens_with_drop(picks, at)

    phrase = Phrase.new(@pieces[at], part, Ahead.new(@pieces[at + 1..]))
    prove @phrase_for(picks, at) == phrase
    added = seam.spaced(phrase)
    proof place.letters_are_chars(added)
    proof place.letters_add_up(text, added)
    is_open = is_open and added.char_list().all(is_lead_in)
    if is_open and phrase.is_drop { opens_with_drop = true }
    text.add(added)
    seam = seam.after(phrase)
  }

  proof place.letters_are_chars(text)
  if opens_with_drop {
    letters = capitalized(text.char_list())
    text = Text.from_chars(letters)
    proof place.letters_make_one_text(text, letters)
  }

  words_of(text)
}

// Says what these parts give up, compared with the first option of every bracket.
pub fn Headline.changes(self, parts: [Text]) -> List<Text> {
  require parts.size == @pieces.size

  var changes = List<Text>()
  for at, piece in @pieces {
    :bracket(bracket) = piece else continue
    preferred = words_of(bracket.options[0]).join(" ")
    chosen = words_of(parts[at]).join(" ")
    if chosen == preferred { continue }
    changes.push(
      if chosen.is_empty() {
        "−{preferred}"
      } else if preferred.is_empty() {
        "+{chosen}"
      } else {
        "{preferred} → {chosen}"
      }
    )
  }

  changes
}

// Splits the text at its spaces.
fn words_of(text: Str) -> List<Text> {
  // No two words are run together, and none is split.
  claim result.map(word => word.bytes) == text.bytes.word_list()
  claim every word in result { not word.is_empty() and not word.has(' ') }

  text.words().map(word => copy word)
}
