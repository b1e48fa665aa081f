// Reads what the editor types.
//
//     [senior]                     may be dropped
//     [investigate|probe]          alternatives, best first
//     [in north London|in London|] an empty alternative drops the words
//     [=a Officers|Force]          switches together with every other [=a …]
//     \[sic\]                      real brackets
import ./headline { Headline }
import ./piece { Piece }

// A range of bytes in what was typed.
pub data Span { start: Size, end: Size }

pub type Problem =
  | unclosed
  | unopened
  | nested
  | no_words
  | unnamed_tie
  | lone_tie(name: Text)
  | uneven_tie(name: Text, expected: Size)

pub data Mistake { problem: Problem, span: Span }

pub fn Problem.message(self) -> Text {
  match self {
    :unclosed => "This [ has no ] yet."
    :unopened => "This ] has no [. For a real bracket, type \\]."
    :nested => "Brackets can't nest. List the phrasings instead, as in [very long|long|]."
    :no_words => "These brackets have no words."
    :unnamed_tie => "A tie needs a name straight after the =, as in [=a say|says]."
    :lone_tie(name) => "Nothing else is tied to ={name} yet."
    :uneven_tie(name, expected) =>
      "Each bracket tied by ={name} needs {expected} options, like the first."
  }
}

pub type Symbol = letter(Char) | open(tie: Text?) | bar | close

pub data Token { symbol: Symbol, span: Span }

const escapable = ascii_set(`[]|=\`)
const ends_tie_name = ascii_set(" \t\n[]|")

// Whether the symbol is what this text stands for.
spec fn Symbol.is_typed_as(self, typed: [u8]) -> Bool {
  match self {
    :letter(letter) => (typed == utf8_of(Int(letter)) and letter is not '[' | ']')
      or (typed.size == 2
        and typed[0] == '\\'
        and escapable.has(typed[1])
        and typed[1] == Int(letter))
    :open(none) => typed == "["
    :open(some(name)) => (typed == "[=" + name or typed == "[=" + name + " ")
      and every byte in name.bytes { not ends_tie_name.has(byte) }
    :bar => typed == "|"
    :close => typed == "]"
  }
}

// Whether the tokens stand for the source up to `end`, one after another, with nothing skipped.
spec fn stand_for(found: [Token], source: Str, end: Int) -> Bool {
  (found.last()?.span.end else 0) == end and every at, token in found {
    token.span.start == (if at == 0 { 0 } else { found[at - 1].span.end })
      and token.span.start < token.span.end <= source.size
      and token.symbol.is_typed_as(source.bytes[token.span.start..token.span.end])
  }
}

// Accepts any text, so that a half-typed headline can be colored too.
pub fn tokens(source: Str) -> List<Token> {
  claim stand_for(result, source, source.size)

  var found = List<Token>(), start: Size = 0, is_inside = false
  while start < source.size {
    (symbol, size) = first_symbol(source[start..], is_inside)
    if symbol is :open(_) | :close { is_inside = symbol is :open(_) }
    found.push(Token { symbol, span: Span { start, end: start + size } })
    start += size
  }

  found
}

// Returns the symbol that the text starts with, and its size in bytes.
fn first_symbol(text: Str, is_inside: Bool) -> (Symbol, Size) {
  claim 0 < result.1 <= text.size and result.0.is_typed_as(text.bytes[..result.1])

  if text.strip_prefix("[=") is some(rest) {
    name = rest[..(rest.find_in(ends_tie_name) else rest.size)]
    separator = if rest[name.size..].starts_with(" ") { 1 } else { 0 }
    return (:open(copy name), "[=".size + name.size + separator)
  }

  (letter, size) = text.bytes.decode_char(0) else panic("the text isn't empty")
  match letter {
    '[' => (:open(none), size)
    ']' => (:close, size)
    '|' if is_inside => (:bar, size)
    '\\' if text.get(1) is some(next) and escapable.has(next) => (:letter(Char(next)), 2)
    else => (:letter(letter), size)
  }
}

// A bracket as it was typed.
data Group { options: List<Text>, tie: Text?, span: Span }

type Run = plain(Text) | group(Group)

// The smallest part of what a headline says. A letter is given by its code.
spec type Atom = letter(Int) | opening(tie: Text?) | end_of_option | closing

spec fn text_atoms(text: [u8]) -> List<Atom> { utf8_chars(text).map(code => Atom.letter(code)) }

spec fn option_atoms(options: [Text]) -> List<Atom> {
  options.flat_map(option => text_atoms(option) + [Atom.end_of_option])
}

spec fn piece_atoms(piece: Piece) -> List<Atom> {
  match piece {
    :fixed(text) => text_atoms(text)
    :bracket(bracket) =>
      [Atom.opening(bracket.tie)] + option_atoms(bracket.options) + [Atom.closing]
  }
}

spec fn Run.atoms(self) -> List<Atom> {
  match self {
    :plain(text) => text_atoms(text)
    :group(group) => open_atoms(group) + [Atom.closing]
  }
}

spec fn run_atoms(runs: [Run]) -> List<Atom> { runs.flat_map(run => run.atoms()) }

// The atoms of a bracket that isn't closed yet.
spec fn open_atoms(open: Group?) -> List<Atom> {
  group = open else return []
  [Atom.opening(group.tie)] + option_atoms(group.options)
}

spec fn typed_atoms(typed: [Token]) -> List<Atom> {
  last = typed.last() else return []
  earlier = typed[..typed.size - 1]
  added: List<Atom> = match last.symbol {
    :letter(letter) => [:letter(Int(letter))]
    :open(tie) => [:opening(tie)]
    :bar => [:end_of_option]
    // [senior] is short for [senior|].
    :close if is_in_first_option(earlier) => [:end_of_option, :end_of_option, :closing]
    :close => [:end_of_option, :closing]
  }

  typed_atoms(earlier) + added
}

spec fn is_in_first_option(typed: [Token]) -> Bool {
  last = typed.last() else return false
  if last.symbol is :letter(_) {
    is_in_first_option(typed[..typed.size - 1])
  } else {
    last.symbol is :open(_)
  }
}

pub fn parse(source: Str) -> Headline {
  // The headline is what was typed. Each letter and space is in its place, outside the brackets or
  // in its own option, and each bracket has the tie that it was given.
  claim if succeeds {
    result.pieces.flat_map(piece => piece_atoms(piece)) == typed_atoms(tokens(source))
  }

  runs = read_runs(source)
  check_ties_have_partners(runs)

  var parsed = Headline.new()
  for at, run in runs {
    invariant parsed.pieces.flat_map(piece => piece_atoms(piece)) == run_atoms(runs[..at])

    match run {
      :plain(text) => parsed.add_fixed(text)
      :group(group) => parsed.add_bracket(group.options, group.tie) catch uneven {
        name = group.tie else panic("only a tied bracket can be uneven")
        fail Mistake { problem: :uneven_tie(name, uneven.expected), span: group.span }
      }
    }
  }

  parsed
}

fn read_runs(source: Str) -> List<Run> {
  claim if succeeds { run_atoms(result) == typed_atoms(tokens(source)) }

  typed = tokens(source)
  var runs = List<Run>(), text = "", open: Group? = none
  for at, token in typed {
    invariant run_atoms(runs) + open_atoms(open) + text_atoms(text) == typed_atoms(typed[..at])
    invariant is_in_first_option(typed[..at]) == (open is some(group) and group.options.is_empty())

    prove typed[..at + 1][..at] == typed[..at]
    span = token.span
    match token.symbol {
      :letter(letter) => {
        proof utf8_push(text, Int(letter))
        text.push_char(letter)
      }
      :open(tie) => {
        if open is not none { fail Mistake { problem: :nested, span } }
        if tie == "" { fail Mistake { problem: :unnamed_tie, span } }
        if not text.is_empty() { runs.push(:plain(replace(edit text, ""))) }
        open = Group { options: [], tie, span }
      }
      :bar => {
        edit group = open else panic("a bar is only a symbol inside brackets")
        group.options.push(replace(edit text, ""))
      }
      :close => {
        group = open.take() else fail Mistake { problem: :unopened, span }
        runs.push(:group(group.closed(replace(edit text, ""), span.end)))
      }
    }
  }

  if open is some(group) { fail Mistake { problem: :unclosed, span: group.span } }
  if not text.is_empty() { runs.push(:plain(text)) }
  runs
}

fn Group.closed(take self, take last_option: Text, end: Size) -> Group {
  claim if succeeds {
    ends: List<Atom> = if (old @options).is_empty() {
      [:end_of_option, :end_of_option]
    } else {
      [:end_of_option]
    }

    open_atoms(result) == open_atoms(old self) + text_atoms(old last_option) + ends
  }

  @span.end = end
  @options.push(last_option)
  if @options.all(option => option.is_blank()) { fail Mistake { problem: :no_words, span: @span } }
  if @options.size == 1 { @options.push("") }
  self
}

// A name that's used once is probably misspelled, which would let its partner switch without it.
fn check_ties_have_partners(runs: [Run]) {
  var uses_of = Map<Text, Int>()
  for run in runs {
    if run is :group(group) and group.tie is some(name) { uses_of.increment(name) }
  }

  for run in runs {
    if run is :group(group) and group.tie is some(name) and uses_of.get(name) == 1 {
      fail Mistake { problem: :lone_tie(name), span: group.span }
    }
  }
}
