// Reads what the editor types.
//
//     [senior]                     may be dropped
//     [investigate|probe]          alternatives, best first
//     [in north London|in London|] an empty alternative drops the words
//     [=a Officers|Force]          switches together with every other [=a …]
//     \[sic\]                      real brackets
part punctuation

import unicode
import ./headline { Headline }

// A range of bytes in what was typed.
pub data Span { start: Size, end: Size }

pub type Problem =
  | unclosed
  | unopened
  | nested
  | no_words
  | unnamed_tie
  | lone_tie(name: Text)
  | uneven_tie(name: Text, expected: Size)

pub data Mistake { problem: Problem, span: Span }

pub fn Problem.message(self) -> Text {
  match self {
    :unclosed => "This [ has no ] yet."
    :unopened => "This ] has no [. For a real bracket, type \\]."
    :nested => "Brackets can't nest. List the phrasings instead, as in [very long|long|]."
    :no_words => "These brackets have no words."
    :unnamed_tie => "A tie needs a name straight after the =, as in [=a say|says]."
    :lone_tie(name) => "Nothing else is tied to ={name} yet."
    :uneven_tie(name, expected) =>
      "Each bracket tied by ={name} needs {expected} options, like the first."
  }
}

pub type Symbol = letter(Char) | open(tie: Text?) | bar | close

pub data Token { symbol: Symbol, span: Span }

const escapable = ascii_set(`[]|=\`)
const ends_tie_name = ascii_set(" \t\n[]|")

// Accepts any text, so that a half-typed headline can be colored too.
pub fn tokens(source: Str) -> List<Token> {
  var found = List<Token>(), start: Size = 0, is_inside = false
  while start < source.size {
    (symbol, size) = first_symbol(source[start..], is_inside)
    if symbol is :open(_) | :close { is_inside = symbol is :open(_) }
    found.push(Token { symbol, span: Span { start, end: start + size } })
    start += size
  }

  found
}

// Returns the symbol that the text starts with, and its size in bytes.
fn first_symbol(text: Str, is_inside: Bool) -> (Symbol, Size) {
  if text.strip_prefix("[=") is some(rest) {
    name = rest[..(rest.find_in(ends_tie_name) else rest.size)]
    separator = if rest[name.size..].starts_with(" ") { 1 } else { 0 }
    return (:open(copy name), "[=".size + name.size + separator)
  }

  (letter, size) = text.bytes.decode_char(0) else panic("the text isn't empty")
  match letter {
    '[' => (:open(none), size)
    ']' => (:close, size)
    '|' if is_inside => (:bar, size)
    '\\' if text.get(1) is some(next) and escapable.has(next) => (:letter(Char(next)), 2)
    else => (:letter(letter), size)
  }
}

// A bracket as it was typed.
data Group { options: List<Text>, tie: Text?, span: Span }

type Run = plain(Text) | group(Group)

pub fn parse(source: Str) -> Headline {
  runs = close_up_punctuation(read_runs(source))
  check_ties_have_partners(runs)

  var parsed = Headline.new()
  for run in runs {
    match run {
      :plain(text) => parsed.add_fixed(text)
      :group(group) => parsed.add_bracket(group.options, group.tie) catch uneven {
        name = group.tie else panic("only a tied bracket can be uneven")
        fail Mistake { problem: :uneven_tie(name, uneven.expected), span: group.span }
      }
    }
  }

  parsed
}

fn read_runs(source: Str) -> List<Run> {
  var runs = List<Run>(), text = "", open: Group? = none
  for token in tokens(source) {
    span = token.span
    match token.symbol {
      :letter(letter) => text.push_char(letter)
      :open(tie) => {
        if open is not none { fail Mistake { problem: :nested, span } }
        if tie == "" { fail Mistake { problem: :unnamed_tie, span } }
        if not text.is_empty() { runs.push(:plain(replace(edit text, ""))) }
        open = Group { options: [], tie, span }
      }
      :bar => {
        edit group = open else panic("a bar is only a symbol inside brackets")
        group.options.push(replace(edit text, ""))
      }
      :close => {
        group = open.take() else fail Mistake { problem: :unopened, span }
        runs.push(:group(group.closed(replace(edit text, ""), span.end)))
      }
    }
  }

  if open is some(group) { fail Mistake { problem: :unclosed, span: group.span } }
  if not text.is_empty() { runs.push(:plain(text)) }
  runs
}

fn Group.closed(take self, take last_option: Text, end: Size) -> Group {
  @span.end = end
  @options.push(last_option)
  if @options.all(option => option.is_blank()) { fail Mistake { problem: :no_words, span: @span } }
  if @options.size == 1 { @options.push("") }
  self
}

// A name that's used once is probably misspelled, which would let its partner switch without it.
fn check_ties_have_partners(runs: [Run]) {
  var uses_of = Map<Text, Int>()
  for run in runs {
    if run is :group(group) and group.tie is some(name) { uses_of.increment(name) }
  }

  for run in runs {
    if run is :group(group) and group.tie is some(name) and uses_of.get(name) == 1 {
      fail Mistake { problem: :lone_tie(name), span: group.span }
    }
  }
}
