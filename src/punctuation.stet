// Keeps punctuation next to its word when the bracket between them is dropped.
//
// In `Man held [in Leeds], police say`, a plain drop would leave "Man held , police say". Whether a
// space is wanted can depend on several brackets, as in `‘[very] [risky]’`. So a wording is put
// together phrase by phrase, and the space after each is held back until the next one is known.
//
// A `Seam` is all that's remembered of the wording so far. It meets each `Phrase` in turn, says
// which spaces to put around it, and gives the next seam. Its `Edge` is what becomes of a space
// there. If that depends on which way a quote faces, the seam has the quote's context and the
// phrase has its tail, and src/marks.stet decides.
import ./marks { Context, Facing, facing }
import ./phrase { EndMark, Phrase }

// What the end of a wording so far does to the spaces around it.
pub type Edge =
  | space            // A space is being held back. A wording starts here too.
  | space_then_drop  // That space goes if a closing mark comes next.
  | word
  | joint              // A word can start here with no ordinary space.
  | opening            // The word so far is nothing but opening marks.
  | plain_quote        // Which way it faces is only known once the next phrase is.
  | opening_then_drop  // Any spaces that come next go.

// How a wording ends so far, which decides whether its next phrase gets a space. `context` is how
// it ends with the dropped words put back.
pub data Seam { edge: Edge = :space, context: Context = :space }

table past_space(edge: Edge) -> Edge {
  :opening_then_drop => :opening_then_drop
  else               => :space
}

fn Seam.past_drop(self, edge: Edge, drop: Phrase) -> Edge {
  match edge {
    :space | :space_then_drop => :space_then_drop
    :opening | :opening_then_drop => :opening_then_drop
    :plain_quote => if @facing(drop).joins_forward { :opening_then_drop } else { :word }
    :word | :joint => edge
  }
}

// The edge after a phrase's last mark, or its lack of one, if no word is just before that.
table edge_of(last: EndMark) -> Edge {
  :absent    => :joint
  :sure      => :opening
  :two_faced => :plain_quote
}

// The way that a two-faced mark faces, on either side of the join with this phrase.
fn Seam.facing(self, phrase: Phrase) -> Facing { facing(@context, phrase.tail) }

// Returns the edge that the phrase's own text meets.
fn Seam.up_to(self, phrase: Phrase) -> Edge {
  if phrase.is_drop {
    edge = @past_drop(@edge, phrase)
    return if phrase.has_space_before { @past_drop(past_space(edge), phrase) } else { edge }
  }

  if phrase.has_space_before { past_space(@edge) } else { @edge }
}

// Whether the phrase starts with marks that end the word before it, unlike the one in ".5".
fn Seam.is_closed_by(self, phrase: Phrase) -> Bool {
  phrase.tail is not :runs_on and match phrase.first {
    :absent => false
    :sure => true
    :two_faced => @facing(phrase).joins_back
  }
}

pub fn Seam.puts_space_before(self, phrase: Phrase) -> Bool {
  not phrase.text.is_empty() and match @up_to(phrase) {
    :space => true
    :space_then_drop => not @is_closed_by(phrase)
    :word | :joint | :opening | :plain_quote | :opening_then_drop => false
  }
}

pub fn Seam.after(self, phrase: Phrase) -> Seam {
  context = phrase.context_after else @context
  met = @up_to(phrase)
  if phrase.text.is_empty() { return Seam { edge: met, context } }
  if phrase.has_space_after { return Seam { edge: :space, context } }

  // Opening marks that are joined on to a word don't close up, or two words would run together.
  extends_a_word = match met {
    :word => true
    :plain_quote => @context is :word
    :space_then_drop | :opening_then_drop => @is_closed_by(phrase)
    :space | :joint | :opening => false
  }

  is_in_word = if phrase.context_after is some(own) { own is :word } else { extends_a_word }
  Seam { edge: if is_in_word { :word } else { edge_of(phrase.last) }, context }
}

// A space that no mark can take away is also written at once, which changes no word. The search
// can then forget the width of the word before it, and is far quicker on a long run of brackets.
pub fn Seam.puts_space_after(self, phrase: Phrase) -> Bool {
  not phrase.may_precede_mark and @after(phrase).edge is :space | :space_then_drop
}

pub fn Seam.spaced(self, phrase: Phrase) -> Text {
  claim result == @text_of(phrase)

  var text = ""
  if @puts_space_before(phrase) { text.push(' ') }
  text.add(phrase.text)
  if @puts_space_after(phrase) { text.push(' ') }
  text
}

// What the phrase adds to a wording.
pub spec fn Seam.text_of(self, phrase: Phrase) -> List<u8> {
  claim is_utf8(result)

  space_if(@puts_space_before(phrase)) + phrase.text.bytes + space_if(@puts_space_after(phrase))
}

pub spec fn space_if(is_wanted: Bool) -> List<u8> {
  if is_wanted { [' '] } else { [] }
}
