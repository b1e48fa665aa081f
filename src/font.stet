// A table of letter widths, and how text is measured with it.

pub type Pixels = u32

pub data Font { widths: Map<Char, Pixels> }

pub data NoWidth { letter: Char }

// Whether the table has every letter of the text.
pub spec fn Font.covers(self, text: Str) -> Bool {
  every letter in text.chars.remaining() { @widths.has(letter) }
}

// The width of a text that the table covers.
pub spec fn Font.width_of(self, text: Str) -> Int { @total_width(text.chars.remaining()) }

pub spec fn Font.total_width(self, letters: [Char]) -> Int {
  letters.sum(letter => Int(@widths.get(letter) else 0))
}

// Fails at a letter that the table lacks, since a guess could overflow a slot.
pub fn Font.measure(self, text: Str) -> Int {
  claim succeeds == @covers(text)
  claim if fails NoWidth { letter } { not @widths.has(letter) }
  claim if succeeds { result == @width_of(text) and result >= 0 }

  var width = 0
  for letter in text.char_list() { width += @widths.get(letter) else fail NoWidth { letter } }
  width
}

// There's no kerning, so a text is as wide as its two halves.
pub proof fn widths_add_up(font: Font, first: Str, second: Str, whole: Str) {
  require whole == first + second
  claim whole.chars.remaining() == first.chars.remaining() + second.chars.remaining()
  claim font.width_of(whole) == font.width_of(first) + font.width_of(second)
}
