// Colors the headline as it's typed, so that what may change stands out from what can't.
import extra/tui { Color, Style, StyledRange }
import ./markup { Span }

const untied_color = Color.cyan
const tie_colors: [Color] = [:magenta, :yellow, :green, :blue]
const mistake_style = Style { color: :red, reverse: true }

// Brackets in one tie share a color. The ranges are in order, and don't overlap.
pub fn styles(source: Str) -> List<StyledRange> {
  mistake = mistake_in(source)
  var ranges = List<StyledRange>(), ties = List<Text>(), color = Color.usual
  for token in markup.tokens(source) {
    if token.symbol is :open(tie) {
      color = untied_color
      if tie is some(name) {
        ties.push_unique(name)
        color = tie_colors[(ties.find(name) else panic("it was just added")) % tie_colors.size]
      }
    }

    is_mistaken = mistake is some(span) and span.start <= token.span.start < span.end
    style = if is_mistaken {
      mistake_style
    } else {
      Style { color, dim: token.symbol is not :letter(_) }
    }

    ranges.push(StyledRange { start: token.span.start, end: token.span.end, style })
    if token.symbol is :close { color = :usual }
  }

  ranges
}

fn mistake_in(source: Str) -> Span? {
  _ = markup.parse(source) catch mistake { return mistake.span }
  none
}
