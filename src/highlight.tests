table initial(color: Color) -> Str {
  :usual   => "."
  :cyan    => "c"
  :magenta => "m"
  :yellow  => "y"
  :red     => "r"
  else     => "?"
}

// Returns a letter for the color of each byte.
fn colors(source: Str) -> Text {
  styles(source).map(range => initial(range.style.color).repeat(range.end - range.start)).join("")
}

test "brackets are colored, and each tie has a color of its own" {
  expect colors("a [b] [=x c] [=y d] [=x e] [=y f] g") == "..ccc.mmmmmm.yyyyyy.mmmmmm.yyyyyy.."
}

test "a mistake is marked where it is" {
  expect colors("a] [b]") == ".r.ccc"
  expect colors("a [bc") == "..rcc"
}
