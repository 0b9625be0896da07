const pieces = ["ask a", " ", "if", "=", "1", ",", ":", "\"", "”", "#", "//", ";", "--", "\u{a0}"]

type Piece = Size where it < pieces.size

fn without_spaces_or_quotes(text: Str) -> List<Char> {
  text.chars.list().filter(char => not char.is_space() and char is not '"' | '“' | '”')
}

test "unless a line is a comment or a mistake, all that's on it is in its tokens" (
  drawn: List<Piece>,
  other: Text,
) {
  line = drawn.map(at => Text(pieces[at])).join("") + other
  found = split(line) catch _ { return }
  if unicode.trim(line).starts_with("#") {
    expect found.is_empty()
  } else {
    expect without_spaces_or_quotes(join(found)) == without_spaces_or_quotes(unicode.trim(line))
  }
}
