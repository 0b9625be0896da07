// This goes by Unicode's tables alone.
fn plain_words(text: Str) -> List<Text> {
  visible = unicode.lower(unicode.nfc(digits.unify(text))).chars
    .list()
    .filter(char => not unicode.is_default_ignorable(char))
  spaced = visible.map(char => match char {
    _ if unicode.is_word_char(char) => "{char}"
    '<' | '>' | '≤' | '≥' | '+' | '%' => " {char} "
    else => " "
  })

  spaced.join("").words().list().map(word => Text(word))
}

test "the usual letters are read as Unicode's tables would have them, next to any other" {
  chars =
    List.filled_by(0x980, code => Char(u32(code))).filter(it => it <= '\u{ff}' or it >= '\u{0900}')
  for first in chars {
    for second in chars {
      expect of("{first}{second}") == plain_words("{first}{second}")
    }
  }
}

test "any other text is too" (text: Text) { expect of(text) == plain_words(text) }
