// Splits a line of skip rules into words, signs and quoted phrases.
import scan
import unicode

// What's wrong with one line of rules.
pub data Mistake { message: Text }

// A token that was in quotes is never a keyword or a sign.
pub data Token { text: Text, is_quoted: Bool = false }

pub fn Token.is_one_of(self, keywords: [Str]) -> Bool {
  not @is_quoted and keywords.any(keyword => @text.equals_no_case_ascii(keyword))
}

fn is_sign(char: Char) -> Bool { char is '=' | '!' | '<' | '>' | '≠' | '≤' | '≥' }

fn is_quote(char: Char) -> Bool { char is '"' | '“' | '”' }

fn is_in_word(char: Char) -> Bool {
  not (char.is_space() or is_sign(char) or is_quote(char) or char is ',' | ':' | '(' | ')' | '#')
}

// A line that begins with # is a comment, and has no tokens.
pub fn split(line: Str) -> List<Token> fails Mistake {
  if unicode.trim(line).starts_with("#") { return [] }

  var input = scan.new(unicode.trim(line)), tokens = List<Token>()
  while input.peek() is some(char) {
    if char.is_space() {
      _ = input.eat_chars_while(it => it.is_space())
    } else {
      tokens.push(next_token(edit input, char))
    }
  }

  tokens
}

fn next_token(edit input: scan.Scanner, first: Char) -> Token fails Mistake {
  if is_sign(first) { return Token { text: input.eat_chars_while(is_sign) } }
  if is_in_word(first) { return Token { text: input.eat_chars_while(is_in_word) } }
  if first is '(' | ')' {
    fail Mistake {
      message: "Brackets only work inside quotes. To group conditions, write two rules.",
    }
  }

  if first == '#' {
    fail Mistake {
      message: "A # only begins a comment at the start of a line. Put it in quotes, or give the comment its own line.",
    }
  }

  _ = input.next()
  if not is_quote(first) { return Token { text: "{first}" } }

  phrase = input.eat_chars_while(char => not is_quote(char))
  if input.next() is none { fail Mistake { message: "A quote isn't closed." } }

  Token { text: phrase, is_quoted: true }
}

// Returns the runs of tokens between the places where `keyword` is.
pub fn split_at(tokens: [Token], keyword: Str) -> List<[Token]> {
  claim result.size > 0

  tokens.split_where(token => token.is_one_of([keyword]))
}

pub fn join(tokens: [Token]) -> Text { tokens.map(token => token.text).join(" ") }

// Other programs build their comparisons from these, as in ~=, ^= and !farms.
fn is_operator(char: Char) -> Bool {
  is_sign(char) or char is '~' | '^' | '¬' | '/' | '\\' | '|' | '&' | '*' | '-'
}

// Returns an operator that comes before all of the words, and isn't in quotes.
pub fn leading_operator(tokens: [Token]) -> Char? { first_operator(outside_quotes(tokens)) }

pub fn trailing_operator(tokens: [Token]) -> Char? {
  first_operator(outside_quotes(tokens).reversed())
}

// A quoted phrase counts as one letter.
fn outside_quotes(tokens: [Token]) -> List<Char> {
  tokens.flat_map(token => if token.is_quoted { ['a'] } else { token.text.chars.list() })
}

fn first_operator(chars: [Char]) -> Char? {
  first = try chars.first_where(char => is_operator(char) or unicode.is_word_char(char))
  if is_operator(first) { first } else { none }
}

test "signs need no spaces, and quotes keep a phrase whole" {
  found = split("ask “food and fuel”,b if खेत>=२")
  expect found.map(it => it.text) == ["ask", "food and fuel", ",", "b", "if", "खेत", ">=", "२"]
  expect not split(`"if"`)[0].is_one_of(["if"])
  expect split_at(split("a and and b and"), "and").map(join) == ["a", "", "b", ""]
}
