// What a column's codes make of its answers, and of the values in its rules.
import unicode
import ./words

// Says that in one column, an answer such as 1 stands for another, such as yes.
pub data Code { column: Size, written: Text, meaning: Text }

pub fn of_column(column: Size, codes: [Code]) -> List<Code> {
  claim every code: Code {
    result.has(code) == (codes.has(code) and code.column == column)
  }

  codes.filter(code => code.column == column)
}

pub fn Code.contradicts(self, earlier: Code) -> Bool {
  @column == earlier.column
    and unicode.equals_no_case(@written, earlier.written)
    and not earlier.means(@meaning)
}

pub spec fn agree(codes: [Code]) -> Bool {
  every at, code in codes {
    every before in 0..at { not code.contradicts(codes[before]) }
  }
}

// The codes that an answer was written with.
pub type Coding =
  | uncoded
  | one(Code)
  | listed(List<Code>)       // It's a list of choices, as "1 3" and "1 7" are.
  | among_words(List<Code>)  // It stays as written, as "1 other" does.

// `text` is what the dataset shows. Rules need the codes too, since the words alone can mislead.
pub data Answer { text: Text, coding: Coding = :uncoded }

pub fn Answer.codes(self) -> List<Code> {
  match @coding {
    :uncoded => []
    :one(code) => [code]
    :listed(found) | :among_words(found) => found
  }
}

// Case doesn't matter, and nor does which word for yes or no is used.
pub fn Code.means(self, text: Str) -> Bool {
  @meaning == text
    or unicode.equals_no_case(@meaning, text)
    or (words.yes_or_no(text) is some(side) and words.yes_or_no(@meaning) == side)
}

// Punctuation doesn't matter here, except that "rice; bean" is two choices and "rice bean" one, and
// that a number is never taken for anything else.
fn Code.resembles(self, text: Str) -> Bool {
  words.key(@meaning) == words.key(text)
    and @meaning.has(';') == text.has(';')
    and words.number(text) is none
}

pub fn decode(text: Str, codes: [Code]) -> Answer {
  // A code becomes its own meaning, and a number that isn't a code is never split.
  claim if find(text, codes) is some(code) {
    result == Answer { text: code.meaning, coding: :one(code) }
  } else {
    words.number(text) is none or result == Answer { text }
  }

  // Anything else stays as written, or else has each of its parts named or kept, in order.
  spec named = parts(text).map(part => find(part, codes)?.meaning else part)
  claim find(text, codes) is not none or match result.coding {
    :uncoded | :among_words(_) => result.text == text
    :one(_) | :listed(_) => result.text == named.join(" ") or result.text == named.join("; ")
  }

  // Rules see the codes among its parts, and no others.
  claim if find(text, codes) is none and words.number(text) is none {
    every code: Code {
      result.codes().has(code) == any part in parts(text) { find(part, codes) == code }
    }
  }

  // A list isn't left unnamed.
  claim if result.coding is :among_words(_) {
    any part in parts(text) { find(part, codes) is none and not words.is_digits(part) }
  }

  if codes.is_empty() { return Answer { text } }
  if find(text, codes) is some(code) { return Answer { text: code.meaning, coding: :one(code) } }

  // "1,998" could be two choices, but it's taken for the amount.
  if words.number(text) is not none { return Answer { text } }

  choices = parts(text).map(part => (part, find(part, codes)))
  found = choices.filter_map(((_, code)) => code)
  if found.is_empty() { return Answer { text } }
  if not choices.all(((part, code)) => code is not none or words.is_digits(part)) {
    return Answer { text, coding: :among_words(found) }
  }

  separator = if codes.any(code => code.meaning.trim().has(' ')) { "; " } else { " " }
  Answer {
    text: choices.map(((part, code)) => code?.meaning else part).join(separator),
    coding: if choices.size == 1 { :one(found[0]) } else { :listed(found) },
  }
}

pub fn parts(text: Str) -> List<Text> {
  text.replace(",", " ").replace(";", " ").words().list().map(part => Text(part))
}

// Zeros that pad a number don't matter: "01" and "1.0" are the code 1, unless they're codes too.
pub fn find(text: Str, codes: [Code]) -> Code? {
  claim if result is some(code) { codes.has(code) and is_spelling_of(code, text) }
  claim if result is none {
    every code in codes { not is_spelling_of(code, text) }
  }

  if find_exactly(text, codes) is some(code) { return code }

  bare = without_padding(text)
  codes
    .filter(code => unicode.equals_no_case(without_padding(code.written), bare))
    .min_by(code => code.written.size)
}

spec fn is_spelling_of(code: Code, text: Str) -> Bool {
  unicode.equals_no_case(code.written, text)
    or unicode.equals_no_case(without_padding(code.written), without_padding(text))
}

pub fn find_exactly(text: Str, codes: [Code]) -> Code? {
  codes.first_where(code => unicode.equals_no_case(code.written, text))
}

fn without_padding(text: Str) -> Text {
  sign = if text.starts_with("-") { "-" } else { "" }
  var rest = text.strip_prefix(sign) else text
  while rest.strip_prefix("0") is some(shorter) and shorter.size > 0 and shorter[0].is_digit() {
    rest = shorter
  }

  (whole, fraction) = rest.cut('.')
  is_whole = fraction is some(zeros) and words.is_digits(zeros) and zeros.bytes.all(it => it == '0')
  "{sign}{if is_whole and words.is_digits(whole) { whole } else { rest }}"
}

// Returns the meaning that a rule's value stands for, if the value is a code or a meaning. A
// meaning such as "02" isn't taken for the code 2.
pub fn meaning_named(value: Str, codes: [Code]) -> Text? {
  if find_exactly(value, codes) is some(code) { return code.meaning }

  if codes.any(code => code.means(value)) { return value }

  (codes.first_where(code => code.resembles(value)) else try find(value, codes)).meaning
}
