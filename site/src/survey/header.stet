// The names at the top of an export's columns, such as "farms" or "Q4. Farms".
import unicode
import ./digits
import ./words

// Whether a word is a question's number, as 4, q4 and q4b are. A year isn't.
fn is_number(word: Str) -> Bool {
  rest = word.strip_prefix("q") else word
  count = rest.bytes.count(byte => byte.is_digit())
  1 <= count <= 3 and rest[0].is_digit() and rest.size <= count + 1
}

// Returns the words of a name, split into what may be the question's number and the rest.
fn split(name: Str) -> (Text, Text) {
  found = words.of(name)
  first_word = found.find_where(word => not is_number(word)) else return ("", words.key(name))

  // The number ends at a space, so "Q7. 30 day spend" keeps its 30.
  first_run = name.words().list().first_where(run => not words.of(run).is_empty())
  start = min(first_word, words.of(first_run else "").size)
  (found[..start].join(" "), found[start..].join(" "))
}

// A topic leaves out whatever may be numbering, so it's only good for suggesting a match.
pub fn topic(name: Str) -> Text { split(name).1 }

// Returns a name's currency signs, each after a space. The $ in a form's `${farms}` isn't one.
fn currency(name: Str) -> Text {
  signs = name.replace("$\{", "").chars.list().filter(char => {
    not words.is_usual_letter(char) and unicode.category(char) == :currency_symbol
  })

  signs.map(char => " {char}").join("")
}

// No two of an export's columns may have the same key.
pub fn key(name: Str) -> Text { words.key(name) + currency(name) }

// A name as it's matched. Questions are often renumbered between versions, so the two are apart.
pub data Name { numbering: Text = "", wording: Text }

pub fn Name.whole(self) -> Text {
  if @numbering.is_empty() { @wording } else { "{@numbering} {@wording}" }
}

// Returns what's left once the number that could be the question's is gone. That's the numbering,
// or else any of them, as in "2_other" and "प्रश्न 2".
pub fn Name.without_number(self) -> Text {
  if not @numbering.is_empty() { return @wording }

  found = words.of(@wording).filter(word => not is_number(word))
  letters =
    found.flat_map(word => unicode.split_where(word, char => char.is_digit()).map(it => Text(it)))
  letters.filter(it => it is not "" | "q").join(" ") + currency(@wording)
}

pub fn read(name: Str) -> Name {
  Name { numbering, wording } = read_without_currency(name)
  Name { numbering, wording: wording + currency(name) }
}

// This is how an older project's names were read.
pub fn read_without_currency(name: Str) -> Name {
  (numbering, rest) = cut_numbering(name) else ("", Text(name))

  // A key leaves out numbers such as ½ and ².
  others = name.chars.list().filter(char => unicode.category(char) == :other_number)
  Name { numbering, wording: words.key(rest) + others.map(char => " {char}").join("") }
}

// The first number, with its dotted parts, is numbering if a Q, a dot or a bracket marks it so.
fn cut_numbering(name: Str) -> (Text, Text)? {
  if split(name).0.is_empty() { return none }

  visible = unicode.split_where(name, unicode.is_default_ignorable).join("")
  written = digits.unify(visible).lower_ascii()
  text = unicode.split_prefix_where(written, char => not unicode.is_word_char(char)).1
  var rest = try after_number(text.strip_prefix("q") else text)
  next = try rest.chars.list().first()
  if not (text.starts_with("q") or next == '.' or unicode.category(next) == :close_punctuation) {
    return none
  }

  while rest.strip_prefix(".") is some(part) and after_number(part) is some(after) { rest = after }

  (words.key(text[..text.size - rest.size]), rest)
}

// Returns what follows a number such as 4 or 4b, if `text` begins with one.
fn after_number(text: Str) -> Str? {
  (number, rest) = unicode.split_prefix_where(text, char => char.is_digit())
  word = unicode.split_prefix_where(text, unicode.is_word_char).0
  if number.is_empty() or not is_number(word) { return none }

  unicode.split_prefix_where(rest, unicode.is_letter).1
}

// An export's names, each read once, however many rules look for one.
pub type Header {
  pub readonly names: List<Text>,
  by_whole: Map<Text, Size>,
  by_part: Map<Text, List<Size>>,
}

pub fn Header.new(names: [Text]) -> Header {
  var by_whole = Map<Text, Size>(), by_part = Map<Text, List<Size>>()
  for column, name in names {
    (whole, signs) = (words.key(name), currency(name))
    _ = by_whole.get_or_insert(whole + signs, column)
    (number, rest) = split(name)
    for part in Set.of([whole, number, rest, number + signs, rest + signs]) {
      by_part.get_or_insert(part, []).push(column)
    }
  }

  Header { names, by_whole, by_part }
}

// Returns the columns that a rule could mean by `name`: a whole name, a topic or a number. It may
// leave out a currency sign, but not give another.
pub fn Header.find(self, name: Str) -> List<Size> {
  wanted = key(name)
  if @by_whole.get(wanted) is some(exact) { return [exact] }

  @by_part.get(wanted) else []
}

expect topic("Q४. HH size") == "hh size" and topic("q12b_crops") == "crops"
expect topic("3.1 Crops") == "crops" and topic("2082 harvest") == "2082 harvest"
expect topic("Q101 crops") == "crops"
expect topic("Q4") == "q4" and topic("2nd crop") == "2nd crop"

test "numbering is one number that's marked as such, with its dotted parts" {
  (name, numbering, wording) = each(
    ("Q४. HH size", "q4", "hh size"),
    ("(12b) crops", "12b", "crops"),
    ("\u{feff}3\u{200d}.1.2 Crops", "3 1 2", "crops"),
    ("Q7_30_day", "q7", "30 day"),
    ("Q7.30day", "q7", "30day"),
    ("Q4b5 crops", "q4b", "5 crops"),
    ("1)2) crops", "1", "2 crops"),
    ("1.5 litre jars", "1 5", "litre jars"),
    ("1,5 litre jars", "", "1 5 litre jars"),
    ("7 . day", "", "7 day"),
    ("2082. harvest", "", "2082 harvest"),
    ("Q5", "", "q5"),
    ("Q5_1", "", "q5 1"),
  )
  expect read(name) == Name { numbering, wording }
}

test "a column is found by its whole name, its topic or its number" {
  columns = Header(["Q1. Farms", "Q2. Other", "Q3. Other", "crops", "Q5. Crops"])
  expect columns.find("q1 farms") == [0] and columns.find("FARMS") == [0]
  expect columns.find("Q३") == [2]
  expect columns.find("other") == [1, 2]
  expect columns.find("crops") == [3]
  expect columns.find("goats").is_empty()
}
