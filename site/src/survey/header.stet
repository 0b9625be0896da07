// The names at the top of an export's columns, such as "farms" or "Q4. Farms". A name is read in
// three ways, since each job can afford to leave out a different part of it.
//
// - `key` leaves out no word or digit. It tells one export's columns apart.
// - `split_loosely` takes off whatever may be the question's number, as the 8 of "8_roof" may. It's
//   for rules and suggestions, where the supervisor sees what was found, and a rule that fits two
//   columns is a mistake.
// - `read` takes off only a number that's marked as numbering. It's for matching, which joins
//   columns without asking, and so mustn't take "7 day spend" for "30 day spend".
import unicode
import ./digits
import ./words

// A name, or a part of one, as it's compared: its words, without their case or punctuation. The
// name's currency signs go with any part, wherever they stood.
pub data Key { words: Text, currency: Text = "" }

pub fn Key.text(self) -> Text { @words + @currency }

// No two of an export's columns may have the same key.
pub fn key(name: Str) -> Key { Key { words: words.key(name), currency: currency(name) } }

// Returns a name's currency signs, each after a space. The $ in a form's `${farms}` isn't one.
fn currency(name: Str) -> Text {
  signs = name.replace("$\{", "").chars.list().filter(char => {
    not words.is_usual_letter(char) and unicode.category(char) == :currency_symbol
  })

  signs.map(char => " {char}").join("")
}

// Whether a word may be a question's number, as 4, q4 and q4b may. A year isn't.
fn is_number(word: Str) -> Bool {
  rest = word.strip_prefix("q") else word
  count = rest.bytes.count(byte => byte.is_digit())
  1 <= count <= 3 and rest[0].is_digit() and rest.size <= count + 1
}

// Names in rules and suggestions.

// Returns the words that may be the question's number, and the rest, which are its topic.
fn split_loosely(name: Str) -> (Text, Text) {
  found = words.of(name)
  first_word = found.find_where(word => not is_number(word)) else return ("", words.key(name))

  // The number ends at a space, so "Q7. 30 day spend" keeps its 30.
  first_run = name.words().list().first_where(run => not words.of(run).is_empty())
  start = min(first_word, words.of(first_run else "").size)
  (found[..start].join(" "), found[start..].join(" "))
}

// A rule may call a column by its topic, and suggestions compare topics. Two columns are never
// joined for having the same one.
pub fn topic(name: Str) -> Text { split_loosely(name).1 }

// An export's names, each read once, however many rules look for one.
pub type Header {
  pub readonly names: List<Text>,
  by_key: Map<Text, Size>,
  by_part: Map<Text, List<Size>>,
}

pub fn Header.new(names: [Text]) -> Header {
  var by_key = Map<Text, Size>(), by_part = Map<Text, List<Size>>()
  for column, name in names {
    whole = key(name)
    _ = by_key.get_or_insert(whole.text(), column)

    (number, rest) = split_loosely(name)
    with_signs = [number, rest].map(part => Key { ..whole, words: part }.text())
    for part in Set.of([whole.words, number, rest] + with_signs) {
      by_part.get_or_insert(part, []).push(column)
    }
  }

  Header { names, by_key, by_part }
}

// Returns the columns that a rule could mean by `name`: a whole name, a topic or a number. It may
// leave out a currency sign, but not give another.
pub fn Header.find(self, name: Str) -> List<Size> {
  wanted = key(name).text()
  if @by_key.get(wanted) is some(exact) { return [exact] }

  @by_part.get(wanted) else []
}

// Names in matching.

// Questions are often renumbered between versions, so the numbering and the wording are apart.
pub data Name { numbering: Text = "", wording: Key }

pub fn read(name: Str) -> Name {
  (numbering, rest) = cut_numbering(name) else ("", Text(name))

  // Numbers such as ½ and ² aren't words, but names that differ in one are different questions.
  others = name.chars.list().filter(char => unicode.category(char) == :other_number)
  worded = words.key(rest) + others.map(char => " {char}").join("")
  Name { numbering, wording: Key { words: worded, currency: currency(name) } }
}

// This is stricter than the name's `key`, since it keeps a ½. So "½ day" is never matched with
// "day", or taken for it in a filled sheet, though a rule may call it that.
pub fn Name.whole(self) -> Key {
  if @numbering.is_empty() { return @wording }

  Key { ..@wording, words: "{@numbering} {@wording.words}" }
}

// Returns what's left once the number that could be the question's is gone. That's the numbering,
// or else any of them, as in "2_other" and "प्रश्न 2". It's only used to warn of a doubtful match.
pub fn Name.without_number(self) -> Key {
  if not @numbering.is_empty() { return @wording }

  found = words.of(@wording.words).filter(word => not is_number(word))
  letters =
    found.flat_map(word => unicode.split_where(word, char => char.is_digit()).map(it => Text(it)))
  Key { ..@wording, words: letters.filter(it => it is not "" | "q").join(" ") }
}

// Returns the numbering and the rest. Of what may be a number, just the first, with its dotted
// parts, is numbering, and only if a Q, a dot or a bracket marks it so.
fn cut_numbering(name: Str) -> (Text, Text)? {
  if split_loosely(name).0.is_empty() { return none }

  visible = unicode.split_where(name, unicode.is_default_ignorable).join("")
  written = digits.unify(visible).lower_ascii()
  text = unicode.split_prefix_where(written, char => not unicode.is_word_char(char)).1
  var rest = try after_number(text.strip_prefix("q") else text)
  next = try rest.chars.list().first()
  if not (text.starts_with("q") or next == '.' or unicode.category(next) == :close_punctuation) {
    return none
  }

  while rest.strip_prefix(".") is some(part) and after_number(part) is some(after) { rest = after }

  (words.key(text[..text.size - rest.size]), rest)
}

// Returns what follows a number such as 4 or 4b, if `text` begins with one.
fn after_number(text: Str) -> Str? {
  (number, rest) = unicode.split_prefix_where(text, char => char.is_digit())
  word = unicode.split_prefix_where(text, unicode.is_word_char).0
  if number.is_empty() or not is_number(word) { return none }

  unicode.split_prefix_where(rest, unicode.is_letter).1
}

expect topic("Q४. HH size") == "hh size" and topic("q12b_crops") == "crops"
expect topic("3.1 Crops") == "crops" and topic("2082 harvest") == "2082 harvest"
expect topic("Q101 crops") == "crops"
expect topic("Q4") == "q4" and topic("2nd crop") == "2nd crop"

test "numbering is one number that's marked as such, with its dotted parts" {
  (name, numbering, wording) = each(
    ("Q४. HH size", "q4", "hh size"),
    ("(12b) crops", "12b", "crops"),
    ("\u{feff}3\u{200d}.1.2 Crops", "3 1 2", "crops"),
    ("Q7_30_day", "q7", "30 day"),
    ("Q7.30day", "q7", "30day"),
    ("Q4b5 crops", "q4b", "5 crops"),
    ("1)2) crops", "1", "2 crops"),
    ("1.5 litre jars", "1 5", "litre jars"),
    ("1,5 litre jars", "", "1 5 litre jars"),
    ("7 . day", "", "7 day"),
    ("2082. harvest", "", "2082 harvest"),
    ("Q5", "", "q5"),
    ("Q5_1", "", "q5 1"),
  )
  expect read(name) == Name { numbering, wording: Key { words: wording } }
}

test "a column is found by its whole name, its topic or its number" {
  columns = Header(["Q1. Farms", "Q2. Other", "Q3. Other", "crops", "Q5. Crops"])
  expect columns.find("q1 farms") == [0] and columns.find("FARMS") == [0]
  expect columns.find("Q३") == [2]
  expect columns.find("other") == [1, 2]
  expect columns.find("crops") == [3]
  expect columns.find("goats").is_empty()
}

test "a rule may leave out a number that matching keeps" {
  (name, called) = each(("8_roof", "roof"), ("7 day spend", "day spend"), ("½ day", "day"))
  expect Header([name]).find(called) == [0]
  expect read(name).wording != read(called).wording and read(name).whole() != read(called).whole()
}
