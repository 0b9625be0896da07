// The names at the top of an export's columns, such as "farms" or "Q4. Farms".
import ./words

// Whether a word is a question's number, as 4, q4 and q4b are. A year isn't.
fn is_number(word: Str) -> Bool {
  rest = word.strip_prefix("q") else word
  digits = rest.bytes.count(byte => byte.is_digit())
  1 <= digits <= 3 and rest[0].is_digit() and rest.size <= digits + 1
}

// Returns the words of a name, split into the question's number and the rest.
fn split(name: Str) -> (Text, Text) {
  found = words.of(name)
  first_word = found.find_where(word => not is_number(word)) else return ("", words.key(name))

  // The number ends at a space, so "Q7. 30 day spend" keeps its 30.
  before_space = name.words().list().map(run => words.of(run).size).first_where(size => size > 0)
  start = min(first_word, before_space else 0)
  (found[..start].join(" "), found[start..].join(" "))
}

// Questions are often renumbered between versions, so a name's topic leaves its number out.
pub fn topic(name: Str) -> Text { split(name).1 }

// Returns the columns that a rule could mean by `name`: a whole name, a topic or a number.
pub fn find(name: Str, columns: [Text]) -> List<Size> {
  wanted = words.key(name)
  if columns.find_where(column => words.key(column) == wanted) is some(exact) { return [exact] }

  var found = List<Size>()
  for index, column in columns {
    (number, rest) = split(column)
    if wanted == number or wanted == rest { found.push(index) }
  }

  found
}

expect topic("Q४. HH size") == "hh size" and topic("q12b_crops") == "crops"
expect topic("3.1 Crops") == "crops" and topic("2082 harvest") == "2082 harvest"
expect topic("Q101 crops") == "crops"
expect topic("Q4") == "q4" and topic("2nd crop") == "2nd crop"

test "a column is found by its whole name, its topic or its number" {
  columns: List<Text> = ["Q1. Farms", "Q2. Other", "Q3. Other", "crops", "Q5. Crops"]
  expect find("q1 farms", columns) == [0] and find("FARMS", columns) == [0]
  expect find("Q३", columns) == [2]
  expect find("other", columns) == [1, 2]
  expect find("crops", columns) == [3]
  expect find("goats", columns).is_empty()
}
