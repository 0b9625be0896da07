// Reads what people write as a name, a number, or a yes or no.
import unicode
import ./digits

// Splits text into its words, in lower case and with Western digits. A sign that changes the
// meaning counts as a word, so that "children <5" isn't taken for "children >5".
pub fn of(text: Str) -> List<Text> {
  var found = List<Text>(), word = ""
  for char in normalized(text).chars {
    is_usual = is_usual_letter(char)
    if not is_usual and unicode.is_default_ignorable(char) { continue }
    if is_usual or (char > '\u{7f}' and unicode.is_word_char(char)) {
      word.push_char(char)
      continue
    }

    if not word.is_empty() { found.push(replace(edit word, "")) }
    if char is '<' | '>' | '≤' | '≥' | '+' | '%' { found.push("{char}") }
  }

  if not word.is_empty() { found.push(word) }

  found
}

// Unicode's tables are slow, and the usual English and Nepali letters don't need them. This leaves
// out the nukta and the letters that can be written with one, and the marks for stress.
pub fn is_usual_letter(char: Char) -> Bool {
  char is 'a'..='z' | '0'..='9' | '\u{900}'..='\u{93b}' | '\u{93d}'..='\u{950}'
}

fn normalized(text: Str) -> Text {
  if text.chars.all(char => char <= '\u{7f}' or is_usual_letter(char)) { return text.lower_ascii() }

  unicode.lower(unicode.nfc(digits.unify(text)))
}

// Two spellings have the same key if they differ only in case, punctuation or the script of their
// digits. Text that has no words, such as "#", is its own key.
pub fn key(text: Str) -> Text {
  found = of(text)
  if found.is_empty() { unicode.trim(text) } else { found.join(" ") }
}

pub fn is_unseen(char: Char) -> Bool {
  char.is_space() or unicode.is_default_ignorable(char) or unicode.category(char) == :control
}

// A Nepali keyboard can leave a zero-width joiner behind in a field that was cleared.
pub fn looks_empty(text: Str) -> Bool { text.chars.all(is_unseen) }

pub fn yes_or_no(text: Str) -> Bool? {
  match key(text) {
    "yes" | "y" | "हो" | "छ" | "ho" | "chha" => true
    "no" | "n" | "होइन" | "हैन" | "छैन" | "hoina" | "chhaina" => false
    else => none
  }
}

pub fn can_be_six(text: Str) -> Bool { key(text) is "छ" | "chha" }

// Commas may group the digits in thousands or in lakhs, as in 120,000 and 1,20,000.
pub fn number(text: Str) -> F64? {
  (whole, fraction) = (text.strip_prefix("-") else text).cut('.')
  groups = whole.split(',').list()
  if not groups.all(is_digits) or not is_digits(fraction else "0") { return none }

  // Lists of choices, such as "1,3" and "1,2,998", aren't grouped like that.
  if groups.size > 1 and groups[groups.size - 1].size != 3 { return none }
  if not groups[1..].all(group => group.size is 2 | 3) { return none }

  text.replace(",", "").to_float()
}

pub fn is_yes_no_or_number(text: Str) -> Bool {
  yes_or_no(text) is not none or number(text) is not none
}

// Whether an answer says the same as a rule's value. If that's a yes, a no or a number, an answer
// of another kind can't be compared with it.
pub fn are_same(answer: Str, value: Str) -> Bool? {
  if yes_or_no(value) is some(wanted) { return (try yes_or_no(answer)) == wanted }
  if number(value) is some(wanted) { return (try number(answer)) == wanted }

  key(answer) == key(value)
}

pub fn is_digits(text: Str) -> Bool {
  not text.is_empty() and text.bytes.all(byte => byte.is_digit())
}

expect key(" HH_Size? ") == "hh size"
expect key("प्रश्न ३") == "प्रश्न 3"
expect key("children<5") == "children < 5" and key("children >5") == "children > 5"
expect key("#") == "#"

expect yes_or_no("Yes") == some(true) and yes_or_no("छ") == some(true)
expect yes_or_no("होइन") == some(false) and yes_or_no("छैन।") == some(false)
expect ["", "0", "1", "not sure", "थाहा छैन"].all(text => yes_or_no(text) is none)

expect number("007") == some(7.0) and number("-2.5") == some(-2.5)
expect number("1,20,000") == some(120_000.0)
expect ["", "-", "1,3", "1e5", "inf", "3 goats", "1.2.3"].all(text => number(text) is none)

// Two keyboards can write one word with different characters.
expect key("ज\u{93c}मिन") == key("\u{95b}मिन") and key("गर्\u{200d}यो") == key("गर्यो")
expect key("age 60+") != key("age 60") and key("irrigated %") != key("irrigated")
