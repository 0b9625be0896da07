// Devanagari digits (०१२३४५६७८९) and the Western digits that they stand for.

pub fn is_devanagari(char: Char) -> Bool { char is '०'..='९' }

// Returns the Western form of a Devanagari digit, and any other character as it is.
fn to_western(char: Char) -> Char {
  claim not is_devanagari(result)
  claim if is_devanagari(char) { u32(result) - u32('0') == u32(char) - u32('०') }
  claim if not is_devanagari(char) { result == char }

  match char {
    '०' => '0'
    '१' => '1'
    '२' => '2'
    '३' => '3'
    '४' => '4'
    '५' => '5'
    '६' => '6'
    '७' => '7'
    '८' => '8'
    '९' => '9'
    else => char
  }
}

// Works a character at a time, so a phone number keeps its leading zero.
pub fn unify(text: Str) -> Text {
  claim result.chars.list() == text.chars.list().map(to_western)

  var unified = ""
  for char in text.chars { unified.push_char(to_western(char)) }

  unified
}

expect unify("०१२३४५६७८९") == "0123456789"
expect unify("वडा ४, १2.५ kg") == "वडा 4, 12.5 kg"
expect unify("") == ""

test "unifying keeps the length, and a second time changes nothing" (text: Text) {
  expect unify(text).char_count() == text.char_count()
  expect unify(unify(text)) == unify(text)
}
