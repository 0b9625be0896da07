import ../survey/words

// Puts an export's entry into a sentence.
pub fn as_written(entry: Str) -> Text {
  if words.looks_empty(entry) { "a blank" } else { "“{entry}”" }
}
