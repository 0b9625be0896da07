// Whether an answer has a choice, for a rule's `has` and for a choice's column. The numbers are
// those of the rules under "What `has` finds" in README.md.
import unicode
import ./codes { Answer, Code, find_exactly, parts }
import ./words

// What a column's codes add to the search for a value. `is_meaning` says that the value is what one
// of them means. `spellings` are what else the value may be in an answer that stays as written.
pub data Search { is_meaning: Bool = false, spellings: List<Text> = [] }

// `written` is the value as the rule has it, and `value` is that with its codes named.
pub fn Search.new(written: Str, value: Str, is_meaning: Bool, codes: [Code]) -> Search {
  var spellings = codes.filter(it => it.means(value)).flat_map(it => [it.written, it.meaning])

  // The rule may have a spelling of its own, such as "01" or "1 2".
  if written != value and find_exactly(written, codes) is none { spellings.push(written) }

  Search { is_meaning, spellings }
}

pub fn Search.finds(self, value: Str, answer: Answer) -> Bool {
  has_its_code = @is_meaning and answer.codes().any(code => code.means(value))
  match answer.coding {
    // Rule 3. The words of a meaning could mislead, since rice bean isn't rice.
    :one(_) | :listed(_) if @is_meaning => has_its_code

    // Rule 4.
    :one(_) | :listed(_) => is_in_text(value, meanings_to_search(answer, value))

    // Rule 5, which in a column with no codes is just rule 1.
    :uncoded | :among_words(_) => has_its_code
      or is_in_text(value, answer.text)
      or @spellings.any(spelling => is_in_text(spelling, answer.text))
  }
}

// Rule 1. Two numbers are compared by their values, so "01 03" has 1, and "-1" doesn't.
fn is_in_text(value: Str, text: Str) -> Bool {
  if words.are_same(text, value) == some(true) { return true }

  wanted = words.number(value) else return is_whole_choice_in(value, text)
  parts(text).any(part => match words.number(part) {
    some(given) => given == wanted
    none => is_whole_choice_in(value, part)
  })
}

// Rule 2. Kobo writes one choice as "rice_bean", so words that are joined like that are only found
// whole.
fn is_whole_choice_in(value: Str, text: Str) -> Bool {
  if not text.has('_') { return is_among_words_of(value, text) }

  (found, wanted) = (joined_words(text), words.key(value))
  for start in 0..found.size {
    var run = copy found[start]
    for next in found[start + 1..] {
      if run.size >= wanted.size { break }
      run.add(" {next}")
    }

    if run == wanted { return true }
  }

  false
}

// To this an underscore is just a gap, so it does find rice in "rice_bean".
fn is_among_words_of(value: Str, text: Str) -> Bool {
  " {words.key(text)} ".contains(" {words.key(value)} ")
}

// Returns the words, with any that underscores join as one item, such as "rice bean".
fn joined_words(text: Str) -> List<Text> {
  var found = List<Text>()
  for run in unicode.split_where(text, char => char.is_space() or char is ',' | ';' | '|' | '/') {
    before = found.size
    for piece in run.split('_') {
      for at, word in words.of(piece) {
        if at == 0 and found.size > before {
          found[found.size - 1].add(" {word}")
        } else {
          found.push(word)
        }
      }
    }
  }

  found
}

// Rule 2 holds for a code too: "rice_bean" hasn't rice, though it means "rice bean". So such a code
// is searched in place of its meaning. That's wherever the meaning's text is in the answer, even
// inside another meaning, so searching each code by itself would give other answers.
fn meanings_to_search(answer: Answer, value: Str) -> Text {
  var text = copy answer.text
  for code in answer.codes() {
    if is_only_part_of(value, code.written) { text = text.replace(code.meaning, code.written) }
  }

  text
}

fn is_only_part_of(value: Str, choice: Str) -> Bool {
  choice.has('_') and is_among_words_of(value, choice) and not is_whole_choice_in(value, choice)
}

expect is_among_words_of("rice", "Maize, RICE")
expect is_among_words_of("sweet potato", "maize sweet_potato")
expect not is_among_words_of("rice", "ricebean")

expect is_whole_choice_in("Maize, sweet potato", "maize sweet_potato")
expect is_whole_choice_in("maize", "rice_bean+maize")
expect not is_whole_choice_in("rice", "rice_(local)")

test "a code with underscores hides its meaning's words, even inside another meaning" {
  own = [
    Code { column: 0, written: "rice_bean", meaning: "rice bean" },
    Code { column: 0, written: "5", meaning: "rice bean soup" },
  ]
  search = Search("rice", "rice", false, own)
  expect ["rice_bean", "5", "rice_bean 5"].map(it => search.finds("rice", codes.decode(it, own)))
    == [false, true, false]
}
