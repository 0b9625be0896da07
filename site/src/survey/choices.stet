// The choices of a question that takes several answers, and which interviews have each.
import unicode
import ./condition { Test }
import ./dataset { Dataset, Interview }
import ./digits
import ./form { Form }
import ./matching { Question }
import ./words

// Reads a list such as "rice, maize".
pub fn read(typed: Str) -> List<Text> {
  claim if typed.is_empty() { result.is_empty() }

  var found = List<Text>()
  for part in typed.split(',').list() {
    choice = digits.unify(unicode.trim(part))
    if words.looks_empty(choice) { continue }
    if not found.any(earlier => unicode.equals_no_case(earlier, choice)) { found.push(choice) }
  }

  found
}

// Says of each interview whether its answer has the choice. A blank says nothing either way.
pub fn ticks(combined: Dataset, question: Question, choice: Str) -> List<Bool?> {
  claim result.size == combined.interviews.size
  claim every index, interview in combined.interviews {
    result[index] == tick(combined, interview, question, choice)
  }

  tests = List.filled_by(combined.forms.size, at => {
    question.columns[at].map(column => has_test(choice, combined.forms[at], column))
  })

  combined.interviews.map(interview => {
    test = try tests[interview.version]
    match combined.cell(interview, question) {
      :answered(answer) | :off_path(answer) | :unconfirmed(answer) =>
        some(test.compare(answer) == :holds)
      :missing | :declined | :skipped | :undecided | :absent => none
    }
  })
}

// Any answer, on the path or off it, is put to a rule's `has`, by its own version's codes.
pub spec fn tick(
  combined: Dataset,
  interview: Interview,
  question: Question,
  choice: Str,
) -> Bool? {
  column = try question.columns[interview.version]
  own_codes = combined.forms[interview.version].styles[column].codes
  match combined.cell(interview, question) {
    :answered(answer) | :off_path(answer) | :unconfirmed(answer) => some(
      Test { column, comparison: :has, value: choice }.with_codes(own_codes).compare(answer)
        == :holds
    )
    else => none
  }
}

fn has_test(choice: Str, version: Form, column: Size) -> Test {
  Test { column, comparison: :has, value: choice }.with_codes(version.styles[column].codes)
}

pub fn count_ticked(combined: Dataset, question: Question, choice: Str) -> Int {
  claim result
    == combined.interviews.count(it => tick(combined, it, question, choice) == some(true))

  ticks(combined, question, choice).count(it => it == some(true))
}
