// The choices of a question that takes several answers, and which interviews have each.
import unicode
import ./condition { Test }
import ./dataset { Dataset }
import ./digits
import ./form { Form }
import ./matching { Question }
import ./words

// Reads a list such as "rice, maize".
pub fn read(typed: Str) -> List<Text> {
  var found = List<Text>()
  for part in typed.split(',').list() {
    choice = digits.unify(unicode.trim(part))
    if words.looks_empty(choice) { continue }
    if not found.any(earlier => unicode.equals_no_case(earlier, choice)) { found.push(choice) }
  }

  found
}

// Says of each interview whether its answer has the choice. A blank says nothing either way.
pub fn ticks(combined: Dataset, question: Question, choice: Str) -> List<Bool?> {
  tests = List.filled_by(combined.forms.size, at => {
    question.columns[at].map(column => has_test(choice, combined.forms[at], column))
  })

  combined.interviews.map(interview => {
    test = try tests[interview.version]
    match combined.cell(interview, question) {
      :answered(answer) | :off_path(answer) | :unconfirmed(answer) =>
        some(test.compare(answer) == :holds)
      :missing | :declined | :skipped | :undecided | :absent => none
    }
  })
}

fn has_test(choice: Str, version: Form, column: Size) -> Test {
  Test { column, comparison: :has, value: choice }.with_codes(version.styles[column].codes)
}

pub fn count_ticked(combined: Dataset, question: Question, choice: Str) -> Int {
  ticks(combined, question, choice).count(it => it == some(true))
}
