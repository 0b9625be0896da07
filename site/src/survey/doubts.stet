// Signs that a rule which reads well doesn't fit its export, such as a misspelled value.
import ./condition { Test }
import ./form { Form }
import ./path { Rule }
import ./words

pub fn about(rule: Rule, version: Form) -> List<Text> {
  Set.of(rule.condition.tests().filter_map(one => doubt(one, version))).keys()
}

fn doubt(one: Test, version: Form) -> Text? {
  name = version.columns[one.column]
  answers = version.interviews.filter_map(it => it.entries[one.column].answer)
  unreadable = answers.filter(answer => one.compare(answer) == :unknown)
  if unreadable.first() is some(first) {
    kind = if words.number(one.value) is none { "a yes or a no" } else { "a number" }
    count = unreadable.size.with_noun("answer", "answers")
    return "It can't read {count} to {name} as {kind}, such as “{first.text}”."
  }

  if answers.is_empty() or is_yes_no_or_number(one.value) { return none }

  // Whichever way the test is put, its value ought to be somebody's answer.
  sought = if one.comparison == :different { Test { ..one, comparison: :equal } } else { one }
  if answers.any(answer => sought.compare(answer) == :holds) { return none }

  "No answer to {name} {sought.comparison.wording} “{one.value}”. Check its spelling."
}

fn is_yes_no_or_number(value: Str) -> Bool {
  words.yes_or_no(value) is not none or words.number(value) is not none
}
