// Signs that a rule which reads well doesn't fit its export, such as a misspelled value.
import ./condition { Test }
import ./form { Form }
import ./path { Rule }
import ./words

pub fn about(rule: Rule, version: Form) -> List<Text> {
  var found = Set.of(rule.condition.tests().filter_map(one => doubt(one, version))).keys()
  if missing_after_skipped(rule, version) is some(warning) { found.push(warning) }

  found
}

// `skip b if a = no` doesn't skip b where a was itself skipped, which may not be what was meant.
fn missing_after_skipped(rule: Rule, version: Form) -> Text? {
  if rule.effect != :skip { return none }

  covered = rule.targets.filter(column => version.is_question(column))
  tested = Set.of(rule.condition.tests().map(one => one.column)).keys()
  affected = version.interviews.filter(it => {
    covered.any(at => it.cells[at] is :missing | :declined)
      and tested.any(at => it.cells[at] == :skipped)
  })

  if affected.is_empty() { return none }

  count = affected.size.with_noun("interview", "interviews")
  missing = covered.filter(at => affected.any(it => it.cells[at] is :missing | :declined))
  skipped = tested.filter(at => affected.any(it => it.cells[at] == :skipped))
  is_declined = affected.any(it => covered.any(at => it.cells[at] == :declined))
  blank = if is_declined { "missing or declined" } else { "missing" }
  "In {count}, {one_of(missing, version)} is {blank} and {one_of(skipped, version)} was skipped. "
    + "A skipped question meets no condition, so the earlier rule may need to cover both."
}

fn one_of(columns: [Size], version: Form) -> Text {
  columns.map(column => version.columns[column]).join(" or ")
}

fn doubt(one: Test, version: Form) -> Text? {
  name = version.columns[one.column]
  answers = version.interviews.filter_map(it => it.entries[one.column].answer)
  unreadable = answers.filter(answer => one.compare(answer) == :unknown)
  if unreadable.first() is some(first) {
    kind = if words.number(one.value) is none { "a yes or a no" } else { "a number" }
    count = unreadable.size.with_noun("answer", "answers")
    return "It can't read {count} to {name} as {kind}, such as “{first.text}”."
  }

  if answers.is_empty() or words.is_yes_no_or_number(one.value) { return none }

  // Whichever way the test is put, its value ought to be somebody's answer.
  sought = if one.comparison == :different { Test { ..one, comparison: :equal } } else { one }
  if answers.any(answer => sought.compare(answer) == :holds) { return none }

  "No answer to {name} {sought.comparison.wording} “{one.value}”. Check its spelling."
}
