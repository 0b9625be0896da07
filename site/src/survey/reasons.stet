// Says in plain sentences what a rule means, and why a cell has its status.
import ./cell { Cell }
import ./condition { Condition }
import ./dataset { Dataset, Interview }
import ./form { Form }
import ./matching { Question }
import ./path { Rule }

// Joins items as in "a, b and c".
pub fn listed(items: [Text]) -> Text {
  last = items.last() else return ""
  if items.size == 1 { last } else { "{items[..items.size - 1].join(", ")} and {last}" }
}

pub fn describe_rule(rule: Rule, columns: [Text]) -> Text {
  targets = listed(rule.targets.map(column => columns[column]))
  when = describe_condition(rule.condition, columns)
  match rule.effect {
    :ask => "Ask {targets} only if {when}."
    :skip => "Skip {targets} if {when}."
  }
}

fn describe_condition(when: Condition, columns: [Text]) -> Text {
  alternatives = when.alternatives.map(tests => {
    tests.map(it => "{columns[it.column]} {it.comparison.wording} {it.value}").join(" and ")
  })

  alternatives.join(", or ")
}

pub fn explain(combined: Dataset, interview: Interview, question: Question) -> Text {
  claim suits(result, combined.cell(interview, question))

  version = combined.forms[interview.version]
  column =
    question.columns[interview.version] else return "{version.name} doesn't have this question."
  explain_column(version, combined.retraced(interview).cells, column)
}

// No blank or flagged answer is left with no reason, or given another status's.
spec fn suits(reason: Str, found: Cell) -> Bool {
  match found {
    :answered(_) =>
      reason == "Every household is asked this." or reason.starts_with("Asked, because ")
    :missing =>
      reason.ends_with("it was left blank.") or reason.starts_with("Should have been asked")
    :declined => reason.ends_with(" return visit got no answer.")
    :skipped => reason.starts_with("Not asked, because ")
    :off_path(_) => reason.starts_with("Shouldn't have been asked, because ")
    :undecided | :unconfirmed(_) => reason.starts_with("May or may not apply, because ")
    :absent => reason.ends_with(" doesn't have this question.")
  }
}

pub fn explain_column(version: Form, cells: [Cell], column: Size) -> Text {
  claim suits(result, cells[column])

  deciders = path.deciding_columns(version.rules, cells, column)
  is_unsure = cells[column] is :undecided | :unconfirmed(_)
  facts = listed(deciders.map(at => fact(version.columns[at], cells[at], is_unsure)))
  match cells[column] {
    :answered(_) if facts.is_empty() => "Every household is asked this."
    :answered(_) => "Asked, because {facts}."
    :missing if facts.is_empty() => "Every household is asked this, but it was left blank."
    :missing => "Should have been asked, because {facts}."
    :declined if facts.is_empty() =>
      "Every household is asked this, but a return visit got no answer."
    :declined => "To be asked, because {facts}, but a return visit got no answer."
    :skipped => "Not asked, because {facts}."
    :off_path(_) => "Shouldn't have been asked, because {facts}."
    :undecided | :unconfirmed(_) => "May or may not apply, because {facts}."
    :absent => "{version.name} doesn't have this question."
  }
}

// `is_unsure` says that the cell left a rule undecided.
fn fact(name: Str, cell: Cell, is_unsure: Bool) -> Text {
  match cell {
    :answered(answer) if is_unsure => "{name} is “{answer.text}”, which the rule can't read"
    :answered(answer) => "{name} is “{answer.text}”"
    :unconfirmed(answer) => "{name} is an unconfirmed “{answer.text}”"
    :off_path(_) => "{name} should have been skipped"
    :skipped | :absent => "{name} was skipped"
    :missing => "{name} is missing"
    :declined => "{name} was declined"
    :undecided => "{name} is blank"
  }
}
