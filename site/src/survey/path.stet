// Retraces an interview, a question at a time, by its version's skip rules.
import ./cell { Cell, Route, classify }
import ./codes { Answer }
import ./condition { Condition }

pub type Effect = ask | skip

// `targets` are the columns that the rule asks or skips. They come after those that it tests.
pub data Rule { line: Size, effect: Effect, targets: List<Size>, condition: Condition }

pub fn Rule.route(self, earlier: [Cell]) -> Route {
  match (@effect, @condition.verdict(earlier)) {
    (_, :unknown) => :unknown
    (:ask, :holds) | (:skip, :does_not_hold) => :through
    (:ask, :does_not_hold) | (:skip, :holds) => :around
  }
}

// Returns the route at the column that follows `earlier`. Every rule about it has to let it be
// asked, so a section's rule and a question's own can be written separately.
pub fn route(rules: [Rule], earlier: [Cell]) -> Route {
  // One rule against a question is enough to put it off the path.
  claim (result == :around)
    == rules.any(rule => rule.targets.has(earlier.size) and rule.route(earlier) == :around)
  claim (result == :through)
    == rules.all(rule => not rule.targets.has(earlier.size) or rule.route(earlier) == :through)

  if any_rule_goes(:around, rules, earlier) {
    :around
  } else if any_rule_goes(:unknown, rules, earlier) {
    :unknown
  } else {
    :through
  }
}

fn any_rule_goes(way: Route, rules: [Rule], earlier: [Cell]) -> Bool {
  rules.any(rule => rule.targets.has(earlier.size) and rule.route(earlier) == way)
}

// `answers` has an interview's answer to each column, or none for a blank.
pub fn retrace(rules: [Rule], answers: [Answer?]) -> List<Cell> {
  claim result.size == answers.size
  claim every column in 0..answers.size {
    result[column] == classify(answers[column], route(rules, result[..column]))
  }

  // Whatever the rules say, every answer is kept, and every blank stays blank.
  claim every column in 0..answers.size { result[column].answer() == answers[column]?.text }

  // A blank is never excused, and an answer is never flagged, unless there's a rule about it.
  claim every column in 0..answers.size {
    result[column].status() is :answered | :missing or rules.any(rule => rule.targets.has(column))
  }

  var cells = List<Cell>()
  for answer in answers { cells.push(classify(answer, route(rules, cells))) }

  cells
}

// Returns the rules that gave `column` its route. `cells` is the whole retraced interview.
pub fn deciding_rules(rules: [Rule], cells: [Cell], column: Size) -> List<Rule> {
  way = route(rules, cells[..column])
  rules.filter(rule => rule.targets.has(column) and rule.route(cells) == way)
}

// Returns the earlier columns that gave `column` its route.
pub fn deciding_columns(rules: [Rule], cells: [Cell], column: Size) -> List<Size> {
  tests =
    deciding_rules(rules, cells, column).flat_map(rule => rule.condition.deciding_tests(cells))
  Set.of(tests.map(it => it.column)).keys()
}
