// Retraces an interview, a question at a time, by its version's skip rules.
import ./cell { Cell, Route, classify }
import ./codes { Answer, Code, of_column }
import ./condition { Condition }

pub type Effect = ask | skip

// `targets` are the columns that the rule asks or skips. They come after those that it tests.
pub type Rule {
  pub readonly line: Size,
  pub readonly effect: Effect,
  pub readonly targets: List<Size>,
  pub readonly condition: Condition,
}
  claim every target in @targets { @condition.looks_before(target) }

pub fn Rule.new(line: Size, effect: Effect, targets: [Size], when: Condition) -> Rule {
  proved require every target in targets { when.looks_before(target) }

  Rule { line, effect, targets, condition: when }
}

// `codes` has the codes of all the version's columns.
pub fn Rule.with_codes(self, codes: [Code]) -> Rule {
  claim result.line == @line and result.effect == @effect and result.targets == @targets

  // Each test is read by the codes of the column that it tests, and nothing else changes.
  claim result.condition.alternatives.size == @condition.alternatives.size
  claim every at, tests in @condition.alternatives {
    result.condition.alternatives[at].size == tests.size and every index, one in tests {
      result.condition.alternatives[at][index] == one.with_codes(of_column(one.column, codes))
    }
  }

  alternatives = @condition.alternatives.map(
    tests => tests.map(one => one.with_codes(of_column(one.column, codes)))
  )
  Rule { ..self, condition: Condition { alternatives } }
}

pub fn Rule.route(self, earlier: [Cell]) -> Route {
  proved require @condition.looks_before(earlier.size)
  spec verdict = @condition.verdict(earlier)

  // `ask` lets a question through only when its condition holds, and `skip` only when it doesn't.
  claim (result == :through) == (verdict == if @effect == :ask { :holds } else { :does_not_hold })
  claim (result == :unknown) == (verdict == :unknown)

  match (@effect, @condition.verdict(earlier)) {
    (_, :unknown) => :unknown
    (:ask, :holds) | (:skip, :does_not_hold) => :through
    (:ask, :does_not_hold) | (:skip, :holds) => :around
  }
}

// Returns the route at the column that follows `earlier`. Every rule about it has to let it be
// asked, so a section's rule and a question's own can be written separately.
pub fn route(rules: [Rule], earlier: [Cell]) -> Route {
  // One rule against a question is enough to put it off the path.
  claim (result == :around)
    == rules.any(rule => rule.targets.has(earlier.size) and rule.route(earlier) == :around)
  claim (result == :through)
    == rules.all(rule => not rule.targets.has(earlier.size) or rule.route(earlier) == :through)

  if any_rule_goes(:around, rules, earlier) {
    :around
  } else if any_rule_goes(:unknown, rules, earlier) {
    :unknown
  } else {
    :through
  }
}

fn any_rule_goes(way: Route, rules: [Rule], earlier: [Cell]) -> Bool {
  rules.any(rule => rule.targets.has(earlier.size) and rule.route(earlier) == way)
}

// Says that each cell's status is the one that the rules give it, after the cells before it.
pub spec fn follows(rules: [Rule], cells: [Cell]) -> Bool {
  every column, found in cells {
    route(rules, cells[..column]) returns _ and found.route() == route(rules, cells[..column])
  }
}

// `answers` has an interview's answer to each column, or none for a blank. `declined` has the
// columns where a return visit found nothing new.
pub fn retrace(rules: [Rule], answers: [Answer?], declined: [Size] = []) -> List<Cell> {
  claim result.size == answers.size
  claim every column in 0..answers.size { route(rules, result[..column]) returns _ }
  claim every column in 0..answers.size {
    result[column]
      == classify(answers[column], route(rules, result[..column]), declined.has(column))
  }

  claim follows(rules, result)

  // Whatever the rules say, every answer is kept, and every blank stays blank.
  claim every column in 0..answers.size { result[column].answer() == answers[column]?.text }

  // A blank is never excused, and an answer is never flagged, unless there's a rule about it.
  claim every column in 0..answers.size {
    result[column].status() is :answered | :missing | :declined
      or rules.any(rule => rule.targets.has(column))
  }

  var cells = List<Cell>()
  for column, answer in answers {
    cells.push(classify(answer, route(rules, cells), declined.has(column)))
  }

  cells
}

// Rules treat a declined question as missing, so nothing new changes no other cell.
pub proof fn declining_changes_nothing_else(rules: [Rule], answers: [Answer?], declined: [Size]) {
  spec plain = retrace(rules, answers)
  claim every column, found in retrace(rules, answers, declined: declined) {
    found
      == if plain[column] == :missing and declined.has(column) { :declined } else { plain[column] }
  }

  are_alike_up_to(
    rules,
    answers,
    declined,
    plain,
    retrace(rules, answers, declined: declined),
    answers.size,
  )
}

spec fn is_alike(plain: Cell, found: Cell) -> Bool {
  found == plain or (plain == :missing and found == :declined)
}

proof fn are_alike_up_to(
  rules: [Rule],
  answers: [Answer?],
  declined: [Size],
  plain: [Cell],
  cells: [Cell],
  end: Int,
) {
  decreases end
  require 0 <= end <= answers.size and plain.size == answers.size and cells.size == answers.size
  require every at in 0..plain.size { route(rules, plain[..at]) returns _ }
  require every at in 0..cells.size { route(rules, cells[..at]) returns _ }
  require every at, cell in plain {
    cell == classify(answers[at], route(rules, plain[..at]), false)
  }

  require every at, cell in cells {
    cell == classify(answers[at], route(rules, cells[..at]), declined.has(at))
  }

  claim every at in 0..end {
    is_alike(plain[at], cells[at]) and route(rules, plain[..at]) == route(rules, cells[..at])
  }

  if end > 0 {
    are_alike_up_to(rules, answers, declined, plain, cells, end - 1)
    routes_are_alike(rules, plain[..end - 1], cells[..end - 1])
  }
}

proof fn routes_are_alike(rules: [Rule], plain: [Cell], cells: [Cell]) {
  require plain.size == cells.size and every at, found in cells { is_alike(plain[at], found) }
  claim route(rules, plain) == route(rules, cells)

  prove every rule in rules {
    if rule.targets.has(plain.size) {
      rule.condition.verdict(plain) == rule.condition.verdict(cells)
    }
  } by {
    if rule.targets.has(plain.size) { verdicts_are_alike(rule.condition, plain, cells) }
  }
}

proof fn verdicts_are_alike(when: Condition, plain: [Cell], cells: [Cell]) {
  require plain.size == cells.size and every at, found in cells { is_alike(plain[at], found) }
  require when.looks_before(plain.size)
  claim when.verdict(plain) == when.verdict(cells)
}

// Returns the rules that give their route to the column that follows `earlier`.
fn deciding_rules(rules: [Rule], earlier: [Cell]) -> List<Rule> {
  claim every rule in result { rules.has(rule) and rule.targets.has(earlier.size) }
  claim if route(rules, earlier) != :through { result.size > 0 }

  way = route(rules, earlier)
  rules.filter(rule => rule.targets.has(earlier.size) and rule.route(earlier) == way)
}

pub spec fn have_tests(rules: [Rule]) -> Bool {
  every rule in rules { rule.condition.has_tests() }
}

// Returns the earlier columns that gave `column` its route. `cells` is the whole interview.
pub fn deciding_columns(rules: [Rule], cells: [Cell], column: Size) -> List<Size> {
  claim every at in result { at < column }

  // A question is never skipped, flagged or in doubt without an earlier one that's the cause.
  claim if have_tests(rules) and follows(rules, cells) and column < cells.size {
    cells[column] is :answered(_) | :missing | :declined or result.size > 0
  }

  earlier = cells[..column]
  var found = Set<Size>()
  deciders = deciding_rules(rules, earlier)
  for done, rule in deciders {
    invariant every at in found { at < column }
    invariant done == 0 or not have_tests(rules) or found.size > 0

    for one in rule.condition.deciding_tests(earlier) { found.add(one.column) }
  }

  found.keys()
}

// Whether the answer at `tested` would leave `column` in doubt even once it's known to be on the
// path, since a rule can't read it.
pub fn is_unreadable_for(rules: [Rule], cells: [Cell], column: Size, tested: Size) -> Bool {
  (:answered(answer) | :unconfirmed(answer)) = cells[tested] else return false
  earlier = cells[..column]
  deciding_rules(rules, earlier).any(rule => {
    rule.condition.deciding_tests(earlier)
      .any(one => one.column == tested and one.compare(answer) == :unknown)
  })
}

// The plain way to run an interview, in which the household's `truth` answers all that's asked.
spec fn is_asked(rules: [Rule], truth: [Answer], column: Size) -> Bool {
  decreases column

  every rule in rules {
    if rule.targets.has(column) {
      (rule.effect == :ask) == any tests in rule.condition.alternatives {
        every one in tests {
          one.column < min(column, truth.size)
            and is_asked(rules, truth, one.column)
            and one.compare(truth[one.column]) == :holds
        }
      }
    }
  }
}

// Whatever the blanks would have said, no status turns out to be wrong.
pub proof fn no_status_is_wrong(
  rules: [Rule],
  answers: [Answer?],
  declined: [Size],
  truth: [Answer],
  column: Size,
) {
  require column < answers.size and truth.size == answers.size
  require every at, answer in answers { answer is none or answer == truth[at] }

  spec status = retrace(rules, answers, declined: declined)[column].status()
  claim if status is :answered | :missing | :declined { is_asked(rules, truth, column) }
  claim if status is :skipped | :off_path { not is_asked(rules, truth, column) }

  is_right_up_to(
    rules,
    answers,
    declined,
    truth,
    retrace(rules, answers, declined: declined),
    column + 1,
  )
}

// Says that a cell agrees with the plain interview. It's proved a column at a time.
spec fn is_right(rules: [Rule], truth: [Answer], column: Size, cell: Cell) -> Bool {
  column < truth.size and match cell {
    :answered(answer) => answer == truth[column] and is_asked(rules, truth, column)
    :unconfirmed(answer) => answer == truth[column]
    :missing | :declined => is_asked(rules, truth, column)
    :skipped | :off_path(_) => not is_asked(rules, truth, column)
    :undecided => true
    :absent => false
  }
}

proof fn is_right_up_to(
  rules: [Rule],
  answers: [Answer?],
  declined: [Size],
  truth: [Answer],
  cells: [Cell],
  end: Int,
) {
  decreases end
  require 0 <= end <= cells.size and answers.size == cells.size and truth.size == cells.size
  require every at, answer in answers { answer is none or answer == truth[at] }
  require every at in 0..cells.size { route(rules, cells[..at]) returns _ }
  require every at, cell in cells {
    cell == classify(answers[at], route(rules, cells[..at]), declined.has(at))
  }

  claim every at in 0..end { is_right(rules, truth, at, cells[at]) }

  if end > 0 {
    is_right_up_to(rules, answers, declined, truth, cells, end - 1)
    last = end - 1
    route_is_right(rules, truth, cells[..last])
  }
}

proof fn route_is_right(rules: [Rule], truth: [Answer], earlier: [Cell]) {
  require every at, cell in earlier { is_right(rules, truth, at, cell) }
  require earlier.size < truth.size
  claim if route(rules, earlier) == :through { is_asked(rules, truth, earlier.size) }
  claim if route(rules, earlier) == :around { not is_asked(rules, truth, earlier.size) }
}
