import ./condition { Comparison, Condition, Test, Verdict }

fn when(column: Size, comparison: Comparison, value: Str) -> Test {
  Test { column, comparison, value }
}

fn rule(effect: Effect, target: Size, alternatives: List<List<Test>>) -> Rule {
  Rule(1, effect, [target], Condition { alternatives })
}

fn statuses(rules: [Rule], row: Str, declined: [Size] = []) -> Text {
  answers = row.split(',')
    .list()
    .map(entry => if entry.is_empty() { none } else { some(Answer { text: entry }) })
  retrace(rules, answers, declined: declined).map(it => Text(it.status().name)).join(" ")
}

// The columns are farms, irrigates and why_not.
const farming = [
  rule(:ask, 1, [[when(0, :equal, "yes")]]),
  rule(:ask, 2, [[when(1, :equal, "no")]]),
]

test "a blank is skipped, missing or undecided, as the earlier answers say" {
  expect statuses(farming, "no,,") == "answered skipped skipped"
  expect statuses(farming, "yes,no,") == "answered answered missing"
  expect statuses(farming, "yes,,") == "answered missing undecided"
  expect statuses(farming, ",,") == "missing undecided undecided"
}

test "nothing new makes a missing answer declined, and leaves every other status" {
  expect statuses(farming, ",,", declined: [0, 1, 2]) == "declined undecided undecided"
  expect statuses(farming, "yes,,", declined: [1]) == "answered declined undecided"
  expect statuses(farming, "yes,,", declined: [0, 2]) == "answered missing undecided"
  expect statuses(farming, "no,no,", declined: [0, 1, 2]) == "answered off_path skipped"
  expect statuses(farming, ",yes,", declined: [0, 1]) == "declined unconfirmed skipped"
}

test "an answer off the path is flagged, and doesn't open the questions after it" {
  expect statuses(farming, "no,no,") == "answered off_path skipped"
  expect statuses(farming, "no,no,too dry") == "answered off_path off_path"
}

test "an unconfirmed answer can rule a question out, but not in" {
  expect statuses(farming, ",yes,") == "missing unconfirmed skipped"
  expect statuses(farming, ",no,") == "missing unconfirmed undecided"
}

test "an answer that's neither yes nor no isn't taken for a no" {
  expect statuses(farming, "yse,,") == "answered undecided undecided"
  expect statuses(farming, "0,,") == "answered undecided undecided"
}

test "a skipped number isn't a zero" (comparison: Comparison) {
  rules = [farming[0], rule(:ask, 2, [[when(1, comparison, "0")]])]
  expect statuses(rules, "no,,") == "answered skipped skipped"
}

test "a declined answer is neither a zero nor a no" (comparison: Comparison) {
  rules = [rule(each(Effect.all), 1, [[when(0, comparison, each("0", "no"))]])]
  expect statuses(rules, ",", declined: [0]) == "declined undecided"
}

test "a missing answer doesn't matter where another settles the condition" {
  (first, second) = (when(0, :equal, "yes"), when(1, :equal, "yes"))
  expect statuses([rule(:ask, 2, [[first], [second]])], ",yes,") == "missing answered missing"
  expect statuses([rule(:ask, 2, [[first], [second]])], ",no,") == "missing answered undecided"
  expect statuses([rule(:ask, 2, [[first, second]])], ",no,") == "missing answered skipped"
  expect statuses([rule(:skip, 2, [[first], [second]])], ",yes,") == "missing answered skipped"
  expect statuses([rule(:skip, 2, [[first, second]])], ",no,") == "missing answered missing"

  separately = [rule(:ask, 2, [[first]]), rule(:ask, 2, [[second]])]
  expect statuses(separately, ",no,") == "missing answered skipped"
}

test "each comparison is right on both sides of its value" {
  passing = Comparison.all.map(comparison => {
    ["9", "10.0", "11"]
      .filter(answer => when(0, comparison, "10").compare(Answer { text: answer }) == :holds)
      .map(answer => Text(answer))
      .join(" ")
  })

  expect passing == ["10.0", "9 11", "11", "10.0 11", "9", "9 10.0", "10.0"]
  expect when(0, :more, "0").compare(Answer { text: "a few" }) == :unknown
  expect when(0, :equal, "Piped water").compare(Answer { text: "piped_water" }) == :holds
}

const width = 5

type Column = Size where it < width
type Digit = Size where it <= 2

fn as_answer(digit: Digit) -> Answer { Answer { text: "{digit}" } }

// Makes rules that each test only earlier columns, as those that are read from text do.
fn make_rules(drawn: [(Effect, Column, List<List<(Column, Comparison, Digit)>>)]) -> List<Rule> {
  drawn.filter(it => it.1 > 0).map(((effect, target, alternatives)) => {
    rule(
      effect,
      target,
      alternatives.map(tests => tests.map(it => when(it.0 % target, it.1, "{it.2}"))),
    )
  })
}

// This is the plain way to run an interview, in which everything that's asked gets an answer.
fn questions_asked(rules: [Rule], truth: [Digit]) -> List<Bool> {
  var asked = List<Bool>()
  for column in 0..width {
    is_asked = rules.filter(it => it.targets.has(column)).all(it => {
      is_met = it.condition.alternatives.any(tests => {
        tests.all(one => asked[one.column] and one.compare(as_answer(truth[one.column])) == :holds)
      })

      is_met == (it.effect == :ask)
    })

    asked.push(is_asked)
  }

  asked
}

test "whatever the blanks would have said, no status turns out to be wrong" (
  drawn: List<(Effect, Column, List<List<(Column, Comparison, Digit)>>)>,
  truth: [Digit; width],
  is_written: [Bool; width],
) {
  rules = make_rules(drawn)
  answers =
    List.filled_by(width, at => if is_written[at] { some(as_answer(truth[at])) } else { none })
  asked = questions_asked(rules, truth)
  cells = retrace(rules, answers)
  for column, found in cells {
    match found.status() {
      :answered | :missing => expect asked[column]
      :skipped | :off_path => expect not asked[column]
      else => expect cells[..column].has(:missing)
    }
  }
}

test "“has” finds a yes in any of its words, and a number however it's written" {
  expect when(0, :has, "हो").compare(Answer { text: "yes" }) == :holds
  verdicts = ["01 03", "3, 1", "1|3", "-1", "2.1", "10"].map(text => {
    when(0, :has, "1").compare(Answer { text })
  })

  expect verdicts == [:holds, :holds, :holds, :does_not_hold, :does_not_hold, :does_not_hold]
}

// A choice such as 2, 02, -2 or 2.1.
data Choice { is_negative: Bool, whole: Digit, tenths: Digit, width: Digit }

fn Choice.in_tenths(self) -> Int {
  (@whole * 10 + @tenths) * if @is_negative { -1 } else { 1 }
}

fn Choice.text(self) -> Text {
  fraction = if @tenths == 0 { "" } else { ".{@tenths}" }
  "{if @is_negative { "-" } else { "" }}{@whole.zero_pad(@width)}{fraction}"
}

test "a list of numbers has just those numbers" (ticked: List<Choice>, sought: Choice) {
  text = ticked.map(it => it.text()).join(each(" ", ",", "; "))
  expect (when(0, :has, sought.text()).compare(Answer { text }) == :holds)
    == ticked.any(it => it.in_tenths() == sought.in_tenths())
}
