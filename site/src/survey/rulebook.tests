const columns: List<Text> = [
  "Q1. farms", "land", "crops", "has goats", "distance to school", "fees",
]

fn only_rule(line: Str) -> Rule {
  book = parse(line, columns)
  expect book.problems.is_empty() and book.rules.size == 1
  book.rules[0]
}

fn tests_of(condition: Str) -> List<List<(Size, Comparison, Text)>> {
  only_rule("ask fees if {condition}").condition.alternatives
    .map(tests => tests.map(it => (it.column, it.comparison, it.value)))
}

fn complaint(line: Str) -> Text {
  parse(line, columns).problems.map(it => it.message).join("; ")
}

test "a rule names its questions one by one, or as a range" {
  expect only_rule("ask crops if farms = yes").targets == [2]
  expect only_rule("Ask fees, land to has goats only when Q1 = yes").targets == [1, 2, 3, 5]
  expect only_rule("ask distance to school and land if farms = yes").targets == [1, 4]
  expect only_rule("skip crops if farms = no").effect == :skip
}

test "“and” binds tighter than “or”" {
  expect tests_of("farms = yes and land>२.५ or has goats is not no")
    == [[(0, :equal, "yes"), (1, :more, "2.5")], [(3, :different, "no")]]
}

test "each sign stands for its comparison" {
  signs = ["=", "is", "!=", ">", ">=", "<", "<=", "has"]
  expect signs.map(sign => tests_of("land {sign} 1")[0][0].1)
    == [:equal, :equal, :different, :more, :at_least, :less, :at_most, :has]
  expect tests_of(`crops is "not rice or maize"`) == [[(2, :equal, "not rice or maize")]]
}

test "a comparison can be written in the words that the page uses for it" (comparison: Comparison) {
  expect tests_of("land {comparison.wording} 1") == [[(1, comparison, "1")]]
}

test "codes apply to each question that's listed" {
  expect parse("in farms, has goats: १ means yes, 2 means no", columns).codes == [
    Code { column: 0, written: "1", meaning: "yes" },
    Code { column: 0, written: "2", meaning: "no" },
    Code { column: 3, written: "1", meaning: "yes" },
    Code { column: 3, written: "2", meaning: "no" },
  ]
}

test "each mistake is reported at its line, and the other lines are still read" {
  book = parse("# Farming\nask crop if farms = yes\n\nask land if farms = yes\ncrops", columns)
  expect book.rules.map(it => it.line) == [4]
  expect book.problems.map(it => it.line) == [2, 5]
}

test "a mistake is explained" {
  expect complaint("ask crop if farms = yes") == "This export has no question called “crop”."
  expect complaint("ask land if crops has rice")
    == "“crops” can't decide “land”, since it doesn't come before it in the export."
  expect complaint("ask land if land > 0").starts_with("“land” can't decide “land”")
  expect complaint("ask crops to land if farms = yes")
    == "“crops” comes after “land” in the export."
  expect complaint("ask crops if land > some")
    == "“>” needs a number after it, and “some” isn't one."
  expect complaint("ask crops").starts_with("Say when")
  expect complaint("ask if farms = yes") == "A question's name is missing."
  expect complaint("ask crops if farms =") == "A value is missing."
  expect complaint("ask fees if crops = rice or maize").starts_with("Each part of a condition")
  expect complaint("ask fees if crops = rice, maize").contains("isn't one value")
  expect complaint("ask fees if (farms = yes)").starts_with("Brackets")
  expect complaint(`ask fees if crops = "rice`) == "A quote isn't closed."
  expect complaint("in farms 1 means yes").starts_with("Write codes")
}

const pieces = [
  "ask", "skip", "in", "if", "only", "to", "and", "or", "is", "not", "means", ",", ":", "=", ">",
  "\"", "farms", "crops", "fees", "1", "ask fees if", "land = 1",
]

test "any jumble of words is either a mistake or a rule that only looks back" (picks: List<u8>) {
  jumble = picks.map(it => Text(pieces[it % pieces.size])).join(" ")
  lines =
    "{jumble}\nask {jumble} if land = 1\nask crops if {jumble} = 1\nask fees if land = 1 {jumble}"
  for rule in parse(lines, columns).rules {
    expect rule.condition.tests().all(it => rule.targets.all(target => it.column < target))
  }
}

test "no sign ends a rule early, and a # is a mistake" {
  sign = each(";", ".", "/", "-", "'", "।")
  expect tests_of("crops = a{sign} {sign}b or land = 1")
    == [[(2, :equal, "a{sign} {sign}b")], [(1, :equal, "1")]]
  expect complaint("ask fees if land = 1 # or land = 2").starts_with("A # only begins a comment")
}

test "codes reach every question of a long run" {
  expect parse("in farms to fees: 1 means yes", columns).codes.map(it => it.column)
    == [0, 1, 2, 3, 4, 5]
}

test "a sign that the page doesn't know is a mistake, and is never read as its opposite" {
  condition = each("farms ~= yes", "farms ^= yes", "farms ! = yes", "!farms = yes", "farms = !yes")
  expect parse("ask fees if {condition}", columns).rules.is_empty()
  expect parse("ask fees if land = > 2", columns).rules.is_empty()
}

const marks = ["=", "!", "<", ">", "~", "^", "/", "\\", "¬", "≠", "≤", "≥", "*", "|", "&", "-"]

type Mark = Size where it < marks.size
type Marks = List<(Mark, Bool)> where it.size <= 2

fn spelled(drawn: Marks) -> Text {
  drawn.map(((at, is_spaced)) => "{marks[at]}{if is_spaced { " " } else { "" }}").join("")
}

test "a rule is only accepted if its sign is all that stands around the name and the value" (
  before_name: Marks,
  before_sign: Marks,
  before_value: Marks,
) {
  known = ["=", "==", "!=", "<>", "≠", ">", ">=", "≥", "<", "<=", "≤"]
  sign = each(known)
  for (lead, middle) in [
    (spelled(before_name), Text(sign)),
    (Text(""), "{spelled(before_sign)}{sign}"),
    (Text(""), "{sign}{spelled(before_value)}"),
  ] {
    // A minus that touches the number is part of it.
    written = (middle.strip_suffix("-") else middle).trim()
    is_accepted = parse("ask fees if {lead}land {middle}2", columns).problems.is_empty()
    expect is_accepted == (lead.is_empty() and known.has(written))
  }
}

test "a sign is kept where it's part of a name or a number, or is in quotes" {
  names: List<Text> = ["Q1. <5 children", "Q2. Wage Rs/-", "hh/farms", "fees"]
  condition =
    each("<5 children > -1", "wage rs/- > 0", `${hh/farms} = 'yes'`, `Q2 = "-"`, `Q1 = ">3"`)
  expect parse("ask fees if {condition}", names).problems.is_empty()
  expect parse("ask fees if hh/farms /= yes", names).problems.map(it => it.message) == [
    "The “/” in “hh/farms /” can't be read. Compare with =, !=, >, >=, < or <=, and put any other sign in quotes.",
  ]
}

test "a code that's given two meanings is a mistake" {
  expect complaint("in farms to fees: 1 means yes, 2 means no\nin crops: 1 means rice")
    == "In “crops”, 1 already means “yes”."
  expect complaint("in farms: 1 means yes, 1 means no") == "In “Q1. farms”, 1 already means “yes”."
  expect complaint("in farms to fees: 1 means yes\nin crops: 1 means Yes, 01 means rice") == ""
}
