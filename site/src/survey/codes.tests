import ./changes
import ./dataset { Dataset }
import ./doubts
import ./downloads
import ./helpers { make_form }
import ./visits

// Each row has an interview's entries with `gap` between them. The households are H1, H2 and so on.
fn survey(columns: Str, rows: [Text], rules: Str, gap: Str = "|") -> Dataset {
  var export_text = "id,{columns}"
  for index, row in rows {
    export_text.add("\nH{index + 1},\"{row.replace(gap, `","`)}\"")
  }

  Dataset([make_form(1, export_text, rules: rules)], [])
}

// Returns each interview's answers and statuses, as the dataset's file has them.
fn downloaded(combined: Dataset) -> List<Text> {
  downloads.dataset_rows(combined)[1..].map(row => row[2..].join("|"))
}

fn to_visit(combined: Dataset) -> List<Text> { visits.plan(combined, none).map(it => it.household) }

fn warnings(combined: Dataset) -> List<Text> {
  combined.forms[0].rules.flat_map(rule => doubts.about(rule, combined.forms[0]))
}

test "an amount isn't taken for a list of codes" {
  incomes: List<Text> = ["98,000", "98", "९८", "१,९८,०००", "98 thousand", "1,998"]
  expect downloaded(survey("income", incomes, "in income: 98 means refused, 998 means unsure")) == [
    "98,000|answered", "refused|answered", "refused|answered", "1,98,000|answered",
    "98 thousand|answered", "1,998|answered",
  ]
}

test "an amount that begins with a code is kept off the path, and steers on it" {
  rules = "in income: 99 means refused\nask income if farms = yes\nask bank if income > 50000"
  expect downloaded(survey("farms,income,bank", ["no|99,000|", "yes|99,000|", "yes|99|"], rules))
    == [
      "no|answered|99,000|off_path||skipped",
      "yes|answered|99,000|answered||missing",
      "yes|answered|refused|answered||undecided",
    ]
}

test "what only looks like a code or a list of them stays as written" {
  answer = each("1.01", "1.10", "9,999", "1,02,998", "7, 8", "1 -5")
  expect downloaded(survey("a", [answer], "in a: 1 means rice, 9999 means refused"))
    == ["{answer}|answered"]
}

test "छ is still six when a code for no makes up most of its column" {
  expect downloaded(survey("goats", ["0", "0", "छ"], "in goats: 0 means छैन"))
    == ["no|answered", "no|answered", "छ|answered"]
}

const crops = "in crops: 1 means rice, 2 means sweet potato, 3 means rice bean, 4 means maize"

test "a household that grows rice bean isn't asked about rice" {
  rules = "{crops}\nask kg if crops has {each("1", "rice")}"
  combined = survey("crops,kg", ["3|", "1 2|5", "2,3|7", "1,3|"], rules)
  expect downloaded(combined) == [
    "rice bean|answered||skipped",
    "rice; sweet potato|answered|5|answered",
    "sweet potato; rice bean|answered|7|off_path",
    "rice; rice bean|answered||missing",
  ]
  expect to_visit(combined) == ["H3", "H4"]
  expect warnings(survey("crops,kg", ["3|"], rules))
    == ["No answer to crops includes “rice”. Check its spelling."]
}

test "a code counts for “has” even where it isn't replaced" {
  rules = "in crops: 1 means rice, 4 means maize\nask kg if crops has {each("1", "rice")}"
  expect downloaded(survey("crops,kg", ["1 4|", "4 7|", "1 other|", "rice|", "4 rice|"], rules))
    == [
      "rice maize|answered||missing",
      "maize 7|answered||skipped",
      "1 other|answered||missing",
      "rice|answered||missing",
      "4 rice|answered||missing",
    ]
}

// Returns the status of a blank that follows each answer, and is asked if the answer passes
// `check`.
fn statuses(answers: [Text], codes: Str, check: Str) -> List<Text> {
  rows = answers.map(answer => "{answer}\t")
  combined = survey("crops,kg", rows, "{codes}\nask kg if crops {check}", gap: "\t")
  downloads.dataset_rows(combined)[1..].map(row => row[5])
}

test "any other “has” looks for its words in the answer" {
  expect statuses(["3", "1 2", "4"], crops, "has bean") == ["missing", "skipped", "skipped"]
  expect statuses(["4 7", "4"], crops, "has 7") == ["missing", "skipped"]
  expect statuses(["1 2 4", "1"], crops, `has "1 2"`) == ["missing", "skipped"]
  expect statuses(["rice bean", "1,000", "1000"], crops, "has 1")
    == ["missing", "missing", "skipped"]
}

test "a value that's both a code and a meaning is the code, but not by its leading zeros" {
  codes = "in crops: 1 means 2, 2 means 01, 3 means 5"
  expect statuses(["1", "2", "3"], codes, "= 2") == ["skipped", "missing", "skipped"]
  expect statuses(["1", "2", "3"], codes, "= 01") == ["skipped", "missing", "skipped"]
  expect statuses(["1", "2", "3"], codes, "= 03") == ["skipped", "skipped", "missing"]
}

test "rice and bean together aren't rice bean" {
  codes = "{crops}, 5 means bean"
  expect statuses(["1 5", "3"], codes, "= {each("3", "Rice bean")}") == ["skipped", "missing"]
  expect statuses(["1 5"], codes, each(`= "1 5"`, `= "rice; bean"`)) == ["missing"]
}

test "a change is listed once, though its codes are in another column in each version" {
  versions = [
    make_form(1, "id,crops\nA,1 3", rules: crops),
    make_form(2, "id,ward,crops\nB,4,1 3\nC,4,1 other", rules: crops),
  ]
  expect changes.list(Dataset(versions, [])).map(it => (it.written, it.answer, it.times))
    == [("1 3", "rice; rice bean", 2)]
}

const schooling = "in edu: 1 means none, 2 means primary, 3 means secondary"

test "a scale is compared by its codes, and shown by its meanings" {
  rules = "{schooling}\nask job if edu >= 2"
  combined = survey("edu,job", ["1|", "3|teacher", "2|", "1|porter"], rules)
  expect downloaded(combined) == [
    "none|answered||skipped",
    "secondary|answered|teacher|answered",
    "primary|answered||missing",
    "none|answered|porter|off_path",
  ]
  expect to_visit(combined) == ["H3", "H4"]
  expect warnings(combined).is_empty()
}

test "a number that isn't a code is compared with the meaning" {
  rules = "in children: 98 means unsure, 97 means 0\nask school if children > 0"
  combined = survey("children,school", ["98|", "2|", "0|", "97|"], rules)
  expect downloaded(combined) == [
    "unsure|answered||undecided", "2|answered||missing", "0|answered||skipped",
    "0|answered||skipped",
  ]
  expect warnings(combined) == ["It can't read 1 answer to children as a number, such as “unsure”."]
}

test "a code for “don't know” is compared along with its scale, but a list isn't" {
  codes = "in crops: 1 means few, 2 means many, 98 means don't know"
  expect statuses(["98", "1 2", "2 or so"], codes, ">= 2") == ["missing", "undecided", "undecided"]
}

test "a rule can leave “don't know” out of its scale" {
  codes = "in crops: 1 means few, 2 means many, 98 means don't know"
  expect statuses(["98", "2", "1"], codes, ">= 2 and crops != 98")
    == ["skipped", "missing", "skipped"]
}

test "leading zeros don't matter, unless they make a code of their own" {
  rules = "in farms: 1 means yes, 2 means no\nask land if farms = 1"
  expect downloaded(survey("farms,land", ["01|", "०२|"], rules))
    == ["yes|answered||missing", "no|answered||skipped"]

  codes = "in a: 01 means rice, 1 means maize, 02 means millet, 0 means none, -9 means refused"
  expect downloaded(survey("a", ["01", "1", "001", "2 07", "00", "-09", "10", "0.1"], codes))
    == ["rice", "maize", "maize", "millet 07", "none", "refused", "10", "0.1"].map(
      it => "{it}|answered"
    )
}

// These are few, so that the numbers in an answer are often codes.
type Small = Size where it <= 4
type Gap = space | comma | comma_and_space | semicolon

fn Gap.text(self) -> Str { [" ", ",", ", ", ";"][Int(self)] }

type Other =
  | thousands(Small, Small)
  | lakhs(Small, Small)
  | fraction(Small, Small)
  | with_unit(Small, Gap)
  | after_word(Small, Gap, Small)
  | word(Small)

fn Other.text(self) -> Text {
  match self {
    :thousands(high, low) => "{high},{low.zero_pad(3)}"
    :lakhs(high, low) => "{high},{low.zero_pad(2)},500"
    :fraction(whole, part) => "{whole},500.{part}"
    :with_unit(amount, gap) => "{amount}{gap.text()}muri"
    :after_word(first, gap, second) => "about {first}{gap.text()}{second}"
    :word(which) => ["छ", "छैन", "Yes", "७", "1.5"][which]
  }
}

test "naming codes changes no answer but a code, a list, a yes or a no, on the path or off it" (
  others: List<(Bool, Other)>,
  coded: List<Small>,
  meanings: [Small; 5],
) {
  rows = others.map(((is_asked, other)) => "{if is_asked { "yes" } else { "no" }}|{other.text()}")
    + coded.map(code => "yes|{code}")
  pairs = List.filled_by(5, code => {
    "{code} means {["yes", "no", "छैन", "refused", "not sure"][meanings[code]]}"
  })

  rule = "ask b if a = yes"
  named = downloaded(survey("a,b", rows, "in b: {pairs.join(", ")}, 500 means other\n{rule}"))
  plain = downloaded(survey("a,b", rows, rule))
  yeses_and_noes =
    others.count(it => it.1 is :word(0..=2)) + coded.count(code => meanings[code] <= 2)
  respelled = plain.map(row => row.replace("छैन", "no").replace("Yes", "yes"))
  expected = if yeses_and_noes * 2 > rows.size { respelled } else { plain }
  expect named[..others.size] == expected[..others.size]
}

// Writes the `in` line that gives each of the codes 0 to 4 its meaning.
fn naming(meanings: [Str], width: Size = 1) -> Text {
  "in crops: {List.filled_by(5, code => "{code.zero_pad(width)} means {meanings[code]}").join(", ")}"
}

fn blank_status(is_asked: Bool) -> Text {
  if is_asked { "missing" } else { "skipped" }
}

type Ticked = List<Small> where 1 <= it.size <= 3

const overlapping = ["rice", "bean", "rice bean", "1 2", "bean 3"]

test "rules and the dataset go by the choices that were ticked, however their words overlap" (
  drawn: [Small; 5],
  ticked: Ticked,
  gap: Gap,
  sought: Small,
) {
  meanings = drawn.map(at => overlapping[at])
  (codes, chosen) = (naming(meanings), ticked.map(code => Text(meanings[code])))
  answer = ticked.map(code => "{code}").join(gap.text())
  for value in ["{sought}", Text(meanings[sought])] {
    is_only_choice = chosen == [meanings[sought]]
    expect statuses([answer], codes, "has {value}") == [blank_status(chosen.has(meanings[sought]))]
    expect statuses([answer], codes, "= {value}") == [blank_status(is_only_choice)]
    expect statuses([answer], codes, "!= {value}") == [blank_status(not is_only_choice)]
  }

  written = downloads.dataset_rows(survey("crops", [answer], codes))[1][2]
  separator = if meanings.any(meaning => meaning.has(' ')) { "; " } else { " " }
  expect written.split_text(separator).list().map(it => Text(it)) == chosen
}

// Some of these look like lists or codes, but none is one of the codes 0 to 4.
const awkward = ["rice", "rice bean", "1 2", "2 muri", "हो", "no", "50", "02"]

type Awkward = Size where it < awkward.size

test "a rule gives the same statuses whether it names a code or its meaning" (
  drawn: [Awkward; 5],
  lists: List<Ticked>,
  others: List<Other>,
  sought: Small,
) {
  meanings = drawn.map(at => awkward[at])
  answers = lists.map(ticked => ticked.map(code => "{code}").join(" "))
    + others.map(other => other.text())
    + awkward.map(text => Text(text))
  for sign in ["=", "!=", "has"] {
    expect statuses(answers, naming(meanings), "{sign} {sought}")
      == statuses(answers, naming(meanings), "{sign} {meanings[sought]}")
  }
}

fn with_zeros(number: Int, width: Size, places: Size) -> Text {
  number.zero_pad(width) + if places == 0 { "" } else { ".{"0".repeat(places)}" }
}

test "a rule about a code's number gives the same statuses once the codes are named" (
  drawn: [Awkward; 5],
  numbers: List<(Awkward, Small, Small)>,
  others: List<Other>,
  code_width: Small,
  sought: Small,
  sought_width: Small,
  sought_places: Small,
) {
  padded = numbers.map(((number, width, places)) => with_zeros(number, width, places))
  value = with_zeros(sought, sought_width, sought_places)
  answers = padded + others.map(other => other.text())
  scale = naming(drawn.map(at => awkward[at]), width: code_width)
  for sign in [">", ">=", "<", "<="] {
    expect statuses(answers, scale, "{sign} {value}") == statuses(answers, "", "{sign} {value}")
  }

  distinct = naming(overlapping, width: code_width)
  for sign in ["=", "!="] {
    expect statuses(padded, distinct, "{sign} {value}") == statuses(padded, "", "{sign} {value}")
  }
}

// No two of these say the same, and none is one of the codes 0 to 4.
const unlike = ["हो", "no", "don't know", "50", "-50", "50 or more", "5.5", "5-5", "A", "A-"]

type Unlike = Size where it < unlike.size

test "a rule about a code is met by the codes with its meaning, and fails for the rest" (
  drawn: [Unlike; 5],
  given: List<Small>,
  sought: Small,
) {
  (codes, answers) = (naming(drawn.map(at => unlike[at])), given.map(code => "{code}"))
  for value in ["{sought}", "“{unlike[drawn[sought]]}”"] {
    for sign in ["=", "!=", "has"] {
      expect statuses(answers, codes, "{sign} {value}")
        == given.map(code => blank_status((drawn[code] == drawn[sought]) == (sign != "!=")))
    }
  }
}

test "a sign, a point or a slash is never dropped to make an answer a code" {
  answer = each("-1", "9", "0b", "1/2", "1.2.1", "1-2", "1.")
  expect downloaded(
    survey("a", [answer], "in a: 1 means rice, 2 means maize, -9 means refused, b means bean")
  ) == ["{answer}|answered"]
}

test "a list that ends in a long code isn't an amount" {
  expect downloaded(survey("a", ["1,9999"], "in a: 1 means rice, 9999 means other"))
    == ["rice other|answered"]
}

test "a code that's named twice over has its first spelling, in answers and rules alike" {
  codes = "in crops: 1 means rice, 1 means Rice"
  expect downloaded(survey("crops,kg", ["1|"], "{codes}\nask kg if crops = 1"))
    == ["rice|answered||missing"]
}

test "a third code beside yes and no settles a rule about one of them" {
  codes = each("1 means yes, 2 means no, 3 means shared", "1 means हो, 2 means होइन, 3 means साझा")
  rules = "in toilet: {codes}\nask kind if toilet = {each("1", "yes")}"
  combined = survey("toilet,kind", ["1|", "2|", "3|"], rules)
  expect downloads.dataset_rows(combined)[1..].map(row => row[5])
    == ["missing", "skipped", "skipped"]
  expect to_visit(combined) == ["H1"] and warnings(combined).is_empty()
}

test "two codes aren't one because their meanings differ only by a sign" {
  codes = "in crops: 1 means A, 2 means A-"
  expect statuses(["1", "2"], codes, each("= 2", "has 2", "= a-")) == ["skipped", "missing"]
}

test "a rule can spell a meaning with other punctuation, but a number is just that number" {
  expect statuses(["2", "1"], crops, each("= Sweet_Potato", "has sweet-potato"))
    == ["missing", "skipped"]
  expect statuses(["97", "1"], "in crops: 97 means -1", "= 1") == ["skipped", "missing"]
}

test "a code for “refused” still decides nothing where yes and no aren't codes" {
  expect statuses(["98", "no"], "in crops: 98 means refused", "= yes") == ["undecided", "skipped"]
}

test "a code is still a code in an export that writes 1 as 1.0" {
  rules = "in home: 1 means own, 2 means rent, 98 means refused\nask deed if home = 1"
  expect downloaded(survey("home,deed", ["1.0|", "2.0|", "98.00|"], rules))
    == ["own|answered||missing", "rent|answered||skipped", "refused|answered||skipped"]
}

test "choices that no amount is grouped like aren't taken for one" {
  rules = "in crops: 1 means rice, 2 means maize, 998 means other\nask kg if crops has rice"
  expect downloaded(survey("crops,kg", ["1,2,998|"], rules))
    == ["rice maize other|answered||missing"]
}

// Groups the last three digits, and then those before them in twos for lakhs, or threes.
fn grouped(digits: Str, step: Size, size: Size = 3) -> Text {
  if digits.size <= size { return digits }

  at = digits.size - size
  "{grouped(digits[..at], step, size: step)},{digits[at..]}"
}

test "commas make an amount of thousands or lakhs, and a list of any other codes" (
  amount: u32,
  ticked: Ticked,
  last: Small,
) {
  codes = "{naming(overlapping)}, 998 means other"
  written = grouped("{Int(amount) + 1000}", each(2, 3))
  expect downloaded(survey("crops", [written], codes)) == ["{written}|answered"]

  choices = ticked + [last]
  answer = "{choices.map(code => "{code}").join(",")},998"
  expect downloaded(survey("crops", [answer], codes))
    == ["{choices.map(code => Text(overlapping[code])).join("; ")}; other|answered"]
}

test "a list of long codes has its choices, though it reads as an amount" {
  codes = "in crops: 101 means rice, 102 means maize, 103 means millet"
  rules = "{codes}\nask kg if crops has {each("101", "rice")}"
  combined = survey("crops,kg", ["101,102|", "102,101|40", "102,103|", "101 102|"], rules)
  expect downloaded(combined) == [
    "101,102|answered||missing",
    "102,101|answered|40|answered",
    "102,103|answered||skipped",
    "rice maize|answered||missing",
  ]
  expect to_visit(combined) == ["H1", "H4"]
}

test "an answer that stays as written has a choice by its code or by its meaning" {
  codes = "in crops: 1 means rice, 3 means rice bean, 4 means maize, 998 means other"
  with_rice: List<Text> = ["1|3", "1/3", "1,998", "4 rice"]
  without: List<Text> = ["3|4", "11|3", "-1", "1.5"]
  rows = (with_rice + without + ["3", "3 4"]).map(answer => "{answer}\t")
  expect downloaded(survey("crops,kg", rows, "{codes}\nask kg if crops has rice", gap: "\t"))
    == with_rice.map(it => "{it}|answered||missing")
      + (without + ["rice bean", "rice bean; maize"]).map(it => "{it}|answered||skipped")
}

const pieces = ["1", "2", "01", "101", "102", "7", "-1", "1.5", "rice", "bean"]
const gaps = [" ", ",", "; ", "|", "/", " and "]

type Piece = Size where it < pieces.size
type AnyGap = Size where it < gaps.size
type Pieces = List<Piece> where 1 <= it.size <= 3

const long_and_short = "in crops: 1 means rice, 2 means rice bean, 101 means Rice, 102 means maize"

// Returns those of the drawn answers that `long_and_short` leaves as they were written.
fn unreplaced(drawn: [(Pieces, AnyGap)]) -> List<Text> {
  drawn
    .map(((parts, gap)) => parts.map(at => Text(pieces[at])).join(gaps[gap]))
    .filter(it => downloaded(survey("crops", [it], long_and_short, gap: "\t")) == ["{it}|answered"])
}

test "an answer whose codes aren't replaced has a choice just if it would with no codes" (
  drawn: List<(Pieces, AnyGap)>,
) {
  answers = unreplaced(drawn)
  for names in ["1|101|rice", "2|rice bean", "102|maize"] {
    values = names.split('|').list()
    expected = statuses(answers, "", values.map(value => "has {value}").join(" or crops "))
    for value in values {
      expect statuses(answers, long_and_short, "has {value}") == expected
    }
  }
}

test "naming codes takes no “has” from such an answer, however the rule spells its value" (
  drawn: List<(Pieces, AnyGap)>,
) {
  answers = unreplaced(drawn)
  for value in pieces[..] + ["1 2", "1 7", "rice-bean"] {
    check = "has “{value}”"
    named = statuses(answers, long_and_short, check)
    for at, status in statuses(answers, "", check) {
      expect status == "skipped" or named[at] == "missing"
    }
  }
}

test "an amount has the codes between its commas" {
  expect statuses(["98,000", "9,800"], "in crops: 98 means refused", "has refused")
    == ["missing", "skipped"]
}

test "words for yes and no among codes for them are rewritten and listed, apart from छ" {
  answers: List<Text> = ["1", "2", "1", "2", "1", "हो", "Yes", "छैन", "छ"]
  combined = survey("farms", answers, "in farms: 1 means yes, 2 means no")
  expect downloaded(combined)
    == ["yes", "no", "yes", "no", "yes", "yes", "yes", "no", "छ"].map(it => "{it}|answered")
  expect changes.list(combined).map(it => "{it.written} {it.change.name}")
    == ["हो yes_or_no", "Yes yes_or_no", "छैन yes_or_no", "1 code", "2 code"]
}
