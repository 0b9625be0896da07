import ./helpers { farm_survey, finding_in, list_for, make_form, visited_form }
import ./versions { Version }

fn lines(rows: [List<Text>]) -> List<Text> { rows.map(row => row.join("|")) }

test "the dataset has each answer beside its status, and nothing in a blank" {
  expect lines(dataset_rows(farm_survey())) == [
    "household|version|goats|goats_status|ward|ward_status|farms|farms_status|land|land_status|crops|crops_status",
    "A|V1||absent|1|answered|yes|answered|2|answered|rice|answered",
    "B|V1||absent|1|answered|no|answered||skipped||skipped",
    "C|V1||absent|2|answered|no|answered|0|off_path||skipped",
    "D|V1||absent|2|answered||missing||undecided||undecided",
    "E|V1||absent|2|answered|yes|answered||missing|maize|unconfirmed",
    "F|V2|3|answered|1|answered|हो|answered|4|answered||absent",
    "A|V2||missing||missing|yse|answered||undecided||absent",
  ]
}

test "there's a reason for each of the 17 blanks and the 2 flagged answers" {
  found = lines(reason_rows(farm_survey()))
  expect found.size == 1 + 17 + 2
  expect found.filter(line => line.starts_with("C|")) == [
    "C|V1|goats||absent|V1 doesn't have this question.",
    "C|V1|land|0|off_path|Shouldn't have been asked, because farms is “no”.",
    "C|V1|crops||skipped|Not asked, because land should have been skipped.",
  ]
}

test "the counts have a column for each status" {
  expect lines(count_rows(farm_survey())) == [
    "question|answered|skipped|absent|missing|declined|undecided|off_path|unconfirmed|interviews",
    "goats|1|0|5|1|0|0|0|0|7",
    "ward|6|0|0|1|0|0|0|0|7",
    "farms|6|0|0|1|0|0|0|0|7",
    "land|2|1|0|1|0|2|1|0|7",
    "crops|1|2|2|0|0|1|0|1|7",
  ]
}

test "the visits have a row for each question" {
  combined = Dataset([make_form(1, "id,ward,a\nA,4,")], [])
  expect lines(visit_rows(visits.plan(combined, combined.questions[0]))) == [
    "place|household|version|task|question|note|answer|nothing_new",
    "4|A|V1|Ask|a|It was left blank.||",
  ]
}

test "the findings have a row each, with the answer as it was typed" {
  found = [
    finding_in(visited_form(), "B", "farms", :answer("हो")),
    finding_in(visited_form(), "A", "farms", :nothing_new),
  ]
  fresh = make_form(1, "id,farms\nA,yes\nB,no")
  expect lines(finding_rows(ledger.lines(found, [Version { id: 1, name: "V1" }], [fresh]))) == [
    "household|version|question|was|answer|nothing_new|state",
    "B|V1|farms|no|हो||used",
    "A|V1|farms|||x|set_aside",
  ]
}

test "a spreadsheet won't run an answer as a formula" {
  file = as_csv([["-1", "a,b", ""], ["=1+1"]])
  expect file.starts_with("\u{feff}")
  expect csv.rows(file, ',') == [["-1", "a,b", ""], ["'=1+1"]]
}

test "no two columns of the dataset have the same name" {
  version = make_form(1, "id,land,land_status,version,household\nA,3,owned,2,Rai")
  expect lines(dataset_rows(Dataset([version], []))) == [
    "household_|version_|land|land_status_|land_status|land_status_status|version|version_status|household|household_status",
    "A|V1|3|answered|owned|answered|2|answered|Rai|answered",
  ]
}

fn with_choices(combined: Dataset, typed: [(Str, Str)]) -> List<Text> {
  lines(dataset_rows(combined, lists: typed.map(((name, list)) => list_for(combined, name, list))))
}

test "each choice has a column of 1s and 0s, in the order typed" {
  worded = make_form(1, "id,crops\nA,rice maize")
  coded = make_form(
    2,
    "id,Q4_crops\nB,१ ३\nC,3\nD,2 other",
    rules: "in Q4: 1 means rice, 2 means maize, 3 means rice bean",
  )
  expect with_choices(Dataset([worded, coded], []), [("crops", "rice, maize, rice bean")]) == [
    "household|version|crops|crops_status|crops/rice|crops/maize|crops/rice bean",
    "A|V1|rice maize|answered|1|1|0",
    "B|V2|rice; rice bean|answered|1|0|1",
    "C|V2|rice bean|answered|0|0|1",
    "D|V2|2 other|answered|0|1|0",
  ]
}

test "a choice's column is named as the choice was read" {
  numbered = Dataset([make_form(1, "id,crops\nA,1 3\nB,13\nC,०१")], [])
  expect with_choices(numbered, [("crops", " १,, 3 , 1")]) == [
    "household|version|crops|crops_status|crops/1|crops/3",
    "A|V1|1 3|answered|1|1",
    "B|V1|13|answered|0|0",
    "C|V1|01|answered|1|0",
  ]
  worded = Dataset([make_form(1, "id,crops\nA,rice maize\nB,millet\nC,Rice\nD,ricebean")], [])
  expect with_choices(worded, [("crops", "rice, RICE")])[0]
    == "household|version|crops|crops_status|crops/rice"
}

test "a blank is empty under each choice, and a flagged answer has its 1s and 0s" {
  found = with_choices(farm_survey(), [("land", "0"), ("crops", "rice, maize")])
  expect found.map(line => line.split('|').list()[8..].join("|")) == [
    "land|land_status|land/0|crops|crops_status|crops/rice|crops/maize",
    "2|answered|0|rice|answered|1|0",
    "|skipped|||skipped||",
    "0|off_path|1||skipped||",
    "|undecided|||undecided||",
    "|missing||maize|unconfirmed|0|1",
    "4|answered|0||absent||",
    "|undecided|||absent||",
  ]
}

test "a choice's column gives way to a question" {
  combined = Dataset([make_form(1, "id,crops,crops/rice,fuel\nA,rice,1,wood gas")], [])
  expect with_choices(combined, [("fuel", "gas, dung"), ("crops", "rice")]) == [
    "household|version|crops|crops_status|crops/rice_|crops/rice|crops/rice_status|fuel|fuel_status|fuel/gas|fuel/dung",
    "A|V1|rice|answered|1|1|answered|wood gas|answered|1|0",
  ]
}

test "a choice's column gives way to a later status, and to an earlier choice" {
  combined = Dataset([make_form(1, "id,a,a/b")], [])
  expect with_choices(combined, [("a", "b_status, b, b_, b/c"), ("a/b", "c")])
    == ["household|version|a|a_status|a/b_status_|a/b_|a/b__|a/b/c|a/b|a/b_status|a/b/c_"]
}

test "any rows are read back from the file, apart from the ' before a formula" (
  pairs: List<(Text, Text)>,
) {
  rows: List<List<Text>> = pairs.map(((a, b)) => [a, b])
  expect csv.rows(as_csv(rows), ',').map(row => row.map(entry => csv.unescape_formula(entry)))
    == rows
}

test "a large survey's files are written to their last rows" {
  names = List.filled_by(60, n => "q{n}x").join(",")
  rows = List.filled_by(1500, n => "H{n},{"१,".repeat(59)}")
  combined = Dataset([make_form(1, "id,{names}\n{rows.join("\n")}")], [])
  file = as_csv(dataset_rows(combined)).lines()
  expect file.size == 1501 and file[1500] == "H1499,V1,{"1,answered,".repeat(59)},missing"
  expect as_csv(reason_rows(combined)).lines().size == 1501
  expect as_csv(visit_rows(visits.plan(combined, none))).lines().size == 1501
}

test "a large survey's choices are written to its last row" {
  set_time_limit(120s)
  rows = List.filled_by(1500, n => "H{n},{n % 12} 11,")
  combined = Dataset([make_form(1, "id,crops,fuel\n{rows.join("\n")}")], [])
  typed = List.filled_by(12, n => "{n}").join(",")
  file = with_choices(combined, [("crops", typed), ("fuel", "gas")])
  expect file.size == 1501
  expect file[1499] == "H1498|V1|10 11|answered|{"0|".repeat(10)}1|1||missing|"
  expect file[1500] == "H1499|V1|11 11|answered|{"0|".repeat(11)}1||missing|"
}
