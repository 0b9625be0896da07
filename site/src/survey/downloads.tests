import ./helpers { farm_survey, finding_in, make_form, visited_form }
import ./project { Version }

fn lines(rows: [List<Text>]) -> List<Text> { rows.map(row => row.join("|")) }

test "the dataset has each answer beside its status, and nothing in a blank" {
  expect lines(dataset_rows(farm_survey())) == [
    "household|version|goats|goats_status|ward|ward_status|farms|farms_status|land|land_status|crops|crops_status",
    "A|V1||absent|1|answered|yes|answered|2|answered|rice|answered",
    "B|V1||absent|1|answered|no|answered||skipped||skipped",
    "C|V1||absent|2|answered|no|answered|0|off_path||skipped",
    "D|V1||absent|2|answered||missing||undecided||undecided",
    "E|V1||absent|2|answered|yes|answered||missing|maize|unconfirmed",
    "F|V2|3|answered|1|answered|हो|answered|4|answered||absent",
    "A|V2||missing||missing|yse|answered||undecided||absent",
  ]
}

test "there's a reason for each of the 17 blanks and the 2 flagged answers" {
  found = lines(reason_rows(farm_survey()))
  expect found.size == 1 + 17 + 2
  expect found.filter(line => line.starts_with("C|")) == [
    "C|V1|goats||absent|V1 doesn't have this question.",
    "C|V1|land|0|off_path|Shouldn't have been asked, because farms is “no”.",
    "C|V1|crops||skipped|Not asked, because land should have been skipped.",
  ]
}

test "the counts have a column for each status" {
  expect lines(count_rows(farm_survey())) == [
    "question|answered|skipped|absent|missing|declined|undecided|off_path|unconfirmed|interviews",
    "goats|1|0|5|1|0|0|0|0|7",
    "ward|6|0|0|1|0|0|0|0|7",
    "farms|6|0|0|1|0|0|0|0|7",
    "land|2|1|0|1|0|2|1|0|7",
    "crops|1|2|2|0|0|1|0|1|7",
  ]
}

test "the visits have a row for each question" {
  combined = Dataset([make_form(1, "id,ward,a\nA,4,")], [])
  expect lines(visit_rows(visits.plan(combined, combined.questions[0]))) == [
    "place|household|version|task|question|note|answer|nothing_new",
    "4|A|V1|Ask|a|It was left blank.||",
  ]
}

test "the findings have a row each, with the answer as it was typed" {
  found = [
    finding_in(visited_form(), "B", "farms", :answer("हो")),
    finding_in(visited_form(), "A", "farms", :nothing_new),
  ]
  fresh = make_form(1, "id,farms\nA,yes\nB,no")
  expect lines(finding_rows(ledger.lines(found, [Version { id: 1, name: "V1" }], [fresh]))) == [
    "household|version|question|was|answer|nothing_new|state",
    "B|V1|farms|no|हो||used",
    "A|V1|farms|||x|set_aside",
  ]
}

test "a spreadsheet won't run an answer as a formula" {
  file = as_csv([["-1", "a,b", ""], ["=1+1"]])
  expect file.starts_with("\u{feff}")
  expect csv.rows(file, ',') == [["-1", "a,b", ""], ["'=1+1"]]
}

test "no two columns of the dataset have the same name" {
  version = make_form(1, "id,land,land_status,version,household\nA,3,owned,2,Rai")
  expect lines(dataset_rows(Dataset([version], []))) == [
    "household_|version_|land|land_status_|land_status|land_status_status|version|version_status|household|household_status",
    "A|V1|3|answered|owned|answered|2|answered|Rai|answered",
  ]
}

test "any rows are read back from the file, apart from the ' before a formula" (
  pairs: List<(Text, Text)>,
) {
  rows: List<List<Text>> = pairs.map(((a, b)) => [a, b])
  expect csv.rows(as_csv(rows), ',').map(row => row.map(entry => csv.unescape_formula(entry)))
    == rows
}

test "a large survey's files are written to their last rows" {
  names = List.filled_by(60, n => "q{n}x").join(",")
  rows = List.filled_by(1500, n => "H{n},{"१,".repeat(59)}")
  combined = Dataset([make_form(1, "id,{names}\n{rows.join("\n")}")], [])
  file = as_csv(dataset_rows(combined)).lines()
  expect file.size == 1501 and file[1500] == "H1499,V1,{"1,answered,".repeat(59)},missing"
  expect as_csv(reason_rows(combined)).lines().size == 1501
  expect as_csv(visit_rows(visits.plan(combined, none))).lines().size == 1501
}
