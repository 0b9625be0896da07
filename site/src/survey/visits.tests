import ./helpers { farm_survey, make_form }
import ./rulebook
import ./sheet

fn show(found: [Visit]) -> List<Text> {
  found.flat_map(
    visit => visit.items.map(it => "{visit.household} {it.need.label} {it.question}: {it.note}")
  )
}

test "each trouble is listed once, at the question where it began" {
  expect show(plan(farm_survey(), none)) == [
    "C Recheck farms: It says “no”, and yet there's an answer for land.",
    "D Ask farms: It was left blank. The answer decides whether to ask land and crops.",
    "E Ask land: It was left blank. The answer decides whether to ask crops.",
    "A Ask goats: It was left blank.",
    "A Clarify farms: It says “yse”, which doesn't settle whether to ask land.",
    "A Ask ward: It was left blank.",
  ]
}

test "an answer off the path is traced back through the questions that were skipped" {
  rules = "ask land if farms = yes\nask crops if land > 0"
  combined = Dataset([make_form(1, "id,farms,land,crops\nA,no,,rice\nB,,0,rice", rules: rules)], [])
  expect show(plan(combined, none)) == [
    "A Recheck farms: It says “no”, and yet there's an answer for crops.",
    "B Ask farms: It was left blank. The answer decides whether to ask land.",
    "B Recheck land: It says “0”, and yet there's an answer for crops.",
  ]
}

test "a household drops off the list when all its questions are waived" {
  expect without(["farms", "goats"], plan(farm_survey(), none))
      .map(it => (it.household, it.items.size))
    == [("E", 1), ("A", 1)]
}

test "visits go in order of place, with unknown places last" {
  combined = Dataset([make_form(1, "id,Ward no,a\nA,,1\nB,१०,\nC,2,\nD,Besi,\nE,10,\n,3,1")], [])
  expect plan(combined, likely_place(combined.questions)).map(it => (it.household, it.place))
    == [("C", "2"), ("B", "10"), ("E", "10"), ("D", "Besi"), ("A", none)]
}

test "a trouble that goes back to the household's id is listed too" {
  version = make_form(1, "id,ward,a\n,1,\nK7,1,\n5,1,3\n200,1,3", rules: "ask a if id > 100")
  planned = plan(Dataset([version], []), none)
  expect show(planned) == [
    "No id (line 2) Ask id: It was left blank. The answer decides whether to ask a.",
    "K7 Clarify id: It says “K7”, which doesn't settle whether to ask a.",
    "5 Recheck id: It says “5”, and yet there's an answer for a.",
  ]
  expect without(["", "id", "ward", "a"], planned) == planned
}

test "an id in the middle of a skipped section sends nobody back" {
  pasted = sheet.parse("farms,land,id,crops\nno,,A,\nno,,B,rice\nyes,1,,rice")
  book = rulebook.parse("ask land to crops if farms = yes", pasted.columns)
  expect show(plan(Dataset([Form(1, "V1", pasted, 2, book, [])], []), none))
    == ["B Recheck farms: It says “no”, and yet there's an answer for crops."]
}
