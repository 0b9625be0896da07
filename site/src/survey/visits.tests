import ./finding { Outcome }
import ./helpers { farm_survey, finding_in, make_form, visited_form }
import ./places
import ./rulebook
import ./sheet

fn show(found: [Visit]) -> List<Text> {
  found.flat_map(
    visit => visit.items.map(it => "{visit.household} {it.need.label} {it.question}: {it.note}")
  )
}

test "each trouble is listed once, at the question where it began" {
  expect show(plan(farm_survey(), none)) == [
    "C Recheck farms: It says “no”, and yet there's an answer for land.",
    "D Ask farms: It was left blank. The answer decides whether to ask land and crops.",
    "E Ask land: It was left blank. The answer decides whether to ask crops.",
    "A Ask goats: It was left blank.",
    "A Clarify farms: It says “yse”, which doesn't settle whether to ask land.",
    "A Ask ward: It was left blank.",
  ]
}

test "an answer off the path is traced back through the questions that were skipped" {
  rules = "ask land if farms = yes\nask crops if land > 0"
  combined = Dataset([make_form(1, "id,farms,land,crops\nA,no,,rice\nB,,0,rice", rules: rules)], [])
  expect show(plan(combined, none)) == [
    "A Recheck farms: It says “no”, and yet there's an answer for crops.",
    "B Ask farms: It was left blank. The answer decides whether to ask land.",
    "B Recheck land: It says “0”, and yet there's an answer for crops.",
  ]
}

test "a household drops off the list when all its questions are unticked" {
  expect without(["farms", "goats"], plan(farm_survey(), none))
      .map(it => (it.household, it.items.size))
    == [("E", 1), ("A", 1)]
}

test "visits go in order of place, with unknown places last" {
  combined = Dataset([make_form(1, "id,Ward no,a\nA,,1\nB,१०,\nC,2,\nD,Besi,\nE,10,\n,3,1")], [])
  expect plan(combined, places.likeliest(combined.questions)).map(it => (it.household, it.place))
    == [("C", "2"), ("B", "10"), ("E", "10"), ("D", "Besi"), ("A", none)]
}

test "a trouble that goes back to the household's id is listed too" {
  version = make_form(1, "id,ward,a\n,1,\nK7,1,\n5,1,3\n200,1,3", rules: "ask a if id > 100")
  planned = plan(Dataset([version], []), none)
  expect show(planned) == [
    "No id (line 2) Ask id: It was left blank. The answer decides whether to ask a.",
    "K7 Clarify id: It says “K7”, which doesn't settle whether to ask a.",
    "5 Recheck id: It says “5”, and yet there's an answer for a.",
  ]
  expect without(["", "id", "ward", "a"], planned) == planned
}

test "an id in the middle of a skipped section sends nobody back" {
  pasted = sheet.parse("farms,land,id,crops\nno,,A,\nno,,B,rice\nyes,1,,rice")
  book = rulebook.parse("ask land to crops if farms = yes", pasted.columns)
  expect show(plan(Dataset([Form(1, "V1", pasted, 2, book, [])], []), none))
    == ["B Recheck farms: It says “no”, and yet there's an answer for crops."]
}

fn visits_for(row: Str, rules: Str) -> List<Text> {
  show(plan(Dataset([make_form(1, "id,a,b,c,d\nH,{row}", rules: rules)], []), none))
}

test "a doubt with two causes is listed at both, and once at each" {
  expect visits_for("some,few,,1", "ask c if a > 0 or b > 0") == [
    "H Clarify a: It says “some”, which doesn't settle whether to ask c.",
    "H Clarify b: It says “few”, which doesn't settle whether to ask c.",
  ]
  expect visits_for(",,,", "ask b, c if a > 0\nask d if b > 0 or c > 0")
    == ["H Ask a: It was left blank. The answer decides whether to ask b, c and d."]
}

test "an unconfirmed answer is only rechecked if it rules a later answer out" {
  rules = "ask b if a > 0\nask c if b > 0\nask d if c > 0"
  expect visits_for(",1,1,", rules)
    == ["H Ask a: It was left blank. The answer decides whether to ask b, c and d."]
  expect visits_for(",0,,1", rules) == [
    "H Ask a: It was left blank. The answer decides whether to ask b.",
    "H Recheck b: It says “0”, and yet there's an answer for d.",
  ]
}

test "an answer that leaves any question in doubt is to be clarified, and not just rechecked" {
  expect visits_for("some,1,,1", "ask b if a = lots\nask c if a > 0")
    == ["H Clarify a: It says “some”, which doesn't settle whether to ask b and c."]
}

test "the message has every place, household and question" {
  combined = Dataset([make_form(1, "id,ward,a,b\nA,2,,\nB,1,,1\nC,2,1,\nD,1,1,1")], [])
  ward = combined.questions[0]
  expect as_message(trips(plan(combined, ward), ward)).lines() == [
    "ward: 1",
    "B – Ask a. It was left blank.",
    "",
    "ward: 2",
    "A – Ask a. It was left blank.",
    "A – Ask b. It was left blank.",
    "C – Ask b. It was left blank.",
  ]
}

test "an answer that can't be read is clarified on the same visit as the blank before it" {
  expect visits_for(",some,,1", "ask b if a = yes\nask c if b > 0") == [
    "H Ask a: It was left blank. The answer decides whether to ask b and c.",
    "H Clarify b: It says “some”, which doesn't settle whether to ask c.",
  ]
}

test "an id in the middle of a section that's in doubt doesn't change what the team is told" {
  pasted = sheet.parse("farms,land,id,crops\nsome,1,A,rice")
  rules = "ask land, crops if farms has all\nskip land to crops if farms = no"
  version = Form(1, "V1", pasted, 2, rulebook.parse(rules, pasted.columns), [])
  expect show(plan(Dataset([version], []), none))
    == ["A Recheck farms: It says “some”, and yet there's an answer for land and crops."]
}

fn tasks_after(version: Form, found: [(Str, Str, Outcome)]) -> List<Text> {
  findings = found.map(it => finding_in(version, it.0, it.1, it.2))
  show(plan(Dataset([version.with_findings(findings)], []), none)).map(it => Text(it.cut(':').0))
}

test "items come and go as answers are found" {
  (version, others) = (visited_form(), ["B Recheck farms", "C Clarify land"].map(it => Text(it)))
  farms: (Str, Str, Outcome) = ("A", "farms", :answer("हो"))
  expect tasks_after(version, []) == ["A Ask farms"] + others
  expect tasks_after(version, [farms]) == ["A Ask land"] + others
  expect tasks_after(version, [farms, ("A", "land", :answer("२"))]) == ["A Ask crops"] + others
}

test "a question with a finding isn't listed again, even if that settled nothing" {
  found: [(Str, Str, Outcome)] = [
    ("A", "farms", each(Outcome.nothing_new, Outcome.answer("maybe"))),
    ("B", "farms", each(Outcome.nothing_new, Outcome.answer("no"))),
    ("C", "land", each(Outcome.nothing_new, Outcome.answer("4 ropani"))),
  ]
  expect tasks_after(visited_form(), found) == []
}

test "a doubt with two causes is still listed at the one that has no finding" {
  version = make_form(1, "id,a,b,c\nH,,few,", rules: "ask c if a > 0 or b > 0")
  expect tasks_after(version, [("H", "a", :nothing_new)]) == ["H Clarify b"]
  expect tasks_after(version, [("H", "b", :nothing_new)]) == ["H Ask a"]
}

test "an item that takes no finding says why" {
  version = make_form(1, "id,a,b\n,,1\n200,,1\n200,,1\nK7,,1\n300,,1", rules: "ask a if id > 100")
  expect plan(Dataset([version], []), none).flat_map(visit => visit.items.map(it => it.takes)) == [
    :no_finding(:is_id),
    :no_finding(:repeated_id),
    :no_finding(:repeated_id),
    :no_finding(:is_id),
    :finding(Subject { version_id: 1, id_column: "id", household: "300", column: "a" }),
  ]
}
