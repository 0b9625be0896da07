fn version_with(export_text: Str, rules_text: Str = "") -> Version {
  Version { id: 1, name: "A", export_text, rules_text }
}

test "a version with a mistake has no interviews to give" {
  expect version_with(" ").reading("") is :empty
  expect version_with("", rules_text: "ask b if a = 1").reading("") is :bad_export(_)
  expect version_with("a,b\n1,", rules_text: "ask c if a = 1").reading("") is :bad_rules(_, _)
  expect version_with("a,b\n1,", rules_text: "ask b if a = 1").reading("") is :ready(_, _)
}

test "the household's id is found by a usual name, or by the supervisor's choice" {
  guessing = version_with("")
  expect guessing.find_household_column(["_id", "ward", "HH_ID"]) == 2
  expect guessing.find_household_column(["household size", "farms"]) is none
  expect Version { ..guessing, household_column: :named("b") }.find_household_column(["id", "b"])
    == 1
  expect Version { ..guessing, household_column: :nothing }.find_household_column(["id"]) is none
}

// With no time limit, a test is limited in its steps, which don't depend on the machine.
test "the work of reading a version grows with its names and its rules, and not their product" {
  wording = "तपाईंको परिवारले गएको वर्षमा कति जग्गामा खेती गर्नुभयो"
  names = List.filled_by(900, n => "Q{n}. {wording} {n}?")

  // A rule can call a question by its number, by the rest, or by its whole name.
  form = each("QN", "{wording} N", "QN. {wording} N?")
  called = List.filled_by(names.size, n => form.replace("N", "{n}"))
  rules = called.chunks(3).map(it => {
    "in {it[0]}: 1 means yes\nask {it[1]} to {it[2]} if {it[0]} = yes"
  })

  version = version_with("id,{names.join(",")}\nA", rules_text: rules.join("\n"))
  found = version.reading("").form() else panic("it has a mistake")
  expect found.rules.size == 300 and found.rules[299].targets == [899, 900]
}
