fn one(household: Str, outcome: Outcome, id_column: Str = "id") -> Finding {
  Finding { about: Subject { version_id: 1, id_column, household, column: "a" }, was: "", outcome }
}

test "a newer finding replaces the older, where that was" {
  (a, b, newer) = (one("A", :answer("1")), one("B", :nothing_new), one("A", :nothing_new))
  expect recorded([a, b], [newer]) == [newer, b]
  expect without(b.about, recorded([a], [b])) == [a]
}

test "the same id from another column is another household, so it replaces nothing" {
  (by_id, by_house) = (one("7", :answer("1")), one("7", :answer("2"), id_column: "house"))
  expect recorded([by_id], [by_house]) == [by_id, by_house]
}
