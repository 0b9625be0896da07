import ./helpers { finding_in, make_form, visited_form }

const pasted = [Version { id: 1, name: "Monsoon" }]

test "an answer that a rule can't read is pointed out, while it's in use" {
  version = visited_form()
  found = [
    finding_in(version, "C", "land", :answer("4 ropani")),
    finding_in(version, "A", "land", :answer("४")),
    finding_in(version, "B", "farms", :answer("perhaps")),
    finding_in(version, "B", "crops", :answer("perhaps")),
    finding_in(version, "D", "land", :nothing_new),
  ]
  expect lines(found, pasted, [version]).map(it => it.is_unreadable)
    == [true, false, true, false, false]
  expect lines(found, pasted, []).map(it => (it.version, it.standing, it.is_unreadable))
    == List.filled(5, (Text("Monsoon"), Standing.set_aside(:unread_version), false))
}

test "changing a finding whose entry has changed puts it back in use" {
  older = finding_in(visited_form(), "C", "land", :answer("0"))
  fresh = [make_form(1, "id,land\nC,5")]
  expect lines([older], pasted, fresh)[0].exported == "5"
  newer = revised(older.about, :answer("6"), [older], fresh, [])
  expect newer.was == "5" and lines([newer], pasted, fresh)[0].standing is :used(_)
}

test "a finding whose household has gone can be changed, but not made" {
  older = finding_in(visited_form(), "C", "land", :answer("0"))
  fresh = [make_form(1, "id,land\nA,5")]
  expect revised(older.about, :nothing_new, [older], fresh, [])
    == Finding { ..older, outcome: :nothing_new }
  expect revised(older.about, :answer("NA"), [older], fresh, ["na"]) fails Obstacle.blank_answer
  expect revised(older.about, :nothing_new, [], fresh, []) fails Obstacle.unknown_id
}
