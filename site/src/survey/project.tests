fn version_with(export_text: Str, rules_text: Str = "") -> Version {
  Version { id: 1, name: "A", export_text, rules_text }
}

test "a version with a mistake has no interviews to give" {
  expect version_with(" ").reading("") is :empty
  expect version_with("", rules_text: "ask b if a = 1").reading("") is :bad_export(_)
  expect version_with("a,b\n1,", rules_text: "ask c if a = 1").reading("") is :bad_rules(_, _)
  expect version_with("a,b\n1,", rules_text: "ask b if a = 1").reading("") is :ready(_, _)
}

test "the household's id is found by a usual name, or by the supervisor's choice" {
  guessing = version_with("")
  expect guessing.find_household_column(["_id", "ward", "HH_ID"]) == 2
  expect guessing.find_household_column(["household size", "farms"]) is none
  expect Version { ..guessing, household_column: :named("b") }.find_household_column(["id", "b"])
    == 1
  expect Version { ..guessing, household_column: :nothing }.find_household_column(["id"]) is none
}

test "a new version never takes an old one's id or another's name" {
  var project = Project.blank()
  _ = project.add_version()
  project.remove_version(1)
  _ = project.add_version()
  expect project.versions.map(it => (it.id, it.name)) == [(2, "Version 2"), (3, "Version 3")]
}

test "a version's matches go with it" {
  links = [1, 2].map(form_id => Link { form_id, column: "a", group: "b" })
  var project = Project { ..Project.blank(), links }
  project.remove_version(1)
  expect project.links == [links[1]]
}
