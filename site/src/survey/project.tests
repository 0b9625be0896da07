import json

test "a new version never takes an old one's id or another's name" {
  var project = Project.blank()
  _ = project.add_version()
  project.remove_version(1)
  _ = project.add_version()
  expect project.versions.map(it => (it.id, it.name)) == [(2, "Version 2"), (3, "Version 3")]
}

test "a version's matches go with it" {
  links = [1, 2].map(form_id => Link { form_id, column: "a", group: "b" })
  var project = Project { ..Project.blank(), links }
  project.remove_version(1)
  expect project.links == [links[1]]
}

test "an older project's choices follow their columns, once" {
  saved = """
    \{"versions":[
      \{"id":1,"name":"A","export_text":"id,2_tole,7 day spend,Q5_1_kg,Q6_2_kg,Q7 other,Q8 other"},
      \{"id":2,"name":"B","export_text":"id,30 day spend,weekly,Q8 other,9_roof"},
      \{"id":3,"name":"C","export_text":"id,,unreadable"}],
    "next_id":4,"blank_marks":"-99",
    "links":[\{"form_id":2,"column":"weekly","group":"day spend"}],
    "kept_apart":[["q5 1 kg","roof"]],"place":PLACE,"waived":["q6 2 kg","q8 other","other","gone"]}
    """
  project = from_saved(saved.replace("PLACE", json.encode(Choice.named("tole"))))
    else panic("it can't be read")
  expect project.versions.size == 3 and project.next_id == 4 and project.blank_marks == "-99"
  expect project.links.map(it => (it.form_id, it.column, it.group))
    == [(2, "weekly", "7 day spend")]
  expect project.kept_apart == [("1 kg", "9 roof")] and project.place == :named("2 tole")
  expect project.unticked.map(it => it.group) == ["2 kg", "q8 other", "other", "gone"]

  newer = Project {
    ..each(project, Project.blank()),
    versions: project.versions,
    unticked: [Anchor { group: "day spend" }],
  }

  expect from_saved(json.encode(newer)) == newer
}

test "a version's findings go with it, and an older project has none" {
  findings = [1, 2].map(version_id => Finding {
    about: finding.Subject { version_id, id_column: "id", household: "A", column: "a" },
    was: "",
    outcome: if version_id == 1 { :nothing_new } else { :answer(" २") },
  })

  var project = Project { ..Project.blank(), findings }
  expect from_saved(json.encode(project)) == project
  project.remove_version(1)
  expect project.findings == [findings[1]]
  expect from_saved("\{\"versions\":[]}")?.findings == some([])
}

test "lists of choices are saved and outlast a version, and an older project has none" {
  origins = [Origin { version_id: 1, column: "Q4_crops" }]
  lists = [ChoiceList { group: "crops", origins, typed: "rice, धान" }]
  var project = Project { ..Project.blank(), choice_lists: lists }
  expect from_saved(json.encode(project)) == project
  project.remove_version(1)
  expect project.choice_lists == lists
  expect from_saved("\{\"versions\":[]}")?.choice_lists == some([])
}
