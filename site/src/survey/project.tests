import ./anchors { Origin }
import ./helpers { opened, reloaded }

test "a new version never takes an old one's id or another's name" {
  var project = Project.blank()
  _ = project.add_version()
  project.remove_version(1)
  _ = project.add_version()
  expect project.versions.map(it => (it.id, it.name)) == [(2, "Version 2"), (3, "Version 3")]
}

test "a version's matches go with it" {
  links = [1, 2].map(id => Link(id, "a", "b"))
  var project = Project { ..Project.blank(), links }
  project.remove_version(1)
  expect project.links == [links[1]]
}

test "a version's findings go with it, and an older project has none" {
  findings = [1, 2].map(version_id => Finding {
    about: finding.Subject { version_id, id_column: "id", household: "A", column: "a" },
    was: "",
    outcome: if version_id == 1 { :nothing_new } else { :answer(" २") },
  })

  var project = Project { ..Project.blank(), findings }
  expect reloaded(project) == project
  project.remove_version(1)
  expect project.findings == [findings[1]]
  expect opened("\{\"versions\":[]}").findings == []
}

test "lists of choices are saved and outlast a version, and an older project has none" {
  origins = [Origin { version_id: 1, column: "Q4_crops" }]
  lists = [ChoiceList { anchor: Anchor { group: "crops", origins }, typed: "rice, धान" }]
  var project = Project { ..Project.blank(), choice_lists: lists }
  expect reloaded(project) == project
  project.remove_version(1)
  expect project.choice_lists == lists
  expect opened("\{\"versions\":[]}").choice_lists == []
}
