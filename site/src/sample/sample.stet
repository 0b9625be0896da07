// A made-up survey of three villages, which the page opens with.
import ../survey/following
import ../survey/matching { Link }
import ../survey/project { Project }
import ../survey/versions { Version }

const first_export: Str = embed "version-1.csv"
const first_rules: Str = embed "version-1.rules"
const second_export: Str = embed "version-2.csv"
const second_rules: Str = embed "version-2.rules"
const third_export: Str = embed "version-3.csv"
const third_rules: Str = embed "version-3.rules"

pub fn example() -> Project {
  var project = Project {
    versions: [
      Version { id: 1, name: "Version 1", export_text: first_export, rules_text: first_rules },
      Version { id: 2, name: "Version 2", export_text: second_export, rules_text: second_rules },
      Version { id: 3, name: "Version 3", export_text: third_export, rules_text: third_rules },
    ],
    next_id: 4,
    links: [Link(2, "गाउँ", "village")],
  }

  following.follow_questions(edit project)
  project
}

pub fn is_made_up(version: Version) -> Bool {
  [first_export, second_export, third_export].has(version.export_text)
}

test "the example has no mistakes" {
  sizes = example().versions.map(it => it.reading(example().blank_marks).form()?.interviews.size)
  expect sizes == [11, 13, 12]
}
