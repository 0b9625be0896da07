import ./helpers { cells_of, finding_in, make_form, visited_export, visited_form }
import ./rulebook
import ./sheet

test "an answer takes the entry's place, and its interview is retraced" {
  version = visited_form()
  farms = finding_in(version, "A", "farms", :answer("हो"))
  land = finding_in(version, "A", "land", :answer("२"))
  expect cells_of(version.with_findings([farms]))
    == ["A yes:answered :missing :undecided"] + cells_of(version)[1..]
  expect cells_of(version.with_findings([land, farms]))[0] == "A yes:answered 2:answered :missing"
  expect version.with_findings([]) == version
}

test "nothing new only makes a blank declined while it would be missing" {
  version = visited_form()
  farms = finding_in(version, "B", "farms", :answer("yes"))
  crops = finding_in(version, "B", "crops", :nothing_new)
  expect farms.was == "no"
  expect cells_of(version.with_findings([farms]))[1] == "B yes:answered 3:answered :missing"
  expect cells_of(version.with_findings([farms, crops]))[1] == "B yes:answered 3:answered :declined"
  expect cells_of(version.with_findings([crops]))[1] == "B no:answered 3:off_path :skipped"
}

test "a blank or a blank mark isn't accepted" {
  version = visited_form()
  about = subject_at(Coordinates { row: 2, column: 2 }, version)
  typed = each("NA", " ", "", " n/a ", "\u{200d}")
  expect new_finding(about, :answer(typed), version) fails Obstacle.blank_answer
}

test "an answer is read by its column's codes, and the export decides about yes and no" {
  rules = "in farms: 1 means yes, 2 means no"
  version = make_form(1, "id,farms,goats\nP,1,छ\nQ,2,3\nR,,\nS,1,", rules: rules)
  found = [
    finding_in(version, "R", "farms", :answer("२")),
    finding_in(version, "R", "goats", :answer("छैन")),
    finding_in(version, "S", "goats", :answer("छैन")),
  ]
  expect cells_of(version.with_findings(found)) == [
    "P yes:answered छ:answered",
    "Q no:answered 3:answered",
    "R no:answered छैन:answered",
    "S yes:answered छैन:answered",
  ]
}

test "a finding stays in its own version" {
  (first, second) = (make_form(1, "id,farms,land\nH1,,2\n,,5"), make_form(2, "id,farms\nH1,"))
  found = [finding_in(first, "H1", "farms", :answer("yes"))]
  expect cells_of(first.with_findings(found))[0] == "H1 yes:answered 2:answered"
  expect cells_of(second.with_findings(found)) == ["H1 :missing"]
}

test "the id takes no finding, and nor does an interview that its id doesn't single out" {
  version = make_form(1, "id,a\n७,\n7,\nNA,\nK,")
  expect subject_at(Coordinates { row: each(0, 1), column: 1 }, version) fails Obstacle.repeated_id
  expect subject_at(Coordinates { row: 2, column: 1 }, version) fails Obstacle.blank_id
  expect subject_at(Coordinates { row: 3, column: 0 }, version) fails Obstacle.is_id
  expect subject_at(Coordinates { row: 3, column: 1 }, version).household == "K"
}

test "a finding follows its household and its column through a fresh export" {
  land = finding_in(visited_form(), "C", "land", :answer("0"))
  fresh = visited_form(export_text: "id,goats,farms,land,crops\nC,1,yes,some,\nE,1,no,,")
  expect of(land, fresh) == :used(Coordinates { row: 0, column: 3 })
  expect of(land, fresh.with_findings([land])) == of(land, fresh)
}

test "a finding is set aside, with no effect, when the export no longer fits it" {
  land = finding_in(visited_form(), "C", "land", :answer("0"))
  (export_text, obstacle) = each(
    ("id,land\nC,Some", Obstacle.changed_entry),
    ("id,land\nC,0", Obstacle.changed_entry),
    ("id,land\nC,some\nC,some", Obstacle.repeated_id),
    ("id,land\nc,some", Obstacle.unknown_id),
    ("id,area\nC,some", Obstacle.unknown_question),
    ("house,id,land\nC,C,some", Obstacle.other_ids),
  )
  fresh = make_form(1, export_text)
  expect of(land, fresh) == :set_aside(obstacle)
  expect fresh.with_findings([land]) == fresh
}

test "a finding is set aside while its answer is a blank mark, or there are no ids" {
  land = finding_in(visited_form(), "C", "land", :answer("-९९"))
  pasted = sheet.parse(visited_export)
  book = rulebook.parse("", pasted.columns)
  expect of(land, Form(1, "V1", pasted, 0, book, ["-99"])) == :set_aside(:blank_answer)
  expect of(land, Form(1, "V1", pasted, none, book, [])) == :set_aside(:other_ids)
}
