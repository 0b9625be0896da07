// Whether a finding can be recorded, and whether one that was is in use or set aside.
import ./finding { Finding, Outcome, Subject }
import ./form { Form }

// Why a finding can't be recorded, or is set aside.
pub table Obstacle | reason: Str {
  unread_version   | "Its version has no export, or needs mending."
  other_ids        | "The ids no longer come from the same column."
  no_ids           | "This version has no column of ids."
  blank_id         | "This interview has no id."
  unknown_id       | "No interview in this version has this id."
  repeated_id      | "More than one interview in this version has this id."
  unknown_question | "This version doesn't have this question."
  is_id            | "This is the household's id."
  blank_answer     | "A blank or a blank mark isn't an answer."
  changed_entry    | "The export's entry has changed."
}

// Positions in a version's interviews and columns.
pub data Coordinates { row: Size, column: Size }

pub type Standing = used(Coordinates) | set_aside(Obstacle)

// Names a question in an interview as a finding would, if it takes one.
pub fn subject_at(coordinates: Coordinates, version: Form) -> Subject fails Obstacle {
  claim if succeeds { locate(result, version) returns coordinates }

  id_column = version.household_column else fail Obstacle.no_ids
  about = Subject {
    version_id: version.id,
    id_column: version.columns[id_column],
    household: version.interviews[coordinates.row].household,
    column: version.columns[coordinates.column],
  }

  _ = locate(about, version)
  about
}

pub fn locate(about: Subject, version: Form) -> Coordinates fails Obstacle {
  claim if succeeds { is_at(about, result, version) }

  // It's only refused if there's no such interview or question.
  claim if fails {
    every coordinates: Coordinates { not is_at(about, coordinates, version) }
  }

  if about.version_id != version.id { fail Obstacle.unread_version }
  id_column = version.household_column else fail Obstacle.other_ids
  if version.columns[id_column] != about.id_column { fail Obstacle.other_ids }

  column = version.columns.find(about.column) else fail Obstacle.unknown_question
  if not version.is_question(column) { fail Obstacle.is_id }
  if about.household.is_empty() { fail Obstacle.blank_id }

  Coordinates { row: only_row(about.household, version), column }
}

fn only_row(household: Str, version: Form) -> Size fails Obstacle {
  claim if succeeds { is_only_row(result, household, version) }
  claim if fails {
    every row: Size { not is_only_row(row, household, version) }
  }

  match version.rows_with_id(household) {
    [] => fail Obstacle.unknown_id
    [row] => row
    else => fail Obstacle.repeated_id
  }
}

spec fn is_only_row(row: Size, household: Str, version: Form) -> Bool {
  version.interviews.get(row)?.household == household
    and every other, interview in version.interviews {
      interview.household != household or other == row
    }
}

// It's that version's question of that name, in the only interview with that id.
pub spec fn is_at(about: Subject, coordinates: Coordinates, version: Form) -> Bool {
  about.version_id == version.id
    and version.household_column is some(id_column)
    and version.columns.get(id_column) == about.id_column
    and version.is_question(coordinates.column)
    and version.columns[coordinates.column] == about.column
    and about.household != ""
    and is_only_row(coordinates.row, about.household, version)
}

// Makes a finding that remembers what the export has now.
pub fn new_finding(about: Subject, outcome: Outcome, version: Form) -> Finding fails Obstacle {
  claim if succeeds { result.about == about and result.outcome == outcome }
  claim if succeeds { of(result, version) is :used(_) }

  coordinates = locate(about, version)
  if is_blank(outcome, coordinates, version) { fail Obstacle.blank_answer }

  Finding { about, was: version.interviews[coordinates.row].exported(coordinates.column), outcome }
}

fn is_blank(outcome: Outcome, coordinates: Coordinates, version: Form) -> Bool {
  outcome is :answer(typed) and version.styles[coordinates.column].is_blank(typed)
}

pub fn of(one: Finding, version: Form) -> Standing {
  // A finding is only used where it was recorded, while that entry is as it was.
  claim if result is :used(coordinates) {
    is_at(one.about, coordinates, version)
      and version.interviews[coordinates.row].exported(coordinates.column) == one.was
      and if one.outcome is :answer(typed) {
        not version.styles[coordinates.column].is_blank(typed)
      }
  }

  // It's in use whenever all that holds, whatever happened in between.
  claim every coordinates: Coordinates {
    if is_at(one.about, coordinates, version)
        and version.interviews[coordinates.row].exported(coordinates.column) == one.was
        and not is_blank(one.outcome, coordinates, version) {
      result == :used(coordinates)
    }
  }

  coordinates = locate(one.about, version) catch obstacle { return :set_aside(obstacle) }
  if version.interviews[coordinates.row].exported(coordinates.column) != one.was {
    return :set_aside(:changed_entry)
  }

  if is_blank(one.outcome, coordinates, version) {
    :set_aside(:blank_answer)
  } else {
    :used(coordinates)
  }
}
