// One version of the questionnaire as it was pasted, and how far that can be read.
import json { Json }
import unicode
import ./form { Form }
import ./rulebook { Rulebook }
import ./sheet { Problem, Sheet }
import ./tidy
import ./words

// The column that has the household's id, which the page guesses at until the supervisor names it.
pub type IdColumn is Json = guess | nothing | named(Text)

pub data Version is Json {
  key id: Int,
  name: Text,
  export_text: Text = "",
  rules_text: Text = "",
  household_column: IdColumn = :guess,
}

pub fn Version.title(self) -> Text {
  if @name.is_blank() { "Unnamed version {@id}" } else { unicode.trim(@name) }
}

pub fn Version.is_empty(self) -> Bool { @export_text.is_blank() and @rules_text.is_blank() }

pub fn Version.has_columns_of(self, other: Version) -> Bool {
  @household_column == other.household_column
    and (@export_text == other.export_text
      or sheet.outline(@export_text) == sheet.outline(other.export_text))
}

// How far a version could be read. One with a mistake in its rules has no form, since its skipped
// questions would be called missing.
pub type Reading = empty | bad_export(Problem) | bad_rules(Sheet, Rulebook) | ready(Sheet, Form)

pub fn Version.reading(self, blank_marks: Str) -> Reading {
  // A version is only passed over if nothing at all was pasted for it.
  claim (result is :empty) == (@export_text.is_blank() and @rules_text.is_blank())

  // It has a form just when its export and all of its rules can be read, and that's made of them.
  claim if result is :ready(_, _) { sheet.parse(@export_text) returns _ }
  claim if result is not :empty and sheet.parse(@export_text) returns pasted {
    spec book = rulebook.parse(@rules_text, pasted.columns)
    result.form()
      == if book.problems.is_empty() {
        some(
          Form(
            @id,
            @title(),
            pasted,
            @find_household_column(pasted.columns),
            book,
            tidy.blank_marks(blank_marks),
          )
        )
      } else {
        none
      }
  }

  if @is_empty() { return :empty }
  pasted = sheet.parse(@export_text) catch problem { return :bad_export(problem) }
  book = rulebook.parse(@rules_text, pasted.columns)
  if not book.problems.is_empty() { return :bad_rules(pasted, book) }

  household_column = @find_household_column(pasted.columns)
  :ready(pasted, Form(@id, @title(), pasted, household_column, book, tidy.blank_marks(blank_marks)))
}

pub fn Reading.form(self) -> Form? {
  if self is :ready(_, version) { version } else { none }
}

pub fn Reading.has_mistake(self) -> Bool {
  // Whatever was pasted and has no form is a mistake, which holds back the results.
  claim result == (self is not :empty and @form() is none)

  self is :bad_export(_) | :bad_rules(_, _)
}

const usual_id_names = [
  "hh id", "hhid", "hh no", "household id", "household no", "household", "घर नं", "घरधुरी नं", "id",
]

// A guess only goes by a usual name, so that a real question is never taken for an id.
pub fn Version.find_household_column(self, columns: [Text]) -> Size? {
  if @household_column == :nothing { return none }
  if @household_column is :named(name) and columns.find(name) is some(chosen) { return chosen }

  keys = columns.map(column => words.key(column))
  for usual in usual_id_names {
    if keys.find(usual) is some(found) { return found }
  }

  none
}
