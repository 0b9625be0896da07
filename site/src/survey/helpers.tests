import ./form { Form }
import ./rulebook
import ./sheet
import ./tidy

// Makes the version "V1", "V2" or so on, whose first column is the household's id.
pub fn make_form(id: Int, export_text: Str, rules: Str = "") -> Form {
  pasted = sheet.parse(export_text) catch problem { panic("{problem.message}") }
  book = rulebook.parse(rules, pasted.columns)
  if book.problems.first() is some(problem) { panic("{problem.message}") }

  Form(id, "V{id}", pasted, 0, book, tidy.blank_marks(tidy.usual_blank_marks))
}
