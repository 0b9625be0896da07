import ./dataset { Dataset }
import ./matching { Question }
import ./form { Form }
import ./rulebook
import ./sheet
import ./tidy

// Makes the version "V1", "V2" or so on, whose first column is the household's id.
pub fn make_form(id: Int, export_text: Str, rules: Str = "") -> Form {
  pasted = sheet.parse(export_text) catch problem { panic("{problem.message}") }
  book = rulebook.parse(rules, pasted.columns)
  if book.problems.first() is some(problem) { panic("{problem.message}") }

  Form(id, "V{id}", pasted, 0, book, tidy.blank_marks(tidy.usual_blank_marks))
}

// Two small versions that have every status between them. The second adds goats, and has its
// columns in another order.
pub fn farm_survey() -> Dataset {
  first = make_form(
    1,
    "id,ward,farms,land,crops\nA,1,yes,2,rice\nB,1,no,,\nC,2,no,0,\nD,2,,,\nE,2,yes,,maize",
    rules: "ask land if farms = yes\nask crops if land > 0",
  )
  second = make_form(
    2,
    "id,goats,farms,ward,land\nF,३,हो,१,४\nA,NA,yse,,",
    rules: "skip land if farms = no",
  )
  Dataset([first, second], [])
}

pub fn question_named(combined: Dataset, name: Str) -> Question {
  combined.questions.first_where(it => it.name == name) else panic("no question is called {name}")
}
