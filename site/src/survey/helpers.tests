import json
import ./choice_lists { ChoiceList }
import ./dataset { Dataset }
import ./finding { Finding, Outcome, Subject }
import ./matching { Question }
import ./form { Form }
import ./project { Project }
import ./rulebook
import ./saving
import ./sheet
import ./standing
import ./tidy

// Makes the version "V1", "V2" or so on, whose first column is the household's id.
pub fn make_form(id: Int, export_text: Str, rules: Str = "") -> Form {
  pasted = sheet.parse(export_text) catch problem { panic("{problem.message}") }
  book = rulebook.parse(rules, pasted.columns)
  if book.problems.first() is some(problem) { panic("{problem.message}") }

  Form(id, "V{id}", pasted, 0, book, tidy.blank_marks(tidy.usual_blank_marks))
}

// Two small versions that have every status between them. The second adds goats, and has its
// columns in another order.
pub fn farm_survey() -> Dataset {
  first = make_form(
    1,
    "id,ward,farms,land,crops\nA,1,yes,2,rice\nB,1,no,,\nC,2,no,0,\nD,2,,,\nE,2,yes,,maize",
    rules: "ask land if farms = yes\nask crops if land > 0",
  )
  second = make_form(
    2,
    "id,goats,farms,ward,land\nF,३,हो,१,४\nA,NA,yse,,",
    rules: "skip land if farms = no",
  )
  Dataset([first, second], [])
}

pub fn question_named(combined: Dataset, name: Str) -> Question {
  combined.questions.first_where(it => it.name == name) else panic("no question is called {name}")
}

pub fn list_for(combined: Dataset, name: Str, typed: Str) -> ChoiceList {
  ChoiceList(typed, question_named(combined, name))
}

// A has to be asked about farms, B rechecked on it, and C's land clarified.
pub const visited_export = "id,farms,land,crops\nA,,,\nB,no,3,\nC,yes,some,\nD,yes,2,rice"
pub const visited_rules = "ask land if farms = yes\nask crops if land > 0"

pub fn visited_form(export_text: Str = visited_export) -> Form {
  make_form(1, export_text, rules: visited_rules)
}

pub fn finding_in(version: Form, household: Str, column: Str, outcome: Outcome) -> Finding {
  about = Subject { version_id: version.id, id_column: version.columns[0], household, column }
  standing.new_finding(about, outcome, version) catch obstacle { panic("{obstacle.reason}") }
}

// Gives each interview as its id, and then each question's answer and status.
pub fn cells_of(version: Form) -> List<Text> {
  version.interviews.map(it => {
    cells = it.cells[1..].map(found => "{found.answer() else ""}:{found.status().name}")
    "{it.household} {cells.join(" ")}"
  })
}

// Each version is given by its questions' names. Their ids are 1, 2 and so on.
pub fn begin(versions: [Text]) -> Project {
  var saved = Project.blank()
  for at, names in versions {
    if at > 0 { _ = saved.add_version() }
    paste(edit saved, at + 1, names)
  }

  saved
}

// Gives a version these questions and one interview. With no names, its export is emptied.
pub fn paste(edit saved: Project, id: Int, names: Str) {
  saved.change_version(
    id,
    it => it.export_text = if names.is_empty() { "" } else { "id,{names}\nA" },
  )
}

pub fn opened(saved_text: Str) -> Project {
  saving.from_text(saved_text)?.unpack() else panic("it can't be read")
}

pub fn reloaded(current: Project) -> Project { opened(json.encode(saving.pack(current))) }

pub fn combine(saved: Project) -> Dataset {
  Dataset(saved.versions.filter_map(it => it.reading("").form()), saved.links)
}

// Gives each question as its columns, and then any choices, as in "crops+bali[rice]".
pub fn outline(saved: Project) -> Text {
  combined = combine(saved)
  listed = choice_lists.by_question(saved.choice_lists, combined)
  List
    .filled_by(listed.size, at => {
      columns = List.filled_by(combined.forms.size, version => {
        combined.questions[at].columns[version].map(it => combined.forms[version].columns[it])
      })

      choices = if listed[at].is_empty() { "" } else { "[{listed[at].join(" ")}]" }
      columns.filter_map(it => it).join("+") + choices
    })
    .sorted()
    .join(", ")
}

// A project as the page saves it, apart from the line breaks.
pub const saved_today = """
  \{"versions":[
    \{"id":1,"name":"V1","export_text":"id,Q2 area,Q4 other\\nA,Khudi,","rules_text":"","household_column":"guess"},
    \{"id":2,"name":"V2","export_text":"id,अन्य\\nB,taro","rules_text":"","household_column":"guess"}],
  "next_id":3,"blank_marks":"NA, N/A, -, .",
  "links":[\{"form_id":2,"column":"अन्य","group":"other","origins":[\{"version_id":1,"column":"Q4 other"}]}],
  "kept_apart":[],"place":\{"named":"area"},"waived":[],"has_groups_by_wording":true,"findings":[],
  "choice_lists":[\{"group":"other","origins":[\{"version_id":1,"column":"Q4 other"},\{"version_id":2,"column":"अन्य"}],"typed":"taro"}],
  "unticked":[\{"group":"other","origins":[\{"version_id":1,"column":"Q4 other"},\{"version_id":2,"column":"अन्य"}]}],
  "place_origins":[\{"version_id":1,"column":"Q2 area"}],
  "sightings":[
    \{"origin":\{"version_id":1,"column":"Q2 area"},"group":"area"},
    \{"origin":\{"version_id":1,"column":"Q4 other"},"group":"other"},
    \{"origin":\{"version_id":2,"column":"अन्य"},"group":"अन्य"}],
  "has_anchors":true}
  """
