// The second stage, where the supervisor checks which columns are the same question.
import fields
import extra/data_table
import ../survey/form { Form }
import ../survey/matching { Question }
import ../survey/reasons { listed }
import ../workspace
import ./match_suggestions { Suggestions }

data Row { name: Text, position: Size, coverage: Text }
Row is fields.Fields

pub view MatchQuestions() {
  live rows = List.filled_by(workspace.combined.questions.size, position => {
    question = workspace.combined.questions[position]
    coverage = if question.columns.has(none) { "Some versions" } else { "Every version" }
    Row { name: question.name, position, coverage }
  })

  live columns = [data_table.column("name", "Question")]
    + List.filled_by(workspace.combined.forms.size, version => {
      data_table.column("{version}", workspace.combined.forms[version].name, has_data: false)
    })
    + [data_table.column("coverage", "Found in", filter: true, hidden: true)]
  live table = data_table.table(@rows, row => row.name, @columns)

  <header>
    <hgroup>
      <h1>"Match the questions"</h1>
      <p>
        "Columns with the same name are matched, whatever their numbering or case. "
        "If one is wrong, choose another in its place."
      </p>
    </hgroup>
    <button
      class="ghost"
      disabled={not workspace.has_own_matches}
      on.click={workspace.reset_matches()}
    >
      "Match by name only"
    </button>
  </header>
  <JoinedByNumber/>
  <Suggestions/>
  <div class="card stack">
    <div class="row">
      <data_table.Search table={@table}/>
      <data_table.Filter table={@table} field="coverage"/>
    </div>
    <data_table.Table
      table={@table}
      label="Questions and their columns"
      cards={false}
      class="pin-first"
    >
      view cell(row, field) {
        question = workspace.combined.questions.get(row.position) else return
        if field.to_int() is some(version) {
          <ColumnPicker
            question={question}
            version={workspace.combined.forms[version]}
            column={question.columns[version]}
          />
        } else {
          <b>{row.name}</b>
        }
      }
    </data_table.Table>
    <data_table.Footer table={@table}/>
  </div>
}

view JoinedByNumber() {
  names = workspace.joined_by_number.map(question => question.name)

  if names.is_empty() { return }

  <p class="alert warning">
    "{listed(names)} {if names.size == 1 { "was" } else { "were" }} joined by number alone. "
    "If the questionnaire was renumbered, choose the right columns below."
  </p>
}

view ColumnPicker(question: Question, version: Form, column: Size?) {
  <select
    class.absent={column is none}
    aria-label="{question.name} in {version.name}"
    value={column.map(at => version.columns[at]) else ""}
    on.change={workspace.choose_column(
      question,
      version,
      version.columns.find(value).map(at => Size(at)),
    )}
  >
    // A question's only column has nowhere else to go.
    <option
      value=""
      disabled={column is not none and question.columns.count(it => it is not none) == 1}
    >
      "not in this version"
    </option>
    for at in version.questions() {
      <option value={version.columns[at]}>{version.columns[at]}</option>
    }
  </select>
}
