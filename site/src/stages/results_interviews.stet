// The dataset as a table, with a row for each interview.
import fields
import extra/data_table { DataTable }
import ../navigation
import ../parts/status { Mark }
import ../survey/dataset { Dataset }
import ../survey/reasons

// `answers` is only there for the search.
data Row { household: Text, version: Text, position: Int, answers: Text }
Row is fields.Fields

pub view InterviewsTable(combined: Dataset) {
  live rows = List.filled_by(combined.interviews.size, position => {
    interview = combined.interviews[position]
    Row {
      household: combined.label(interview),
      version: combined.forms[interview.version].name,
      position,
      answers: combined.retraced(interview).cells.filter_map(it => it.answer()).join(" "),
    }
  })

  // A question's column goes by its position, since its name could be anything.
  live columns = [
    data_table.column("household", "Household", also_shows: ["answers"]),
    data_table.column("version", "Version", filter: true),
  ]
    + List.filled_by(combined.questions.size, at => {
      data_table.column("{at}", combined.questions[at].name, has_data: false)
    })

  live table = data_table.table(@rows, row => "{row.position}", @columns)

  <DataTable
    table={@table}
    label="The combined dataset"
    cards={false}
    class="pin-first"
    style.max-height="62vh"
  >
    view cell(row, field) {
      if field.to_int() is some(at) {
        <Value combined={combined} position={row.position} at={at}/>
      } else if field == "household" {
        <button class="link" on.click={navigation.show_interview(row.position)}>
          {row.household}
        </button>
      } else {
        {row.version}
      }
    }
  </DataTable>
}

view Value(combined: Dataset, position: Int, at: Int) {
  interview = combined.interviews.get(position) else return
  question = combined.questions.get(at) else return
  found = combined.cell(interview, question)

  if found is :answered(answer) {
    <span class="answer">{answer.text}</span>
  } else {
    <span
      class="noted"
      class.trouble={found.status().is_trouble()}
      data-status={found.status()}
      data-tip={reasons.explain(combined, interview, question)}
    >
      <Mark status={found.status()}/>
      if found.answer() is some(answer) { <b class="answer">"{answer} "</b> }
      <small>{found.status().label}</small>
    </span>
  }
}
