// Each question's counts by status, which add up to the number of interviews.
import fields
import extra/data_table
import ../survey/cell { Status }
import ../survey/dataset { Dataset, Tally }

data Row { name: Text, tally: Tally, total: Int }
Row is fields.Fields

pub view CountsTable(combined: Dataset) {
  live rows = combined.questions.map(question => {
    tally = combined.tally(question)
    Row { name: question.name, tally, total: tally.total() }
  })

  live columns = [data_table.column("name", "Question")]
    + Status.all.map(it => data_table.column("tally.{it.name}", it.label))
    + [data_table.column("total", "Total", sortable: false)]
  live table = data_table.table(@rows, row => row.name, @columns)

  <data_table.Table
    table={@table}
    label="Counts by question"
    cards={false}
    class="pin-first counts"
  >
    view cell(row, field) {
      text = @table.cell_text(row, field)
      match field {
        "name" => <span class="question"><span>{text}</span><Bar tally={row.tally}/></span>
        "total" => <b>{text}</b>
        else => <span class.muted={text == "0"}>{text}</span>
      }
    }
  </data_table.Table>
  <data_table.Footer table={@table}/>
}

view Bar(tally: Tally) {
  <span class="bar" aria-hidden="true">
    for status in Status.all if tally.count(status) > 0 {
      <span data-status={status} style.flex-grow={tally.count(status)}></span>
    }
  </span>
}
