// The third stage, which shows each entry that was read as something other than what was written.
import fields
import extra/data_table { DataTable }
import ../survey/changes
import ../survey/tidy { Change }
import ../survey/words
import ../workspace

data Row { question: Text, written: Text, answer: Text?, change: Text, times: Int }
Row is fields.Fields

pub view UnifyDigits() {
  live rows = workspace.rewrites.map(it => Row {
    question: it.question,
    written: it.written,
    answer: it.answer,
    change: it.change.label,
    times: it.times,
  })

  live columns = [
    data_table.column("question", "Question", filter: true),
    data_table.column("written", "Written as"),
    data_table.column("answer", "Read as"),
    data_table.column("change", "Kind", filter: true),
    data_table.column("times", "Interviews"),
  ]
  live table = data_table.table(
    @rows,
    row => "{row.question}\n{row.written}\n{row.answer else ""}\n{row.change}",
    @columns,
  )

  <header>
    <hgroup>
      <h1>"Unify the digits"</h1>
      <p>
        "Devanagari digits become Western ones, and the usual Nepali words become yes and no. "
        "Your exports stay as you pasted them."
      </p>
    </hgroup>
  </header>
  <dl class="stats">
    for change in Change.all {
      <div>
        <dt>{change.label}</dt>
        <dd>{changes.total(workspace.rewrites, change).with_commas()}</dd>
      </div>
    }
  </dl>
  <BlankMarks key={workspace.generation}/>
  <div class="card">
    <DataTable
      table={@table}
      label="Changed entries"
      empty="Every entry was read just as it was written."
    >
      view cell(row, field) {
        match field {
          "written" if words.looks_empty(row.written) => <i class="muted">"invisible characters"</i>
          "written" => <span class="written" lang="ne">{row.written}</span>
          "answer" if row.answer is some(answer) => <b>{answer}</b>
          "answer" => <i class="muted">"a blank"</i>
          else => "{@table.cell_text(row, field)}"
        }
      }
    </DataTable>
  </div>
}

view BlankMarks() {
  var marks = workspace.blank_marks

  <label class="marks">
    "Marks that mean a blank"
    <input
      value={edit @marks}
      on.input={workspace.set_blank_marks_after_pause(value)}
      on.change={workspace.set_blank_marks(value)}
    />
    <small>"Separate them with commas. A zero is an answer, unless you list it here."</small>
  </label>
}
