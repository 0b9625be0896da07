// The record of what the visits found, in which any finding can be changed or removed.
import fields
import icons { Icon }
import extra/data_table { DataTable }
import widgets/dialog
import ../parts/download { download_csv }
import ../parts/written { as_written }
import ../survey/downloads
import ../survey/finding { Subject }
import ../survey/ledger { Line }
import ../workspace
import ./finding_dialog { Draft, FindingDialog }

// `position` is the finding's in the workspace's record.
data Row {
  position: Int,
  household: Text,
  version: Text,
  question: Text,
  was: Text,
  found: Text,
  state: Text,
}

Row is fields.Fields

pub view SetAsideWarning() {
  count = workspace.record.count(it => it.standing is :set_aside(_))

  if count == 0 { return }

  <p class="alert warning screen-only">
    "{count.with_noun("finding is", "findings are")} set aside, with no effect. "
    "The list of findings says why."
  </p>
}

pub view FindingsTable() {
  var draft: Draft? = none

  live rows = as_rows(workspace.record)
  live columns = [
    data_table.column("household", "Household"),
    data_table.column("version", "Version", filter: true),
    data_table.column("question", "Question", filter: true),
    data_table.column("was", "Export had"),
    data_table.column("found", "Finding"),
    data_table.column("state", "State", filter: true),
    data_table.actions_column("Change or remove", width: 96),
  ]
  live table = data_table.table(@rows, row => "{row.position}", @columns)

  <div class="card findings screen-only">
    <DataTable table={@table} label="Findings" empty="Nothing has been recorded yet.">
      view buttons() {
        <button on.click={download_csv("findings.csv", downloads.finding_rows(workspace.record))}>
          <Icon name={icons.download}/>"Download the findings"
        </button>
      }
      view cell(row, field) {
        line = workspace.record.get(row.position) else return
        match field {
          "found" => <Found line={line}/>
          "state" => <State line={line}/>
          "actions" => <Actions line={line} on.revise={@draft = draft_of(line)}/>
          else => <span class="text">{@table.cell_text(row, field)}</span>
        }
      }
    </DataTable>
  </div>
  if @draft is some(draft) { <FindingDialog draft={draft} on.close={@draft = none}/> }
}

// Those that need another look come first.
fn as_rows(record: [Line]) -> List<Row> {
  positions = List.filled_by(record.size, position => position)
  positions
    .sorted_by(at => (record[at].standing is :used(_), not record[at].is_unreadable))
    .map(position => {
      line = record[position]
      Row {
        position,
        household: line.finding.about.household,
        version: line.version,
        question: line.finding.about.column,
        was: as_written(line.finding.was),
        found: line.finding.outcome.typed() else "Nothing new",
        state: if line.standing is :used(_) { "Used" } else { "Set aside" },
      }
    })
}

fn draft_of(line: Line) -> Draft {
  note = match (line.standing, line.exported) {
    (:set_aside(:changed_entry), some(now)) =>
      "The export now has {as_written(now)}. Saving puts this finding back in use."
    (:set_aside(obstacle), _) => "It's set aside. {obstacle.reason}"
    (:used(_), _) => "The export has {as_written(line.finding.was)}."
  }

  typed = line.finding.outcome.typed() else ""
  Draft { about: line.finding.about, version: line.version, note, typed }
}

view Found(line: Line) {
  <span class="text">
    if line.finding.outcome is :answer(typed) { <b>{typed}</b> } else { <i>"Nothing new"</i> }
    if line.is_unreadable { <small class="warning">" A rule can't read it."</small> }
  </span>
}

view State(line: Line) {
  <span class="text">
    match line.standing {
      :used(_) => <span class="badge">"Used"</span>
      :set_aside(obstacle) => {
        <span class="badge warning">"Set aside"</span>
        <small>
          " {obstacle.reason}"
          if obstacle == :changed_entry and line.exported is some(now) {
            " It's now {as_written(now)}."
          }
        </small>
      }
    }
  </span>
}

view Actions(line: Line, on.revise) {
  name = "{line.finding.about.column} for {line.finding.about.household}, {line.version}"

  <span class="actions">
    <button class="ghost icon" aria-label="Change {name}" data-tip="Change" on.click={on.revise()}>
      <Icon name={icons.pencil}/>
    </button>
    <button
      class="ghost icon"
      aria-label="Remove {name}"
      data-tip="Remove"
      on.click={remove(line.finding.about, name)}
    >
      <Icon name={icons.trash}/>
    </button>
  </span>
}

action remove(about: Subject, name: Text) {
  skip if running

  question = "Remove the finding about {name}?"
  if await dialog.confirm(question, accept: "Remove", is_destructive: true) {
    workspace.remove_finding(about)
  }
}
