// One interview, drawn as a trail with a stop for each question.
import ../parts/status { Mark }
import ../parts/written { as_written }
import ../survey/dataset { Dataset, Interview }
import ../survey/form { Form, Retraced }
import ../survey/reasons { listed }
import ../survey/words

pub view Trail(combined: Dataset, interview: Interview) {
  version = combined.forms[interview.version]
  retraced = combined.retraced(interview)
  absent = combined.questions.filter(it => it.columns[interview.version] is none).map(it => it.name)

  <article class="card stack">
    <hgroup>
      <h2>{combined.label(interview)}</h2>
      <p>"{version.name}, line {retraced.line} of its export"</p>
    </hgroup>
    <ol class="trail">
      for column in version.questions() {
        <Stop version={version} retraced={retraced} column={column}/>
      }
    </ol>
    if not absent.is_empty() {
      <p class="absent muted"><Mark status={:absent}/>"Not in this version: {listed(absent)}."</p>
    }
  </article>
}

view Stop(version: Form, retraced: Retraced, column: Size) {
  found = retraced.cells[column]
  entry = retraced.entries[column]
  has_rule = version.rules.any(rule => rule.targets.has(column))

  <li
    data-status={found.status()}
    class.beside={found is :skipped | :off_path(_)}
    class.unsure={found is :undecided | :unconfirmed(_)}
    class.trouble={found.status().is_trouble()}
  >
    <span class="stop"><Mark status={found.status()}/></span>
    <span class="question">{version.columns[column]}</span>
    <span class="answer">
      if found.answer() is some(answer) { <b>{answer}</b> }
      if entry.change is not none {
        written = if words.looks_empty(entry.written) {
          "in invisible characters"
        } else {
          entry.written
        }
        <small class="muted">" written {written}"</small>
      }
      if retraced.findings.get(column) is some(used) {
        <small class="finding">
          " "
          <span class="badge">
            if used.outcome == :nothing_new { "Visit: nothing new" } else { "From a visit" }
          </span>
          " The export has {as_written(used.was)}."
        </small>
      }
    </span>
    <span class="reason">
      if found is not :answered(_) { <strong>"{found.status().label}. "</strong> }
      if has_rule or found is :missing | :declined {
        {reasons.explain_column(version, retraced.cells, column)}
      }
    </span>
  </li>
}
