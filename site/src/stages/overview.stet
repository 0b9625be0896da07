// The first screen, which shows what became of every cell and explains any one of them.
import ../navigation
import ../parts/status { Mark, StatusLabel }
import ../survey/cell { Status }
import ../survey/dataset { Dataset }
import ../survey/reasons
import ../workspace
import ./weave { Spot, Weave }

pub view Overview() {
  var picked: Spot? = none
  var highlighted: Status? = none

  // Another tab may have removed what was picked.
  live chosen = if @picked is some(spot) and is_in(spot, workspace.combined) {
    spot
  } else {
    first_with(@highlighted else :off_path, workspace.combined)
  }

  fn highlight(wanted: Status) {
    @highlighted = if @highlighted == wanted { none } else { wanted }
    @picked = none
  }

  combined = workspace.combined
  blanks = workspace.totals.blanks()

  <header>
    <hgroup>
      <h1>
        if blanks == 0 {
          "Not a single blank"
        } else {
          "{blanks.with_noun("blank", "blanks")}, each with a reason"
        }
      </h1>
      <p>
        "{combined.interviews.size.with_noun("interview", "interviews")} from "
        "{combined.forms.size.with_noun("version", "versions")} of the questionnaire, retraced "
        "through the skip rules. Each column is one interview. Pick any mark to see why it's there."
      </p>
    </hgroup>
  </header>
  <div class="legend" role="group" aria-label="Highlight a status">
    for each_status in Status.all {
      count = workspace.totals.count(each_status)
      <button
        class="plain"
        aria-label="{each_status.label}: {count}"
        aria-pressed={@highlighted == each_status}
        data-tip={each_status.meaning}
        on.click={highlight(each_status)}
      >
        <strong><Mark status={each_status}/>{count.with_commas()}</strong>
        {each_status.label}
      </button>
    }
  </div>
  <div class="card stack loom">
    <Weave
      combined={combined}
      chosen={@chosen}
      highlighted={@highlighted}
      on.choose={@picked = value}
    />
    <Explanation combined={combined} spot={@chosen}/>
  </div>
}

fn is_in(spot: Spot, combined: Dataset) -> Bool {
  spot.interview < combined.interviews.size and spot.question < combined.questions.size
}

fn first_with(wanted: Status, combined: Dataset) -> Spot {
  for position, interview in combined.interviews {
    row = combined.questions.find_where(it => combined.cell(interview, it).status() == wanted)
    if row is some(question) { return Spot { interview: position, question } }
  }

  Spot { interview: 0, question: 0 }
}

view Explanation(combined: Dataset, spot: Spot) {
  interview = combined.interviews[spot.interview]
  question = combined.questions[spot.question]
  found = combined.cell(interview, question)

  <div class="explanation" data-status={found.status()}>
    <div role="status">
      <h2>
        "{combined.label(interview)} · {question.name}"
        if found.answer() is some(answer) { " · “{answer}”" }
      </h2>
      <p>
        <b><StatusLabel status={found.status()}/></b>
        <span>{reasons.explain(combined, interview, question)}</span>
      </p>
    </div>
    <button on.click={navigation.show_interview(spot.interview)}>"Retrace this interview"</button>
  </div>
}
