// The stages in order, each with a line on how it stands.
import icons { Icon }
import ../navigation { Stage }
import ../workspace
import ./status { Mark }

pub view Sidebar() {
  <header>
    <a class="brand" href="?stage=overview">
      <span class="logo">
        <Mark status={:answered}/>
        <Mark status={:missing}/>
        <Mark status={:off_path}/>
        <Mark status={:skipped}/>
      </span>
      <span class="title">"Survey Blanks Sorted Out"</span>
    </a>
    <nav aria-label="Stages">
      for each_stage in Stage.all { <StageLink stage={each_stage}/> }
    </nav>
    <small class="promise muted wide-only">"Nothing that you paste leaves this browser."</small>
  </header>
}

view StageLink(stage: Stage) {
  <a href="?stage={stage.name}" aria-current={if stage == navigation.stage { "page" }}>
    <span class="step" aria-hidden="true">
      if stage == :overview { <Icon name={icons.layout_grid}/> } else { "{Int(stage)}" }
    </span>
    <span class="words">
      <span class="wide-only">{stage.label}</span>
      <span class="narrow-only">{stage.short_label}</span>
      <small class="wide-only"><Standing stage={stage}/></small>
    </span>
  </a>
}

view Standing(stage: Stage) {
  match stage {
    :paste if workspace.unmended is some(version) => <span class="danger">
      "Mend {version.title()}"
    </span>
    :paste => "{workspace.combined.interviews.size.with_noun("interview", "interviews")}"
    _ if not workspace.has_results => ""
    :overview => "{workspace.totals.blanks().with_noun("blank", "blanks")}"
    :match_questions => {
      "{workspace.combined.questions.size.with_noun("question", "questions")}"
      if not workspace.suggested.is_empty() {
        <span class="warning">", {workspace.suggested.size} to check"</span>
      }
    }
    :unify_digits => "{workspace.rewrites.sum(it => it.times).with_noun("entry", "entries")} tidied"
    :retrace_paths => "{workspace.troubles.count(found => not found.is_empty())} with trouble"
    :results => "{workspace.totals.flagged().with_noun("answer", "answers")} flagged"
    :return_visits => "{workspace.planned.size.with_noun("household", "households")}"
  }
}
