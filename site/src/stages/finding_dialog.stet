// The dialog in which the supervisor records what a visit found about one question.
import widgets/dialog
import widgets/toasts
import ../survey/finding { Outcome, Subject }
import ../survey/standing { Obstacle }
import ../workspace

// `note` says why the question came up.
pub data Draft { about: Subject, version: Text, note: Text, typed: Text = "" }

pub view FindingDialog(draft: Draft, on.close) {
  var typed = draft.typed
  var refusal: Obstacle? = none

  fn save(outcome: Outcome) {
    workspace.record_one(draft.about, outcome) catch obstacle {
      @refusal = obstacle
      return
    }

    done = "Recorded {draft.about.column} for {draft.about.household}"
    match workspace.record.first_where(it => it.finding.about == draft.about) {
      some(line) if line.is_unreadable =>
        toasts.show("{done}, but a rule can't read it.", kind: :warning)
      some(line) if line.standing is :set_aside(_) =>
        toasts.show("{done}, but it's still set aside.", kind: :warning)
      else => toasts.show("{done}.", kind: :success)
    }

    on.close()
  }

  <dialog.Dialog aria-label="Record a finding" on.close={on.close()}>
    <form on.submit={save(:answer(@typed))}>
      <hgroup>
        <h2>"{draft.about.household} · {draft.about.column}"</h2>
        <p>"{draft.version}. {draft.note}"</p>
      </hgroup>
      <label>
        "Answer"
        <input autofocus autocomplete="off" value={edit @typed} on.input={@refusal = none}/>
      </label>
      if @refusal is some(obstacle) { <p class="alert danger" role="alert">{obstacle.reason}</p> }
      <small class="muted">
        "Choose Nothing new if the household confirmed its answer, or wouldn't or couldn't give one."
      </small>
      <footer>
        <button type="button" class="ghost" on.click={on.close()}>"Cancel"</button>
        <button type="button" on.click={save(:nothing_new)}>"Nothing new"</button>
        <button class="primary">"Save the answer"</button>
      </footer>
    </form>
  </dialog.Dialog>
}
