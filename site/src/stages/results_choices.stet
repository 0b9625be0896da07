// The questions that have a column for each choice, and how many 1s are in each of those.
import icons { Icon }
import widgets/dialog
import ../survey/choice_lists { ChoiceList }
import ../survey/choices
import ../survey/dataset { Dataset }
import ../survey/matching { Question }
import ../workspace

pub view ChoiceColumns(combined: Dataset) {
  // It's the name of the question that the dialog opens on, or empty if that's still to be picked.
  var editing: Text? = none

  live listed = choice_lists.by_question(workspace.lists, combined)
  live waiting = workspace.lists.filter(it => it.home(combined) is none)

  <section aria-labelledby="choice-columns" tabindex="-1">
    <div class="card stack">
      <div class="row">
        <hgroup>
          <h2 id="choice-columns">"A column for each choice"</h2>
          <p>"Where a question takes several answers, add columns of 1s and 0s to the download."</p>
        </hgroup>
        <button class="screen-only" on.click={@editing = ""}>
          <Icon name={icons.list_checks}/>"List choices"
        </button>
      </div>
      for at, question in combined.questions {
        own = @listed.get(at) else continue
        if own.is_empty() { continue }
        <Listed
          combined={combined}
          question={question}
          own={own}
          on.revise={@editing = question.name}
        />
      }
      for at, list in @waiting key at { <Waiting list={list}/> }
    </div>
  </section>
  if @editing is some(name) {
    <ChoicesDialog combined={combined} listed={@listed} first={name} on.close={@editing = none}/>
  }
}

view Listed(combined: Dataset, question: Question, own: [Text], on.revise) {
  live counts = own.map(choice => (choice, choices.count_ticked(combined, question, choice)))

  <div class="listed">
    <div><h3>{question.name}</h3><small class="muted">"How many 1s each choice has"</small></div>
    <span class="screen-only">
      <button
        class="ghost small"
        aria-label="Change the choices of {question.name}"
        on.click={on.revise()}
      >
        "Change"
      </button>
      <Clear name={question.name} on.clear={workspace.set_list(ChoiceList("", question))}/>
    </span>
    <ul class="row">
      for (choice, count) in @counts key choice {
        <li class="badge" class.warning={count == 0}>
          <span>"{choice}: "</span><b>{count.with_commas()}</b>
        </li>
      }
    </ul>
  </div>
}

view Waiting(list: ChoiceList) {
  name = list.anchor.origins.first()?.column else list.anchor.group

  <div class="listed">
    <h3>{name}</h3>
    <span class="screen-only">
      <Clear name={name} on.clear={workspace.set_list(ChoiceList { ..list, typed: "" })}/>
    </span>
    <p class="muted">
      "Waiting until this question is back in the dataset: {choices.read(list.typed).join(", ")}"
    </p>
  </div>
}

view Clear(name: Str, on.clear) {
  <button class="ghost small" aria-label="Clear the choices of {name}" on.click={on.clear()}>
    "Clear"
  </button>
}

view ChoicesDialog(combined: Dataset, listed: [List<Text>], first: Str, on.close) {
  fn list_of(name: Str) -> Text {
    at = combined.questions.find_where(it => it.name == name) else return ""
    listed[at].join(", ")
  }

  var picked = Text(first)
  var typed = list_of(first)

  live question = combined.questions.first_where(it => it.name == @picked)

  // What she has typed stays, unless this question has a list for her to see first.
  fn pick(name: Text) {
    if @typed == list_of(@picked) or not list_of(name).is_empty() { @typed = list_of(name) }
    @picked = name
  }

  fn save() {
    found = @question else return
    workspace.set_list(ChoiceList(@typed, found))
    on.close()
  }

  <dialog.Dialog aria-label="List a question's choices" on.close={on.close()}>
    <form on.submit={save()}>
      <hgroup>
        <h2>"List a question's choices"</h2>
        <p>
          "Each gets a column, with 1 where the answer has that choice and 0 where it hasn't. "
          "A blank stays blank."
        </p>
      </hgroup>
      <label>
        "Question"
        <select required value={@picked} on.change={pick(value)}>
          <option value="">"Pick a question"</option>
          for one in combined.questions { <option value={one.name}>{one.name}</option> }
        </select>
      </label>
      <label>
        "Choices"
        <input
          autofocus={not first.is_empty()}
          autocomplete="off"
          autocapitalize="none"
          aria-describedby="choices-hint"
          value={edit @typed}
        />
      </label>
      <small id="choices-hint" class="muted">
        "Put commas between them, as in: rice, maize. A code will do, or its meaning."
      </small>
      <footer>
        <button type="button" class="ghost" on.click={on.close()}>"Cancel"</button>
        <button class="primary" disabled={@question is none}>"Save the choices"</button>
      </footer>
    </form>
  </dialog.Dialog>
}
