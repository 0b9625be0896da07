// Asks about questions that may have been renamed, with some answers to judge by.
import ../survey/matching { Question }
import ../survey/suggestions { Evidence, Suggestion }
import ../workspace

const answers_shown = 5

table describe(evidence: Evidence) -> Str {
  :similar_names => "Their names are alike. Check that their units are too."
  :same_position => "They come at the same point in the questionnaire."
}

pub view Suggestions() {
  if not workspace.suggested.is_empty() {
    <ul class="suggestions" tabindex="-1" aria-label="Possible matches">
      for suggestion in workspace.suggested key suggestion.earlier.name {
        <SuggestionCard suggestion={suggestion}/>
      }
    </ul>
  }
}

view SuggestionCard(suggestion: Suggestion) {
  pair = "{suggestion.earlier.name} and {suggestion.later.name}"

  <li class="card stack">
    <hgroup>
      <h2>"Are these the same question?"</h2>
      <p>{describe(suggestion.evidence)}</p>
    </hgroup>
    <div class="pair">
      <Answers question={suggestion.earlier}/>
      <Answers question={suggestion.later}/>
    </div>
    <div class="row">
      <button aria-label="Join {pair}" on.click={workspace.join(suggestion)}>"Join them"</button>
      <button aria-label="Keep {pair} apart" on.click={workspace.keep_apart(suggestion)}>
        "Keep apart"
      </button>
    </div>
  </li>
}

view Answers(question: Question) {
  live answers = Set.of(workspace.combined.cells(question).filter_map(it => it.answer())).keys()

  <div>
    <b>{question.name}</b>
    <small class="muted">
      if @answers.is_empty() {
        "No answers"
      } else {
        {@answers.first_items(answers_shown).join(" · ")}
      }
    </small>
  </div>
}
