// The field for a version's skip rules, and how each one was understood.
import extra/code_view { CodeField }
import ../parts/problems { Problems, marks_for }
import ../survey/doubts
import ../survey/form { Form }
import ../survey/reasons
import ../survey/sheet { Problem }
import ../survey/versions { Reading, Version }
import ../workspace

pub view RulesPanel(version: Version, reading: Reading) {
  var text = version.rules_text

  live problems: List<Problem> = if reading is :bad_rules(_, book) { book.problems } else { [] }

  task save {
    restart on @text

    // Text that's typed and then deleted again has to replace what's waiting to be saved.
    if @text != version.rules_text or workspace.set_rules_after_pause.running_for(version.id) {
      workspace.set_rules_after_pause(version.id, @text)
    }
  }

  <div class="card stack">
    <h2>"Skip rules"</h2>
    <CodeField
      aria-label="Skip rules text"
      placeholder="ask crops if farms = yes"
      marks={marks_for(@problems, version.rules_text)}
      value={edit @text}
    />
    <Problems problems={@problems}/>
    // The warnings are about the results, so this is the version with its findings.
    if workspace.combined.forms.first_where(it => it.id == version.id) is some(understood) {
      <ReadBack version={understood}/>
    }
    <Help is_open={version.is_empty()}/>
  </div>
}

view ReadBack(version: Form) {
  if version.rules.is_empty() {
    <p class="alert warning">"With no rules, every blank in this version counts as missing."</p>
  }
  <ul class="read-back">
    for rule in version.rules key rule.line {
      <li>
        <p>{reasons.describe_rule(rule, version.columns)}</p>
        for doubt in doubts.about(rule, version) { <small class="warning">{doubt}</small> }
      </li>
    }
  </ul>
}

const examples = [
  ("ask crops if farms = yes", "A question that's only sometimes asked."),
  ("skip land to harvest, goats if farms = no", "A run of questions, and a list."),
  ("ask fees if children > 0 and school != public", "Also <, >=, <= and “or”."),
  ("ask rice_kg if crops has rice", "One of several choices."),
  ("in farms, toilet: 1 means yes, 2 means no", "Codes that stand for answers."),
  ("# From page 2 of the form", "A comment, on a line of its own. Put any other # in quotes."),
]

view Help(is_open: Bool) {
  var was_open_at_first = is_open

  <details open={@was_open_at_first}>
    <summary>"How to write rules"</summary>
    <dl class="help">
      for (rule, meaning) in examples key rule {
        <dt><code>{rule}</code></dt>
        <dd>{meaning}</dd>
      }
    </dl>
    <p class="muted">
      "Write one on each line. A question with several rules is asked only if they all allow it. "
      "A condition about a skipped question is never met, so it doesn't count as a no or a zero."
    </p>
  </details>
}
