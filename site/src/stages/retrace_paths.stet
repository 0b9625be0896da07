// The fourth stage, which lists the interviews and draws the path of the one that's open.
import text_search
import ../navigation
import ../parts/status { Mark }
import ../survey/digits
import ../workspace
import ./trail { Trail }

pub view RetracePaths() {
  var search = ""
  var only_troubled = false

  live open = match navigation.open_interview {
    some(position) if position < workspace.combined.interviews.size => position
    else => workspace.troubles.find_where(found => not found.is_empty()) else 0
  }

  live listed = matching(digits.unify(@search.trim()), @only_troubled)

  task reveal_open { Window.reveal_row("interviews", "{@open}") }

  <header>
    <hgroup>
      <h1>"Retrace each path"</h1>
      <p>
        "The line is the way that the skip rules lead. Questions beside it were not to be asked."
      </p>
    </hgroup>
  </header>
  <div class="paths">
    <div class="card stack picker">
      <input
        type="search"
        aria-label="Find a household"
        placeholder="Find a household"
        value={edit @search}
      />
      <label><input type="checkbox" checked={edit @only_troubled}/>"Only those with trouble"</label>
      if @listed.is_empty() { <p class="muted">"No interview fits."</p> }
      <ul id="interviews" aria-label="Interviews">
        for position in @listed row_height 36 {
          <li><InterviewButton position={position} is_open={position == @open}/></li>
        }
      </ul>
    </div>
    if workspace.combined.interviews.get(@open) is some(interview) {
      <Trail key={@open} combined={workspace.combined} interview={interview}/>
    }
  </div>
}

fn matching(search: Str, only_troubled: Bool) -> List<Int> {
  var found = List<Int>()
  for position, interview in workspace.combined.interviews {
    if only_troubled and workspace.troubles[position].is_empty() { continue }
    if text_search.contains(workspace.combined.label(interview), search) { found.push(position) }
  }

  found
}

view InterviewButton(position: Int, is_open: Bool) {
  interview = workspace.combined.interviews.get(position) else return
  label = workspace.combined.label(interview)
  version = workspace.combined.forms[interview.version].name

  <button
    class="plain"
    aria-label="{label}, {version}"
    aria-current={if is_open { "true" }}
    on.click={navigation.show_interview(position)}
  >
    <b>{label}</b>
    <small class="muted">{version}</small>
    <span class="marks">
      for found in workspace.troubles[position] { <Mark status={found}/> }
    </span>
  </button>
}
