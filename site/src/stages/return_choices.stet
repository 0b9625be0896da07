// The supervisor's say in the return visits: how they're grouped, and what's worth the walk.
import ../survey/project { Choice }
import ../workspace

pub view Choices() {
  live counts = count_by_group()

  fn choose_place(group: Text) {
    choice: Choice = if group.is_empty() { :nothing } else { :named(group) }
    workspace.set_place(choice)
  }

  if @counts.is_empty() { return }

  <div class="choices screen-only">
    <label>
      "Group by"
      <select value={workspace.place?.group else ""} on.change={choose_place(value)}>
        <option value="">"Nothing"</option>
        for question in workspace.combined.questions {
          <option value={question.group}>{question.name}</option>
        }
      </select>
    </label>
    <fieldset>
      <legend>"Worth going back for"</legend>
      <div class="row">
        for question in workspace.combined.questions {
          count = @counts.get(question.group) else continue
          <label>
            <input
              type="checkbox"
              checked={not workspace.waived.has(question.group)}
              on.change={workspace.set_waived(question.group, not checked)}
            />
            "{question.name} ({count})"
          </label>
        }
      </div>
    </fieldset>
  </div>
}

fn count_by_group() -> Map<Text?, Int> {
  var counts = Map<Text?, Int>()
  for visit in workspace.possible_visits {
    for item in visit.items { counts.get_or_insert(item.group, 0) += 1 }
  }

  counts
}
