// The supervisor's say in the return visits: how they're grouped, and what's worth the walk.
import ../survey/grouping { Group }
import ../workspace

pub view VisitSettings() {
  live counts = count_by_group()

  fn choose_place(group: Group) {
    workspace.set_place(if group.is_empty() { none } else { some(group) })
  }

  if @counts.is_empty() { return }

  <div class="settings screen-only">
    <label>
      "Group by"
      <select value={workspace.place?.group else ""} on.change={choose_place(value)}>
        <option value="">"Nothing"</option>
        for question in workspace.combined.questions {
          <option value={question.group}>{question.name}</option>
        }
      </select>
    </label>
    <fieldset>
      <legend>"Worth going back for"</legend>
      <div class="row">
        for question in workspace.combined.questions {
          count = @counts.get(question.group) else continue
          <label>
            <input
              type="checkbox"
              checked={not workspace.unticked.has(question.group)}
              on.change={workspace.set_unticked(question.group, not checked)}
            />
            "{question.name} ({count})"
          </label>
        }
      </div>
    </fieldset>
  </div>
}

fn count_by_group() -> Map<Group?, Int> {
  var counts = Map<Group?, Int>()
  for visit in workspace.possible_visits {
    for item in visit.items { counts.get_or_insert(item.group, 0) += 1 }
  }

  counts
}
