// The fifth stage, which has the combined dataset to look through and to download.
import icons { Icon }
import widgets/menus
import widgets/tabs
import ../parts/download { download_csv }
import ../survey/downloads
import ../survey/reasons { listed }
import ../workspace
import ./results_choices { ChoiceColumns }
import ./results_counts { CountsTable }
import ./results_interviews { InterviewsTable }

const repeats_named = 8

table Part   | label: Str {
  interviews | "Interviews"
  counts     | "Counts by question"
}

pub view Results() {
  var part = Part.interviews

  <header>
    <hgroup>
      <h1>"One dataset"</h1>
      <p>"In the download, a blank stays blank, and its status is in the next column."</p>
    </hgroup>
    <menus.Menu>
      view label() { "Other files" <Icon name={icons.chevron_down}/> }
      <menus.MenuItem
        on.click={download_csv("reasons.csv", downloads.reason_rows(workspace.combined))}
      >
        "Reasons for blanks and flags"
      </menus.MenuItem>
      <menus.MenuItem
        on.click={download_csv("counts.csv", downloads.count_rows(workspace.combined))}
      >
        "Status counts"
      </menus.MenuItem>
    </menus.Menu>
    <button
      class="primary"
      on.click={download_csv(
        "dataset.csv",
        downloads.dataset_rows(workspace.combined, lists: workspace.lists),
      )}
    >
      <Icon name={icons.download}/>"Download the dataset"
    </button>
  </header>
  <RepeatedHouseholds/>
  <ChoiceColumns combined={workspace.combined}/>
  <div class="card stack">
    <tabs.Tabs
      id="results"
      aria-label="Tables"
      items={Part.all}
      selected={@part}
      on.select={@part = value}
    >
      view label(each_part) { {each_part.label} }
    </tabs.Tabs>
    <tabs.Panel id="results" class="stack">
      match @part {
        :interviews => <InterviewsTable combined={workspace.combined}/>
        :counts => <CountsTable combined={workspace.combined}/>
      }
    </tabs.Panel>
  </div>
}

view RepeatedHouseholds() {
  live repeated = workspace.combined.repeated_households()

  if @repeated.is_empty() { return }

  others = @repeated.size - repeats_named
  names = if others > 0 { @repeated[..repeats_named] + ["{others} more"] } else { @repeated }

  <p class="alert warning">
    "There's more than one interview for {listed(names)}. All are kept and counted, "
    "so if one was sent twice, delete its row from the export."
  </p>
}
