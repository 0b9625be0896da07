// What the supervisor has to know, whichever stage she's at.
import icons { Icon }
import widgets/dialog
import ../navigation
import ../sample/sample
import ../survey/project { Project }
import ../survey/reasons { listed }
import ../workspace

// Asks first, unless there's nothing of the supervisor's own to lose.
pub action start_over(next: Project) {
  skip if running

  is_disposable =
    workspace.versions == sample.example().versions or workspace.versions.all(it => it.is_empty())
  if not is_disposable or not workspace.findings.is_empty() {
    detail =
      "The exports, rules, choices and findings that are here now will be erased from this browser."
    is_sure = await dialog.confirm(
      "Erase your work?",
      detail: detail,
      accept: "Erase",
      is_destructive: true,
    )
    if not is_sure { return }
  }

  workspace.replace_project(next)
  navigation.show_version(next.versions[0].id)
}

pub view Notices() {
  live made_up = workspace.versions.filter(sample.is_made_up).map(it => it.title())

  if workspace.has_save_failed {
    <p class="alert danger" role="alert">
      "This browser couldn't save your work, so it will be gone when you leave. Download the results first."
    </p>
  }
  if workspace.is_save_unreadable {
    <p class="alert danger" role="alert">
      "The work that was saved in this browser can't be read, so this is the example."
    </p>
  }
  if not @made_up.is_empty() {
    <div class="example">
      if @made_up.size == workspace.versions.size {
        <p>"This is a made-up household survey from three hill villages in Nepal."</p>
      } else {
        <p>"There are still made-up interviews in {listed(@made_up)}."</p>
      }
      <button class="primary small" on.click={start_over(Project.blank())}>
        "Use my own exports"
      </button>
    </div>
  }
}

pub view NoResults() {
  <div class="empty">
    <Icon name={icons.clipboard_paste}/>
    if workspace.unmended is some(version) {
      <h1>"{version.title()} needs mending"</h1>
      <p>"Until its export and rules can be read, the results would leave out its interviews."</p>
      <button class="primary" on.click={navigation.show_version(version.id)}>
        "Show me the mistake"
      </button>
    } else {
      <h1>"No answers yet"</h1>
      <p>
        "Paste an export that has at least one interview, and its blanks will be sorted out here."
      </p>
      <button class="primary" on.click={navigation.go_to(:paste)}>"Paste an export"</button>
    }
  </div>
}
