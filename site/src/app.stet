// A cleanup for survey exports, which gives a reason for every blank.
import icons { Icon }
import site
import widgets/dialog
import widgets/toasts
import widgets/tooltips
import ./navigation { Stage }
import ./parts/notices { NoResults, Notices }
import ./parts/sidebar { Sidebar }
import ./stages/overview { Overview }
import ./stages/paste { Paste }
import ./stages/match_questions { MatchQuestions }
import ./stages/unify_digits { UnifyDigits }
import ./stages/retrace_paths { RetracePaths }
import ./stages/results { Results }
import ./stages/return_findings { FindingsTable, SetAsideWarning }
import ./stages/return_visits { ReturnVisits }
import ./workspace

// Field teams have patchy internet, so after one visit the page opens without any.
const config = site.Config { base: "./", offline: site.Offline {} }

view Page() {
  <title>"{navigation.stage.label} · Survey Blanks Sorted Out"</title>
  <div class="shell side">
    <Sidebar/>
    <main class="flow">
      <Notices/>
      match navigation.stage {
        :paste => <Paste/>
        :return_visits if not workspace.has_results => {
          <NoResults/>
          if not workspace.findings.is_empty() {
            <SetAsideWarning/>
            <FindingsTable/>
          }
        }
        _ if not workspace.has_results => <NoResults/>
        :overview => <Overview/>
        :match_questions => <MatchQuestions/>
        :unify_digits => <UnifyDigits/>
        :retrace_paths => <RetracePaths/>
        :results => <Results/>
        :return_visits => <ReturnVisits/>
      }
      <NextStage/>
    </main>
  </div>
  <dialog.ConfirmDialog/>
  <toasts.ToastList/>
  <tooltips.Tooltips/>
}

view NextStage() {
  next = Stage.all.get(Int(navigation.stage) + 1) else return

  if not workspace.has_results { return }

  <div class="row screen-only">
    <a class="button end" href="?stage={next.name}">
      "Next: {next.label}"<Icon name={icons.arrow_right}/>
    </a>
  </div>
}
