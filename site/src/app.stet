// A cleanup for survey exports, which gives a reason for every blank.
import widgets/dialog
import widgets/toasts
import widgets/tooltips
import ./navigation
import ./parts/notices { NoResults, Notices }
import ./parts/sidebar { Sidebar }
import ./stages/overview { Overview }
import ./stages/paste { Paste }
import ./stages/match_questions { MatchQuestions }
import ./stages/unify_digits { UnifyDigits }
import ./stages/retrace_paths { RetracePaths }
import ./stages/results { Results }
import ./stages/return_visits { ReturnVisits }
import ./workspace

view Page() {
  <div class="shell side">
    <Sidebar/>
    <main class="flow">
      <Notices/>
      match navigation.stage {
        :paste => <Paste/>
        _ if not workspace.has_results => <NoResults/>
        :overview => <Overview/>
        :match_questions => <MatchQuestions/>
        :unify_digits => <UnifyDigits/>
        :retrace_paths => <RetracePaths/>
        :results => <Results/>
        :return_visits => <ReturnVisits/>
      }
    </main>
  </div>
  <dialog.ConfirmDialog/>
  <toasts.ToastList/>
  <tooltips.Tooltips/>
}
