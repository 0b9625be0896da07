// The dialog that takes the visits' download back, once the team has filled it in.
import extra/code_view { CodeField }
import widgets/dialog
import widgets/toasts
import ../parts/problems { Problems, marks_for }
import ../survey/filled_sheet
import ../survey/finding { Finding }
import ../survey/sheet { Problem }
import ../workspace

pub view SheetDialog(on.close) {
  var text = ""
  var problems: List<Problem> = []

  live warning = filled_sheet.warning(@text)

  fn save() {
    found = filled_sheet.read(@text, workspace.exported) catch mistakes {
      @problems = mistakes.problems
      return
    }

    workspace.record_all(found)
    announce(found)
    on.close()
  }

  <dialog.Dialog aria-label="Paste a filled sheet" on.close={on.close()}>
    <form on.submit={save()}>
      <hgroup>
        <h2>"Paste a filled sheet"</h2>
        <p>
          "In the download, fill in " <code>"answer"</code> ", or put an x under "
          <code>"nothing_new"</code> ". Add a row for any other question that a visit settled."
        </p>
      </hgroup>
      <CodeField
        aria-label="Sheet text"
        autofocus
        placeholder="Paste a CSV, or cells from a spreadsheet."
        marks={marks_for(@problems, @text)}
        value={edit @text}
      />
      if @warning is some(warning) { <p class="alert warning">{warning}</p> }
      if not @problems.is_empty() {
        <p><b>"Nothing was recorded."</b></p>
        <div class="stack problems"><Problems problems={@problems}/></div>
      }
      <footer>
        <button type="button" class="ghost" on.click={on.close()}>"Cancel"</button>
        <button class="primary">"Record the findings"</button>
      </footer>
    </form>
  </dialog.Dialog>
}

fn announce(found: [Finding]) {
  subjects = Set.of(found.map(it => it.about))
  unreadable = workspace.record.count(it => it.is_unreadable and subjects.has(it.finding.about))
  done = "{found.size.with_noun("finding was", "findings were")} recorded."
  if unreadable == 0 {
    toasts.show(done, kind: :success)
  } else {
    toasts.show("{done} A rule can't read {unreadable.with_commas()} of them.", kind: :warning)
  }
}
