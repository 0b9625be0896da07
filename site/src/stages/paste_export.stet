// The field for a version's export, and what was found in it.
import icons { Icon }
import uploads
import extra/code_view { CodeField }
import widgets/dialog
import ../parts/problems { Problems, marks_for }
import ../sample/sample
import ../survey/sheet { Problem, Sheet }
import ../survey/versions { IdColumn, Reading, Version }
import ../workspace

pub view ExportPanel(version: Version, reading: Reading) {
  var text = version.export_text
  var file_problem: Text? = none

  live problems: List<Problem> = if reading is :bad_export(problem) { [problem] } else { [] }

  task save {
    restart on @text

    typed = copy @text
    if typed != version.export_text {
      @file_problem = none
      workspace.change_version(version.id, it => it.export_text = typed)
    }
  }

  action open(files: List<File>) {
    restart if running

    [file] = files else {
      @file_problem = "Open one file at a time, each in a version of its own."
      return
    }

    contents = await Files.read_text(file) else {
      @file_problem = "{Files.name(file)} isn't UTF-8 text. Save it as “CSV UTF-8”, or copy its cells and paste them."
      return
    }

    @file_problem = none
    is_disposable = @text.is_blank() or @text == contents or sample.is_made_up(version)
    question = "Replace the export of {version.title()} with {Files.name(file)}?"
    detail = "What's there now will be erased, with any answers that you've typed into it."
    if is_disposable
        or await dialog.confirm(question, detail: detail, accept: "Replace", is_destructive: true) {
      @text = contents
    }
  }

  <uploads.DropZone class="card stack" on.files={open(value)}>
    <div class="row">
      <h2>"Export"</h2>
      <uploads.FileButton
        class="small end"
        accept=".csv,.tsv,.txt"
        multiple={false}
        on.files={open(value)}
      >
        <Icon name={icons.folder_open}/>"Open a file"
      </uploads.FileButton>
    </div>
    // A spreadsheet copies a picture of its cells too, which mustn't be taken for a dropped file.
    <CodeField
      aria-label="Export text"
      placeholder="Paste a CSV, or cells from a spreadsheet."
      marks={marks_for(@problems, version.export_text)}
      value={edit @text}
      on.paste={event.stop_propagation()}
    />
    if @file_problem is some(message) { <p class="alert danger" role="alert">{message}</p> }
    match reading {
      :empty => <p class="muted">
        "The first row names the questions, in the order that they're asked. Each later row is an interview."
      </p>
      :bad_export(_) => <Problems problems={@problems}/>
      :bad_rules(found, _) | :ready(found, _) => <Contents version={version} found={found}/>
    }
  </uploads.DropZone>
}

view Contents(version: Version, found: Sheet) {
  live household_column = version.find_household_column(found.columns)
  live warnings = found.warnings()

  fn choose_household_column(name: Text) {
    column: IdColumn = if name.is_empty() { :nothing } else { :named(name) }
    workspace.change_version(version.id, it => it.household_column = column)
  }

  questions = found.columns.size - (if @household_column is none { 0 } else { 1 })

  <p class="status success">
    "{found.rows.size.with_noun("interview", "interviews")} and {questions.with_noun("question", "questions")}"
  </p>
  for warning in @warnings { <p class="alert warning">{warning}</p> }
  <label>
    "Column that identifies the household"
    <select
      value={@household_column.map(column => found.columns[column]) else ""}
      on.change={choose_household_column(value)}
    >
      <option value="">"None"</option>
      for name in found.columns { <option value={name}>{name}</option> }
    </select>
  </label>
}
