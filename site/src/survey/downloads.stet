// The files that the supervisor takes away, as rows of text.
import csv
import ./cell { Cell, Status }
import ./dataset { Dataset }
import ./reasons
import ./visits { Visit }

// The byte-order mark is for Excel, which otherwise garbles Devanagari.
pub fn as_csv(rows: [List<Text>]) -> Text {
  var writer = csv.Writer.for_people(',')
  for row in rows { writer.write_row(row) }

  "\u{feff}{writer.take_text()}"
}

// Has a row for each interview, and two columns for each question: its answer and its status.
pub fn dataset_rows(combined: Dataset) -> List<List<Text>> {
  names = combined.questions.flat_map(question => [question.name, "{question.name}_status"])
  var rows: List<List<Text>> = [["household", "version"] + names]
  for interview in combined.interviews {
    cells = combined.questions.map(question => combined.cell(interview, question))
    start: List<Text> = [
      combined.retraced(interview).household,
      combined.forms[interview.version].name,
    ]
    rows.push(start + answers_and_statuses(cells))
  }

  rows
}

fn answers_and_statuses(cells: [Cell]) -> List<Text> {
  claim result.size == 2 * cells.size
  claim every at, cell in cells { result[2 * at + 1] == cell.status().name }

  // A blank is written as nothing at all, and an answer as it is, on the path or off it.
  claim every at, cell in cells {
    match cell {
      :answered(answer) | :off_path(answer) | :unconfirmed(answer) => result[2 * at] == answer.text
      :skipped | :absent | :missing | :undecided => result[2 * at].is_empty()
    }
  }

  var written = List<Text>()
  for cell in cells {
    written.push(cell.answer() else "")
    written.push(cell.status().name)
  }

  written
}

// Has a row for each blank and each flagged answer.
pub fn reason_rows(combined: Dataset) -> List<List<Text>> {
  var rows: List<List<Text>> = [["household", "version", "question", "answer", "status", "reason"]]
  for interview in combined.interviews {
    for question in combined.questions {
      found = combined.cell(interview, question)
      if found is :answered(_) { continue }
      rows.push([
        combined.label(interview),
        combined.forms[interview.version].name,
        question.name,
        found.answer() else "",
        found.status().name,
        reasons.explain(combined, interview, question),
      ])
    }
  }

  rows
}

pub fn count_rows(combined: Dataset) -> List<List<Text>> {
  var rows: List<List<Text>> = [["question"] + Status.all.map(it => Text(it.name)) + ["interviews"]]
  for question in combined.questions {
    tally = combined.tally(question)
    rows.push([question.name] + Status.all.map(it => "{tally.count(it)}") + ["{tally.total()}"])
  }

  rows
}

pub fn visit_rows(planned: [Visit]) -> List<List<Text>> {
  var rows: List<List<Text>> = [["place", "household", "version", "task", "question", "note"]]
  for visit in planned {
    for item in visit.items {
      rows.push([
        visit.place else "",
        visit.household,
        visit.version,
        item.need.label,
        item.question,
        item.note,
      ])
    }
  }

  rows
}
