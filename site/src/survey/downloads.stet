// The files that the supervisor takes away, as rows of text.
import csv
import ./cell { Cell, Status }
import ./choice_lists { ChoiceList }
import ./choices
import ./dataset { Dataset, Interview }
import ./ledger { Line }
import ./matching { Question }
import ./reasons
import ./visits { Visit }

// The byte-order mark is for Excel, which otherwise garbles Devanagari.
pub fn as_csv(rows: [List<Text>]) -> Text {
  var writer = csv.Writer.for_people(',')
  for row in rows { writer.write_row(row) }

  "\u{feff}{writer.take_text()}"
}

// Undoes the ' that `as_csv` puts before what a spreadsheet would run. The library would also take
// the one in "'007", which no download has, so that was typed.
pub fn before_download(cell: Str) -> Text {
  plain = csv.unescape_formula(cell)
  if plain == cell { return cell }

  written = csv.rows(as_csv([[plain]]), ',') catch _ { panic("a download can be read") }
  if written == [[cell]] { plain } else { cell }
}

// The dataset's file, in which a question's status is followed by a column for each listed choice.
pub fn dataset_rows(combined: Dataset, lists: [ChoiceList] = []) -> List<List<Text>> {
  spec before = answer_rows(combined)
  spec chosen = choice_lists.by_question(lists, combined)
  claim result.size == 1 + combined.interviews.size
  claim every row in result { row.size == start(chosen, chosen.size) }

  // Listing choices changes no other column, nor its name.
  claim every index, row in result { keeps(row, before[index], chosen) }

  // No two columns share a name.
  claim if combined.questions.all_distinct(it => it.name) { result[0].all_distinct(name => name) }

  // Under a choice's name is a 1 where the answer has it, and a 0 where it hasn't.
  claim every at, question in combined.questions {
    every offset, choice in chosen[at] {
      result[0][start(chosen, at) + 2 + offset].starts_with("{question.name}/{choice}")
    }
  }

  claim every index, interview in combined.interviews {
    has_ticks(result[1 + index], combined, interview, chosen)
  }

  // A question that was skipped, absent or otherwise blank never becomes a zero. Nor is an answer
  // passed over.
  claim every index, interview in combined.interviews {
    every at, question in combined.questions {
      every offset in 0..chosen[at].size {
        result[1 + index][start(chosen, at) + 2 + offset].is_empty()
          == (combined.cell(interview, question).answer() is none)
      }
    }
  }

  usual = answer_rows(combined)
  listed = choice_lists.by_question(lists, combined)
  ticks = List.filled_by(listed.size, at => {
    listed[at].map(choice => choices.ticks(combined, combined.questions[at], choice))
  })

  var rows = List<List<Text>>()
  rows.push(header_with_choices(usual[0], listed))
  for index in 0..combined.interviews.size {
    invariant rows.size == 1 + index
    invariant every done, written in rows {
      written.size == start(listed, listed.size) and keeps(written, usual[done], listed)
    }

    invariant every done in 0..index {
      has_ticks(rows[1 + done], combined, combined.interviews[done], listed)
    }

    added = ticks.map(own => own.map(column => as_digit(column[index])))
    prove added.map(own => own.size) == listed.map(own => own.size)
    prove every at in 0..=listed.size { start(added, at) == start(listed, at) }
    prove every at, own in listed {
      every offset, choice in own {
        added[at][offset] == as_digit(
          choices.tick(combined, combined.interviews[index], combined.questions[at], choice)
        )
      }
    }

    row = row_with_choices(usual[1 + index], added)
    prove has_ticks(row, combined, combined.interviews[index], listed)
    rows.push(row)
  }

  rows
}

// Where a question's columns begin, after the household, the version and the earlier questions'.
spec fn start(added: [List<Text>], at: Int) -> Int { 2 + 2 * at + added[..at].sum(own => own.size) }

spec fn keeps(row: [Text], usual: [Text], added: [List<Text>]) -> Bool {
  row[0] == usual[0] and row[1] == usual[1] and every at in 0..added.size {
    row[start(added, at)] == usual[2 + 2 * at] and row[start(added, at) + 1] == usual[3 + 2 * at]
  }
}

spec fn has_ticks(
  row: [Text],
  combined: Dataset,
  interview: Interview,
  chosen: [List<Text>],
) -> Bool {
  every at, question in combined.questions {
    every offset, choice in chosen[at] {
      row[start(chosen, at) + 2 + offset]
        == match choices.tick(combined, interview, question, choice) {
          some(true) => "1"
          some(false) => "0"
          none => ""
        }
    }
  }
}

fn as_digit(tick: Bool?) -> Text {
  match tick {
    some(true) => "1"
    some(false) => "0"
    none => ""
  }
}

// The usual names are settled first, so that a choice such as "rice_status" can't take one.
fn header_with_choices(usual: [Text], listed: [List<Text>]) -> List<Text> {
  proved require usual.size == 2 + 2 * listed.size
  claim result.size == start(listed, listed.size) and keeps(result, usual, listed)
  claim every at, own in listed {
    every offset, choice in own {
      result[start(listed, at) + 2 + offset].starts_with("{usual[2 + 2 * at]}/{choice}")
    }
  }

  claim if usual.all_distinct(name => name) { result.all_distinct(name => name) }

  var header: List<Text> = [usual[0], usual[1]]
  for at, own in listed {
    invariant header.size == start(listed, at)
    invariant if usual.all_distinct(it => it) {
      header.all_distinct(it => it) and every later in usual[2 + 2 * at..] { not header.has(later) }
    }

    name = usual[2 + 2 * at]
    header.push(name)
    header.push(usual[3 + 2 * at])
    for choice in own {
      invariant if usual.all_distinct(it => it) {
        header.all_distinct(it => it)
          and every later in usual[4 + 2 * at..] { not header.has(later) }
      }

      header.push(unused("{name}/{choice}", usual, header))
    }
  }

  header
}

fn row_with_choices(usual: [Text], added: [List<Text>]) -> List<Text> {
  proved require usual.size == 2 + 2 * added.size
  claim result.size == start(added, added.size) and keeps(result, usual, added)
  claim every at, own in added {
    every offset, digit in own { result[start(added, at) + 2 + offset] == digit }
  }

  var row: List<Text> = [usual[0], usual[1]]
  for at, own in added {
    row.push(usual[2 + 2 * at])
    row.push(usual[3 + 2 * at])
    row.extend(own)
  }

  row
}

// Has a row for each interview, and two columns for each question: its answer and its status.
fn answer_rows(combined: Dataset) -> List<List<Text>> {
  claim result.size == 1 + combined.interviews.size
  claim every row in result { row.size == 2 + 2 * combined.questions.size }

  claim if combined.questions.all_distinct(it => it.name) { result[0].all_distinct(name => name) }

  // Each interview's row says whose it is.
  claim every index, interview in combined.interviews {
    result[1 + index][0] == combined.retraced(interview).household
      and result[1 + index][1] == combined.forms[interview.version].name
  }

  // Under a question's name is its own answer or nothing, and under the next name is its status.
  claim every at, question in combined.questions {
    result[0][2 + 2 * at] == question.name
      and result[0][3 + 2 * at].starts_with("{question.name}_status")
  }

  claim every index, interview in combined.interviews {
    every at, question in combined.questions {
      result[1 + index][2 + 2 * at] == (combined.cell(interview, question).answer() else "")
        and result[1 + index][3 + 2 * at] == combined.cell(interview, question).status().name
    }
  }

  var rows = List<List<Text>>()
  rows.push(dataset_header(combined.questions.map(question => question.name)))
  for interview in combined.interviews {
    cells = combined.questions.map(question => combined.cell(interview, question))
    start: List<Text> = [
      combined.retraced(interview).household,
      combined.forms[interview.version].name,
    ]
    rows.push(start + answers_and_statuses(cells))
  }

  rows
}

// A question keeps its name. If that's "version" or "land_status", the column that the page adds
// gives way, so that a program which goes by name can't take one for the other.
fn dataset_header(names: [Text]) -> List<Text> {
  claim result.size == 2 + 2 * names.size
  claim result[0].starts_with("household") and result[1].starts_with("version")
  claim every at, name in names {
    result[2 + 2 * at] == name and result[3 + 2 * at].starts_with("{name}_status")
  }

  claim if names.all_distinct(name => name) { result.all_distinct(name => name) }

  var header = List<Text>()
  header.push(unused("household", names, header))
  header.push(unused("version", names, header))
  for at, name in names {
    invariant if names.all_distinct(it => it) {
      header.all_distinct(it => it) and every later in names[at..] { not header.has(later) }
    }

    header.push(name)
    header.push(unused("{name}_status", names, header))
  }

  header
}

fn unused(wanted: Str, names: [Text], header: [Text]) -> Text {
  claim result.starts_with(wanted) and not names.has(result) and not header.has(result)
  claim names.has(wanted) or header.has(wanted) or result == wanted

  var name = Text(wanted)
  while names.has(name) or header.has(name) { name.add("_") }

  name
}

fn answers_and_statuses(cells: [Cell]) -> List<Text> {
  claim result.size == 2 * cells.size
  claim every at, cell in cells { result[2 * at + 1] == cell.status().name }

  // A blank is written as nothing at all, and an answer as it is, on the path or off it.
  claim every at, cell in cells {
    match cell {
      :answered(answer) | :off_path(answer) | :unconfirmed(answer) => result[2 * at] == answer.text
      :skipped | :absent | :missing | :declined | :undecided => result[2 * at].is_empty()
    }
  }

  var written = List<Text>()
  for cell in cells {
    written.push(cell.answer() else "")
    written.push(cell.status().name)
  }

  written
}

// Has a row for each blank and each flagged answer.
pub fn reason_rows(combined: Dataset) -> List<List<Text>> {
  claim result.size
    == 1 + combined.interviews.sum(interview => {
      combined.questions.count(question => combined.cell(interview, question) is not :answered(_))
    })

  claim result[0] == ["household", "version", "question", "answer", "status", "reason"]
  claim every interview in combined.interviews {
    every question in combined.questions { has_reason(result, combined, interview, question) }
  }

  var rows: List<List<Text>> = [["household", "version", "question", "answer", "status", "reason"]]
  for index, interview in combined.interviews {
    invariant every done in combined.interviews[..index] {
      every question in combined.questions { has_reason(rows, combined, done, question) }
    }

    for question in combined.questions {
      found = combined.cell(interview, question)
      if found is :answered(_) { continue }
      rows.push([
        combined.label(interview),
        combined.forms[interview.version].name,
        question.name,
        found.answer() else "",
        found.status().name,
        reasons.explain(combined, interview, question),
      ])
    }
  }

  rows
}

spec fn has_reason(
  rows: [List<Text>],
  combined: Dataset,
  interview: Interview,
  question: Question,
) -> Bool {
  found = combined.cell(interview, question)
  found is :answered(_) or any row in rows {
    row.size == 6
      and row[0] == combined.label(interview)
      and row[1] == combined.forms[interview.version].name
      and row[2] == question.name
      and row[3] == (found.answer() else "")
      and row[4] == found.status().name
      and row[5] == reasons.explain(combined, interview, question)
  }
}

pub fn count_rows(combined: Dataset) -> List<List<Text>> {
  claim result.size == 1 + combined.questions.size
  claim every row in result { row.size == Status.all.size + 2 }

  // Under each status's name is the number of the question's cells that have it.
  claim every at, status in Status.all { result[0][1 + at] == status.name }
  claim every index, question in combined.questions {
    result[1 + index][0] == question.name and every at, status in Status.all {
      result[1 + index][1 + at] == "{combined.tally(question).count(status)}"
    }
  }

  // The last column is the number of interviews, which is what those add up to.
  claim every row in result[1..] { row.last() == "{combined.interviews.size}" }

  var rows: List<List<Text>> = [["question"] + Status.all.map(it => Text(it.name)) + ["interviews"]]
  for question in combined.questions {
    tally = combined.tally(question)
    rows.push([question.name] + Status.all.map(it => "{tally.count(it)}") + ["{tally.total()}"])
  }

  rows
}

// The last two columns are for the team to fill in.
pub fn visit_rows(planned: [Visit]) -> List<List<Text>> {
  claim result.size == 1 + planned.sum(visit => visit.items.size)
  claim result[0]
    == ["place", "household", "version", "task", "question", "note", "answer", "nothing_new"]
  claim every visit in planned {
    every item in visit.items {
      any row in result[1..] {
        row == [
          visit.place else "",
          visit.household,
          visit.version,
          item.need.label,
          item.question,
          item.note,
          "",
          "",
        ]
      }
    }
  }

  var rows: List<List<Text>> = [
    ["place", "household", "version", "task", "question", "note", "answer", "nothing_new"],
  ]
  for visit in planned {
    for item in visit.items {
      rows.push([
        visit.place else "",
        visit.household,
        visit.version,
        item.need.label,
        item.question,
        item.note,
        "",
        "",
      ])
    }
  }

  rows
}

pub fn finding_rows(lines: [Line]) -> List<List<Text>> {
  claim result.size == 1 + lines.size
  claim result[0] == ["household", "version", "question", "was", "answer", "nothing_new", "state"]
  claim every at, line in lines { is_row_for(result[1 + at], line) }

  var rows: List<List<Text>> = [
    ["household", "version", "question", "was", "answer", "nothing_new", "state"],
  ]
  for line in lines {
    rows.push([
      line.finding.about.household,
      line.version,
      line.finding.about.column,
      line.finding.was,
      line.finding.outcome.typed() else "",
      if line.finding.outcome == :nothing_new { "x" } else { "" },
      if line.standing is :used(_) { "used" } else { "set_aside" },
    ])
  }

  rows
}

spec fn is_row_for(row: [Text], line: Line) -> Bool {
  row.size == 7
    and row[0] == line.finding.about.household
    and row[1] == line.version
    and row[2] == line.finding.about.column
    and row[3] == line.finding.was
    and match line.finding.outcome {
      :answer(typed) => row[4] == typed and row[5] == ""
      :nothing_new => row[4] == "" and row[5] == "x"
    }
    and match line.standing {
      :used(_) => row[6] == "used"
      :set_aside(_) => row[6] == "set_aside"
    }
}
