// One version of the questionnaire, with its interviews read, tidied and retraced.
import unicode
import ./cell { Cell }
import ./codes
import ./digits
import ./finding { Finding }
import ./path { Rule }
import ./rulebook { Rulebook }
import ./sheet { Sheet }
import ./standing { Coordinates }
import ./tidy { Entry, Style }
import ./words

// `entries` and `cells` have an item for each of the version's columns. `findings` has those
// that are in use, by their columns.
pub data Retraced {
  line: Size,
  household: Text,
  entries: List<Entry>,
  cells: List<Cell>,
  findings: Map<Size, Finding> = Map(),
}

// Returns the export's entry as it was written, even if a finding has taken its place.
pub fn Retraced.exported(self, column: Size) -> Text {
  @findings.get(column)?.was else @entries[column].written
}

pub type Form {
  pub readonly id: Int,
  pub readonly name: Text,
  pub readonly columns: List<Text>,
  pub readonly household_column: Size?,
  pub readonly rules: List<Rule>,
  pub readonly interviews: List<Retraced>,
  pub readonly styles: List<Style>,
  rows_by_id: Map<Text, List<Size>>,
}
  claim @styles.size == @columns.size and @columns.all_distinct(name => name)
  claim every interview in @interviews { interview.cells.size == @columns.size }
  claim every interview in @interviews { interview.entries.size == @columns.size }
  claim every interview in @interviews { path.follows(@rules, interview.cells) }
  claim path.have_tests(@rules)
  claim is_index_of(@rows_by_id, @interviews)

  // A question with a finding in use is never missing, and no other is declined.
  claim every interview in @interviews { are_settled(interview.cells, interview.findings) }

spec fn are_settled(cells: [Cell], findings: Map<Size, Finding>) -> Bool {
  every column, found in cells {
    if findings.has(column) { found != :missing } else { found != :declined }
  }
}

pub fn Form.new(
  id: Int,
  name: Str,
  pasted: Sheet,
  household_column: Size?,
  book: Rulebook,
  blank_marks: [Text],
) -> Form {
  proved require path.have_tests(book.rules)
  claim result.interviews.size == pasted.rows.size
  claim result.id == id and result.name == name
  claim result.columns == pasted.columns and result.household_column == household_column

  // It has no findings yet, and would read one by its column's codes.
  claim every interview in result.interviews { interview.findings.is_empty() }
  claim every column, style in result.styles {
    style.blank_marks == marks_for(column, household_column, blank_marks)
      and style.codes == codes.of_column(column, book.codes)
  }

  // No rule is left out, and each is read by the version's codes.
  claim result.rules.size == book.rules.size
  claim every at, rule in book.rules { result.rules[at] == rule.with_codes(book.codes) }

  // Each entry is read by its own column's codes, and is only a blank if it looks empty or is a
  // mark.
  claim every at, row in pasted.rows {
    every column, written in row.entries {
      tidy.is_reading_of(
        written,
        result.interviews[at].entries[column].answer,
        marks_for(column, household_column, blank_marks),
        codes.of_column(column, book.codes),
      )
    }
  }

  // An entry that isn't marked as changed is as it was written, apart from spaces.
  claim every interview in result.interviews {
    every entry in interview.entries {
      entry.change is not none or (entry.answer?.text else "") == unicode.trim(entry.written)
    }
  }

  // Each interview has its own line, and its household's id as that was written.
  claim every at, row in pasted.rows {
    result.interviews[at].line == row.line
      and result.interviews[at].household == match household_column {
        some(column) if result.interviews[at].entries.get(column)?.answer is not none =>
          digits.unify(unicode.trim(row.entries[column]))
        else => ""
      }
  }

  // An id that's a number is never lost, whatever the marks are.
  claim every at, row in pasted.rows {
    if household_column is some(column)
        and row.entries.get(column) is some(written)
        and tidy.is_number(written) {
      result.interviews[at].household == digits.unify(unicode.trim(written))
    }
  }

  // The statuses come from these entries and these rules.
  claim every interview in result.interviews {
    interview.cells == path.retrace(result.rules, interview.entries.map(entry => entry.answer))
  }

  // Whatever the rules and codes are, what was left empty in the export gets no answer.
  claim every at, row in pasted.rows {
    every column, written in row.entries {
      if written.is_empty() { result.interviews[at].cells[column].answer() is none }
    }
  }

  // Each cell has its own entry's answer, whether or not that was on the path.
  claim every at, row in pasted.rows {
    every column, written in row.entries {
      result.interviews[at].entries[column].written == written
        and result.interviews[at].cells[column].answer()
          == result.interviews[at].entries[column].answer?.text
    }
  }

  styles = List.filled_by(pasted.columns.size, column => {
    written = pasted.rows.map(row => row.entries[column])
    marks = marks_for(column, household_column, blank_marks)
    tidy.style_of(written, marks, codes.of_column(column, book.codes))
  })

  rules = book.rules.map(rule => rule.with_codes(book.codes))
  interviews = pasted.rows.map(row => retrace_row(row, household_column, styles, rules))
  rows_by_id = index_by_id(interviews)
  Form {
    id,
    name,
    columns: pasted.columns,
    household_column,
    rules,
    interviews,
    styles,
    rows_by_id,
  }
}

// Teams write 99 for no answer, but that's some household's id too.
fn marks_for(column: Size, household_column: Size?, marks: [Text]) -> List<Text> {
  claim every mark: Text {
    result.has(mark)
      == (marks.has(mark) and (household_column != column or words.number(mark) is none))
  }

  marks.filter(mark => household_column != column or words.number(mark) is none)
}

// An id leads to just the interviews that have it, each once.
spec fn is_index_of(index: Map<Text, List<Size>>, interviews: [Retraced]) -> Bool {
  (every id, rows in index {
    rows.all_distinct(row => row) and every row in rows { interviews.get(row)?.household == id }
  })
    and every row, interview in interviews {
      index.get(interview.household) is some(rows) and rows.has(row)
    }
}

fn index_by_id(interviews: [Retraced]) -> Map<Text, List<Size>> {
  claim is_index_of(result, interviews)

  var index = Map<Text, List<Size>>()
  for row, interview in interviews {
    invariant is_index_of(index, interviews[..row])

    index.get_or_insert(interview.household, []).push(row)
  }

  index
}

pub fn Form.rows_with_id(self, household: Str) -> List<Size> {
  claim result.all_distinct(row => row)
  claim every row in result { @interviews.get(row)?.household == household }
  claim every row, interview in @interviews { interview.household != household or result.has(row) }

  @rows_by_id.get(household) else []
}

// Retraces each interview that has a finding in use. Any others are passed over.
pub fn Form.with_findings(self, findings: [Finding]) -> Form {
  claim result.id == @id and result.name == @name and result.columns == @columns
  claim result.household_column == @household_column and result.rules == @rules
  claim result.interviews.size == @interviews.size and result.styles == @styles

  // An interview that no finding is used in stays just as it is.
  claim every row, interview in @interviews {
    identical(result.interviews[row], interview)
      or (is_revisit(result.interviews[row], interview, self)
        and not result.interviews[row].findings.is_empty()
        and are_used_in(result.interviews[row].findings, row, findings, self))
  }

  // Every finding that isn't set aside is used, or else a later one for the same question is.
  claim every one in findings {
    if standing.of(one, self) returns :used(coordinates) {
      is_revisit(result.interviews[coordinates.row], @interviews[coordinates.row], self)
        and result.interviews[coordinates.row].findings.get(coordinates.column)?.about == one.about
    }
  }

  var used = List.filled(@interviews.size, Map<Size, Finding>())
  for at, one in findings {
    invariant used.size == @interviews.size
    invariant every row, own in used { are_used_in(own, row, findings, self) }
    invariant every done in findings[..at] {
      if standing.of(done, self) returns :used(coordinates) {
        used[coordinates.row].get(coordinates.column)?.about == done.about
      }
    }

    if standing.of(one, self) is :used(coordinates) {
      used[coordinates.row][coordinates.column] = one
    }
  }

  interviews = List.filled_by(@interviews.size, row => @revisit(@interviews[row], used[row]))
  Form { ..self, interviews }
}

spec fn are_used_in(
  own: Map<Size, Finding>,
  row: Size,
  findings: [Finding],
  version: Form,
) -> Bool {
  every column, one in own {
    findings.has(one) and standing.of(one, version) == :used(Coordinates { row, column })
  }
}

// Each entry is its finding's answer, tidied, or else as it was, and the statuses follow from
// those.
spec fn is_revisit(after: Retraced, before: Retraced, version: Form) -> Bool {
  after.line == before.line
    and after.household == before.household
    and after.cells == path.retrace(
      version.rules,
      after.entries.map(entry => entry.answer),
      declined: with_nothing_new(after.findings),
    )
    and every column, style in version.styles {
      after.entries[column] == match after.findings.get(column)?.outcome {
        some(:answer(typed)) => style.tidy(typed)
        else => before.entries[column]
      }
    }
}

fn with_nothing_new(findings: Map<Size, Finding>) -> List<Size> {
  claim every column: Size {
    result.has(column) == (findings.get(column)?.outcome == some(:nothing_new))
  }

  findings.filter((_, one) => one.outcome == :nothing_new).keys()
}

// The styles come from the export alone, so a finding can't change how other interviews are read.
fn Form.revisit(self, interview: Retraced, findings: Map<Size, Finding>) -> Retraced {
  proved require every column, one in findings {
    column < @columns.size
      and if one.outcome is :answer(typed) { not @styles[column].is_blank(typed) }
  }

  claim findings.is_empty() or are_settled(result.cells, findings)
  claim if findings.is_empty() {
    identical(result, interview)
  } else {
    identical(result.findings, findings) and is_revisit(result, interview, self)
  }

  if findings.is_empty() { return interview }

  entries = List.filled_by(@columns.size, column => match findings.get(column)?.outcome {
    some(:answer(typed)) => @styles[column].tidy(typed)
    else => interview.entries[column]
  })

  declined = with_nothing_new(findings)
  cells = path.retrace(@rules, entries.map(entry => entry.answer), declined: declined)
  Retraced { ..interview, entries, cells, findings }
}

fn retrace_row(
  row: sheet.Row,
  household_column: Size?,
  styles: [Style],
  rules: [Rule],
) -> Retraced {
  claim result.cells.size == styles.size

  // From the pasted text to the cell, a blank stays a blank and an answer stays an answer.
  claim every column in 0..styles.size {
    (result.cells[column].answer() is none) == styles[column].is_blank(row.entries[column])
  }

  entries = List.filled_by(styles.size, column => styles[column].tidy(row.entries[column]))
  Retraced {
    line: row.line,
    // An id is a name, even where it looks like a code or a word for yes.
    household: match household_column {
      some(column) if entries[column].answer is not none =>
        digits.unify(unicode.trim(row.entries[column]))
      else => ""
    },
    entries,
    cells: path.retrace(rules, entries.map(entry => entry.answer)),
  }
}

pub fn Form.is_question(self, column: Size) -> Bool {
  column < @columns.size and some(column) != @household_column
}

// Returns the columns that are questions, which are all but the household's id.
pub fn Form.questions(self) -> List<Size> {
  claim every column: Size {
    result.count_of(column) == if @is_question(column) { 1 } else { 0 }
  }

  List
    .filled_by(@columns.size, column => Size(column))
    .filter(column => some(column) != @household_column)
}

test "a rule sees answers after they're tidied, whether it names a code or its meaning" {
  pasted = sheet.parse("id,farms,land,crops\n०७,१,०,\n8,2,NA,rice\n,1,२,")
  rules = "in farms: 1 means yes, 2 means no\nask land if farms = 1\nask crops if farms = yes and land > 0"
  book = rulebook.parse(rules, pasted.columns)
  form = Form(1, "A", pasted, 0, book, tidy.blank_marks("NA"))
  expect form.interviews.map(it => it.household) == ["07", "8", ""]
  expect form.interviews.map(it => it.cells[1..].map(found => (found.status(), found.answer())))
    == [
      [(:answered, "yes"), (:answered, "0"), (:skipped, none)],
      [(:answered, "no"), (:skipped, none), (:off_path, "rice")],
      [(:answered, "yes"), (:answered, "2"), (:missing, none)],
    ]
}

test "a rule reads the id 99 as a number, though it's a mark in any other column" {
  pasted = sheet.parse("id,a\n99,\n-९,-9\nna,99")
  book = rulebook.parse("ask a if id > 0", pasted.columns)
  form = Form(1, "A", pasted, 0, book, tidy.blank_marks("NA, ९९, -9"))
  expect form.interviews.map(it => (it.household, it.cells[1]))
    == [("99", :missing), ("-9", :skipped), ("", :undecided)]
}
