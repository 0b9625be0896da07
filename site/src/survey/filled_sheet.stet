// Reads the visits' download once the team has filled it in.
import csv
import unicode
import ./digits
import ./downloads
import ./finding { Finding, Outcome, Subject }
import ./form { Form }
import ./header
import ./sheet { Problem, Row }
import ./standing { Coordinates, Obstacle }
import ./words

// Has one problem for each bad line.
pub data Mistakes { problems: List<Problem> }

// What one row has under the columns that matter.
data Filled {
  line: Size,
  household: Text,
  version: Text,
  question: Text,
  answer: Text,
  nothing_new: Text,
  is_too_long: Bool,
}

// What's wrong with a row.
data Slip { message: Text }

// Gives all of the sheet's findings, or else none.
pub fn read(text: Str, forms: [Form]) -> List<Finding> fails Mistakes {
  // No filled row is passed over or overwritten by another, and each finding is one that's used.
  claim if succeeds and filled_rows(text) returns rows { result.size == rows.size }
  claim if succeeds { finding.are_apart(result) }
  claim if succeeds {
    every one in result { is_used(one, forms) }
  }

  rows = filled_rows(text) catch problem { fail Mistakes { problems: [problem] } }
  names = forms.map(version => version.columns.map(loosely))
  var found = List<Finding>(), problems = List<Problem>(), first_lines = Map<Subject, Size>()
  for at, row in rows {
    invariant found.size + problems.size == at and finding.are_apart(found)
    invariant every done in found { first_lines.has(done.about) and is_used(done, forms) }

    one = finding_in(row, forms, names, edit first_lines) catch slip {
      problems.push(Problem { line: row.line, message: slip.message })
      continue
    }

    found.push(one)
  }

  if not problems.is_empty() { fail Mistakes { problems } }

  found
}

spec fn is_used(one: Finding, forms: [Form]) -> Bool {
  any version in forms { standing.of(one, version) is :used(_) }
}

// Quotes that run two rows together could give one row the other's answer.
pub fn warning(text: Str) -> Text? {
  rows = try sheet.broken_rows(sheet.split_into_rows(text) catch _ { return none })
  "{rows}. If a stray quote or a ditto mark did that, remove it, since it hides the rows on those lines."
}

fn filled_rows(text: Str) -> List<Filled> fails Problem {
  rows = sheet.split_into_rows(text).filter(row => not row.entries.all(it => words.looks_empty(it)))
  names = rows.first()
    else fail Problem { line: 1, message: "Paste the sheet, with its row of names first." }

  (household, version, question) =
    (column_of("household", names), column_of("version", names), column_of("question", names))
  (answer, nothing_new) = (column_of("answer", names), column_of("nothing_new", names))
  all = rows[1..].map(row => Filled {
    line: row.line,
    household: digits.unify(name_at(household, row)),
    version: name_at(version, row),
    question: name_at(question, row),
    answer: downloads.before_download(row.entries.get(answer) else ""),
    nothing_new: row.entries.get(nothing_new) else "",
    is_too_long: row.entries.find_last_where(it => not words.looks_empty(it)) is some(last)
      and last >= names.entries.size,
  })

  all.filter(row => not (words.looks_empty(row.answer) and words.looks_empty(row.nothing_new)))
}

fn column_of(wanted: Str, names: Row) -> Size fails Problem {
  match positions_of(words.key(wanted), names.entries.map(name => words.key(name))) {
    [column] => column
    [] => fail Problem { line: names.line, message: "No column is called “{wanted}”." }
    else => fail Problem { line: names.line, message: "Two columns are called “{wanted}”." }
  }
}

// The download has a ' before any name that a spreadsheet would run.
fn name_at(column: Size, row: Row) -> Text {
  unicode.trim(csv.unescape_formula(row.entries.get(column) else ""))
}

fn positions_of(wanted: Str, names: [Text]) -> List<Size> {
  List.filled_by(names.size, at => Size(at)).filter(at => names[at] == wanted)
}

// Case and punctuation don't count, but the whole name does, so no other question is taken for it.
fn loosely(name: Str) -> Text { header.read(name).whole().text() }

// `names` has each version's columns, loosely. `first_lines` has what the earlier rows were about.
fn finding_in(
  row: Filled,
  forms: [Form],
  names: [List<Text>],
  edit first_lines: Map<Subject, Size>,
) -> Finding fails Slip {
  claim every about, _ in old first_lines { first_lines.has(about) }
  claim if succeeds {
    first_lines.has(result.about) and not (old first_lines).has(result.about)
  }

  claim if succeeds { is_used(result, forms) }

  (at, interview) = interview_for(row, forms)
  version = forms[at]
  column = version.columns.find(row.question)
    else match positions_of(loosely(row.question), names[at]) {
      [only] => only
      else => fail Slip { message: "{version.name} has no question called “{row.question}”." }
    }

  about = standing.subject_at(Coordinates { row: interview, column }, version) catch obstacle {
    fail Slip { message: "{obstacle.reason} So it takes no finding." }
  }

  if first_lines.get(about) is some(earlier) {
    fail Slip { message: "Line {earlier} is about {about.column} for {about.household} too." }
  }

  first_lines[about] = row.line
  outcome = outcome_of(row)
  standing.new_finding(about, outcome, version) catch obstacle {
    fail Slip { message: obstacle.reason }
  }
}

// Returns a version's position, and a row of it that has the household's id.
fn interview_for(row: Filled, forms: [Form]) -> (Size, Size) fails Slip {
  if row.household.is_empty() { fail Slip { message: "This row names no household." } }

  found = versions_for(row.version, forms)
    .filter_map(at => { (at, try forms[at].rows_with_id(row.household).first()) })

  in_version = if row.version.is_empty() { "" } else { " in {row.version}" }
  match found {
    [only] => only
    [] => fail Slip { message: "No interview{in_version} has the id “{row.household}”." }
    else => fail Slip {
      message: "More than one version has “{row.household}”, so give a name that only one version has.",
    }
  }
}

// With no name, any version may be meant.
fn versions_for(name: Str, forms: [Form]) -> List<Size> fails Slip {
  all = List.filled_by(forms.size, at => Size(at))
  if name.is_empty() { return all }

  exact = all.filter(at => forms[at].name == name)
  if not exact.is_empty() { return exact }

  alike = all.filter(at => words.key(forms[at].name) == words.key(name))
  if alike.is_empty() { fail Slip { message: "No version is called “{name}”." } }

  alike
}

fn outcome_of(row: Filled) -> Outcome fails Slip {
  if row.is_too_long {
    fail Slip {
      message: "This row has more entries than there are columns. If an answer has a comma in it, put it in quotes.",
    }
  }

  if words.looks_empty(row.nothing_new) { return :answer(row.answer) }
  if not words.looks_empty(row.answer) {
    fail Slip { message: "Fill in answer or nothing_new, but not both." }
  }

  if unicode.trim(row.nothing_new) is not "x" | "X" {
    fail Slip { message: "Only an x can go under nothing_new, and this has “{row.nothing_new}”." }
  }

  :nothing_new
}
