// Reads a pasted export: a row of question names, and then a row for each interview.
import csv
import unicode
import ./words

const blank_space = ascii_set(" \r\n")

// A mistake in pasted text, and the line that it's on.
pub data Problem { line: Size, message: Text }

// `entries` has what was written under each of the sheet's columns.
pub data Row { line: Size, entries: List<Text>, was_short: Bool = false }

pub type Sheet { pub readonly columns: List<Text>, pub readonly rows: List<Row> }
  claim every row in @rows { row.entries.size == @columns.size }

// Fails at the first thing that could lose an answer, or put one under the wrong question.
pub fn parse(text: Str) -> Sheet fails Problem {
  lines = split_into_rows(text)
  header = lines.first() else fail Problem {
    line: 1,
    message: "Paste the export, with its row of question names first.",
  }

  columns = column_names(header)

  var rows = List<Row>()
  for row in lines[1..] { rows.push(fit(row, columns.size)) }

  Sheet { columns, rows }
}

// Leaves out the rows that have nothing in them, which spreadsheets often add at the end.
fn split_into_rows(text: Str) -> List<Row> fails Problem {
  separator = separator_of(text)
  repaired =
    csv.repair(text, separator, csv.Leniency { quotes: :allow_bare, trim_around_quotes: true })
  var reader = csv.reader(repaired, separator), rows = List<Row>()
  while (reader.next() catch error { fail unreadable(error) }) {
    if reader.row.all(is_empty) { continue }
    rows.push(Row { line: reader.line, entries: reader.row })
  }

  rows
}

// This goes by the row of names alone, since free-text answers can mislead `csv.guess_separator`.
fn separator_of(text: Str) -> csv.Separator {
  var is_quoted = false, commas = 0, semicolons = 0
  for byte in text.bytes[text.bytes.skip(0, blank_space)..] {
    match byte {
      '"' => is_quoted = not is_quoted
      _ if is_quoted => continue
      '\t' => return '\t'
      ',' => commas += 1
      ';' => semicolons += 1
      '\r' | '\n' => break
      else => {}
    }
  }

  if semicolons > commas { ';' } else { ',' }
}

fn unreadable(error: csv.ParseError) -> Problem {
  Problem { line: error.line, message: "This row can't be read: {error.kind.message()}." }
}

fn is_empty(entry: Str) -> Bool { unicode.trim(entry).is_empty() }

fn column_names(header: Row) -> List<Text> fails Problem {
  last = header.entries.find_last_where(name => not is_empty(name)) else 0
  var names = List<Text>(), keys = Set<Text>()
  for index, written in header.entries.first_items(last + 1) {
    name = unicode.trim(written)
    if name.is_empty() {
      fail Problem { line: header.line, message: "Column {index + 1} has no name." }
    }

    if keys.has(words.key(name)) {
      fail Problem { line: header.line, message: "Two columns are called “{name}”. Rename one." }
    }

    keys.add(words.key(name))
    names.push(name)
  }

  names
}

// A row that stops early is blank from there on.
fn fit(row: Row, width: Size) -> Row fails Problem {
  claim if succeeds { result.entries.size == width }

  if row.entries.size > width and not row.entries[width..].all(is_empty) {
    fail Problem {
      line: row.line,
      message: "This row has more answers than there are columns. If an answer has a comma in it, put it in quotes.",
    }
  }

  Row {
    line: row.line,
    entries: List.filled_by(width, column => row.entries.get(column) else ""),
    was_short: row.entries.size < width,
  }
}
