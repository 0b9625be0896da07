// Reads a pasted export: a row of question names, and then a row for each interview.
import csv
import unicode
import ./header
import ./words

// A mistake in pasted text, and the line that it's on.
pub data Problem { line: Size, message: Text }

// `entries` has what was written under each of the sheet's columns.
pub data Row { line: Size, entries: List<Text>, was_short: Bool = false }

pub type Sheet { pub readonly columns: List<Text>, pub readonly rows: List<Row> }
  claim every row in @rows { row.entries.size == @columns.size }
  claim @columns.all_distinct(name => name)

// Fails at the first thing that could lose an answer, or put one under the wrong question.
pub fn parse(text: Str) -> Sheet fails Problem {
  // The first row has the names. Each later one is an interview, with its entries where they were.
  claim if succeeds and split_into_rows(text) returns pasted {
    has_all_of(result, pasted.filter(row => not row.entries.all(is_nothing)))
  }

  // Spreadsheets often add rows that have nothing in them.
  all_lines = split_into_rows(text)
  lines = all_lines.filter(row => not row.entries.all(is_empty))
  proof filter_same(
    all_lines,
    row => not row.entries.all(is_empty),
    row => not row.entries.all(is_nothing),
  )
  names = lines.first() else fail Problem {
    line: 1,
    message: "Paste the export, with its row of question names first.",
  }

  columns = column_names(names)

  Sheet { columns, rows: lines[1..].map(row => fit(row, columns.size)) }
}

// Reads just the names, which is quick however many interviews follow, and says whether any does.
pub fn outline(text: Str) -> (Sheet, Bool)? {
  repaired = as_strict_csv(text)
  var reader = csv.reader(repaired, separator_of(text)), rows = List<Row>()
  while rows.size < 2 and (reader.next() catch _ { false }) {
    if not reader.row.all(is_empty) { rows.push(Row { line: reader.line, entries: reader.row }) }
  }

  columns = column_names(try rows.first()) catch _ { return none }
  (Sheet { columns, rows: [] }, rows.size > 1)
}

// Points out the rows that can be read, but perhaps not as they were meant.
pub fn Sheet.warnings(self) -> List<Text> {
  var found = List<Text>()
  if count_and_start(@rows.filter(it => it.was_short), "stops early", "stop early") is some(rows) {
    found.push("{rows}. The rest of such a row is read as blank.")
  }

  if broken_rows(@rows) is some(rows) {
    found.push(
      "{rows}. If a stray quote or a ditto mark did that, remove it, since it hides the interviews on those lines."
    )
  }

  names = Set.of(@columns.map(name => words.key(name)))
  repeats = @rows.filter(row => {
    words.key(row.entries[0]) == words.key(@columns[0])
      and row.entries.count(entry => names.has(words.key(entry))) * 2 > names.size
  })

  if count_and_start(repeats, "repeats the names", "repeat the names") is some(rows) {
    found.push(
      "{rows}. Delete it, or it's counted as an interview. If it begins another version's export, give that a version of its own."
    )
  }

  found
}

// Says how many rows run over several lines, if any do.
pub fn broken_rows(rows: [Row]) -> Text? {
  broken = rows.filter(row => row.entries.any(entry => entry.has('\n') or entry.has('\r')))
  count_and_start(broken, "runs over several lines", "run over several lines")
}

fn count_and_start(rows: [Row], one_does: Str, several_do: Str) -> Text? {
  count = rows.size.with_noun("row {one_does}", "rows {several_do}")
  "{count}, starting with line {(try rows.first()).line}"
}

spec fn is_nothing(entry: Str) -> Bool {
  every char in entry.chars.list() { words.is_unseen(char) }
}

spec fn has_all_of(sheet: Sheet, pasted: [Row]) -> Bool {
  sheet.rows.size == pasted.size - 1
    and are_names_in(sheet.columns, pasted[0].entries)
    and every at, row in sheet.rows {
      row.line == pasted[at + 1].line and are_entries_in(row.entries, pasted[at + 1].entries)
    }
}

spec fn are_names_in(names: [Text], written: [Text]) -> Bool {
  names.size <= written.size and every column, name in written {
    if column < names.size { names[column] == unicode.trim(name) } else { is_nothing(name) }
  }
}

// Only empty entries are cut off, and only empty ones are added.
spec fn are_entries_in(entries: [Text], written: [Text]) -> Bool {
  (every column, entry in entries { entry == (written.get(column) else "") })
    and every column in entries.size..written.size { is_nothing(written[column]) }
}

// This is `csv.rows`, with the line that each row is on.
pub fn split_into_rows(text: Str) -> List<Row> fails Problem {
  spec table = csv.table_of(csv.without_bom(as_strict_csv(text), true), separator_of(text))
  claim if succeeds { csv.has_same_cells(result.map(row => row.entries), table) }

  (repaired, separator) = (as_strict_csv(text), separator_of(text))
  var reader = csv.reader(repaired, separator), rows = List<Row>()
  while (reader.next() catch error { fail unreadable(error) }) {
    invariant rows.size <= table.size
      and table[rows.size..] == csv.table_of(reader.remaining(), separator)
    invariant csv.has_same_cells(rows.map(row => row.entries), table[..rows.size])

    rows.push(Row { line: reader.line, entries: reader.row })
  }

  rows
}

fn as_strict_csv(text: Str) -> Text {
  leniency = csv.Leniency { quotes: :allow_bare, trim_around_quotes: true }
  csv.repair(text, separator_of(text), leniency)
}

// This goes by the row of names alone, since free-text answers can mislead `csv.guess_separator`.
fn separator_of(text: Str) -> csv.Separator {
  (_, from_names) = unicode.split_prefix_where(text, char => char != '\t' and words.is_unseen(char))
  var is_quoted = false, is_in_bare_name = false, commas = 0, semicolons = 0
  for byte in from_names.bytes {
    match byte {
      // Inside a name that didn't begin with one, a quote is just an inch mark.
      '"' if not is_in_bare_name => is_quoted = not is_quoted
      _ if is_quoted => continue
      '\t' => return '\t'
      ',' => (commas, is_in_bare_name) = (commas + 1, false)
      ';' => (semicolons, is_in_bare_name) = (semicolons + 1, false)
      '\r' | '\n' => break
      ' ' => {}
      else => is_in_bare_name = true
    }
  }

  if semicolons > commas { ';' } else { ',' }
}

fn unreadable(error: csv.ParseError) -> Problem {
  Problem { line: error.line, message: "This row can't be read: {error.kind.message()}." }
}

fn is_empty(entry: Str) -> Bool { words.looks_empty(entry) }

fn column_names(top: Row) -> List<Text> fails Problem {
  claim if succeeds { are_names_in(result, top.entries) }
  claim if succeeds { result.all_distinct(name => name) }

  last = top.entries.find_last_where(name => not is_empty(name)) else 0
  var names = List<Text>(), keys = Set<Text>()
  for index, written in top.entries.first_items(last + 1) {
    invariant names.all_distinct(it => it)
      and every done in names { keys.has(header.key(done).text()) }

    name = unicode.trim(written)
    if name.is_empty() {
      fail Problem { line: top.line, message: "Column {index + 1} has no name." }
    }

    key = header.key(name).text()
    if keys.has(key) {
      fail Problem { line: top.line, message: "Two columns are called “{name}”. Rename one." }
    }

    keys.add(key)
    names.push(name)
  }

  names
}

// A row that stops early is blank from there on.
fn fit(row: Row, width: Size) -> Row fails Problem {
  claim if succeeds { result.entries.size == width }
  claim if succeeds {
    result.line == row.line and are_entries_in(result.entries, row.entries)
  }

  // A row is only refused if it has an answer beyond the last column.
  claim fails == any column in width..row.entries.size { not is_nothing(row.entries[column]) }

  if row.entries.size > width and not row.entries[width..].all(is_empty) {
    fail Problem {
      line: row.line,
      message: "This row has more answers than there are columns. If an answer has a comma in it, put it in quotes.",
    }
  }

  Row {
    line: row.line,
    entries: List.filled_by(width, column => row.entries.get(column) else ""),
    was_short: row.entries.size < width,
  }
}
