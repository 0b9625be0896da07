import csv

fn entries(text: Str) -> List<List<Text>> { parse(text).rows.map(row => row.entries) }

test "commas, semicolons and a spreadsheet's tabs all separate answers" {
  separator = each(",", ";", "\t")
  text = "id,farms,crops\n1,yes,rice\n2,,".replace(",", separator)
  expect parse(text).columns == ["id", "farms", "crops"]
  expect entries(text) == [["1", "yes", "rice"], ["2", "", ""]]
}

test "what's inside an answer or a name doesn't change the separator" {
  expect entries("id,a,b\n0,,\"\t\n\t\n\ta\"") == [["0", "", "\t\n\t\n\ta"]]
  expect parse("\nid\tRice, maize, or both?").columns == ["id", "Rice, maize, or both?"]
}

test "a byte-order mark, empty rows and empty last columns are left out" {
  sheet = parse("\u{feff}id, farms ,,\r\n\r\n1,yes,,\r\n,,,\r\n")
  expect sheet.columns == ["id", "farms"]
  expect sheet.rows == [Row { line: 3, entries: ["1", "yes"] }]
}

test "a row that stops early is filled with blanks, and marked" {
  expect parse("id,a,b\n1,x").rows == [Row { line: 2, entries: ["1", "x", ""], was_short: true }]
}

test "an export that could lose or misplace an answer is refused, at its line" {
  expect parse(" \n") fails Problem { line: 1, .. }
  expect parse("id,crops\n1,rice\n2,rice,maize") fails Problem { line: 3, .. }
  expect parse("id,crops\n1,\"rice\n2,maize") fails Problem { line: 2, .. }
  expect parse("id,,crops\n1,2,3") fails Problem { line: 1, message: "Column 2 has no name." }
  expect parse("id,Q१,q1\n1,2,3") fails Problem {
    line: 1,
    message: "Two columns are called “q1”. Rename one.",
  }
}

test "whatever a program exports is read back exactly" (answers: List<(Text, Text)>) {
  var writer = csv.Writer.for_programs(','), written = List<List<Text>>()
  writer.write_row(["id", "a", "b"])
  for index, (a, b) in answers {
    written.push(["{index}", a, b])
    writer.write_row(written[index])
  }

  expect entries(writer.take_text()) == written
}

test "an inch mark in a name doesn't hide the separator" {
  separator = each(",", ";", "\t")
  text = "pipe 2\"|id|crops\n1|A|\"a,b,c,d;e;f;g;h;i;j\"".replace("|", separator)
  expect parse(text).columns == [`pipe 2"`, "id", "crops"]
  expect entries(text) == [["1", "A", "a,b,c,d;e;f;g;h;i;j"]]
}

test "an empty line after a byte-order mark isn't taken for the row of names" {
  expect parse("\u{feff}\r\nid\ta\n1\t2").columns == ["id", "a"]
}

type Piece = Size where it < 6

test "quoted names and any answers are read back under any separator" (
  cells: List<(List<Piece>, List<Piece>)>,
) {
  separator: csv.Separator = each(',', ';', '\t')
  var names: List<Text> = ["id"], answers: List<Text> = ["A"]
  for index, (name, answer) in cells {
    names.push("n{index}x{awkward_text(name)}z")
    answers.push(awkward_text(answer))
  }

  header = names.map(name => `"` + name.replace(`"`, `""`) + `"`).join("{Char(separator)}")
  var writer = csv.Writer.for_programs(separator)
  writer.write_row(answers)
  sheet = parse("{header}\n{writer.take_text()}")
  expect sheet.columns == names and sheet.rows.map(row => row.entries) == [answers]
}

fn awkward_text(pieces: [Piece]) -> Text {
  pieces.map(at => Text([",", ";", "\t", `"`, "\n", " "][at])).join("")
}

test "spaces around a quoted answer don't split it, and a tie between separators goes to commas" {
  expect entries(`id,crops,kg` + "\n" + `1, "rice, maize" ,4`) == [["1", "rice, maize", "4"]]
  expect parse("id,rice; maize").columns == ["id", "rice; maize"]
}

type Typed = names_again | household(Piece, Piece)

test "an export is accepted with no warning only if it has just the households that were typed" (
  typed: List<Typed>,
) {
  (separator, answers) = (each(",", "\t"), ["", "1", `"rice"`, `"`, `5"`, `"big`])
  var lines: List<Text> = ["id|a|b"], households = List<Text>()
  for index, line in typed {
    match line {
      :names_again => lines.push("\u{feff}id| A|b")
      :household(a, b) => {
        lines.push("H{index}|{answers[a]}|{answers[b]}")
        households.push("H{index}")
      }
    }
  }

  is_plain = typed.all(it => it is :household(0..=2, 0..=2))
  sheet = parse(lines.join("\n").replace("|", separator)) catch _ {
    expect not is_plain
    return
  }

  if sheet.warnings().is_empty() {
    expect sheet.rows.map(row => row.entries[0]) == households
  } else {
    expect not is_plain
  }
}
