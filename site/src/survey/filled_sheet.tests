import ./dataset { Dataset }
import ./helpers { make_form, visited_form }
import ./ledger
import ./versions { Version }
import ./visits

const names = "household,version,question,answer,nothing_new"

fn outline(text: Str, forms: [Form]) -> List<Text> {
  found = read(text, forms) catch mistakes {
    return mistakes.problems.map(it => "{it.line}: {it.message}")
  }

  found.map(it => {
    "V{it.about.version_id} {it.about.household} {it.about.column} {it.outcome.typed() else "(x)"}"
  })
}

test "columns are found by name, and rows with both empty are passed over" {
  text = "\u{feff}Nothing new,Question,remark,ANSWER,household,version\n,Land,hi, ०,A,v1\n X ,farms,,,B,\n ,goats,, ,Z,V9\n,crops"
  expect outline(text.replace(",", each(",", ";", "\t")), [visited_form()])
    == ["V1 A land  ०", "V1 B farms (x)"]
}

test "each bad line is named, and no finding is given" {
  version = make_form(1, "id,farms,7 day spend\nA,,\nB,,\nC,,\nC,,\n,,1")
  rows = [
    "A,V1,farms,yes,", "Z,V1,farms,yes,", "A,V1,goats,2,", "A,V1,FARMS,,x", "B,V1,farms,yes,x",
    "B,V1,farms,no,", "B,V1,7 day spend,,yes", "A,V1,7 day spend,NA,", "A,V1,day spend,4,",
    "C,V1,farms,,x", "A,V1,id,K,", ",V1,farms,no,", "No id (line 6),V1,farms,no,", "A,V2,farms,no,",
  ]
  expect outline("{names}\n{rows.join("\n")}", [version]) == [
    "3: No interview in V1 has the id “Z”.",
    "4: V1 has no question called “goats”.",
    "5: Line 2 is about farms for A too.",
    "6: Fill in answer or nothing_new, but not both.",
    "7: Line 6 is about farms for B too.",
    "8: Only an x can go under nothing_new, and this has “yes”.",
    "9: A blank or a blank mark isn't an answer.",
    "10: V1 has no question called “day spend”.",
    "11: More than one interview in this version has this id. So it takes no finding.",
    "12: This is the household's id. So it takes no finding.",
    "13: This row names no household.",
    "14: No interview in V1 has the id “No id (line 6)”.",
    "15: No version is called “V2”.",
  ]
}

test "a row is about its own version's interview and questions" {
  forms = [make_form(1, "id,farms,land\nH1,,2\n,,5"), make_form(2, "id,farms\nH1,\nH२,")]
  expect outline("{names}\nH1,V2,farms,no,\nH१,V1,farms,yes,\nH2,,farms,,x", forms)
    == ["V2 H1 farms no", "V1 H1 farms yes", "V2 H2 farms (x)"]
  expect outline("{names}\nH1,V2,land,3,\nH1,,farms,no,", forms) == [
    "2: V2 has no question called “land”.",
    "3: More than one version has “H1”, so give a name that only one version has.",
  ]
}

test "a sheet that can't be read, or whose entries may have slipped, gives no findings" {
  (text, start) = each(
    ("", "1: Paste the sheet"),
    ("household,version,question,answer\nA,V1,farms,yes", "1: No column is called “nothing_new”."),
    (
      "\nhousehold,version,question,answer,Answer,nothing_new",
      "2: Two columns are called “answer”.",
    ),
    (
      "household,version,question,nothing_new,answer\nA,V1,crops,,rice, maize",
      "2: This row has more",
    ),
  )
  found = outline(text, [visited_form()])
  expect found.size == 1 and found[0].starts_with(start)
}

test "ditto marks that run two rows together get a warning" {
  expect warning("{names}\nA,V1,farms,yes,") is none
  expect (warning("{names}\nA,V1,farms,\",\nB,V1,farms,\",".replace(",", "\t"))
    else "").starts_with("1 row runs over several lines, starting with line 2.")
}

fn comes_back(id: Str, question: Str) -> Bool {
  var export_file = csv.Writer.for_programs(',')
  export_file.write_row(["id", "a{question}", "={question}b", "filled"])
  export_file.write_row(["{id}k", "", "", "1"])
  version = make_form(1, export_file.take_text())
  var rows = downloads.visit_rows(visits.plan(Dataset([version], []), none))
  rows[2][7] = "x"
  rows[1][6] = "2"
  found = read(downloads.as_csv(rows), [version]) catch _ { return false }
  found.map(it => it.about.column) == version.columns[1..3]
    and found.map(it => it.outcome) == [:answer("2"), :nothing_new]
}

test "the download comes back filled in, even with names that a spreadsheet would run" {
  expect comes_back(each("=", "-", "'", "'=", "०१", "a,b", "a\"b", "a\nb"), each("", ", =c", "\"d"))
}

const answer_parts = ["'", "-", "+", "=", "@", "2", "007", " goats", ",", ";", "\"", "\n", "true"]

type Part = Size where it < answer_parts.size

fn pasted_back(file: Str) -> List<Text?> {
  found = read(file, [make_form(1, "id,note\nA,")]) catch _ { panic("{file}") }
  found.map(it => it.outcome.typed())
}

test "any answer comes back from findings.csv as it was" (parts: List<Part>) {
  typed = parts.map(at => Text(answer_parts[at])).join("")
  version = make_form(1, "id,note\nA,")
  if version.styles[1].is_blank(typed) { return }

  pasted = [Version { id: 1, name: "V1" }]
  lines =
    ledger.lines([helpers.finding_in(version, "A", "note", :answer(typed))], pasted, [version])
  expect pasted_back(downloads.as_csv(downloads.finding_rows(lines))) == [some(typed)]
}

test "an apostrophe that no download would have added is part of the answer" {
  typed = each("'tis", "'", "'-2", "'007", "'1-3", "'true", "' =a", "'+977 98")
  expect pasted_back("{names}\nA,V1,note,{typed},") == [some(Text(typed))]
}
