import ./dataset { Dataset }
import ./downloads
import ./helpers { make_form }
import ./rulebook
import ./sheet
import ./words

// Writes each question as its name and then its columns, such as "farms=1,-".
fn show(forms: [Form], links: [Link]) -> List<Text> {
  questions(forms, links).map(question => {
    "{question.name}={question.columns.map(it => it.map(n => "{n}") else "-").join(",")}"
  })
}

fn named(name: Str, forms: [Form], links: [Link]) -> Question {
  questions(forms, links).first_where(it => it.name == name) else panic("no question is {name}")
}

test "names match across case, punctuation and renumbering, and ids aren't questions" {
  forms = [make_form(1, "id,Q1. HH size,farms"), make_form(2, "house,Farms?,q२_hh_size,goats")]
  expect show(forms, []) == ["Q1. HH size=1,2", "goats=-,3", "farms=2,1"]
}

test "questions that share a topic within a version only match by their whole names" {
  forms = [make_form(1, "id,Q1 Other,Q2 Other"), make_form(2, "id,Q2 Other,Q3 Other")]
  expect show(forms, []) == ["Q1 Other=1,-", "Q2 Other=2,1", "Q3 Other=-,2"]
}

test "the supervisor can join two columns, and part them again" {
  forms = [make_form(1, "id,farms,crops"), make_form(2, "id,kheti,crops")]
  var links = List<Link>()
  link(edit links, named("farms", forms, links), forms[1], 1)
  expect show(forms, links) == ["farms=1,1", "crops=2,2"]
  unlink(edit links, named("farms", forms, links), forms[1], forms)
  expect links.is_empty()
  unlink(edit links, named("crops", forms, links), forms[1], forms)
  expect show(forms, links) == ["farms=1,-", "crops=2,-", "kheti=-,1", "crops (V2)=-,2"]
}

test "a column that's displaced becomes a question of its own" {
  forms = [make_form(1, "id,q1,q2"), make_form(2, "id,q1,q2")]
  var links = List<Link>()
  link(edit links, named("q1", forms, links), forms[1], 2)
  expect show(forms, links) == ["q1 (V2)=-,1", "q1=1,2", "q2=2,-"]
}

test "a displaced column doesn't slip back when its question is emptied" {
  forms = [make_form(1, "id,a,b"), make_form(2, "id,a")]
  var links = List<Link>()
  link(edit links, named("a", forms, links), forms[0], 2)
  unlink(edit links, named("b", forms, links), forms[0], forms)
  expect show(forms, links) == ["a=1,-", "b=2,-", "a (V2)=-,1"]
}

test "a link to a column that's no longer in the export does nothing" {
  forms = [make_form(1, "id,farms"), make_form(2, "id,farms")]
  expect show(forms, [Link(2, "kheti", "farms")]) == ["farms=1,1"]
}

test "after any matches, the latest one shows and each column is in one question" (
  picks: List<(u8, u8, u8, Bool)>,
) {
  forms = [make_form(1, "id,a,b,c"), make_form(2, "id,b,1 d,2 d"), make_form(3, "id,c,a,d")]
  var links = List<Link>()
  for (which, version_pick, column_pick, is_linking) in picks {
    before = questions(forms, links)
    question = before[which % before.size]
    version = version_pick % 3
    column: Size? = if is_linking { Size(column_pick % 3 + 1) } else { none }
    if column is some(chosen) {
      link(edit links, question, forms[version], chosen)
    } else {
      unlink(edit links, question, forms[version], forms)
    }

    after = questions(forms, links)
    expect after.all(it => it.group != question.group or it.columns[version] == column)
    for each_version in 0..3 {
      expect after.filter_map(it => it.columns[each_version]).sorted() == [1, 2, 3]
    }
  }
}

test "a link in one version displaces no column of another" {
  forms = [make_form(1, "id,farms"), make_form(2, "id,kheti"), make_form(3, "id,farms")]
  expect show(forms, [Link(2, "kheti", "farms")]) == ["farms=1,1,1"]
}

test "a number that begins a question's wording isn't taken for part of its numbering" {
  forms = [make_form(1, "id,Q7. 7 day food spend"), make_form(2, "id,Q7. 30 day food spend")]
  expect show(forms, []) == ["Q7. 7 day food spend=1,-", "Q7. 30 day food spend=-,1"]
  expect header.Header(forms[1].columns).find("Q7") == [1]
}

test "only a number that's marked as numbering is left out of a name" {
  first = "id,Q4. Farms,3.1 Crops,q5_goats,6. Land,7) toilet,8_roof\nA,1,1,1,1,1,1"
  second = "id,Q5. Farms,4.2 Crops,q6_goats,7. Land,8) toilet,9_roof\nB,1,1,1,1,1,1"
  forms = [make_form(1, first, rules: "ask roof if goats > 0"), make_form(2, second)]
  expect show(forms, []) == [
    "Q4. Farms=1,1", "3.1 Crops=2,2", "q5_goats=3,3", "6. Land=4,4", "7) toilet=5,5", "8_roof=6,-",
    "9_roof=-,6",
  ]
  expect forms[0].rules[0].targets == [6]
}

type Few = Size where it < 4

// N is the question's number.
const numberings = ["QN. ", "N) ", "qNb ", "N.1 ", "", "QN_", "N. ", "[N]", "QN.2.N_"]

const wordings = [
  "day spend", "1 day spend", "३० day spend", "0-5 day spend", "2_day_spend", "1b day spend",
  "½ day spend",
]

type Numbering = Size where it < numberings.size
type Wording = Size where it < wordings.size

data Named { style: Numbering, number: Few, wording: Wording }

fn Named.text(self) -> Text {
  numberings[@style].replace("N", "{@number}") + wordings[@wording]
}

// Punctuation never tells two names apart, so "1. day spend" is "1 day spend".
fn Named.is_like(self, other: Named) -> Bool {
  @wording == other.wording
    or (words.key(@text()) == words.key(other.text())
      and @text().contains("½") == other.text().contains("½"))
}

test "two questions match just when their wording does" (first: Named, second: Named) {
  for other in [second, Named { ..second, wording: first.wording }] {
    forms = [make_form(1, "id,{first.text()}"), make_form(2, "id,{other.text()}")]
    expect (questions(forms, []).size == 1) == first.is_like(other)
  }
}

test "whatever other columns there are, no question has two wordings" (drawn: List<List<Named>>) {
  // An export can't have two names that differ only in punctuation.
  versions = drawn.map(names => Map.of(names, it => (words.key(it.text()), it)).values())
  forms = List.filled_by(versions.size, id => {
    make_form(id, "id,{versions[id].map(it => it.text()).join(",")}")
  })

  for question in questions(forms, []) {
    own = List.filled_by(forms.size, at => question.columns[at].map(it => versions[at][it - 1]))
    joined = own.filter_map(it => it)
    expect joined.all(one => joined.all(other => one.is_like(other)))
  }
}

test "a number in one name's wording isn't taken for another's numbering" {
  forms = [make_form(1, "id,7. day spend,8. day spend"), make_form(2, "id,Q3. 7 day spend")]
  expect questions(forms, []).size == 3
}

test "a name joins its namesake in other punctuation, but doesn't lead that to another number" {
  forms = [make_form(1, "id,8. Roof"), make_form(2, "id,8_roof"), make_form(3, "id,9. Roof")]
  expect show(forms, []) == ["8. Roof=1,1,-", "9. Roof=-,-,1"]
}

test "a column matches its namesake, though only one of the versions repeats its topic" {
  forms = [make_form(1, "id,Q1 Other,Q2 Other"), make_form(2, "id,Q2 Other")]
  expect show(forms, []) == ["Q1 Other=1,-", "Q2 Other=2,1"]
  expect show([make_form(1, "id,crops,Q5. Crops"), make_form(2, "id,Q5. Crops")], [])
    == ["crops=1,-", "Q5. Crops=2,1"]
}

fn drawn_forms(versions: [List<(Few, Bool)>]) -> List<Form> {
  List.filled_by(versions.size, id => {
    names = versions[id].map(((number, is_crops)) => {
      "{if number == 0 { "" } else { "Q{number} " }}{if is_crops { "crops" } else { "other" }}"
    })

    make_form(id, "id,{Set.of(names).keys().join(",")}")
  })
}

test "until the supervisor says otherwise, no name is in two questions" (
  versions: List<List<(Few, Bool)>>,
) {
  forms = drawn_forms(versions)
  found = questions(forms, [])
  names = found.flat_map(question => {
    own = List.filled_by(forms.size, at => question.columns[at].map(it => forms[at].columns[it]))
    Set.of(own.filter_map(it => it)).keys()
  })

  expect Set.of(names).size == names.size
  expect Set.of(found.map(it => it.group)).size == found.size
}

// The supervisor's matches, and the questions that she's unticked, are saved by group.
test "pasting another version takes no group away" (versions: List<List<(Few, Bool)>>) {
  forms = drawn_forms(versions)
  groups = questions(forms, []).map(it => it.group)
  for count in 0..forms.size {
    expect questions(forms[..count], []).all(it => groups.has(it.group))
  }
}

fn by_number(versions: [Str], links: [Link] = []) -> Text {
  forms = List.filled_by(versions.size, at => make_form(at + 1, "id,{versions[at]}"))
  joined_by_number(questions(forms, links), forms, links).map(it => it.name).join(",")
}

test "a join by number is in doubt if the two versions' names differ, or their order does" {
  expect by_number(["Q1,Q2,farms", "Q1,Q2,goats"]) == "Q1,Q2"
  expect by_number(["Q1,Q2", "Q2,Q1"]) == "Q1,Q2"
  expect by_number(["Q1,Q2", "q१.,q2"]) == ""
  expect by_number(["Q1,Q2", "Q1,Q2", "farms"]) == ""
  expect by_number(["Q1,Q2", "Q1,Q2", "Q2,Q3"]) == "Q2"
  expect by_number(["Q2 other", "Q1 other,Q2 other"]) == "Q2 other"
}

test "a name with a wording of its own isn't joined by number, and nor is a chosen column" {
  expect by_number(["Q1 farms,7 day spend", "Q1 farms,7 day spend,goats"]) == ""
  expect by_number(["Q1. 7 day,Q2. 30 day", "Q1. 7 day,Q2. 30 day,goats"]) == ""
  chosen = [
    Link(2, "Q1", "q1"),
    Link(2, "Q4", "q3"),
  ]
  expect by_number(["Q1,Q2,Q3", "Q1,Q2,Q4"], links: chosen) == "Q2"
}

test "dollars and rupees are two questions, and a rule may leave out the only sign" {
  forms = [
    make_form(1, "id,remittance ($),use\nA,100,", rules: "ask use if remittance > 0"),
    make_form(2, "id,Remittance $\nB,5"),
    make_form(3, "id,remittance (₹)\nC,13000"),
  ]
  expect downloads.dataset_rows(Dataset(forms, [])).map(row => row.join("|")) == [
    "household|version|remittance ($)|remittance ($)_status|use|use_status|remittance (₹)|remittance (₹)_status",
    "A|V1|100|answered||missing||absent",
    "B|V2|5|answered||absent||absent",
    "C|V3||absent||absent|13000|answered",
  ]
}

test "an export may have both, and then a rule has to say which" {
  columns = sheet.parse("id,remittance ($),remittance (₹),use").columns
  book = rulebook.parse("ask use if remittance > 0\nask use if \"remittance (₹)\" > 0", columns)
  expect book.problems.map(it => (it.line, it.message))
    == [(1, "Several questions are called “remittance”. Give the whole name.")]
  expect book.rules[0].condition.tests()[0].column == 2
}

test "a currency sign tells names apart as a word does, but is no wording by itself" {
  expect by_number(["fee $,fee ₹", "fee $,fee ₹,goats"]) == ""
  expect by_number(["Q5 $,2_fee $,Q4 fee $", "Q5 $,2_fee $,goats"]) == "Q5 $,2_fee $"
}
