import ./codes { Answer }
import ./helpers { farm_survey, make_form, question_named }
import ./rulebook
import ./sheet

fn plain(text: Str) -> Answer { Answer { text } }

test "each interview's answers land under the right question" {
  combined = farm_survey()
  expect combined.interviews.map(it => combined.label(it)) == ["A", "B", "C", "D", "E", "F", "A"]
  expect combined.cells(question_named(combined, "land")) == [
    :answered(plain("2")), :skipped, :off_path(plain("0")), :undecided, :missing,
    :answered(plain("4")), :undecided,
  ]
  expect combined.cells(question_named(combined, "crops")) == [
    :answered(plain("rice")), :skipped, :skipped, :undecided, :unconfirmed(plain("maize")), :absent,
    :absent,
  ]
}

test "the whole dataset's cells are counted by status" {
  expect farm_survey().tally_everything() == Tally {
    answered: 16,
    skipped: 3,
    absent: 7,
    missing: 4,
    declined: 0,
    undecided: 3,
    off_path: 1,
    unconfirmed: 1,
  }
}

test "a household that comes twice is kept twice, and pointed out" {
  combined = Dataset([make_form(1, "id,a\n७,1\n,2\n,3"), make_form(2, "id,a\n7,4\n8,5")], [])
  expect combined.repeated_households() == ["7"]
  expect combined.interviews.map(it => combined.label(it))
    == ["7", "No id (line 3)", "No id (line 4)", "7", "8"]
}

type Name = a | b | c | d
type Digit = Int where 0 <= it <= 2

test "from pasted text to dataset, every answer is kept and no blank is filled in" (
  versions: List<(List<Name>, List<[Digit?; 4]>)>,
) {
  var forms = List<Form>()
  for index, (drawn, rows) in versions {
    names = Set.of(drawn).keys()
    var text = "id" + names.map(it => ",{it.name}").join(""), rules = ""
    for row in rows {
      text.add("\nH" + names.map(it => row[Int(it)].map(n => ",{n}") else ",").join(""))
    }

    for at in 1..names.size {
      rules.add("ask {names[at].name} if {names[at - 1].name} > 0\n")
    }

    forms.push(make_form(index, text, rules: rules))
  }

  combined = Dataset(forms, [])
  expect Set.of(combined.questions.map(it => it.name)).size
    == Set.of(versions.flat_map(it => it.0)).size
  for question in combined.questions {
    name = Name.from_name(question.name) else panic("a question was made up")
    expected = versions.flat_map(((names, rows)) => {
      rows.map(row => if names.has(name) { row[Int(name)].map(n => "{n}") } else { none })
    })

    expect combined.cells(question).map(it => it.answer()) == expected
    expect Status.all.sum(status => combined.tally(question).count(status)) == expected.size
  }
}

test "a run of codes that passes over the household's id doesn't rename the household" {
  pasted = sheet.parse("farms,id,toilet\n1,१,1\n2,2,1\n2,3,")
  book = rulebook.parse("in farms to toilet: 1 means yes, 2 means no", pasted.columns)
  combined = Dataset([Form(1, "V1", pasted, 1, book, [])], [])
  expect combined.interviews.map(it => combined.label(it)) == ["1", "2", "3"]
}
