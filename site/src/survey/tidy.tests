import ./dataset { Dataset }
import ./downloads
import ./helpers { make_form }
import ./visits

fn tidied(column: List<Text>, codes: [Code] = []) -> List<(Text?, Change?)> {
  style = style_of(column, blank_marks(usual_blank_marks), codes)
  column.map(written => style.tidy(written)).map(entry => (entry.answer?.text, entry.change))
}

test "digits are unified, and a zero stays an answer" {
  expect tidied(["१२", " 7 ", "०", "९८०१"])
    == [("12", :digits), ("7", none), ("0", :digits), ("9801", :digits)]
}

test "spaces and blank marks are blanks, but a negative number isn't" {
  expect tidied(["", "\u{a0}", "n/a", " - ", "-1"])
    == [(none, none), (none, none), (none, :blank_mark), (none, :blank_mark), ("-1", none)]
}

test "a blank mark can be a number, in either script" {
  style = style_of([], blank_marks("-९९"), [])
  expect style.tidy("-99").answer is none and style.tidy("99").answer?.text == "99"
}

test "yes and no are only rewritten where most answers are one of them" {
  expect tidied(["छ", "छैन", "yes", "थाहा छैन", "", "", ""])[..4]
    == [("yes", :yes_or_no), ("no", :yes_or_no), ("yes", none), ("थाहा छैन", none)]
  expect tidied(["छ", "4"]) == [("छ", none), ("4", none)]
}

test "codes are replaced, alone or in a list, and an unknown one is kept" {
  codes = [
    Code { column: 0, written: "1", meaning: "rice" },
    Code { column: 0, written: "2", meaning: "maize" },
  ]
  expect tidied(["१", "2, 1", "1 7", "12", "1.5", ""], codes: codes).map(it => it.0)
    == ["rice", "maize rice", "rice 7", "12", "1.5", none]
}

test "each word for yes or no keeps its side, and what's near one is left alone" {
  (yeses, noes) =
    ("Yes Y हो छ ho Chha".words().list(), "NO n होइन हैन छैन hoina chhaina".words().list())
  near: List<Text> = ["yes no", "no idea", "थाहा छैन", "yess", "none", "0", "1"]
  expect tidied((yeses + noes).map(it => Text(it)) + near).map(it => Text(it.0 else ""))
    == yeses.map(_ => Text("yes")) + noes.map(_ => Text("no")) + near
}

test "only a whole entry is taken for a blank mark" {
  column: List<Text> = ["NA kg", "Nar", "N", "--", "..", ".5", "0", "no"]
  expect tidied(column).map(it => Text(it.0 else "")) == column
}

test "a mark that's a number takes no other number with it" {
  style = style_of([], blank_marks("90, NA"), [])
  expect ["90", "९०", "0", "9", "900", "090", "-90"].filter(it => style.is_blank(it))
    == ["90", "९०"]
}

test "an entry of invisible characters is a blank, and an answer keeps its own" {
  export_text = "id,farms,land\nA,yes,\u{200b}\nB,no,\u{200d}\nC,\u{200c},\nD,yes,गर्\u{200d}यो"
  combined = Dataset([make_form(1, export_text, rules: "ask land if farms = yes")], [])
  expect downloads.dataset_rows(combined)[1..].map(row => row[2..].join("|")) == [
    "yes|answered||missing",
    "no|answered||skipped",
    "|missing||undecided",
    "yes|answered|गर्\u{200d}यो|answered",
  ]
  expect visits.plan(combined, none).map(it => it.household) == ["A", "C"]
}

// Each has what it says, and what it becomes in a column of yes and no. The first two are codes.
const spellings = [
  ("1", "yes", "yes"), ("२", "no", "no"), ("हो", "yes", "yes"), ("Yes", "yes", "yes"),
  ("y", "yes", "yes"), ("छैन", "no", "no"), ("Chhaina", "no", "no"), ("छ।", "yes", "छ।"),
  ("Chha", "yes", "Chha"), ("4", "", "4"), ("थाहा छैन", "", "थाहा छैन"), ("yes no", "", "yes no"),
]

type Spelling = Size where it < spellings.size

test "a column that's mostly yes and no has one spelling of each, but for words that can be six" (
  drawn: List<Spelling>,
  coded: List<Bool>,
) {
  picks = drawn + coded.map(is_yes => if is_yes { Spelling(0) } else { Spelling(1) })
  codes = [
    Code { column: 0, written: "1", meaning: "yes" },
    Code { column: 0, written: "2", meaning: "no" },
  ]
  is_mostly = picks.count(at => spellings[at].1 != "") * 2 > picks.size
  is_mostly_words = picks.count(at => at > 1 and spellings[at].1 != "") * 2 > picks.size
  expected = picks.map(at => {
    (written, said, usual) = spellings[at]
    text = if at <= 1 or (is_mostly_words and said != "") {
      said
    } else if is_mostly {
      usual
    } else {
      written
    }

    change: Change? = if at <= 1 { :code } else if text != written { :yes_or_no } else { none }
    (some(Text(text)), change)
  })

  expect tidied(picks.map(at => Text(spellings[at].0)), codes: codes) == expected
}
