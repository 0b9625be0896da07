import ./filled_sheet
import ./helpers { make_form }
import ./matching
import ./rulebook
import ./sheet

// S is where the sign goes. The first few are one name, and the rest are each another.
const layouts = [
  "cost (S)", "Cost S", "S cost", "Q4. cost, S", "S1. cost", "Q5 (S)", "Q6 (S)", "S", "Q7 fee (S)",
]

const alike = 5
const signs = ["", "$", "₹", "₨", "€", "¥", "৳"]

type Layout = Size where it < layouts.size
type Sign = Size where it < signs.size

data Priced { layout: Layout, sign: Sign }

fn Priced.text(self) -> Text {
  name = layouts[@layout].replace("S", signs[@sign]).trim()
  if name.is_empty() { "none" } else { name }
}

fn export_of(names: [Priced]) -> Text { "id\t{names.map(it => it.text()).join("\t")}\nA" }

test "whatever else two names have, a currency sign tells them apart" (one: Priced, drawn: Priced) {
  for other in [drawn, Priced { ..drawn, layout: one.layout }, Priced { ..drawn, sign: one.sign }] {
    version = make_form(1, export_of([one]))
    is_same = one.sign == other.sign
      and (one.layout == other.layout or max(one.layout, other.layout) < alike)
    expect (matching.questions([version, make_form(2, export_of([other]))], []).size == 1)
      == is_same
    if one.sign == other.sign { continue }

    // An export may have both, and a rule's whole name is its own column.
    both = sheet.parse(export_of([one, other])).columns
    rule = "in \"{other.text()}\": 1 means yes"
    expect rulebook.parse(rule, both).codes.map(it => it.column) == [2]

    // Neither a rule nor a filled sheet takes one currency for another.
    expect other.sign == 0 or rulebook.parse(rule, version.columns).codes.is_empty()
    filled = "household\tversion\tquestion\tanswer\tnothing_new\nA\tV1\t{other.text()}\t5"
    expect filled_sheet.read(filled, [version]) fails filled_sheet.Mistakes { .. }
  }
}

test "a rule may only leave out the sign where one column fits" {
  columns = Header(["Q1 fee", "Q2 fee ($)", "rent ($)", "Q4 rent (₹)", "tax", "tax ₹", "Q7 wage ₹"])
  expect ["fee", "rent", "tax", "wage", "q7 wage", "Q7", "$\{wage}", "fee $", "rent ₹"].map(
    it => columns.find(it)
  ) == [[0, 1], [2, 3], [4], [6], [6], [6], [6], [1], [3]]
}
