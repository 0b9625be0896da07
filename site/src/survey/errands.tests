import ./helpers { make_form }

const entries = ["", "0", "1", "some"]

test "every cell that's in trouble has an errand that would settle it" {
  row = "A,{each(entries)},{each(entries)},{each(entries)},{each(entries)}"
  rules = "ask b if a > 0\nskip c if b = 0\nask d if a = 0 or b > 0 and c > 0"
  version = make_form(1, "id,a,b,c,d\n{row}", rules: rules)
  cells = version.interviews[0].cells
  found = find(version.rules, cells)
  for column, cell in cells {
    is_covered =
      found.any(it => it.knock_ons.has(column) or (it.column == column and it.need == :ask))
    expect is_covered == cell.status().is_trouble()
  }
}
