import ./helpers { begin, combine, list_for, outline, paste, question_named }
import ./project { Project }

// With no column, the version is left with none for the question.
fn choose(edit saved: Project, name: Str, id: Int, column: Str) {
  combined = combine(saved)
  version = combined.forms.first_where(it => it.id == id) else panic("it has no export")
  chosen = version.columns.find(column).map(at => Size(at))
  saved.choose_column(question_named(combined, name), version, chosen, combined.forms)
}

fn list(edit saved: Project, name: Str, typed: Str) {
  combined = combine(saved)
  saved.set_list(list_for(combined, name, typed), combined)
}

test "a list stays with its column when another gets the same wording" {
  var saved = begin(["Q4 other"])
  list(edit saved, "Q4 other", "yam")
  paste(edit saved, 1, "Q2 other,Q4 other")
  expect outline(saved) == "Q2 other, Q4 other[yam]"
  paste(edit saved, 1, "Q4 other")
  paste(edit saved, 1, "Q5 other")
  expect outline(saved) == "Q5 other[yam]"
}

test "a match and a list follow a renumbering, and then stay with the new name" {
  var saved = begin(["Q4 other", "अन्य"])
  choose(edit saved, "Q4 other", 2, "अन्य")
  list(edit saved, "Q4 other", "yam")
  if each(false, true) { paste(edit saved, 1, "") }
  paste(edit saved, 1, "Q5 other")
  expect outline(saved) == "Q5 other+अन्य[yam]"
  paste(edit saved, 1, "other,Q4 other,Q5 other")
  expect outline(saved) == "Q4 other, Q5 other+अन्य[yam], other"
}

test "names that are typed a key at a time aren't taken for a renumbering" {
  var saved = begin(["Q4 other", "अन्य"])
  choose(edit saved, "Q4 other", 2, "अन्य")
  list(edit saved, "Q4 other", "yam")
  (names, expected) = each(
    ("other,Q4 other", "Q4 other+अन्य[yam], other"),
    ("Q2 other,Q5 other", "Q2 other, Q5 other, अन्य[yam]"),
  )
  text = "id,{names}\nA"
  for size in 0..=text.size { saved.change_version(1, it => it.export_text = text[..size]) }

  expect outline(saved) == expected
}

test "a renumbering that reuses a name takes a list along with that name" {
  var saved = begin(["Q2 other,Q4 other"])
  list(edit saved, "Q4 other", "yam")
  paste(edit saved, 1, "Q4 other,Q6 other")
  expect outline(saved) == "Q4 other[yam], Q6 other"
}

test "a match and a list wait for their question, and don't go to the namesake that's left" {
  var saved = begin(["other,Q4 other", "अन्य"])
  list(edit saved, "other", "yam")
  is_matched = each(false, true)
  if is_matched { choose(edit saved, "other", 2, "अन्य") }
  for left in ["Q4 other", "Q5 other"] {
    paste(edit saved, 1, left)
    expect outline(saved) == "{left}, अन्य{if is_matched { "[yam]" } else { "" }}"
  }

  paste(edit saved, 1, "other,Q5 other")
  expect outline(saved).contains(if is_matched { "other+अन्य[yam]" } else { "other[yam]" })
}

test "a list stays with its question while the rules need mending, or its export moves" {
  var saved = begin(["Q4 other", ""])
  list(edit saved, "Q4 other", "yam")
  saved.change_version(1, it => it.rules_text = "ask")
  paste(edit saved, 1, "Q5 other")
  saved.remove_version(1)
  paste(edit saved, 2, "other,Q5 other")
  expect outline(saved) == "Q5 other[yam], other"
}

test "a list doesn't pass to a namesake that was set apart" {
  var saved = begin(["crops", "crops"])
  choose(edit saved, "crops", 2, "")
  list(edit saved, "crops", "rice")
  paste(edit saved, 1, "fuel")
  expect outline(saved) == "crops, fuel"
}

test "two questions that are joined have both lists, which part with them or are changed as one" {
  var saved = begin(["crops", "bali"])
  list(edit saved, "crops", "rice, maize")
  list(edit saved, "bali", "millet, Rice")
  choose(edit saved, "crops", 2, "bali")
  expect outline(saved) == "crops+bali[rice maize millet]"

  var parted = copy saved
  choose(edit parted, "crops", 2, "")
  expect outline(parted) == "bali[millet Rice], crops[rice maize]"

  list(edit saved, "crops", "yam")
  expect outline(saved) == "crops+bali[yam]"
  list(edit saved, "crops", "")
  expect saved.choice_lists == []
}

test "a list stays with the question that its column was joined to, when that column is renamed" {
  var saved = begin(["crops", "bali"])
  list(edit saved, "bali", "rice")
  choose(edit saved, "crops", 2, "bali")
  paste(edit saved, 2, "crops")
  expect outline(saved) == "crops+crops[rice]"
}

test "a list stays with its question when she takes one of its columns out" {
  var saved = begin(["q1,q2", "q1,q2"])
  list(edit saved, "q1", "rice")
  version = each(1, 2)
  choose(edit saved, "q2", version, "q1")
  expect outline(saved) == if version == 1 { "q1+q2, q1[rice], q2" } else { "q1[rice], q2, q2+q1" }
}

test "a match with a displaced column outlasts what displaced that" {
  var saved = begin(["a", "a,b", "c"])
  choose(edit saved, "a", 2, "b")
  choose(edit saved, "a (Version 2)", 3, "c")
  paste(edit saved, 2, "a")
  expect outline(saved) == "a, a+c"
}

test "two matches come back to their own questions after those were one for a while" {
  var saved = begin(["Q4 other", "Q2 other,Q4 other", "Q7 other", "a,b"])
  choose(edit saved, "Q4 other", 4, "a")
  choose(edit saved, "Q7 other", 4, "b")
  list(edit saved, "Q7 other", "yam")
  paste(edit saved, 2, "")
  expect outline(saved) == "Q4 other+Q7 other+a[yam], b"
  paste(edit saved, 2, "Q2 other,Q4 other")
  expect outline(saved) == "Q2 other, Q4 other+Q4 other+a, Q7 other+b[yam]"
}

test "a guessed place stays with its question, unless a likelier name turns up" {
  var saved = begin(["Q2 tole"])
  if each(false, true) { paste(edit saved, 1, "") }
  (names, place) = each(
    ("tole,Q2 tole", "Q2 tole"),
    ("ward,Q3 tole", "Q3 tole"),
    ("Q2 tole,village", "village"),
    ("ward", "ward"),
  )
  paste(edit saved, 1, names)
  expect saved.place.question(combine(saved).questions)?.name == place
}

test "a match doesn't follow its question into another currency" {
  var saved = begin(["Q1 fee ($)", "शुल्क"])
  choose(edit saved, "Q1 fee ($)", 2, "शुल्क")
  paste(edit saved, 1, "Q1 fee (₹)")
  expect outline(saved) == "Q1 fee (₹), शुल्क"
  paste(edit saved, 1, "Q1 fee (₹),Q2 fee ($)")
  expect outline(saved) == "Q1 fee (₹), Q2 fee ($)+शुल्क"
}
