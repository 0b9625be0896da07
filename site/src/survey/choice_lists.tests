import ./helpers { list_for, make_form }

fn survey(headers: [Str]) -> Dataset {
  Dataset(List.filled_by(headers.size, at => make_form(at + 1, headers[at])), [])
}

// Gives each question that has choices, with them.
fn shown(lists: [ChoiceList], combined: Dataset) -> List<Text> {
  found = by_question(lists, combined)
  List
    .filled_by(found.size, at => "{combined.questions[at].name}={found[at].join("+")}")
    .filter(it => not it.ends_with("="))
}

test "a list is changed or cleared without touching another, even one that's waiting" {
  combined = survey(["id,crops,fuel"])
  waiting = list_for(survey(["id,animals"]), "animals", "goat")
  var lists: List<ChoiceList> = [waiting]
  for (name, typed) in [("fuel", "gas"), ("crops", "rice"), ("crops", "maize, barley")] {
    lists = with_list(list_for(combined, name, typed), lists, combined)
  }

  expect shown(lists, combined) == ["crops=maize+barley", "fuel=gas"]
  lists = with_list(list_for(combined, "crops", " , "), lists, combined)
  expect lists == [waiting, list_for(combined, "fuel", "gas")]
}

test "a waiting list is cleared without the others" {
  earlier = survey(["id,crops,fuel"])
  lists = [list_for(earlier, "crops", "rice"), list_for(earlier, "fuel", "gas")]
  expect with_list(ChoiceList { ..lists[0], typed: "" }, lists, survey(["id,goats"])) == [lists[1]]
}

test "a list follows its question through a fresh export, and waits while that's gone" {
  lists = [list_for(survey(["id,Q4_crops,fuel"]), "Q4_crops", "rice")]
  expect shown(lists, survey(["id,fuel,Q9. Crops"])) == ["Q9. Crops=rice"]
  expect shown(lists, survey(["id,fuel", "id,crops"])) == ["crops=rice"]
  expect shown(lists, survey(["id,Q4_fuel"])) == []
  expect shown(lists, survey([])) == []
}
