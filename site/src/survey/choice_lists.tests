import ./helpers { list_for, make_form }
import ./matching { Link }

fn survey(headers: [Str], links: [Link] = []) -> Dataset {
  Dataset(List.filled_by(headers.size, at => make_form(at + 1, headers[at])), links)
}

// Gives each question that has choices, with them.
fn shown(lists: [ChoiceList], combined: Dataset) -> List<Text> {
  found = by_question(lists, combined)
  List
    .filled_by(found.size, at => "{combined.questions[at].name}={found[at].join("+")}")
    .filter(it => not it.ends_with("="))
}

test "a list is changed or cleared without touching another, even one that's waiting" {
  combined = survey(["id,crops,fuel"])
  waiting = list_for(survey(["id,animals"]), "animals", "goat")
  var lists: List<ChoiceList> = [waiting]
  for (name, typed) in [("fuel", "gas"), ("crops", "rice"), ("crops", "maize, barley")] {
    lists = with_list(list_for(combined, name, typed), lists, combined)
  }

  expect shown(lists, combined) == ["crops=maize+barley", "fuel=gas"]
  lists = with_list(list_for(combined, "crops", " , "), lists, combined)
  expect lists == [waiting, list_for(combined, "fuel", "gas")]
}

test "a waiting list is cleared without the others" {
  earlier = survey(["id,crops,fuel"])
  lists = [list_for(earlier, "crops", "rice"), list_for(earlier, "fuel", "gas")]
  expect with_list(ChoiceList { ..lists[0], typed: "" }, lists, survey(["id,goats"])) == [lists[1]]
}

test "a list follows its question through a fresh export, and waits while that's gone" {
  lists = [list_for(survey(["id,Q4_crops,fuel"]), "Q4_crops", "rice")]
  expect shown(lists, survey(["id,fuel,Q9. Crops"])) == ["Q9. Crops=rice"]
  expect shown(lists, survey(["id,fuel", "id,crops"])) == ["crops=rice"]
  expect shown(lists, survey(["id,Q4_fuel"])) == []
  expect shown(lists, survey([])) == []
}

test "a list stays with its column when another gets the same wording" {
  lists = [list_for(survey(["id,Q4 other"]), "Q4 other", "yam")]
  expect shown(lists, survey(["id,Q2 other,Q4 other"])) == ["Q4 other=yam"]
}

test "a list doesn't pass to a namesake that was set apart" {
  links = [Link { form_id: 2, column: "crops", group: "crops/2/crops" }]
  lists = [list_for(survey(["id,crops", "id,crops"], links: links), "crops", "rice")]
  expect shown(lists, survey(["id,fuel", "id,crops"], links: links)) == []
}

test "two questions that are joined have both lists, which are changed as one" {
  apart = survey(["id,crops", "id,bali"])
  joined =
    survey(["id,crops", "id,bali"], links: [Link { form_id: 2, column: "bali", group: "crops" }])
  lists = [list_for(apart, "crops", "rice, maize"), list_for(apart, "bali", "millet, Rice")]
  expect shown(lists[1..], joined) == ["crops=millet+Rice"]
  expect shown(lists, joined) == ["crops=rice+maize+millet"]
  expect shown(with_list(list_for(joined, "crops", "yam"), lists, joined), joined) == ["crops=yam"]
  expect with_list(list_for(joined, "crops", ""), lists, joined) == []
}
