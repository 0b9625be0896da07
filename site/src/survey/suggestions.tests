import ./helpers { make_form }

fn suggested(first: Str, second: Str, kept_apart: [(Text, Text)] = []) -> List<Text> {
  combined = Dataset([make_form(1, first), make_form(2, second)], [])
  find(combined, kept_apart).map(it => "{it.earlier.name}~{it.later.name} {it.evidence.name}")
}

test "a similar name is suggested wherever it is, and only the most similar" {
  expect suggested("id,goats,a\n1,2,x", "id,a,goat_count,n_goats\n1,x,3,4")
    == ["goats~n_goats similar_names"]
}

test "a name in another language is suggested by its position" {
  expect suggested("id,a,farms\n1,x,yes", "id,a,खेती\n1,x,छ") == ["farms~खेती same_position"]
  expect suggested("id,a,farms\n1,x,yes", "id,खेती,a\n1,छ,x").is_empty()
  expect suggested("id,a,farms\n1,x,yes", "id,a,toilet\n1,x,no").is_empty()
}

test "questions with different kinds of answer, or in one version, aren't suggested" {
  expect suggested("id,goats\n1,2", "id,has_goats\n1,yes").is_empty()
  expect suggested("id,goats,goat_count,a\n1,2,3,x", "id,a\n1,x").is_empty()
}

test "once a pair is kept apart, the next likeliest is offered" {
  kept_apart: List<(Text, Text)> = [("goats", "n goats")]
  expect suggested("id,goats,a\n1,2,x", "id,a,goat_count,n_goats\n1,x,3,4", kept_apart: kept_apart)
    == ["goats~goat_count similar_names"]
}
