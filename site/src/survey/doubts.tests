import ./helpers { make_form }

fn doubts_for(condition: Str) -> List<Text> {
  export_text = "id,farms,land,crops,goats,last\nA,1,2,rice maize,,\nB,2,some,millet,,"
  version = make_form(1, export_text, rules: "ask last if {condition}")
  about(version.rules[0], version)
}

test "answers that a rule can't read are counted" {
  expect doubts_for("farms = yes")
    == ["It can't read 2 answers to farms as a yes or a no, such as “1”."]
  expect doubts_for("land > 0 and land < 9")
    == ["It can't read 1 answer to land as a number, such as “some”."]
}

test "a word that nobody answered may be misspelled" {
  expect doubts_for("crops has rcie") == ["No answer to crops includes “rcie”. Check its spelling."]
  expect doubts_for("crops != rice") == ["No answer to crops is “rice”. Check its spelling."]
}

test "a rule that fits raises no doubts" {
  expect doubts_for("crops has rice or crops != millet or farms = 3 or goats = many").is_empty()
}
