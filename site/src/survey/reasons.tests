import ./helpers { farm_survey, make_form, question_named }

fn reasons_for(name: Str) -> List<Text> {
  combined = farm_survey()
  combined.interviews.map(it => explain(combined, it, question_named(combined, name)))
}

test "every cell has a reason, which names the answer behind it" {
  expect reasons_for("land") == [
    "Asked, because farms is “yes”.",
    "Not asked, because farms is “no”.",
    "Shouldn't have been asked, because farms is “no”.",
    "May or may not apply, because farms is missing.",
    "Should have been asked, because farms is “yes”.",
    "Asked, because farms is “हो”.",
    "May or may not apply, because farms is “yse”, which the rule can't read.",
  ]
  expect reasons_for("crops")[1..6] == [
    "Not asked, because land was skipped.",
    "Not asked, because land should have been skipped.",
    "May or may not apply, because land is blank.",
    "May or may not apply, because land is missing.",
    "V2 doesn't have this question.",
  ]
  expect reasons_for("farms")[2..4]
    == ["Every household is asked this.", "Every household is asked this, but it was left blank."]
}

test "a reason leaves out the answers that made no difference" {
  version =
    make_form(1, "id,a,b,c,d\n1,1,0,1,\n2,0,0,0,\n3,0,,,", rules: "ask d if a=1 and b=1 or c=1")
  expect version.interviews.map(it => explain_column(version, it.cells, 4)) == [
    "Should have been asked, because c is “1”.",
    "Not asked, because a is “0”, b is “0” and c is “0”.",
    "May or may not apply, because c is missing.",
  ]
}

test "a rule is read back in words" {
  version =
    make_form(1, "id,a,b,c,d", rules: "ask b to d if a>=2\nskip d if a=1 and b!=no or c has x")
  expect version.rules.map(rule => describe_rule(rule, version.columns)) == [
    "Ask b, c and d only if a is at least 2.",
    "Skip d if a is 1 and b isn't no, or c includes x.",
  ]
}

test "a reason doesn't pass off an unconfirmed answer as a sure one" {
  version = make_form(1, "id,a,b,c\n1,,0,", rules: "ask b if a = 1\nask c if b = 1")
  expect explain_column(version, version.interviews[0].cells, 3)
    == "Not asked, because b is an unconfirmed “0”."
}
