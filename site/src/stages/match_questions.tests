import test_tabs { BrowserTab, css, open_tab }
import ./helpers { open_saved, open_with }

with test_tabs

const address = "/?stage=match_questions"

fn questions(tab: BrowserTab) -> List<Text> { tab.texts(css("tbody b")) }

test "a suggestion changes nothing until it's accepted, and isn't asked again once answered" {
  tab = open_tab(address)
  expect tab.texts(css(".pair b")) == ["rice_kg", "Q9_rice_muri", "goats", "Q11_goat_count"]
  expect tab.texts(css(".pair small"))[..2] == ["640 · 900 · 1200 · 520 · 750", "14 · 22 · 30 · 9"]
  expect tab.value("goats in Version 3") == "" and questions(tab).size == 16
  tab.click("Join goats and Q11_goat_count")
  tab.click("Keep rice_kg and Q9_rice_muri apart")
  tab.reload()
  expect tab.count(css(".pair")) == 0 and questions(tab).size == 15
  expect tab.value("goats in Version 3") == "Q11_goat_count"
  expect tab.value("rice_kg in Version 3") == ""

  // All 36 interviews had one of the two questions marked as not in their version.
  tab.visit("/")
  expect tab.texts(css(".legend strong")) == ["336", "95", "94", "5", "0", "6", "3", "1"]
}

test "renumbered questions are matched by hand, and the column that's displaced is kept" {
  tab = open_with([("id,q1,q2\nA,yes,4", ""), ("id,q1,q2\nB,7,no", "")], address: address)
  tab.type("q1 in V2", "q2")
  expect questions(tab) == ["q1 (V2)", "q1", "q2"]
  tab.type("q2 in V2", "q1")
  expect questions(tab) == ["q1", "q2"]
  expect tab.value("q1 in V2") == "q2" and tab.value("q2 in V2") == "q1"
  tab.visit("/")
  tab.click("B, q2: Answered")
  expect tab.texts(css(".explanation h2")) == ["B · q2 · “7”"]
}

test "a wrong match can be parted, and all such choices forgotten" {
  tab = open_with([("id,land\nA,4", ""), ("id,land\nB,80", "")], address: address)
  expect tab.is_disabled("Match by name only")
  tab.type("land in V2", "not in this version")
  expect questions(tab) == ["land", "land (V2)"] and tab.count(css(".pair")) == 0
  tab.click("Match by name only")
  tab.click("Forget them")
  expect questions(tab) == ["land"]
}

test "a question's only column can't be thrown away" {
  tab = open_with([("id,land\nA,4", "")], address: address)
  expect tab.texts(css("tbody option:not([disabled])")) == ["land"]
}

test "the table can be narrowed to the questions that some version lacks" {
  tab = open_with([("id,farms,toilet\nA,no,no", ""), ("id,farms\nB,no", "")], address: address)
  tab.click(css("button", showing: "Found in"))
  tab.click(css("label", showing: "Some versions"))
  expect questions(tab) == ["toilet"]
}

test "names that differ in a number are two questions, until she says that they're one" {
  (first, second) = each(
    ("7 day spend", "30 day spend"),
    ("Q7_7_day_spend", "Q7_30_day_spend"),
    ("१२ महिनाको आम्दानी", "६ महिनाको आम्दानी"),
    ("8_roof", "9_roof"),
  )
  tab = open_with([("id,{first}\nA,500", ""), ("id,{second}\nB,2000", "")])
  expect tab.is_visible("A, {second}: Not in version")
    and tab.is_visible("B, {first}: Not in version")
  tab.visit(address)
  expect questions(tab) == [first, second] and tab.texts(css(".pair b")) == [first, second]
  tab.click("Join {first} and {second}")
  expect questions(tab) == [first] and tab.value("{first} in V2") == second
}

test "a match that was saved when “8_roof” went by “roof” still holds" {
  first = `{"id":1,"name":"V1","export_text":"id,8_roof\nA,tin"}`
  second = `{"id":2,"name":"V2","export_text":"id,छाना\nB,slate"}`
  links = `[{"form_id":2,"column":"छाना","group":"roof"}]`
  saved = "\{\"versions\":[{first},{second}],\"next_id\":3,\"links\":{links}}"
  tab = open_saved(saved, address: address)
  expect questions(tab) == ["8_roof"] and tab.value("8_roof in V2") == "छाना"
}

fn open_names(versions: [Str]) -> BrowserTab {
  exports = versions.map(names => "id,{names}\nA{",1".repeat(names.split(',').list().size)}")
  open_with(exports.map(it => (it[..], "")), address: address)
}

fn warnings(tab: BrowserTab) -> List<Text> { tab.texts(css(".alert.warning")) }

const advice = "If the questionnaire was renumbered, choose the right columns below."

test "one warning lists the questions that were joined by number alone" {
  tab = open_names(["Q1,Q2", "Q1,Q2,Q3"])
  expect questions(tab) == ["Q1", "Q2", "Q3"]
  expect warnings(tab) == ["Q1 and Q2 were joined by number alone. {advice}"]
}

test "a name that its wording tells apart isn't in that warning" {
  tab = open_names(["Q1 crop,Q2 other,Q3 fuel,Q4 other", "Q3 crop,Q4 other,Q5 fuel,Q6 other"])
  expect warnings(tab) == ["Q4 other was joined by number alone. {advice}"]
}

test "versions with the same names in the same order get no such warning" {
  tab = open_names(["Q1,Q2", "Q1,Q2"])
  expect questions(tab) == ["Q1", "Q2"] and warnings(tab).is_empty()
}

test "dropping a question and renumbering the rest never joins the wrong ones in silence" {
  set_time_limit(120s)
  style = each("QN", "Q.N", "QN other", "N_other", "other N", "प्रश्न N", "QN TOPIC", "N_TOPIC")
  (topics, dropped) = (["land", "fuel", "roof"], each(0..2))
  kept = topics.filter(topic => topic != topics[dropped])
  [first, second] = [topics[..], kept[..]].map(own => {
    List.filled_by(own.size, at => style.replace("N", "{at + 1}").replace("TOPIC", own[at]))
  }) else panic("there are two")

  tab = open_names([first.join(","), second.join(",")])
  for at, name in first {
    joined = second.find(tab.value("{name} in V2")) else continue
    expect kept[joined] == topics[at] or warnings(tab).any(it => it.contains(name))
  }
}
