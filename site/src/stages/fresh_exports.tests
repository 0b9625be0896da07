// What the supervisor has chosen stays with its question when the exports change.
import test_tabs { BrowserTab, css }
import ../survey/helpers as surveys
import ./helpers { go_to, list_choices, open_saved, open_with, paste_export, rows_of, tasks }

with test_tabs

const at_visits = "/?stage=return_visits"

fn places(tab: BrowserTab) -> List<Text> { tab.texts(css(".trip h2")) }

// `question` is such as "crops in V2".
fn match_column(tab: BrowserTab, question: Str, column: Str) {
  go_to(tab, "Match questions")
  tab.type(question, column)
  go_to(tab, "Return visits")
}

test "a match and a list stay with “Q4 other” when a fresh export adds a namesake" {
  set_time_limit(120s)
  tab = open_with([("id,Q4 other\nA,yam", ""), ("id,अन्य\nB,taro", "")])
  match_column(tab, "Q4 other in V2", "अन्य")
  go_to(tab, "Dataset")
  list_choices(tab, "Q4 other", "yam")
  if each(false, true) {
    paste_export(tab, "")
    tab.reload()
  }

  added = each("other", "Q2 other")
  paste_export(tab, "id,{added},Q4 other\nA,gas,yam")
  for _ in 0..2 {
    expect rows_of(tab, :dataset) == [
      "household|version|{added}|{added}_status|Q4 other|Q4 other_status|Q4 other/yam",
      "A|V1|gas|answered|yam|answered|1",
      "B|V2||absent|taro|answered|0",
    ]
    tab.reload()
  }
}

test "the place and an untick stay with their questions, even if the place was already showing" {
  set_time_limit(120s)
  tab = open_with([("id,Q2 tole,Q4 other\nA,Khudi,", "")], address: at_visits)
  if each(true, false) {
    tab.type("Group by", "Nothing")
    tab.type("Group by", "Q2 tole")
  }

  tab.click("Q4 other (1)")
  paste_export(tab, "id,tole,other,Q2 tole,Q4 other\nA,upper,,Khudi,")
  expect places(tab) == ["Q2 tole: Khudi"] and tasks(tab) == "A Ask other."
}

test "a list stays with its question when the version that named it is removed" {
  set_time_limit(120s)
  exports = ["id,Q4 other\nA,yam", "id,Q2 other,Q4 other\nB,gas,yam", "id,Q7 other\nC,yam"]
  tab = open_with(exports.map(it => (it, "")), address: "/?stage=results")
  list_choices(tab, "Q4 other", "yam")
  go_to(tab, "Paste exports")
  tab.click("Remove this version")
  tab.click("Remove")
  expect rows_of(tab, :dataset)[0].split('|').list().filter(it => it.has('/')) == ["Q4 other/yam"]
}

test "what was chosen in an older project stays with its question too" {
  set_time_limit(120s)
  saved = """
    \{"versions":[
      \{"id":1,"name":"V1","export_text":"id,Q2 area,Q4 other\\nA,Khudi,"},
      \{"id":2,"name":"V2","export_text":"id,अन्य\\nB,taro"}],
    "next_id":3,"has_groups_by_wording":true,"place":\{"named":"area"},"waived":["other"],
    "links":[\{"form_id":2,"column":"अन्य","group":"other"}],
    "choice_lists":[
      \{"group":"other","origins":[\{"version_id":1,"column":"Q3 other"}],"typed":"taro"}]}
    """
  tab = open_saved(saved)
  paste_export(tab, "id,area,other,Q2 area,Q4 other\nA,upper,,Khudi,")
  go_to(tab, "Return visits")
  expect places(tab) == ["Q2 area: Khudi"] and tasks(tab) == "A Ask other."
  expect rows_of(tab, :dataset)[2] == "B|V2||absent||absent||absent|taro|answered|1"
}

test "an untick covers the question that it's joined to, until they're parted" {
  set_time_limit(120s)
  tab = open_with([("id,crops,fuel\nA,,", ""), ("id,bali,fuel\nB,,gas", "")], address: at_visits)
  tab.click("bali (1)")
  expect tasks(tab) == "A Ask crops. Ask fuel."
  match_column(tab, "crops in V2", "bali")
  expect tasks(tab) == "A Ask fuel."
  match_column(tab, "crops in V2", "not in this version")
  expect tasks(tab) == "A Ask crops. Ask fuel."
}

test "the place covers the question that it's joined to, until they're parted" {
  set_time_limit(120s)
  tab = open_with([("id,area,x\nA,Khudi,", ""), ("id,basti,x\nB,Besi,", "")], address: at_visits)
  tab.type("Group by", "basti")
  expect places(tab) == ["basti: Besi", "basti: not recorded"] and tasks(tab) == "B Ask x. A Ask x."
  match_column(tab, "area in V2", "basti")
  expect places(tab) == ["area: Besi", "area: Khudi"]
  match_column(tab, "area in V2", "not in this version")
  expect places(tab) == ["basti: Besi", "basti: not recorded"] and tasks(tab) == "B Ask x. A Ask x."
}

test "while the place waits the page guesses one, and it comes back renumbered" {
  set_time_limit(120s)
  tab = open_with([("id,area,ward,x\nA,Khudi,4,", "")], address: at_visits)
  tab.type("Group by", "area")
  expect places(tab) == ["area: Khudi"]
  paste_export(tab, "id,ward,x\nA,4,")
  expect places(tab) == ["ward: 4"]
  tab.reload()
  paste_export(tab, "id,ward,Q3 area,x\nA,4,Khudi,")
  expect places(tab) == ["Q3 area: Khudi"]
}

test "a match does nothing while the column that she chose has another name" {
  set_time_limit(120s)
  tab = open_with([("id,crops\nA,rice", ""), ("id,Q3 bali\nB,maize", "")])
  match_column(tab, "crops in V2", "Q3 bali")
  paste_export(tab, "id,Q4 bali\nB,maize", version: "V2")
  expect rows_of(tab, :dataset) == [
    "household|version|crops|crops_status|Q4 bali|Q4 bali_status",
    "A|V1|rice|answered||absent",
    "B|V2||absent|maize|answered",
  ]
  paste_export(tab, "id,Q3 bali\nB,maize", version: "V2")
  expect rows_of(tab, :dataset)
    == ["household|version|crops|crops_status", "A|V1|rice|answered", "B|V2|maize|answered"]
}

test "of two lists that wait for namesakes, one is cleared and the other comes back" {
  set_time_limit(120s)
  export_text = "id,Q2 other,Q4 other,x\nA,gas,yam,1"
  tab = open_with([(export_text, "")], address: "/?stage=results")
  list_choices(tab, "Q2 other", "gas")
  list_choices(tab, "Q4 other", "yam")
  paste_export(tab, "id,x\nA,1")
  expect tab.texts(css(".listed:has(p) h3")) == ["Q2 other", "Q4 other"]
  tab.click("Clear the choices of Q2 other")
  paste_export(tab, export_text)
  expect rows_of(tab, :dataset) == [
    "household|version|Q2 other|Q2 other_status|Q4 other|Q4 other_status|Q4 other/yam|x|x_status",
    "A|V1|gas|answered|yam|answered|1|1|answered",
  ]
}

test "two questions that are kept apart aren't suggested again after a renumbering" {
  set_time_limit(120s)
  tab = open_with([("id,Q1 rice_kg\nA,5", ""), ("id,Q1 rice_muri\nB,2", "")])
  go_to(tab, "Match questions")
  expect tab.count(css(".pair")) == 1
  tab.click("Keep Q1 rice_kg and Q1 rice_muri apart")
  paste_export(tab, "id,Q6 rice_muri\nB,2", version: "V2")
  expect tab.texts(css("tbody b")) == ["Q1 rice_kg", "Q6 rice_muri"]
  expect tab.count(css(".pair")) == 0
}

test "a project in today's saved form opens as it was, and follows its questions" {
  set_time_limit(120s)
  tab = open_saved(surveys.saved_today, address: at_visits)
  expect tab.is_visible("Nobody needs a return visit")
  expect rows_of(tab, :dataset) == [
    "household|version|Q2 area|Q2 area_status|Q4 other|Q4 other_status|Q4 other/taro",
    "A|V1|Khudi|answered||missing|",
    "B|V2||absent|taro|answered|1",
  ]
  paste_export(tab, "id,area,other,Q2 area,Q4 other\nA,upper,,Khudi,")
  expect rows_of(tab, :dataset)[2] == "B|V2||absent||absent||absent|taro|answered|1"
  expect places(tab) == ["Q2 area: Khudi"] and tasks(tab) == "A Ask other."
}
