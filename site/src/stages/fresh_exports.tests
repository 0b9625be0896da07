// What the supervisor has chosen stays with its question when the exports change.
import test_tabs { BrowserTab, css, open_blank_tab }
import ./helpers { go_to, list_choices, open_with, paste_export, rows_of, tasks }

with test_tabs

test "a match and a list stay with “Q4 other” when a fresh export adds a namesake" {
  set_time_limit(120s)
  tab = open_with([("id,Q4 other\nA,yam", ""), ("id,अन्य\nB,taro", "")])
  go_to(tab, "Match questions")
  tab.type("Q4 other in V2", "अन्य")
  go_to(tab, "Dataset")
  list_choices(tab, "Q4 other", "yam")
  if each(false, true) {
    paste_export(tab, "")
    tab.reload()
  }

  added = each("other", "Q2 other")
  paste_export(tab, "id,{added},Q4 other\nA,gas,yam")
  for _ in 0..2 {
    expect rows_of(tab, :dataset) == [
      "household|version|{added}|{added}_status|Q4 other|Q4 other_status|Q4 other/yam",
      "A|V1|gas|answered|yam|answered|1",
      "B|V2||absent|taro|answered|0",
    ]
    tab.reload()
  }
}

test "the place and an untick stay with their questions, even if the place was already showing" {
  set_time_limit(120s)
  tab = open_with([("id,Q2 tole,Q4 other\nA,Khudi,", "")], address: "/?stage=return_visits")
  if each(true, false) {
    tab.type("Group by", "Nothing")
    tab.type("Group by", "Q2 tole")
  }

  tab.click("Q4 other (1)")
  paste_export(tab, "id,tole,other,Q2 tole,Q4 other\nA,upper,,Khudi,")
  expect tab.texts(css(".trip h2")) == ["Q2 tole: Khudi"] and tasks(tab) == "A Ask other."
}

test "a list stays with its question when the version that named it is removed" {
  set_time_limit(120s)
  exports = ["id,Q4 other\nA,yam", "id,Q2 other,Q4 other\nB,gas,yam", "id,Q7 other\nC,yam"]
  tab = open_with(exports.map(it => (it, "")), address: "/?stage=results")
  list_choices(tab, "Q4 other", "yam")
  go_to(tab, "Paste exports")
  tab.click("Remove this version")
  tab.click("Remove")
  expect rows_of(tab, :dataset)[0].split('|').list().filter(it => it.has('/')) == ["Q4 other/yam"]
}

test "what was chosen in an older project stays with its question too" {
  set_time_limit(120s)
  tab = open_blank_tab()
  saved = """
    \{"versions":[
      \{"id":1,"name":"V1","export_text":"id,Q2 area,Q4 other\\nA,Khudi,"},
      \{"id":2,"name":"V2","export_text":"id,अन्य\\nB,taro"}],
    "next_id":3,"has_groups_by_wording":true,"place":\{"named":"area"},"waived":["other"],
    "links":[\{"form_id":2,"column":"अन्य","group":"other"}],
    "choice_lists":[
      \{"group":"other","origins":[\{"version_id":1,"column":"Q3 other"}],"typed":"taro"}]}
    """
  tab.store(:local, "project", saved)
  tab.visit("/")
  paste_export(tab, "id,area,other,Q2 area,Q4 other\nA,upper,,Khudi,")
  go_to(tab, "Return visits")
  expect tab.texts(css(".trip h2")) == ["Q2 area: Khudi"] and tasks(tab) == "A Ask other."
  expect rows_of(tab, :dataset)[2] == "B|V2||absent||absent||absent|taro|answered|1"
}
