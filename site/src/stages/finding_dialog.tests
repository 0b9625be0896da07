import test_tabs { css, open_tab, wait }
import ../survey/helpers as surveys
import ./helpers {
  go_to, open_visits, open_with, record_answer, record_nothing_new, rows_of, tasks,
}

with test_tabs

test "an answer opens the next question, outlasts a reload, and leaves the export alone" {
  set_time_limit(120s)
  tab = open_visits()
  expect tasks(tab) == "A Ask farms. B Recheck farms. C Clarify land."
  record_answer(tab, "farms for A", "हो")
  expect tasks(tab) == "A Ask land. B Recheck farms. C Clarify land."
  expect rows_of(tab, :dataset)[1] == "A|V1|yes|answered||missing||undecided"
  record_answer(tab, "land for A", "२")
  tab.reload()
  expect tasks(tab) == "A Ask crops. B Recheck farms. C Clarify land."
  expect rows_of(tab, :dataset)[1] == "A|V1|yes|answered|2|answered||missing"
  go_to(tab, "Paste exports")
  expect tab.value("Export text") == surveys.visited_export
}

test "nothing new empties the list, and only the missing answer becomes declined" {
  set_time_limit(120s)
  tab = open_visits()
  for item in ["farms for A", "farms for B", "land for C"] { record_nothing_new(tab, item) }

  expect tab.is_visible("Nobody needs a return visit")
  expect rows_of(tab, :dataset)[1..4] == [
    "A|V1||declined||undecided||undecided",
    "B|V1|no|answered|3|off_path||skipped",
    "C|V1|yes|answered|some|answered||undecided",
  ]
  expect rows_of(tab, :counts)[1] == "farms|3|0|0|0|1|0|0|0|4"
  expect rows_of(tab, :reasons)[1..3] == [
    "A|V1|farms||declined|Every household is asked this, but a return visit got no answer.",
    "A|V1|land||undecided|May or may not apply, because farms was declined.",
  ]
  go_to(tab, "Overview")
  expect tab.texts(css("h1")) == ["5 blanks, each with a reason"]
  expect tab.is_visible("Declined: 1") and tab.is_visible("A, farms: Declined")
}

test "a blank or a blank mark is refused, and nothing is recorded" {
  tab = open_visits()
  record_answer(tab, "land for C", each("NA", " "))
  expect tab.texts(css("dialog .alert")) == ["A blank or a blank mark isn't an answer."]
  tab.click("Cancel")
  expect tasks(tab) == "A Ask farms. B Recheck farms. C Clarify land."
}

test "an interview with no id keeps its item, which says why it takes no finding" {
  tab = open_with(
    [("id,farms,land\nH1,,2\n,,5", ""), ("id,farms\nH1,", "")],
    address: "/?stage=return_visits",
  )
  record_answer(tab, "farms for H1", "yes")
  expect tasks(tab) == "No id (line 3) Ask farms. H1 Ask farms."
  expect tab.texts(css(".visit li small")) == ["This interview has no id. So it takes no finding."]
  expect tab.count(css(".visit li button")) == 1 and tab.is_visible("Record farms for H1, V2")
}

test "findings are only erased after a yes, even where nothing else would be" {
  tab = open_visits()
  record_nothing_new(tab, "farms for A")
  record_nothing_new(tab, "farms for B")
  go_to(tab, "Paste exports")
  tab.type("Export text", "")
  tab.type("Skip rules text", "")
  wait(workspace.typing_pause)
  tab.click("Clear everything")
  expect tab.is_visible("Erase your work?")
  tab.click("Cancel")
  tab.click("Remove this version")
  expect tab.is_visible("Remove V1, with its export, rules and 2 findings?")
  tab.click("Remove")
  expect not (tab.stored(:local, "project") else "nothing_new").contains("nothing_new")
}

test "two tabs can each record a finding without undoing the other" {
  first = open_visits()
  second = open_tab("/?stage=return_visits")
  first.click("Record farms for B, V1")
  record_nothing_new(second, "farms for A")
  first.click("Nothing new")
  expect tasks(first) == "C Clarify land." and tasks(second) == "C Clarify land."
}
