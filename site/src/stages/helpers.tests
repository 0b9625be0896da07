import csv
import json
import test_tabs { BrowserTab, css, open_blank_tab }
import ../survey/helpers { visited_export, visited_rules }
import ../survey/project { Project, Version }

// Opens the page on a saved project, whose versions each have an export and its rules.
pub fn open_with(pasted: [(Str, Str)], address: Str = "/") -> BrowserTab {
  var saved = Project {}
  for index, (export_text, rules_text) in pasted {
    id = saved.add_version()
    saved.versions[index] = Version { id, name: "V{id}", export_text, rules_text }
  }

  tab = open_blank_tab()
  tab.store(:local, "project", json.encode(saved))
  tab.visit(address)
  tab
}

// Between them, these two versions have every status.
pub const farm_survey: [(Str, Str)] = [
  (
    "id,ward,farms,land,crops\nA,1,yes,2,rice\nB,1,no,,\nC,2,no,0,\nD,2,,,\nE,2,yes,,maize",
    "ask land if farms = yes\nask crops if land > 0",
  ),
  ("id,ward,farms,land,goats\nF,१,हो,४,३\nG,,no,,NA", "skip land if farms = no"),
]

pub fn open_visits() -> BrowserTab {
  open_with([(visited_export, visited_rules)], address: "/?stage=return_visits")
}

pub fn go_to(tab: BrowserTab, stage: Str) { tab.click(css("nav a", showing: stage)) }

// Returns each listed household, and then its tasks.
pub fn tasks(tab: BrowserTab) -> Text { tab.texts(css(".visit h3 button, .visit b")).join(" ") }

// `item` is such as "farms for A".
pub fn record_answer(tab: BrowserTab, item: Str, typed: Str) {
  tab.click("Record {item}, V1")
  tab.type("Answer", typed)
  tab.click("Save the answer")
}

pub fn record_nothing_new(tab: BrowserTab, item: Str) {
  tab.click("Record {item}, V1")
  tab.click("Nothing new")
}

pub fn last_download(tab: BrowserTab) -> List<Text> {
  file = tab.downloads().last()?.text() else panic("nothing was downloaded")
  csv.rows(file, ',').map(row => row.join("|"))
}

// Returns the rows of the dataset's file, and comes back to the visits.
pub fn dataset(tab: BrowserTab) -> List<Text> {
  go_to(tab, "Dataset")
  tab.click("Download the dataset")
  go_to(tab, "Return visits")
  last_download(tab)[1..]
}

pub fn open_findings(tab: BrowserTab) { tab.click(css("[role=tab]:last-of-type")) }

// Returns the rows of findings.csv.
pub fn findings_file(tab: BrowserTab) -> List<Text> {
  open_findings(tab)
  tab.click("Download the findings")
  tab.click("To visit")
  last_download(tab)[1..]
}

pub fn list_choices(tab: BrowserTab, question: Str, typed: Str) {
  tab.click("List choices")
  tab.type(css("dialog select"), question)
  tab.type("Choices", typed)
  tab.click("Save the choices")
}
