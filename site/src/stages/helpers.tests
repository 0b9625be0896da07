import csv
import json
import test_tabs { BrowserTab, css, open_blank_tab, role }
import ../navigation { Stage }
import ../survey/helpers { visited_export, visited_rules }
import ../survey/project { Project }
import ../survey/saving
import ../survey/versions { Version }

// Opens the page on a saved project, whose versions each have an export and its rules.
pub fn open_with(pasted: [(Str, Str)], address: Str = "/") -> BrowserTab {
  var saved = Project {}
  for (export_text, rules_text) in pasted {
    id = saved.add_version()
    saved.change_version(id, it => it = Version { id, name: "V{id}", export_text, rules_text })
  }

  open_saved(json.encode(saving.pack(saved)), address: address)
}

// Opens the page in a browser that has this text as its saved project.
pub fn open_saved(text: Str, address: Str = "/") -> BrowserTab {
  tab = open_blank_tab()
  tab.store(:local, "project", text)
  tab.visit(address)
  tab
}

// Between them, these two versions have every status.
pub const every_status: [(Str, Str)] = [
  (
    "id,ward,farms,land,crops\nA,1,yes,2,rice\nB,1,no,,\nC,2,no,0,\nD,2,,,\nE,2,yes,,maize",
    "ask land if farms = yes\nask crops if land > 0",
  ),
  ("id,ward,farms,land,goats\nF,१,हो,४,३\nG,,no,,NA", "skip land if farms = no"),
]

pub fn open_visits() -> BrowserTab {
  open_with([(visited_export, visited_rules)], address: "/?stage=return_visits")
}

pub fn go_to(tab: BrowserTab, stage: Str) { tab.click(css("nav a", showing: stage)) }

// Returns each listed household, and then its tasks.
pub fn tasks(tab: BrowserTab) -> Text { tab.texts(css(".visit h3 button, .visit b")).join(" ") }

// `item` is such as "farms for A".
pub fn record_answer(tab: BrowserTab, item: Str, typed: Str) {
  tab.click("Record {item}, V1")
  tab.type("Answer", typed)
  tab.click("Save the answer")
}

pub fn record_nothing_new(tab: BrowserTab, item: Str) {
  tab.click("Record {item}, V1")
  tab.click("Nothing new")
}

// Takes some steps at a stage, and then comes back to the one that was showing.
fn at_stage(tab: BrowserTab, stage: Stage, steps: fn()) {
  showing = Stage.from_name(tab.address().cut('=').1 else "") else :overview
  if showing != stage { go_to(tab, stage.label) }
  steps()
  if showing != stage { go_to(tab, showing.label) }
}

// Replaces the export of the version that's named, or else of the one that's open.
pub fn paste_export(tab: BrowserTab, export_text: Str, version: Str = "") {
  at_stage(tab, :paste, () => {
    if not version.is_empty() { tab.click(role(:tab, version)) }
    tab.type("Export text", export_text)
  })
}

pub fn open_findings(tab: BrowserTab) { tab.click(css("[role=tab]:last-of-type")) }

pub table Download | stage: Stage   | file_name: Str      | button: Str {
  dataset          | :results       | "dataset.csv"       | "Download the dataset"
  reasons          | :results       | "reasons.csv"       | "Reasons for blanks and flags"
  counts           | :results       | "counts.csv"        | "Status counts"
  visits           | :return_visits | "return-visits.csv" | "Download"
  findings         | :return_visits | "findings.csv"      | "Download the findings"
}

// Downloads a file, and returns its text. Chromium drops any downloads beyond ten in a burst.
pub fn download(tab: BrowserTab, which: Download) -> Text {
  earlier = tab.downloads().size
  at_stage(tab, which.stage, () => {
    if which is :reasons | :counts { tab.click("Other files") }
    if which == :findings { open_findings(tab) }
    tab.click(which.button)
    if which == :findings { tab.click("To visit") }
  })

  file = tab.downloads().get(earlier) else panic("nothing was downloaded")
  expect file.name == which.file_name
  file.text()
}

// Downloads a file, and returns its rows with a | between their cells. The names are row 0.
pub fn rows_of(tab: BrowserTab, which: Download) -> List<Text> {
  csv.rows(download(tab, which), ',').map(row => row.join("|"))
}

pub fn list_choices(tab: BrowserTab, question: Str, typed: Str) {
  tab.click("List choices")
  tab.type(css("dialog select"), question)
  tab.type("Choices", typed)
  tab.click("Save the choices")
}
