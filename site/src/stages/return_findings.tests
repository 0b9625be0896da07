import test_tabs { BrowserTab, css, wait }
import ../survey/helpers as surveys
import ./helpers {
  Download, download, go_to, open_findings, open_visits, open_with, paste_export, record_answer,
  record_nothing_new, rows_of, tasks,
}

with test_tabs

fn shown(tab: BrowserTab) -> List<Text> {
  tab.texts(css(".findings tbody .text")).chunks(6).list().map(row => row.join("|"))
}

fn remove_finding(tab: BrowserTab, item: Str) {
  open_findings(tab)
  tab.click("Remove {item}, V1")
  tab.click("Remove")
  tab.click("To visit")
}

test "once its findings are removed, every file is as it was at first" {
  set_time_limit(120s)
  tab = open_visits()
  files = [Download.visits, Download.dataset, Download.reasons, Download.counts]
  at_first = files.map(it => download(tab, it))
  record_answer(tab, "farms for A", "हो")
  record_answer(tab, "land for A", "२")
  expect rows_of(tab, :dataset)[1] == "A|V1|yes|answered|2|answered||missing"
  open_findings(tab)
  expect shown(tab) == ["A|V1|farms|a blank|हो|Used", "A|V1|land|a blank|२|Used"]
  tab.click("Remove farms for A, V1")
  tab.click("Cancel")
  expect tab.is_visible("Findings (2)")
  for item in ["farms for A", "land for A"] { remove_finding(tab, item) }

  expect files.map(it => download(tab, it)) == at_first
}

test "removing an answer brings its item back, and leaves nothing declined off the path" {
  set_time_limit(120s)
  tab = open_visits()
  record_answer(tab, "farms for B", "yes")
  expect rows_of(tab, :dataset)[2] == "B|V1|yes|answered|3|answered||missing"
  expect rows_of(tab, :findings)[1..] == ["B|V1|farms|no|yes||used"]
  record_nothing_new(tab, "crops for B")
  expect rows_of(tab, :dataset)[2] == "B|V1|yes|answered|3|answered||declined"
  remove_finding(tab, "farms for B")
  expect rows_of(tab, :dataset)[2] == "B|V1|no|answered|3|off_path||skipped"
  expect tasks(tab) == "A Ask farms. B Recheck farms. C Clarify land."
}

test "an answer that a rule can't read is pointed out, and can be changed" {
  set_time_limit(120s)
  tab = open_visits()
  record_answer(tab, "land for C", "4 ropani")
  expect tab.is_visible("Recorded land for C, but a rule can't read it.")
  expect tasks(tab) == "A Ask farms. B Recheck farms."
  expect rows_of(tab, :dataset)[3] == "C|V1|yes|answered|4 ropani|answered||undecided"
  open_findings(tab)
  expect shown(tab) == ["C|V1|land|“some”|4 ropani A rule can't read it.|Used"]
  tab.click("Change land for C, V1")
  expect tab.value("Answer") == "4 ropani"
  tab.type("Answer", "0")
  tab.click("Save the answer")
  expect shown(tab) == ["C|V1|land|“some”|0|Used"]
  expect rows_of(tab, :dataset)[3] == "C|V1|yes|answered|0|answered||skipped"
  expect rows_of(tab, :findings)[1..] == ["C|V1|land|some|0||used"]
}

test "findings outlast fresh exports, and are set aside while one doesn't fit them" {
  set_time_limit(120s)
  tab = open_visits()
  record_answer(tab, "farms for A", "yes")
  record_answer(tab, "land for C", "0")
  in_use: List<Text> = ["A|V1|farms||yes||used", "C|V1|land|some|0||used"]
  paste_export(tab, "id,farms,land,crops\nE,no,,\nD,yes,2,rice\nC,yes,some,\nB,no,3,\nA,,,")
  expect rows_of(tab, :findings)[1..] == in_use and tasks(tab) == "B Recheck farms. A Ask land."

  paste_export(tab, "id,farms,land,crops\nA,no,,\nB,no,3,\nC,yes,some,\nC,yes,some,")
  expect tab.has_text(css(".alert.warning"), "2 findings are set aside")
  expect rows_of(tab, :dataset)[1] == "A|V1|no|answered||skipped||skipped"
  expect rows_of(tab, :dataset)[3..]
    == List.filled(2, Text("C|V1|yes|answered|some|answered||undecided"))
  expect rows_of(tab, :findings)[1..] == in_use.map(row => row.replace("used", "set_aside"))
  open_findings(tab)
  expect shown(tab) == [
    "A|V1|farms|a blank|yes|Set aside The export's entry has changed. It's now “no”.",
    "C|V1|land|“some”|0|Set aside More than one interview in this version has this id.",
  ]

  paste_export(tab, surveys.visited_export)
  expect rows_of(tab, :findings)[1..] == in_use and tab.count(css(".alert.warning")) == 0
}

test "a finding outlasts a new name and new rules, and waits while ids come from elsewhere" {
  set_time_limit(120s)
  tab = open_with([("id,house,a\n1,2,\n2,1,", "")], address: "/?stage=return_visits")
  record_answer(tab, "a for 1", "5")
  go_to(tab, "Paste exports")
  tab.type("Name of this version", "Monsoon")
  tab.type("Skip rules text", "ask a if house > 0")
  wait(workspace.typing_pause)
  tab.type("Column that identifies the household", "house")
  go_to(tab, "Return visits")
  expect tasks(tab) == "2 Ask a. 1 Ask a."
    and rows_of(tab, :findings)[1..] == ["1|Monsoon|a||5||set_aside"]
  go_to(tab, "Paste exports")
  tab.type("Column that identifies the household", "id")
  go_to(tab, "Return visits")
  expect tasks(tab) == "2 Ask a." and rows_of(tab, :findings)[1..] == ["1|Monsoon|a||5||used"]
}

test "the findings are still listed while there are no results" {
  set_time_limit(120s)
  tab = open_visits()
  record_nothing_new(tab, "farms for A")
  paste_export(tab, "")
  expect tab.texts(css("h1")) == ["V1 needs mending"]
  expect shown(tab)
    == ["A|V1|farms|a blank|Nothing new|Set aside Its version has no export, or needs mending."]
}
