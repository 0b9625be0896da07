import test_tabs { BrowserTab, css, open_tab }
import ./helpers {
  every_status, go_to, open_visits, open_with, paste_export, record_answer, record_nothing_new,
}

with test_tabs

const address = "/?stage=retrace_paths"

fn households(tab: BrowserTab) -> List<Text> { tab.texts(css(".picker li b")) }

test "the first interview with trouble is open, with its skipped questions beside the line" {
  tab = open_with(every_status, address: address)
  expect tab.texts(css("article h2")) == ["C"] and tab.is_visible("V1, line 4 of its export")
  expect tab.texts(css(".trail .answer b")) == ["2", "no", "0"]
  expect tab.texts(css(".beside .question")) == ["land", "crops"]
  expect tab.texts(css(".trouble .reason"))
    == ["Off the path. Shouldn't have been asked, because farms is “no”."]
  expect tab.is_visible("Not in this version: goats.")
}

test "an interview shows what was written, where that was changed" {
  tab = open_with(every_status, address: address)
  tab.click("F, V2")
  expect tab.texts(css(".trail .answer"))
    == ["1 written १", "yes written हो", "4 written ४", "3 written ३"]
  expect tab.count(css(".beside")) == 0
  tab.click("D, V1")
  expect tab.texts(css(".unsure .question")) == ["land", "crops"]
}

test "the list can be narrowed, in either script's digits" {
  tab = open_tab(address)
  tab.click("Only those with trouble")
  expect households(tab) == ["H04", "H06", "H09", "H16", "H17", "H20", "H28", "H30"]
  tab.type("Find a household", "१")
  expect households(tab) == ["H16", "H17"]
  tab.type("Find a household", "zz")
  expect tab.is_visible("No interview fits.")
}

test "a mark on the overview leads to its interview" {
  tab = open_with(every_status)
  tab.click("E, land: Missing")
  tab.click("Retrace this interview")
  expect tab.texts(css("article h2")) == ["E"]
}

test "each interview in the list is marked with its own troubles" {
  tab = open_with(every_status, address: address)
  marked = ["missing", "undecided", "off_path", "unconfirmed"].map(mark => {
    tab.texts(css(".picker li:has([data-status={mark}]) b")).join(" ")
  })

  expect marked == ["D E G", "D", "C", "E"]
}

test "a finding in use is marked, beside what the export has" {
  set_time_limit(120s)
  tab = open_visits()
  record_answer(tab, "farms for B", "हो")
  record_nothing_new(tab, "crops for B")
  go_to(tab, "Retrace paths")
  tab.click("B, V1")
  expect tab.texts(css(".trail .answer")) == [
    "yes written हो From a visit The export has “no”.",
    "3",
    "Visit: nothing new The export has a blank.",
  ]
  expect tab.texts(css("[data-status=declined] .reason"))
    == ["Declined. To be asked, because land is “3”, but a return visit got no answer."]
  paste_export(tab, "id,farms,land,crops\nB,yes,3,rice")
  expect tab.texts(css(".trail .answer")) == ["yes", "3", "rice"]
}
