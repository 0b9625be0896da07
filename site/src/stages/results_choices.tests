import test_tabs { BrowserTab, css }
import ./helpers {
  every_status, go_to, list_choices, open_findings, open_with, paste_export, rows_of,
}

with test_tabs

const address = "/?stage=results"
const crops_export = "id,crops\nA,rice maize\nB,millet\nC,Rice\nD,ricebean"

const with_three_choices: List<Text> = [
  "household|version|crops|crops_status|crops/rice|crops/maize|crops/barley",
  "A|V1|rice maize|answered|1|1|0",
  "B|V1|millet|answered|0|0|0",
  "C|V1|Rice|answered|1|0|0",
  "D|V1|ricebean|answered|0|0|0",
]

fn open_listed() -> BrowserTab {
  tab = open_with([(crops_export, "")], address: address)
  list_choices(tab, "crops", "rice, maize, barley")
  tab
}

fn counts(tab: BrowserTab) -> Text { tab.texts(css(".listed h3, .listed li")).join(" | ") }

test "listed choices are counted and downloaded, until the list is cleared" {
  tab = open_with([(crops_export, "")], address: address)
  at_first = rows_of(tab, :dataset)
  list_choices(tab, "crops", "rice, maize, barley")
  for _ in 0..2 {
    expect rows_of(tab, :dataset) == with_three_choices
    expect counts(tab) == "crops | rice: 2 | maize: 1 | barley: 0"
    expect tab.texts(css(".listed li.warning")) == ["barley: 0"]
    tab.reload()
  }

  expect rows_of(tab, :counts)[1..] == ["crops|4|0|0|0|0|0|0|0|4"]
  tab.click("Clear the choices of crops")
  expect rows_of(tab, :dataset) == at_first and counts(tab) == ""
}

// Returns the tables, the sidebar and the other files.
fn all_else(tab: BrowserTab) -> List<Text> {
  var found = tab.texts(css("th, td, nav small"))
  tab.click("Counts by question")
  found += tab.texts(css("th, td"))
  tab.click("Interviews")
  found += rows_of(tab, :counts) + rows_of(tab, :reasons)
  go_to(tab, "Return visits")
  found += tab.texts(css(".visit"))
  go_to(tab, "Dataset")
  found
}

test "listing choices changes no table, other file or visit" {
  set_time_limit(120s)
  tab = open_with(every_status, address: address)
  before = all_else(tab)
  list_choices(tab, "crops", "maize, rice")
  list_choices(tab, "farms", "yes")
  expect counts(tab) == "farms | yes: 3 | crops | maize: 1 | rice: 1"
  expect all_else(tab) == before
}

test "each list is changed on its own, and an emptied one is cleared" {
  tab = open_with([("id,crops,fuel\nA,rice,wood gas", "")], address: address)
  list_choices(tab, "fuel", "gas, dung")
  list_choices(tab, "crops", " rice,, RICE")
  tab.click("Change the choices of fuel")
  expect tab.value("Choices") == "gas, dung"
  tab.type("Choices", "wood")
  tab.click("Save the choices")
  expect counts(tab) == "crops | rice: 1 | fuel | wood: 1"

  tab.click("Change the choices of crops")
  tab.type("Choices", "maize")
  tab.click("Cancel")
  list_choices(tab, "fuel", "")
  expect counts(tab) == "crops | rice: 1"
}

test "picking a question shows its list, and otherwise keeps just what was typed" {
  tab = open_with([("id,crops,fuel,animals\nA,rice,gas,goat", "")], address: address)
  list_choices(tab, "crops", "rice")
  tab.click("List choices")
  tab.type("Choices", "gas")
  expect tab.is_disabled("Save the choices")
  for (question, shown) in [("fuel", "gas"), ("crops", "rice"), ("animals", "")] {
    tab.type(css("dialog select"), question)
    expect tab.value("Choices") == shown
  }
}

test "the columns and their counts go by the findings" {
  set_time_limit(120s)
  tab = open_listed()
  go_to(tab, "Return visits")
  tab.click("Paste a filled sheet")
  tab.paste("Sheet text", "household,version,question,answer,nothing_new\nB,V1,crops,barley maize,")
  tab.click("Record the findings")
  go_to(tab, "Dataset")
  expect rows_of(tab, :dataset)[2] == "B|V1|barley maize|answered|0|1|1"
  expect counts(tab) == "crops | rice: 2 | maize: 2 | barley: 1"

  go_to(tab, "Return visits")
  open_findings(tab)
  tab.click("Remove crops for B, V1")
  tab.click("Remove")
  go_to(tab, "Dataset")
  expect rows_of(tab, :dataset) == with_three_choices
}

test "a list waits while a fresh export lacks its question, and can be cleared then" {
  set_time_limit(120s)
  tab = open_listed()
  paste_export(tab, "id,fuel\nA,wood")
  expect rows_of(tab, :dataset) == ["household|version|fuel|fuel_status", "A|V1|wood|answered"]
  expect tab.texts(css(".listed h3, .listed p"))
    == ["crops", "Waiting until this question is back in the dataset: rice, maize, barley"]

  is_cleared = each(false, true)
  if is_cleared { tab.click("Clear the choices of crops") }
  paste_export(tab, crops_export)
  if is_cleared {
    expect rows_of(tab, :dataset)[0] == "household|version|crops|crops_status"
  } else {
    expect rows_of(tab, :dataset) == with_three_choices
  }
}

test "the lists and their dialog fit a phone" {
  set_time_limit(120s)
  name = "which_crops_did_the_household_grow_last_year_on_any_of_its_land"
  tab = open_with([("id,{name}\nA,rice", "")], address: address)
  tab.resize(360, 740)
  expect tab.bounding_box("List choices").y < 500.0
  list_choices(tab, name, "rice, {name}, maize, millet, barley, wheat")
  expect not tab.overflows_horizontally(css("html"))
  tab.click("Change the choices of {name}")
  expect not tab.overflows_horizontally(css("dialog"))
}
