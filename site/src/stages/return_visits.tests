import test_tabs { BrowserTab, css, open_tab }
import ./helpers {
  download, every_status, open_findings, open_visits, open_with, paste_export, record_answer,
}

with test_tabs

const address = "/?stage=return_visits"

fn outline(tab: BrowserTab) -> Text {
  tab.texts(css(".trip h2, .visit h3 button, .visit b")).join(" ")
}

test "households are listed by place, each with its questions" {
  tab = open_with(every_status, address: address)
  expect tab.has_text(css("hgroup p"), "5 questions for 4 households.")
  expect outline(tab)
    == "ward: 2 C Recheck farms. D Ask farms. E Ask land. ward: not recorded G Ask ward. Ask goats."
  expect ["off_path", "missing"].map(mark => tab.count(css(".visit [data-status={mark}]")))
    == [1, 4]
  tab.type("Group by", "farms")
  expect tab.texts(css(".trip h2")) == ["farms: no", "farms: yes", "farms: not recorded"]
  tab.type("Group by", "Nothing")
  expect tab.texts(css(".trip h2")) == ["All households"]
}

test "the example's visits are the slips that were put in it" {
  expect outline(open_tab(address))
    == [
      "village: Bhujung H06 Recheck farms. H16 Ask rice_kg. H17 Recheck keeps_animals.",
      "H30 Clarify Q6_land_ropani.",
      "village: Ghalegaun H04 Ask in_school. H28 Ask Q13_remittance_rs.",
      "village: Khudi H09 Ask farms. H20 Ask works_abroad.",
    ]
      .map(it => Text(it))
      .join(" ")
}

test "a question that isn't worth the walk leaves the list, but still counts as missing" {
  tab = open_with(every_status, address: address)
  for label in ["farms (2)", "ward (1)", "goats (1)"] { tab.click(label) }
  tab.reload()
  expect outline(tab) == "ward: 2 E Ask land." and tab.count(css(".settings input")) == 4
  tab.click("Copy")
  expect tab.copied()
    == "ward: 2\nE – Ask land. It was left blank. The answer decides whether to ask crops."
  expect download(tab, :visits).lines().size == 2
  tab.click("land (1)")
  expect tab.is_visible("Nobody needs a return visit")
  tab.click("goats (1)")
  expect outline(tab) == "ward: not recorded G Ask goats."
  tab.visit("/")
  expect tab.is_visible("Missing: 4")
}

test "an answer that's put into the export leaves the list, and may open the next question" {
  tab = open_with([("id,farms,land\nA,,", "ask land if farms = yes")], address: address)
  expect outline(tab) == "All households A Ask farms."
  paste_export(tab, "id,farms,land\nA,yes,")
  expect outline(tab) == "All households A Ask land."
}

test "a village is one trip, however it was capitalized" {
  tab = open_with([("id,village,size\nA,Khudi,\nB,Besi,\nC,khudi,", "")], address: address)
  expect tab.texts(css(".trip h2")) == ["village: Besi", "village: Khudi"]
}

test "an id that a rule turns on is asked for, and can't be unticked" {
  tab = open_with([("id,ward,a\n,1,", "ask a if id > 100")], address: address)
  expect outline(tab) == "ward: 1 No id (line 2) Ask id."
  expect tab.count(css(".settings input")) == 0
}

test "on paper the list has room to write and no controls, even with the findings open" {
  set_time_limit(120s)
  tab = open_visits()
  record_answer(tab, "farms for A", "yes")
  if each(false, true) { open_findings(tab) }
  controls = css("main :is(button, input, select):not(h3 button)")
  expect tab.is_visible(controls)
  tab.set_printing(true)
  expect outline(tab) == "All households A Ask land. B Recheck farms. C Clarify land."
  expect not tab.is_visible(controls)
  widest = tab.bounding_boxes(css(".visit li p")).map(box => box.x + box.width).max() else 0.0
  whole = tab.bounding_box(css(".trip"))
  expect widest < whole.x + whole.width * 0.7
}

test "the findings and the dialogs fit a phone" {
  set_time_limit(120s)
  question = "how_many_kilograms_of_rice_did_you_harvest_last_year"
  tab = open_with([("id,{question}\nA,", "")], address: address)
  tab.resize(360, 740)
  expect not tab.overflows_horizontally(css("html"))
  record_answer(tab, "{question} for A", "9".repeat(60))
  open_findings(tab)
  expect not tab.overflows_horizontally(css("html"))
  tab.click(each("Change {question} for A, V1", "Paste a filled sheet"))
  expect not tab.overflows_horizontally(css("dialog"))
}

test "after a finding, the keyboard goes on from the same household" {
  set_time_limit(120s)
  tab = open_visits()
  record_answer(tab, "farms for B", "yes")
  for _ in 0..2 {
    if not tab.is_focused("Record crops for B, V1") { tab.press("tab") }
  }

  expect tab.is_focused("Record crops for B, V1")
}
