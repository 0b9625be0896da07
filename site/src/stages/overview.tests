import test_tabs { css, open_tab, role }
import ./helpers { every_status, open_with }

with test_tabs

test "the example's figures are those that were counted from its files" {
  tab = open_tab("/")
  expect tab.texts(css("h1")) == ["236 blanks, each with a reason"]
  expect tab.texts(css(".legend strong")) == ["336", "95", "130", "5", "0", "6", "3", "1"]
}

test "each mark shows its own interview and question" {
  tab = open_with(every_status)
  expect tab.texts(css(".weave .name")) == ["ward", "farms", "land", "crops", "goats"]
  expect tab.count(css(".tile")) == 35
  for (label, mark) in [
    ("A, land: Answered", "answered"),
    ("B, land: Rightly skipped", "skipped"),
    ("C, land: Off the path", "off_path"),
    ("D, land: Can't tell", "undecided"),
    ("E, crops: Unconfirmed", "unconfirmed"),
    ("F, crops: Not in version", "absent"),
    ("G, goats: Missing", "missing"),
  ] {
    expect tab.count(css(".tile[aria-label=\"{label}\"] [data-status={mark}]")) == 1
  }
}

test "a click or an arrow key picks a mark to explain" {
  tab = open_with(every_status)
  expect tab.texts(css(".explanation h2")) == ["C · land · “0”"]
  tab.click("E, land: Missing")
  expect tab.is_visible("Should have been asked, because farms is “yes”.")
  tab.press("right")
  tab.press("down")
  expect tab.is_focused(role(:button, "F, crops: Not in version"))
  expect tab.is_visible("V2 doesn't have this question.")
  for _ in 0..3 { tab.press("down") }
  expect tab.texts(css(".explanation h2")) == ["F · goats · “3”"]
}

test "the legend highlights one status, until it's pressed again" {
  tab = open_with(every_status)
  tab.click("Missing: 4")
  expect tab.count(css(".tile.faded")) == 31
  expect tab.texts(css(".explanation h2")) == ["D · farms"]
  tab.click("Missing: 4")
  expect tab.count(css(".tile.faded")) == 0
}

test "a large survey is drawn a page at a time" {
  rows = List.filled_by(38, n => "H{n + 1},yes").join("\n")
  tab = open_with([("id,farms\n{rows}", "")])
  expect tab.count(css(".tile")) == 36
  tab.click("H36, farms: Answered")
  tab.press("right")
  expect tab.count(css(".tile")) == 2 and tab.is_focused(role(:button, "H37, farms: Answered"))
  tab.click(css("nav button", text: "1"))
  expect tab.texts(css(".explanation h2")) == ["H1 · farms · “yes”"]
  tab.click(css("nav button", text: "2"))
  expect tab.texts(css(".explanation h2")) == ["H37 · farms · “yes”"]
}
