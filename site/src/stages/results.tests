import test_tabs { BrowserTab, css }
import ../survey/cell { Status }
import ./helpers { every_status, go_to, open_with, rows_of }

with test_tabs

const address = "/?stage=results"

fn table_rows(tab: BrowserTab, width: Int) -> List<Text> {
  tab.texts(css("tbody td")).chunks(width).list().map(row => row.join("|"))
}

test "the table shows an answer or a status in every cell" {
  tab = open_with(every_status, address: address)
  expect tab.texts(css("thead th"))
    == ["Household", "Version", "ward", "farms", "land", "crops", "goats"]
  expect table_rows(tab, 7) == [
    "A|V1|1|yes|2|rice|Not in version",
    "B|V1|1|no|Rightly skipped|Rightly skipped|Not in version",
    "C|V1|2|no|0 Off the path|Rightly skipped|Not in version",
    "D|V1|2|Missing|Can't tell|Can't tell|Not in version",
    "E|V1|2|yes|Missing|maize Unconfirmed|Not in version",
    "F|V2|1|yes|4|Not in version|3",
    "G|V2|Missing|no|Rightly skipped|Not in version|Missing",
  ]
  expect tab.attribute(css("tbody .noted[data-status=unconfirmed]"), "data-tip")
    == "May or may not apply, because land is missing."
  tab.click("G")
  expect tab.texts(css("article h2")) == ["G"]
}

test "each question's counts add up to the seven interviews" {
  tab = open_with(every_status, address: address)
  tab.click("Counts by question")
  expect tab.texts(css("thead th"))[1..9] == Status.all.map(it => Text(it.label))
  expect table_rows(tab, 10) == [
    "ward|6|0|0|1|0|0|0|0|7",
    "farms|6|0|0|1|0|0|0|0|7",
    "land|2|2|0|1|0|1|1|0|7",
    "crops|1|2|2|0|0|1|0|1|7",
    "goats|1|0|5|1|0|0|0|0|7",
  ]
  expect tab.attribute(css("tbody tr:last-child .bar [data-status=absent]"), "style")
    == "flex-grow: 5;"
}

test "the downloads have every interview, whatever the table is narrowed to" {
  tab = open_with(every_status, address: address)
  tab.type(css("input[type=search]"), "maize")
  expect tab.texts(css("tbody button")) == ["E"]
  dataset = rows_of(tab, :dataset)
  expect dataset.size == 8
  expect dataset[3] == "C|V1|2|answered|no|answered|0|off_path||skipped||absent"
  expect rows_of(tab, :reasons).has("G|V2|land||skipped|Not asked, because farms is “no”.")
  expect rows_of(tab, :counts)[3] == "land|2|2|0|1|0|1|1|0|7"
}

test "a household that comes twice is pointed out" {
  tab = open_with([("id,a\nK7,1\nK8,1", ""), ("id,a\nK७,2", "")], address: address)
  expect tab.has_text(css(".alert"), "There's more than one interview for K7. All are kept")
  expect table_rows(tab, 3) == ["K7|V1|1", "K8|V1|1", "K7|V2|2"]
}

test "when a whole export was pasted twice, only the first few households are named" {
  export_text = "id,a\n" + List.filled_by(10, n => "{n},x").join("\n")
  tab = open_with([(export_text, ""), (export_text, "")], address: address)
  expect tab.has_text(css(".alert"), "for 0, 1, 2, 3, 4, 5, 6, 7 and 2 more.")
}

const coded_export = """
  id,income,crops,kg,edu,job
  A,"१,९८,०००",3,,1,
  B,98,1 3,,03,teacher
  C,98 thousand,1 other,40,2,
  """

const coded_rules = """
  in income: 98 means refused
  in crops: 1 means rice, 3 means rice bean
  in edu: 1 means none, 2 means primary, 3 means secondary
  ask kg if crops has 1
  ask job if edu >= 2
  """

test "coded answers show as their meanings, and the reasons and visits follow them" {
  tab = open_with([(coded_export, coded_rules)], address: address)
  expect table_rows(tab, 7) == [
    "A|V1|1,98,000|rice bean|Rightly skipped|none|Rightly skipped",
    "B|V1|refused|rice; rice bean|Missing|secondary|teacher",
    "C|V1|98 thousand|1 other|40|primary|Missing",
  ]
  expect rows_of(tab, :reasons)[1..] == [
    "A|V1|kg||skipped|Not asked, because crops is “rice bean”.",
    "A|V1|job||skipped|Not asked, because edu is “none”.",
    "B|V1|kg||missing|Should have been asked, because crops is “rice; rice bean”.",
    "C|V1|job||missing|Should have been asked, because edu is “primary”.",
  ]
  go_to(tab, "Return visits")
  expect tab.texts(css(".visit h3 button, .visit b")) == ["B", "Ask kg.", "C", "Ask job."]
}

test "a fourth and a fifth version are in the results too" {
  tab = open_with(
    [("id,a\nA,1", ""), ("id,a\nB,2", ""), ("", ""), ("id,a\nD,4", ""), ("id,a\nE,", "")],
    address: address,
  )
  expect table_rows(tab, 3) == ["A|V1|1", "B|V2|2", "D|V4|4", "E|V5|Missing"]
}

test "the counts' total is in view on a laptop" {
  set_time_limit(120s)
  tab = open_with(every_status, address: address)
  tab.resize(1280, 800)
  tab.click("Counts by question")
  total = tab.bounding_box(css("thead th:last-child"))
  card = tab.bounding_box(css("main > .card"))
  expect total.x + total.width <= card.x + card.width
}
