import test_tabs { BrowserTab, css, role }
import ./helpers { download, open_visits, open_with, record_answer, rows_of, tasks }

with test_tabs

// A's row gets an answer and B's an x, and a row for A's land is added above them.
fn filled_in(tab: BrowserTab, separator: Str) -> Text {
  [names, a, b, c] = rows_of(tab, :visits) else panic("there should be three items")
  rows = [names, "|A|V1||land||0|", "{a[..a.size - 1]}yes|", "{b}x", c]
  rows.map(row => row.split('|').list().map(it => "\"{it}\"").join(separator)).join("\n")
}

fn paste_sheet(tab: BrowserTab, text: Str) {
  tab.click("Paste a filled sheet")
  tab.paste("Sheet text", text)
  tab.click("Record the findings")
}

test "the filled sheet is recorded at once, and pasting it again changes nothing" {
  set_time_limit(120s)
  tab = open_visits()
  text = filled_in(tab, each(",", "\t"))
  paste_sheet(tab, text)
  expect tab.is_visible("3 findings were recorded.")
  expect tasks(tab) == "C Clarify land."
  expect rows_of(tab, :dataset)[1] == "A|V1|yes|answered|0|answered||skipped"
  expect rows_of(tab, :findings)[1..]
    == ["A|V1|land||0||used", "A|V1|farms||yes||used", "B|V1|farms|no||x|used"]
  saved = tab.stored(:local, "project")
  paste_sheet(tab, text)
  expect tab.count(css("dialog")) == 0 and tab.stored(:local, "project") == saved
}

test "a sheet with a mistake records nothing, and names that line" {
  set_time_limit(120s)
  tab = open_visits()
  (row, message) = each(
    (",Z,V1,,farms,,yes,", "No interview in V1 has the id “Z”."),
    (",A,V1,,goats,,2,", "V1 has no question called “goats”."),
    (",A,V1,,farms,,no,", "Line 3 is about farms for A too."),
  )
  paste_sheet(tab, "{filled_in(tab, ",")}\n{row}")
  expect tab.texts(role(:alert)) == ["Line 6: {message}"]
    and tab.is_visible("Nothing was recorded.")
  tab.click("Cancel")
  expect tab.is_visible("Findings (0)")
  expect tasks(tab) == "A Ask farms. B Recheck farms. C Clarify land."
}

test "the page says if a rule can't read some of a sheet's answers" {
  set_time_limit(120s)
  tab = open_visits()
  paste_sheet(tab, "household,version,question,answer,nothing_new\nC,V1,land,lots,\nA,V1,farms,no,")
  expect tab.is_visible("2 findings were recorded. A rule can't read 1 of them.")
}

test "findings.csv can be pasted back, and gives no answer an apostrophe" {
  set_time_limit(120s)
  tab = open_with([("id,note\nA,\nB,", "")], address: "/?stage=return_visits")
  record_answer(tab, "note for A", "-2 goats")
  record_answer(tab, "note for B", "'tis fine")
  expect rows_of(tab, :findings)[1..]
    == ["A|V1|note||'-2 goats||used", "B|V1|note||'tis fine||used"]
  (file, saved) = (download(tab, :findings), tab.stored(:local, "project"))
  paste_sheet(tab, file)
  expect tab.is_visible("2 findings were recorded.") and tab.stored(:local, "project") == saved
  expect download(tab, :findings) == file
}
