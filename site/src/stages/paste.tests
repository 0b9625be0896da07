import test_tabs { BrowserTab, css, open_tab, role, wait }
import ../workspace { typing_pause }
import ./helpers { every_status, go_to, open_with, record_answer, record_nothing_new, rows_of }

with test_tabs

fn open_blank() -> BrowserTab {
  tab = open_tab("/")
  tab.click("Use my own exports")
  tab
}

fn type_rules(tab: BrowserTab, rules: Str) {
  tab.type("Skip rules text", rules)
  wait(typing_pause)
}

test "two versions are pasted, combined, and still there after a reload" {
  set_time_limit(120s)
  tab = open_blank()
  tab.type("Export text", every_status[0].0)
  expect tab.is_visible("5 interviews and 4 questions")
  expect tab.is_visible("With no rules, every blank in this version counts as missing.")
  type_rules(tab, every_status[0].1)
  expect tab.texts(css(".read-back p"))
    == ["Ask land only if farms is yes.", "Ask crops only if land is more than 0."]

  tab.click("Add a version")
  expect tab.value("Export text") == "" and tab.value("Skip rules text") == ""
  tab.paste("Export text", every_status[1].0.replace(",", "\t"))
  type_rules(tab, every_status[1].1)
  tab.type("Name of this version", "Monsoon")
  tab.reload()
  expect tab.value("Export text") == every_status[0].0
  go_to(tab, "Overview")
  expect tab.texts(css(".legend strong")) == ["16", "4", "7", "4", "0", "2", "1", "1"]
  expect tab.texts(css(".band .band-title")) == ["Version 1", "Monsoon"]
}

test "a typed name is in the results as soon as she leaves Paste, by a link or by Back" {
  set_time_limit(120s)
  tab = open_with(every_status)
  for name in ["Pilot", "Monsoon"] {
    go_to(tab, "Paste exports")
    tab.type("Name of this version", name)
    expect tab.texts(role(:tab)) == [name, "V2"]
    if name == "Pilot" { go_to(tab, "Overview") } else { tab.back() }
    expect tab.texts(css(".band .band-title")) == [name, "V2"]
  }
}

test "there are no results while a version has a mistake, and the page leads to it" {
  tab = open_with([every_status[0], (every_status[1].0, "\nskip land if farm = no")])
  expect tab.texts(css("h1")) == ["V2 needs mending"]
  tab.click("Show me the mistake")
  expect tab.texts(role(:alert)) == ["Line 2: This export has no question called “farm”."]
  type_rules(tab, every_status[1].1)
  tab.back()
  expect tab.texts(css("h1")) == ["17 blanks, each with a reason"]
}

test "rules that were just typed stay with their version, whatever is pressed next" {
  tab = open_with(every_status, address: "/?stage=paste")
  tab.type("Skip rules text", "ask crops if farms = yes")
  tab.click("V2")
  tab.type("Skip rules text", "half a rul")
  tab.type("Skip rules text", every_status[1].1)
  wait(typing_pause)
  tab.reload()
  expect tab.value("Skip rules text") == "ask crops if farms = yes"
  tab.click("V2")
  expect tab.value("Skip rules text") == every_status[1].1
}

test "rules that were just typed don't outlive clearing everything" {
  tab = open_tab("/?stage=paste")
  tab.type("Skip rules text", "ask crops if farms = no")
  tab.click("Clear everything")
  wait(typing_pause)
  tab.reload()
  expect tab.value("Skip rules text") == ""
}

test "an export's mistakes and short rows are pointed out" {
  tab = open_blank()
  tab.type("Export text", "id,crops\nA,rice,maize")
  expect tab.has_text(role(:alert), "Line 2: This row has more answers than there are columns.")
  tab.type("Export text", "id,crops\nA,rice\nB")
  expect tab.has_text(
    css(".alert.warning", showing: "early"),
    "1 row stops early, starting with line 3.",
  )
}

test "a rule that doesn't fit the answers gets a warning" {
  tab = open_with([(every_status[0].0, "ask crops if farms = yse")], address: "/?stage=paste")
  expect tab.texts(css(".read-back small")) == ["No answer to farms is “yse”. Check its spelling."]
}

test "a skip rule that a skipped question doesn't meet gets a warning, and the results still come" {
  export_text = "id,farms,irrigated,source\nA,no,,\nB,yes,no,\nC,yes,yes,"
  second_rule = "skip source if irrigated = no"
  tab = open_with([(export_text, "skip irrigated if farms = no\n{second_rule}")])
  expect tab.is_visible("A, source: Missing") and tab.is_visible("C, source: Missing")
  expect tab.is_visible("B, source: Rightly skipped")
  tab.visit("/?stage=results")
  expect not tab.is_disabled("Download the dataset")
  tab.visit("/?stage=paste")
  expect tab.count(css(".read-back small")) == 1
  expect tab.texts(css(".read-back li:last-child small")) == [
    "In 1 interview, source is missing and irrigated was skipped. A skipped question meets no condition, so the earlier rule may need to cover both.",
  ]

  type_rules(tab, "skip irrigated to source if farms = no\n{second_rule}")
  expect tab.count(css(".read-back small")) == 0
  go_to(tab, "Overview")
  expect tab.is_visible("A, source: Rightly skipped")
}

test "the warnings under a rule go by the findings too" {
  set_time_limit(120s)
  rules = "skip irrigated if farms = no\nskip source if irrigated = no"
  tab = open_with([("id,farms,irrigated,source\nA,maybe,,", rules)], address: "/?stage=paste")
  expect tab.texts(css(".read-back small"))
    == ["It can't read 1 answer to farms as a yes or a no, such as “maybe”."]
  go_to(tab, "Return visits")
  record_answer(tab, "farms for A", "no")
  record_nothing_new(tab, "source for A")
  go_to(tab, "Paste exports")
  expect tab.count(css(".read-back small")) == 1
  expect tab.has_text(css(".read-back"), "source is missing or declined and irrigated was skipped.")
}

test "with nothing to combine, the page says what to do" {
  tab = open_with([(each("", "id,farms", "id\nA"), "")])
  expect tab.texts(css("h1")) == ["No answers yet"]
  tab.click("Paste an export")
  expect tab.texts(css("h1")) == ["Paste the exports"]
}

test "the supervisor says which column is the household's id" {
  tab = open_with([("farms,house\nyes,K7", "")], address: "/?stage=paste")
  expect tab.is_visible("1 interview and 2 questions")
  tab.type("Column that identifies the household", "house")
  expect tab.is_visible("1 interview and 1 question")
  go_to(tab, "Overview")
  expect tab.texts(css(".explanation h2")) == ["K7 · farms · “yes”"]
}

test "a file can be dropped in, unless it isn't text" {
  tab = open_blank()
  tab.add_file("ward.csv", "text/csv", "id,farms\nA,yes".bytes)
  tab.add_file("ward.xlsx", "application/zip", [0x50, 0x4b, 0xff, 0xfe])
  tab.drop_files(css(".drop-zone"), ["ward.csv"])
  tab.drop_files(css(".drop-zone"), ["ward.xlsx"])
  expect tab.has_text(role(:alert), "ward.xlsx isn't UTF-8 text.")
  expect tab.is_visible("1 interview and 1 question")
}

test "pasted work is only erased after a yes" {
  tab = open_with(every_status, address: "/?stage=paste")
  tab.click(each("Remove this version", "Clear everything", "Load the example"))
  tab.click("Cancel")
  expect tab.texts(role(:tab)) == ["V1", "V2"]
  tab.click("Remove this version")
  tab.click("Remove")
  expect tab.texts(role(:tab)) == ["V2"] and tab.value("Export text") == every_status[1].0
  tab.click("Clear everything")
  tab.click("Erase")
  expect tab.texts(role(:tab)) == ["Version 1"] and tab.value("Export text") == ""
}

test "a file only replaces a pasted export after a yes" {
  tab = open_with(every_status, address: "/?stage=paste")
  tab.add_file("ward.csv", "text/csv", "id,farms,land,crops\nZ,no,,".bytes)
  tab.drop_files(css(".drop-zone"), ["ward.csv"])
  expect tab.value("Export text") == every_status[0].0
  tab.click("Cancel")
  tab.reload()
  expect tab.value("Export text") == every_status[0].0
  tab.drop_files(css(".drop-zone"), ["ward.csv"])
  tab.click("Replace")
  tab.reload()
  expect tab.value("Export text") == "id,farms,land,crops\nZ,no,,"
}

test "made-up interviews aren't left among real ones unnoticed" {
  tab = open_tab("/?stage=paste")
  tab.type("Export text", "id,farms\nA,yes")
  expect tab.is_visible("There are still made-up interviews in Version 2 and Version 3.")
}

test "two tabs can each change a version without undoing the other" {
  first = open_with(every_status, address: "/?stage=paste")
  second = open_tab("/?stage=paste")
  first.type("Export text", "id,farms,land\nZ,no,")
  type_rules(second, "ask land if farms = yes")
  for tab in [first, second] {
    expect tab.value("Export text") == "id,farms,land\nZ,no,"
    expect tab.value("Skip rules text") == "ask land if farms = yes"
  }
}

test "if the browser can't save, the page says so and goes on working" {
  tab = open_blank()
  tab.set_storage_full(true)
  tab.type("Export text", every_status[0].0)
  type_rules(tab, every_status[0].1)
  expect tab.has_text(role(:alert), "couldn't save")
  go_to(tab, "Overview")
  expect tab.texts(css("h1")) == ["7 blanks, each with a reason"]
}

test "a line that doesn't become one interview is pointed out" {
  (export_text, warning) = each(
    (
      "id\tvillage\tgoats\nA\tKhudi\t1\nB\t\"\t2\nC\t\"\t3",
      "starting with line 3. If a stray quote",
    ),
    ("id,goats\nA,1\nid,goats\nB,2", "starting with line 3. Delete"),
  )
  tab = open_with([(export_text, "")], address: "/?stage=paste")
  expect tab.has_text(css(".drop-zone"), warning)
}

test "a # in a rule is a mistake, even in saved rules, unless it's in quotes or begins its line" {
  set_time_limit(120s)
  line =
    each("in seed: 1 means Khumal #4, 2 means Khumal #8", "in seed: 1 means rice # from the form")
  tab = open_with([("id,seed\nA,1\nB,2", line)], address: "/?stage=paste")
  expect tab.texts(role(:alert)) == [
    "Line 1: A # only begins a comment at the start of a line. Put it in quotes, or give the comment its own line.",
  ]
  type_rules(tab, " # seeds\nin seed: 1 means \"Khumal #4\", 2 means \"Khumal #8\"")
  expect rows_of(tab, :dataset)[1..] == ["A|V1|Khumal #4|answered", "B|V1|Khumal #8|answered"]
  tab.click("How to write rules")
  expect tab.has_text(css(".help"), "A comment, on a line of its own.")
}
