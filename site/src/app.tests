import test_tabs { css, open_blank_tab, open_tab, role, wait }
import ./stages/helpers { download, go_to, open_saved, open_with, rows_of }

with test_tabs

test "the Next buttons lead through every stage, and Back retraces them" {
  set_time_limit(120s)
  tab = open_tab("/?stage=nonsense")
  var headings = tab.texts(css("h1"))
  for stage in Stage.all[1..] {
    tab.click("Next: {stage.label}")
    headings += tab.texts(css("h1"))
  }

  expect headings == [
    "236 blanks, each with a reason",
    "Paste the exports",
    "Match the questions",
    "Unify the digits",
    "Retrace each path",
    "One dataset",
    "Return visits",
  ]
  tab.back()
  expect tab.texts(css("h1")) == ["One dataset"]
}

test "the example in README.md runs as it's shown" {
  set_time_limit(120s)
  tab = open_tab("/")
  tab.click("Use my own exports")
  tab.paste("Export text", "id,village,farms,crops\nA,Khudi,yes,rice\nB,Khudi,no,\nC,Besi,yes,")
  tab.paste("Skip rules text", "ask crops if farms = yes")
  tab.click("Add a version")
  tab.paste(
    "Export text",
    "id,village,Q2 farms,Q3 crops,Q4 goats\nD,Besi,१,maize,३\nE,Khudi,२,millet,०",
  )
  tab.paste("Skip rules text", "in farms: 1 means yes, 2 means no\nask crops if farms = yes")
  wait(workspace.typing_pause)

  dataset = """
    household,version,village,village_status,farms,farms_status,crops,crops_status,Q4 goats,Q4 goats_status
    A,Version 1,Khudi,answered,yes,answered,rice,answered,,absent
    B,Version 1,Khudi,answered,no,answered,,skipped,,absent
    C,Version 1,Besi,answered,yes,answered,,missing,,absent
    D,Version 2,Besi,answered,yes,answered,maize,answered,3,answered
    E,Version 2,Khudi,answered,no,answered,millet,off_path,0,answered
    """
  expect rows_of(tab, :dataset) == dataset.lines().map(row => row.replace(",", "|"))

  go_to(tab, "Return visits")
  tab.click("Copy")
  message = """
    village: Besi
    C – Ask crops. It was left blank.

    village: Khudi
    E – Recheck Q2 farms. It says “no”, and yet there's an answer for Q3 crops.
    """
  expect tab.copied() == message
}

test "the sidebar says how each stage stands" {
  expect open_tab("/").texts(css("nav small")) == [
    "236 blanks",
    "36 interviews",
    "16 questions, 2 to check",
    "138 entries tidied",
    "8 with trouble",
    "4 answers flagged",
    "8 households",
  ]
}

test "every stage fits a phone" {
  set_time_limit(120s)
  tab = open_blank_tab()
  tab.resize(360, 740)
  for stage in Stage.all {
    tab.visit("/?stage={stage.name}")
    expect not tab.overflows_horizontally(css("html"))
  }
}

test "a stage opens at its top, with the interview that was asked for in view" {
  set_time_limit(120s)
  tab = open_tab("/")
  tab.resize(1280, 800)
  tab.click("H36, remittance_rs: Rightly skipped")
  tab.click("Retrace this interview")
  expect tab.bounding_box("H36, Version 3").overlaps(tab.bounding_box(css("#interviews")))
  tab.resize(1280, 400)
  tab.click("Next: Dataset")
  expect tab.bounding_box(css("h1")).y > 0.0
}

test "saved work that can't be read isn't passed over in silence" {
  tab = open_saved("\{\"versions\":7}")
  expect tab.has_text(role(:alert), "can't be read")
}

test "clicking and typing at random breaks nothing" {
  set_time_limit(300s)
  tab = open_tab("/?stage={each(Stage.all).name}")
  tab.run_random_steps(25)
  expect tab.count(css("h1")) == 1
}

// Of every 50 households, 24 farm and say how much, one farms and doesn't, and 25 don't farm.
fn large_version(prefix: Str) -> (Text, Text) {
  names =
    List.filled_by(40, n => "Q{n + 2}. How many kilograms of crop {n} did you harvest last year?")
  rows = List.filled_by(500, n => {
    answers = if n % 2 == 1 {
      "no" + ",".repeat(40)
    } else if n % 50 == 0 {
      "yes" + ",".repeat(40)
    } else {
      "yes" + ",१२".repeat(40)
    }

    "{prefix}{n},{answers}"
  })

  ("id,Q1. Farms,{names.join(",")}\n{rows.join("\n")}", "ask Q2 to Q41 if farms = yes")
}

test "a survey of 1,500 interviews is counted in full" {
  set_time_limit(300s)
  (a, b, c) = (large_version("A"), large_version("B"), large_version("C"))
  tab = open_with([(a.0, a.1), (b.0, b.1), (c.0, c.1)])
  expect tab.texts(css(".legend strong")) == ["30,300", "30,000", "0", "1,200", "0", "0", "0", "0"]
  go_to(tab, "Return visits")
  expect tab.has_text(css("hgroup p"), "1,200 questions for 30 households.")
}

test "2,000 findings about 1,500 interviews are recorded, counted and downloaded in full" {
  set_time_limit(300s)
  (a, b, c) = (large_version("A"), large_version("B"), large_version("C"))
  tab = open_with([(a.0, a.1), (b.0, b.1), (c.0, c.1)], address: "/?stage=return_visits")
  names = a.0.lines()[0].split(',').list()

  // Each of the first version's farmers is asked about eight crops. Ten of them had left those
  // blank.
  rows = List.filled_by(2000, n => {
    "A{n / 8 * 2},V1,{names[2 + n % 8]},{if n % 2 == 0 { "५," } else { ",x" }}"
  })

  tab.click("Paste a filled sheet")
  tab.paste("Sheet text", "household,version,question,answer,nothing_new\n{rows.join("\n")}")
  tab.click("Record the findings")
  expect tab.is_visible("2,000 findings were recorded.")
  tab.reload()
  expect tab.has_text(css("hgroup p"), "1,120 questions for 30 households.")
  expect rows_of(tab, :findings).count(row => row.ends_with("|used")) == 2000
  tab.visit("/")
  expect tab.texts(css(".legend strong")) == ["30,340", "30,000", "0", "1,120", "40", "0", "0", "0"]
}

// Every answer is 1, and each third question decides the next two.
fn coded_version(name: Str, questions: Size, interviews: Size) -> (Text, Text) {
  names = List.filled_by(questions, n => name.replace("N", "{n + 1}"))
  rows = List.filled_by(interviews, n => "H{n}{",1".repeat(questions)}")
  rules = List.filled_by(50, n => {
    first = 3 * n + 1
    "in Q{first}: 1 means yes, 2 means no\nask Q{first + 1} to Q{first + 2} if Q{first} = yes"
  })

  ("id,{names.join(",")}\n{rows.join("\n")}", rules.join("\n"))
}

const full_wording = "QN. तपाईंको परिवारले गएको वर्षमा कति जग्गामा खेती गर्नुभयो N?"

// The time limits are what these check. They take under a fifth of that.
test "Paste keeps up with typing when the names are the questions' full wording" {
  set_time_limit(60s)
  (export_text, rules) = coded_version(full_wording, 150, 10)
  tab = open_with(List.filled(3, (export_text[..], rules[..])), address: "/?stage=paste")
  tab.focus("Export text")
  tab.press("ctrl+end")
  for _ in 0..30 { tab.press("1") }

  expect tab.value("Export text").size == export_text.size + 30
  expect tab.count(css(".read-back li")) == 50
}

test "a version's name keeps up with typing in a large survey, and is in the file at once" {
  set_time_limit(60s)
  (export_text, rules) = coded_version("QN_itemN", 250, 500)
  tab = open_with(List.filled(3, (export_text[..], rules[..])), address: "/?stage=paste")
  for _ in 0..3 { tab.type("Name of this version", "Pilot round Sindhuli") }

  expect tab.texts(role(:tab)) == ["Pilot round Sindhuli", "V2", "V3"]
  expect download(tab, :dataset).lines()[1].starts_with("H0,Pilot round Sindhuli,yes,")
}
