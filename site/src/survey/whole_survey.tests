// Writes generated surveys out as a supervisor would paste them, and reads back the files that
// she'd download. What they should say comes from a plain model, which calls none of the page's
// code.
import csv
import ./choice_lists { ChoiceList }
import ./choices
import ./dataset { Dataset }
import ./doubts
import ./downloads
import ./filled_sheet
import ./finding { Finding }
import ./ledger
import ./tidy
import ./versions { Version }
import ./visits

type Topic = farms | land | crops | goats | fees
type Digit = Size where it <= 2
type Pick = Size where it < 12

type Written = western(Digit) | devanagari(Digit) | unreadable | empty | marked
type Sign = equal | different | more | at_least | less | at_most | has

// A question is given by its position, which is wrapped around to fit the version.
data Check { earlier: Pick, sign: Sign, value: Digit, spelling: Pick }
type AllOf = List<Check> where 1 <= it.size <= 2
type AnyOf = List<AllOf> where 1 <= it.size <= 3
data Line { is_ask: Bool, first: Pick, run: Digit, when: AnyOf }

data Drawn {
  order: [Pick; 5],
  dropped: Digit,
  id_at: Pick,
  separator: Digit,
  is_coded: [Bool; 5],
  lines: List<Line>,
  rows: List<[Written; 5]>,
}

type Versions = List<Drawn> where 1 <= it.size <= 3

fn Drawn.topics(self) -> List<Topic> {
  Topic.all.sorted_by(topic => @order[Int(topic)])[@dropped..]
}

fn Drawn.first_target(self, line: Line) -> Int { 1 + line.first % (@topics().size - 1) }

fn Drawn.last_target(self, line: Line) -> Int {
  min(@first_target(line) + line.run, @topics().size - 1)
}

fn Drawn.tested(self, line: Line, check: Check) -> Int { check.earlier % @first_target(line) }

// What the supervisor pastes.

fn Drawn.column_name(self, at: Int) -> Text { "Q{at + 1}. {@topics()[at].name}" }

fn Drawn.export_text(self, version: Int) -> Text {
  var rows: List<List<Text>> = [List.filled_by(@topics().size, at => @column_name(at))]
  for row in @rows { rows.push(row[..@topics().size].map(as_entry)) }
  for index in 0..rows.size {
    rows[index].insert(
      @id_at % @topics().size,
      if index == 0 { "hh_id" } else { "H{version}-{index}" },
    )
  }

  rows.map(row => row.join([",", ";", "\t"][@separator])).join("\n")
}

fn as_entry(written: Written) -> Text {
  match written {
    :western(digit) => "{digit}"
    :devanagari(digit) => ["०", " १", "२ "][digit]
    :unreadable => "some"
    :empty => ""
    :marked => "n/a"
  }
}

table spellings(sign: Sign) -> Str {
  :equal     => "=|==|is"
  :different => "!=|<>|≠|is not|isn't|IS NOT"
  :more      => ">|is more than|is over"
  :at_least  => ">=|≥|is at least"
  :less      => "<|is less than|is under"
  :at_most   => "<=|≤|is at most"
  :has       => "has|includes"
}

fn Drawn.rules_text(self) -> Text {
  var text = ""
  for line in @lines {
    sides = line.when.map(checks => checks.map(check => @check_text(line, check)).join(" and "))
    targets = "Q{@first_target(line) + 1} to {@topics()[@last_target(line)].name}"
    text.add("{if line.is_ask { "ask" } else { "skip" }} {targets} if {sides.join(" or ")}\n")
  }

  // Each question's codes have meanings of their own, so a mix-up shows.
  for at, topic in @topics() {
    if not @is_coded[at] { continue }
    pairs = List.filled_by(3, code => "{code} means {topic.name}{code}")
    text.add("in {topic.name}: {pairs.join(", ")}\n")
  }

  text
}

fn Drawn.check_text(self, line: Line, check: Check) -> Text {
  signs = spellings(check.sign).split('|').list()
  "{@column_name(@tested(line, check))} {signs[check.spelling % signs.size]} {check.value}"
}

// The model, in which `and` is the least of its sides and `or` the greatest.

const no = 0
const maybe = 1
const yes = 2

fn passes(check: Check, written: Written, is_coded: Bool) -> Int {
  outcome = match written {
    :empty | :marked => return maybe
    :unreadable if check.sign == :has => false
    :unreadable if is_coded and check.sign is :equal | :different => check.sign == :different
    :unreadable => return maybe
    :western(digit) | :devanagari(digit) => match check.sign {
      :equal | :has => digit == check.value
      :different => digit != check.value
      :more => digit > check.value
      :at_least => digit >= check.value
      :less => digit < check.value
      :at_most => digit <= check.value
    }
  }

  if outcome { yes } else { no }
}

// Returns the answer and the status that the dataset should have for each of the version's topics.
fn Drawn.expected(self, row: [Written]) -> Map<Topic, (Text, Text)> {
  var asked = List<Int>(), found = Map<Topic, (Text, Text)>()
  for at, topic in @topics() {
    var is_asked = yes
    for line in @lines {
      if not (@first_target(line) <= at <= @last_target(line)) { continue }
      var any_side = no
      for checks in line.when {
        var side = yes
        for check in checks {
          tested = @tested(line, check)
          side = min(side, min(asked[tested], passes(check, row[tested], @is_coded[tested])))
        }

        any_side = max(any_side, side)
      }

      is_asked = min(is_asked, if line.is_ask { any_side } else { yes - any_side })
    }

    answer: Text = match row[at] {
      :western(digit) | :devanagari(digit) => "{if @is_coded[at] { topic.name } else { "" }}{digit}"
      :unreadable => "some"
      :empty | :marked => ""
    }

    statuses = if answer.is_empty() {
      ["skipped", "undecided", "missing"]
    } else {
      ["off_path", "unconfirmed", "answered"]
    }

    asked.push(is_asked)
    found[topic] = (answer, Text(statuses[is_asked]))
  }

  found
}

// A question in one interview, as the files give it.
data Found { household: Text, version: Text, topic: Text, answer: Text, status: Text }

fn expected_cells(versions: [Drawn]) -> List<Found> {
  var found = List<Found>()
  for index, version in versions {
    for at, row in version.rows {
      cells = version.expected(row)
      for topic in Topic.all {
        if not versions.any(it => it.topics().has(topic)) { continue }
        (answer, status) = cells.get(topic) else ("", "absent")
        found.push(Found {
          household: "H{index}-{at + 1}",
          version: "V{index}",
          topic: topic.name,
          answer,
          status,
        })
      }
    }
  }

  in_order(found)
}

fn in_order(cells: [Found]) -> List<Found> {
  cells.sorted_by(it => (it.household[..], it.topic[..]))
}

fn pasted(versions: [Drawn]) -> Dataset {
  forms = List.filled_by(versions.size, id => {
    (export_text, rules_text) = (versions[id].export_text(id), versions[id].rules_text())
    version = Version { id, name: "V{id}", export_text, rules_text }
    version.reading(tidy.usual_blank_marks).form() else panic("{export_text}\n{rules_text}")
  })

  Dataset(forms, [])
}

fn read_back(rows: [List<Text>]) -> List<List<Text>> { csv.rows(downloads.as_csv(rows), ',') }

fn topic_of(name: Str) -> Text { name.cut_text(". ").1 else name }

fn cells_in_file(combined: Dataset) -> List<Found> {
  file = read_back(downloads.dataset_rows(combined))
  var found = List<Found>()
  for row in file[1..] {
    for at in 2..row.size by 2 {
      expect file[0][at + 1] == "{file[0][at]}_status"
      found.push(Found {
        household: row[0],
        version: row[1],
        topic: topic_of(file[0][at]),
        answer: row[at],
        status: row[at + 1],
      })
    }
  }

  in_order(found)
}

test "the dataset's file has what was pasted, with the status that the rules give it" (
  versions: Versions,
) {
  expect cells_in_file(pasted(versions)) == expected_cells(versions)
}

test "the reasons and the counts agree with it" (versions: Versions) {
  (combined, expected) = (pasted(versions), expected_cells(versions))
  reasons = read_back(downloads.reason_rows(combined))[1..]
  found = reasons.map(row => Found {
    household: row[0],
    version: row[1],
    topic: topic_of(row[2]),
    answer: row[3],
    status: row[4],
  })

  expect in_order(found) == expected.filter(it => it.status != "answered")
  expect reasons.all(row => not row[5].ends_with("because ."))

  counts = read_back(downloads.count_rows(combined))
  for row in counts[1..] {
    own = expected.filter(it => it.topic == topic_of(row[0]))
    expect row[1..9] == counts[0][1..9].map(status => "{own.count(it => it.status == status)}")
    expect row[9] == "{versions.sum(it => it.rows.size)}"
  }
}

test "the visits name every question that's in trouble, and no household that has none" (
  versions: Versions,
) {
  troubles =
    expected_cells(versions).filter(it => it.status is not "answered" | "skipped" | "absent")
  listed = read_back(downloads.visit_rows(visits.plan(pasted(versions), none)))[1..]
  expect Set.of(listed.map(row => row[1])) == Set.of(troubles.map(it => it.household))
  for trouble in troubles {
    own = listed.filter(row => row[1] == trouble.household)
    if trouble.status == "missing" {
      expect own.any(row => row[3] == "Ask" and topic_of(row[4]) == trouble.topic)
    } else {
      expect own.any(row => row[5].contains(". {trouble.topic}"))
    }
  }
}

// Returns each household and question that the list of visits says to clarify.
fn to_clarify(versions: [Drawn]) -> List<(Text, Text)> {
  listed = downloads.visit_rows(visits.plan(pasted(versions), none))
  listed.filter(row => row[3] == "Clarify").map(row => (row[1], row[4]))
}

test "whatever the blanks turn out to say, a second visit has nothing new to clarify" (
  version: Drawn,
  said: [Digit; 5],
) {
  // The rows have each mix of blanks and unreadable answers, since few drawn ones have enough.
  rows = List.filled_by(32, mix => {
    var row: [Written; 5] = [:empty; 5]
    for at in 0..5 {
      if (mix >> at) & 1 == 1 { row[at] = :unreadable }
    }

    row
  })

  before = Drawn { ..version, rows: version.rows + rows }
  var after = copy before
  for edit row in after.rows {
    for at in 0..row.size {
      if row[at] is :empty | :marked { row[at] = :western(said[at]) }
    }
  }

  first_visit = to_clarify([before])
  expect to_clarify([after]).filter(it => not first_visit.has(it)) == []
}

test "a skip rule has a warning just when it leaves a question missing after a skipped one" (
  drawn: Drawn,
) {
  // Few drawn rules skip a question that another tests, so the first of these often does.
  opening = Check { earlier: 0, sign: :equal, value: 0, spelling: 0 }
  version = Drawn {
    ..drawn,
    lines: [Line { is_ask: false, first: 0, run: 0, when: [[opening]] }] + drawn.lines,
    rows: drawn.rows + [[:western(0), :empty, :empty, :empty, :empty]],
  }

  (form, topics) = (pasted([version]).forms[0], version.topics())
  for index, line in version.lines {
    covered = topics[version.first_target(line)..version.last_target(line) + 1]
    tested = line.when.flatten().map(check => topics[version.tested(line, check)])
    var count = 0, named = Set<Topic>()
    for row in version.rows {
      cells = version.expected(row)
      missing = covered.filter(topic => cells.get(topic)?.1 == "missing")
      skipped = tested.filter(topic => cells.get(topic)?.1 == "skipped")
      if line.is_ask or missing.is_empty() or skipped.is_empty() { continue }
      count += 1
      for topic in missing + skipped { named.add(topic) }
    }

    found = doubts.about(form.rules[index], form).filter(it => it.contains("earlier rule"))
    expect found.size == min(count, 1)
    for warning in found {
      expect warning.starts_with("In {count} interview")
      expect Topic.all.all(topic => warning.contains(topic.name) == named.has(topic))
    }
  }
}

const unseen = [
  "\u{200b}",
  "\u{200c}",
  "\u{200d}",
  "\u{2060}",
  "\u{feff}",
  "\u{ad}",
  "\u{200e}",
  "\u{fe0f}",
  "\u{7f}",
  "\u{a0}",
  "\u{3000}",
  " ",
]

test "invisible characters make no answer, interview or column where there'd be none" (
  drawn: Drawn,
  picks: List<Pick>,
) {
  (blank, separator) =
    (picks.map(at => Text(unseen[at])).join(""), [",", ";", "\t"][drawn.separator])
  lines = drawn.export_text(0).replace("n/a", blank).lines().map(line => Text(line))
  rows = lines[1..].map(line => "{line}{separator}{blank}\n{blank}{separator}{blank}\n")
  export_text = "{blank}\n{lines[0]}\n{rows.join("")}"
  version = Version { id: 0, name: "V0", export_text, rules_text: drawn.rules_text() }
  form = version.reading("").form() else panic("{export_text}")
  expect downloads.dataset_rows(Dataset([form], [])) == downloads.dataset_rows(pasted([drawn]))
}

// Return visits. In the model, an answer is typed into the export, and nothing new renames a
// status.

// A version, an interview and a question, by their positions.
type Spot = (Int, Int, Int)

// A blank of either kind stands for nothing new.
data Said { version: Digit, row: Pick, question: Pick, written: Written }

fn by_spot(said: [Said], versions: [Drawn]) -> Map<Spot, Written> {
  var found = Map<Spot, Written>()
  for one in said {
    at = one.version % versions.size
    if versions[at].rows.is_empty() { continue }
    row = one.row % versions[at].rows.size
    found[(at, row, one.question % versions[at].topics().size)] = one.written
  }

  found
}

fn household_at(spot: Spot) -> Text { "H{spot.0}-{spot.1 + 1}" }

fn from_sheet(said: Map<Spot, Written>, versions: [Drawn]) -> List<Finding> {
  var text = "household,version,question,answer,nothing_new"
  for spot, written in said {
    filled = if written is :empty | :marked { ",x" } else { "{as_entry(written)}," }
    text.add("\n{household_at(spot)},V{spot.0},{versions[spot.0].column_name(spot.2)},{filled}")
  }

  filled_sheet.read(text, pasted(versions).forms) catch _ { panic("{text}") }
}

fn revisited(versions: [Drawn], findings: [Finding]) -> Dataset {
  Dataset(pasted(versions).forms.map(it => it.with_findings(findings)), [])
}

fn expected_after(said: Map<Spot, Written>, versions: [Drawn]) -> List<Found> {
  var edited: List<Drawn> = versions, declined = Set<(Text, Text)>()
  for spot, written in said {
    if written is :empty | :marked {
      declined.add((household_at(spot), versions[spot.0].topics()[spot.2].name))
    } else {
      edited[spot.0].rows[spot.1][spot.2] = written
    }
  }

  expected_cells(edited).map(it => {
    is_declined = it.status == "missing" and declined.has((it.household, it.topic))
    if is_declined { Found { ..it, status: "declined" } } else { it }
  })
}

test "findings give the dataset, counts and visits that the model does" (
  versions: Versions,
  drawn: List<Said>,
) {
  said = by_spot(drawn, versions)
  combined = revisited(versions, from_sheet(said, versions))
  expected = expected_after(said, versions)
  expect cells_in_file(combined) == expected
  expect downloads.reason_rows(combined).size == 1 + expected.count(it => it.status != "answered")

  counts = downloads.count_rows(combined)
  for row in counts[1..] {
    own = expected.filter(it => it.topic == topic_of(row[0]))
    expect row[1..9] == counts[0][1..9].map(status => "{own.count(it => it.status == status)}")
  }

  listed = downloads.visit_rows(visits.plan(combined, none))[1..]
  expect Set.of(listed.filter(row => row[3] == "Ask").map(row => (row[1], topic_of(row[4]))))
    == Set.of(expected.filter(it => it.status == "missing").map(it => (it.household, it.topic)))
  for spot, _ in said {
    name = versions[spot.0].column_name(spot.2)
    expect not listed.any(row => row[1] == household_at(spot) and row[4] == name)
  }
}

test "after a fresh export, just the findings whose entries are the same have any effect" (
  versions: Versions,
  drawn: List<Said>,
  corrections: List<Said>,
) {
  said = by_spot(drawn, versions)
  findings = from_sheet(said, versions)
  var fresh: List<Drawn> = versions
  for spot, written in by_spot(corrections, versions) {
    fresh[spot.0].rows[spot.1][spot.2] = written
  }

  kept = said.filter((at, _) => fresh[at.0].rows[at.1][at.2] == versions[at.0].rows[at.1][at.2])
  expect cells_in_file(revisited(fresh, findings)) == expected_after(kept, fresh)
  expect downloads.finding_rows(ledger.lines(findings, [], pasted(fresh).forms))[1..]
      .map(it => it[6])
    == said.keys().map(spot => Text(if kept.has(spot) { "used" } else { "set_aside" }))
}

test "findings that are replaced and removed leave just the results of the rest" (
  versions: Versions,
  steps: List<(Said, Bool)>,
) {
  var findings = List<Finding>(), said = Map<Spot, Written>()
  for (one, is_removed) in steps {
    for spot, written in by_spot([one], versions) {
      newer = from_sheet(by_spot([one], versions), versions)
      if is_removed {
        findings = finding.without(newer[0].about, findings)
        _ = said.swap_remove(spot)
      } else {
        findings = finding.recorded(findings, newer)
        said[spot] = written
      }
    }
  }

  expect findings.size == said.size
  expect cells_in_file(revisited(versions, findings)) == expected_after(said, versions)
}

// A column for each choice. In the model, an answer has the choice that it's spelled as, and a
// coded one has its code too.

// The choice is a digit, in either script, or else what that digit means in a coded column.
data Wanted { topic: Topic, digit: Digit, spelling: Digit }

fn Wanted.choice(self) -> Text {
  if @spelling == 2 { "{@topic.name}{@digit}" } else { "{@digit}" }
}

fn Wanted.typed(self) -> Text {
  if @spelling == 1 { as_entry(:devanagari(@digit)) } else { @choice() }
}

fn expected_tick(found: Found, choice: Str) -> Text {
  if found.answer.is_empty() { return "" }

  if found.answer == choice or found.answer == "{found.topic}{choice}" { "1" } else { "0" }
}

test "listed choices add the columns that the model does, and change no others" (
  versions: Versions,
  drawn: List<Said>,
  wanted: List<Wanted>,
) {
  said = by_spot(drawn, versions)
  combined = revisited(versions, from_sheet(said, versions))
  expected = Map.of(expected_after(said, versions), it => ((it.household, it.topic), it))

  // She adds one choice at a time, so most lists are replaced.
  var lists = List<ChoiceList>()
  for at, one in wanted {
    question =
      combined.questions.first_where(it => topic_of(it.name) == one.topic.name) else continue
    typed = wanted[..at + 1].filter(it => it.topic == one.topic).map(it => it.typed()).join(",")
    lists = choice_lists.with_list(ChoiceList(typed, question), lists, combined)
  }

  var file = read_back(downloads.dataset_rows(combined))
  for question in combined.questions {
    topic = topic_of(question.name)
    own = Set.of(wanted.filter(it => it.topic.name == topic).map(it => it.choice())).keys()
    status_at = file[0].find("{question.name}_status") else panic("it has no status")
    for offset, choice in own {
      at = status_at + 1 + offset
      file[0].insert(at, "{question.name}/{choice}")
      for index in 1..file.size {
        found = expected.get((file[index][0], topic)) else panic("the model has no such cell")
        file[index].insert(at, expected_tick(found, choice))
      }

      expect choices.count_ticked(combined, question, choice) == file.count(row => row[at] == "1")
    }
  }

  expect read_back(downloads.dataset_rows(combined, lists: lists)) == file
}
