// The list of return visits, grouped by place.
import ./cell { Cell }
import ./dataset { Dataset, Interview }
import ./errands { Errand, Need }
import ./finding { Subject }
import ./form { Form }
import ./grouping { Group }
import ./matching { Question }
import ./reasons { listed }
import ./standing { Coordinates, Obstacle }
import ./words
import ./path

// An errand as the enumerator reads it. `question` has the name in the household's own version.
// `group` is none for the household's id, which is the one column that isn't a question.
pub data Item { key question: Text, group: Group?, need: Need, note: Text, takes: Takes }

pub type Takes = finding(Subject) | no_finding(Obstacle)

pub data Visit {
  key position: Size,
  household: Text,
  version: Text,
  place: Text?,
  items: List<Item>,
}

// Lists the households to go back to, a place at a time.
pub fn plan(combined: Dataset, place: Question?) -> List<Visit> {
  // Each visit is to its own interview's household, and has all of its items.
  claim every visit in result { is_visit_to(visit, combined) }

  // It's listed under that household's own place.
  claim every visit in result {
    visit.place == match place {
      some(question) => combined.cell(combined.interviews[visit.position], question).answer()
      none => none
    }
  }

  // A household is listed, once, just when one of its questions is missing, flagged or in doubt,
  // and that goes back to a question with no finding in use.
  claim every position, interview in combined.interviews {
    result.count(it => it.position == position) == if is_due(combined, interview) { 1 } else { 0 }
  }

  var found = List<Visit>()
  for position, interview in combined.interviews {
    invariant every at, other in combined.interviews {
      found.count(it => it.position == at)
        == if at < position and is_due(combined, other) { 1 } else { 0 }
    }

    items = items_for(combined, interview)
    if items.is_empty() { continue }
    found.push(Visit {
      position,
      household: combined.label(interview),
      version: combined.forms[interview.version].name,
      place: if place is some(question) {
        combined.cell(interview, question).answer()
      } else {
        none
      },
      items,
    })
  }

  found.sorted_by(visit => place_order(visit.place))
}

spec fn is_visit_to(visit: Visit, combined: Dataset) -> Bool {
  interview = combined.interviews.get(visit.position) else return false
  visit.household == combined.label(interview)
    and visit.version == combined.forms[interview.version].name
    and visit.items == items_for(combined, interview)
}

spec fn is_due(combined: Dataset, interview: Interview) -> Bool {
  version = combined.forms.get(interview.version) else return false
  found = version.interviews.get(interview.row) else return false
  has_trouble(combined, interview)
    and (found.findings.is_empty()
      or errands_for(version, found.cells).any(it => not found.findings.has(it.column)))
}

spec fn has_trouble(combined: Dataset, interview: Interview) -> Bool {
  version = combined.forms.get(interview.version) else return false
  cells = version.interviews.get(interview.row)?.cells else return false
  any column, found in cells { version.is_question(column) and found.status().is_trouble() }
}

// `unticked` has the groups of the questions that the supervisor says aren't worth the trip.
pub fn without(unticked: [Group], planned: [Visit]) -> List<Visit> {
  // Only what's unticked leaves the list, and all of that does.
  claim every visit in planned {
    every item in visit.items {
      is_unticked(item, unticked)
        or result.any(it => it.position == visit.position and it.items.has(item))
    }
  }

  claim every visit in result {
    visit.items.size > 0 and every item in visit.items { not is_unticked(item, unticked) }
  }

  shortened = planned.map(visit => Visit {
    ..visit,
    items: visit.items.filter(it => not (it.group is some(group) and unticked.has(group))),
  })

  shortened.filter(visit => not visit.items.is_empty())
}

spec fn is_unticked(item: Item, unticked: [Group]) -> Bool {
  any group in unticked { item.group == group }
}

// Ward 2 comes before ward 10, and households with no place come last.
fn place_order(place: Text?) -> (Bool, Int, Text) {
  name = place else return (true, 0, "")
  (false, name.to_int() else Int.max_value(), words.key(name))
}

fn items_for(combined: Dataset, interview: Interview) -> List<Item> {
  claim (result.size > 0) == is_due(combined, interview)

  // Each errand is an item, under the name that its question has in the household's version,
  // unless that has a finding in use.
  spec own = combined.forms[interview.version]
  spec found = combined.retraced(interview)
  spec due = errands_for(own, found.cells).filter(it => not found.findings.has(it.column))
  claim result.size == due.size
  claim every at, errand in due {
    result[at].question == own.columns[errand.column] and result[at].need == errand.need
  }

  // It's unticked with its own question, and with no other.
  claim every at, errand in due {
    result[at].group == combined.question_at(interview.version, errand.column)?.group
  }

  // Whatever else was found, a missing answer is asked for, and no other kind of blank is.
  claim every column, cell in found.cells {
    if own.is_question(column) and cell == :missing { due.any(it => it.column == column) }
  }

  claim every errand in due {
    (errand.need == :ask) == (found.cells[errand.column] == :missing)
      and (errand.need == :ask or found.cells[errand.column].answer() is not none)
  }

  // What's recorded for an item goes to its own interview and question.
  claim every at, errand in due {
    if result[at].takes is :finding(about) {
      standing.is_at(about, Coordinates { row: interview.row, column: errand.column }, own)
    }
  }

  version = combined.forms[interview.version]
  retraced = combined.retraced(interview)
  open = errands_for(version, retraced.cells).filter(it => not retraced.findings.has(it.column))
  open.map(errand => Item {
    question: version.columns[errand.column],
    group: combined.question_at(interview.version, errand.column)?.group,
    need: errand.need,
    note: note_for(errand, version, retraced.cells),
    takes: takes_at(Coordinates { row: interview.row, column: errand.column }, version),
  })
}

fn takes_at(coordinates: Coordinates, version: Form) -> Takes {
  :finding(standing.subject_at(coordinates, version) catch obstacle {
    return :no_finding(obstacle)
  })
}

// The household's id isn't worth a visit in itself, but it is if it decides a question.
fn errands_for(version: Form, cells: [Cell]) -> List<Errand> {
  proved require path.follows(version.rules, cells)

  // Every question that's missing, flagged or in doubt has an errand.
  claim every column, found in cells {
    if version.is_question(column) {
      (found != :missing or result.any(it => it.column == column and it.need == :ask))
        and (not errands.is_knock_on(found) or result.any(it => it.knock_ons.has(column)))
    }
  }

  // No blank off the path has one, and a doubt is put to a column that comes before it.
  claim every errand in result {
    errand.column < cells.size
      and (cells[errand.column] is :missing | :declined
        or cells[errand.column].answer() is not none)
      and (errand.need == :ask) == (cells[errand.column] is :missing | :declined)
      and every later in errand.knock_ons { errand.column < later }
  }

  // An answer is to be clarified if it leaves a question in doubt, and otherwise rechecked.
  claim every errand in result {
    errand.need == :ask
      or (errand.need == :clarify)
        == errand.knock_ons.any(later => cells[later] is not :off_path(_))
  }

  // Each errand is for the sake of a question that's in trouble.
  claim every errand in result {
    any column, found in cells {
      version.is_question(column)
        and found.status().is_trouble()
        and (column == errand.column or errand.knock_ons.has(column))
    }
  }

  errands.find(version.rules, cells)
    .map(it => it.for_the_sake_of(it.knock_ons.filter(later => version.is_question(later)), cells))
    .filter(
      it => it.knock_ons.size > 0
        or (cells[it.column] == :missing and version.is_question(it.column))
    )
}

fn note_for(errand: Errand, version: Form, cells: [Cell]) -> Text {
  later = listed(errand.knock_ons.map(column => version.columns[column]))
  answer = cells[errand.column].answer() else ""
  match errand.need {
    :ask if later.is_empty() => "It was left blank."
    :ask => "It was left blank. The answer decides whether to ask {later}."
    :clarify => "It says “{answer}”, which doesn't settle whether to ask {later}."
    :recheck => "It says “{answer}”, and yet there's an answer for {later}."
  }
}

// The visits to one place, however its name was capitalized.
pub data Trip { key title: Text, visits: List<Visit> }

pub fn trips(planned: [Visit], place: Question?) -> List<Trip> {
  claim result.flat_map(trip => trip.visits) == planned

  runs = planned.chunks_by(visit => place_order(visit.place))
  found = runs.map(together => {
    title = match place {
      some(question) => "{question.name}: {together[0].place else "not recorded"}"
      none => "All households"
    }

    Trip { title, visits: together }
  })

  proof flat_map_same(found, trip => trip.visits, runs, run => run)
  found
}

// Writes the list plainly, to send to the team's phones.
pub fn as_message(planned: [Trip]) -> Text {
  paragraphs = planned.map(trip => {
    lines = trip.visits.flat_map(visit => {
      visit.items.map(it => "{visit.household} – {it.need.label} {it.question}. {it.note}")
    })

    "{trip.title}\n{lines.join("\n")}"
  })

  paragraphs.join("\n\n")
}
