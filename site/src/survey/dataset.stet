// Every version's interviews, under one list of questions.
import fields
import ./cell { Cell, Status }
import ./form { Form, Retraced }
import ./matching { Link, Question }

// `version` is a position in the dataset's forms, and `row` is one in that form's interviews.
pub data Interview { version: Size, row: Size }

pub type Dataset {
  pub readonly forms: List<Form>,
  pub readonly questions: List<Question>,
  pub readonly interviews: List<Interview>,
}
  claim @interviews.size == @forms.sum(version => version.interviews.size)
  claim every it in @interviews {
    it.version < @forms.size and it.row < @forms[it.version].interviews.size
  }
  claim every question in @questions { matching.fits(question, @forms) }
  claim matching.has_each_column_once(@questions, @forms)

pub fn Dataset.new(take forms: List<Form>, links: [Link]) -> Dataset {
  claim result.forms == forms and result.questions == matching.questions(forms, links)

  // No interview is left out. Since the sizes agree, none is there twice either.
  claim every version in 0..forms.size {
    every row in 0..forms[version].interviews.size {
      result.interviews.any(it => it.version == version and it.row == row)
    }
  }

  var interviews = List<Interview>()
  for version in 0..forms.size {
    interviews.append(List.filled_by(forms[version].interviews.size, row => Interview {
      version,
      row,
    }))
  }

  Dataset { questions: matching.questions(forms, links), forms, interviews }
}

pub fn Dataset.retraced(self, interview: Interview) -> read Retraced {
  @forms[interview.version].interviews[interview.row]
}

// Returns the question that a version's column belongs to, or none for the household's id.
pub fn Dataset.question_at(self, version: Size, column: Size) -> read Question? {
  require version < @forms.size
  claim (result is not none) == @forms[version].is_question(column)
  claim if result is some(question) {
    @questions.has(question) and question.columns[version] == column
  }

  @questions.first_where(it => it.columns[version] == column)
}

pub fn Dataset.cell(self, interview: Interview, question: Question) -> Cell {
  // A question that a version doesn't have gets no answer there.
  claim if question.columns[interview.version] is none { result == :absent }

  // Any other cell is just as it was retraced.
  claim if question.columns[interview.version] is some(column) {
    result == @forms[interview.version].interviews[interview.row].cells[column]
  }

  column = question.columns[interview.version] else return :absent
  @retraced(interview).cells[column]
}

// Returns the question's cell in each interview.
pub fn Dataset.cells(self, question: Question) -> List<Cell> {
  @interviews.map(interview => @cell(interview, question))
}

pub fn Dataset.tally(self, question: Question) -> Tally {
  // The counts add up to the number of interviews in all the exports.
  claim result.total() == @forms.sum(version => version.interviews.size)
  claim every status: Status {
    result.count(status) == @cells(question).count(it => it.status() == status)
  }

  tally_of(@cells(question))
}

pub fn Dataset.tally_everything(self) -> Tally {
  claim result.total() == @questions.size * @interviews.size
  claim every status: Status {
    result.count(status) == @questions.sum(question => @tally(question).count(status))
  }

  var all = List<Cell>()
  for at, question in @questions {
    invariant all.size == at * @interviews.size
    invariant every status: Status {
      all.count(it => it.status() == status)
        == @questions[..at].sum(done => @tally(done).count(status))
    }

    all.append(@cells(question))
  }

  tally_of(all)
}

// Returns the kinds of trouble that an interview has, each once.
pub fn Dataset.troubles(self, interview: Interview) -> List<Status> {
  claim every status: Status {
    result.has(status)
      == (status.is_trouble()
        and any question in @questions { @cell(interview, question).status() == status })
  }

  found = @questions.map(question => @cell(interview, question).status())
  Status.all.filter(status => status.is_trouble() and found.has(status))
}

// Returns the household's id, or says where the interview is if it has none.
pub fn Dataset.label(self, interview: Interview) -> Text {
  found = @retraced(interview)
  if found.household.is_empty() { "No id (line {found.line})" } else { found.household }
}

// Returns the ids that more than one interview has, as happens when an upload is sent twice.
pub fn Dataset.repeated_households(self) -> List<Text> {
  var counts = Map<Text, Int>()
  for interview in @interviews { counts.get_or_insert(@retraced(interview).household, 0) += 1 }

  counts.filter((household, count) => count > 1 and not household.is_empty()).keys()
}

// How many cells have each status.
pub data Tally {
  answered: Int,
  skipped: Int,
  absent: Int,
  missing: Int,
  declined: Int,
  undecided: Int,
  off_path: Int,
  unconfirmed: Int,
}

pub Tally is fields.Fields

pub fn Tally.count(self, status: Status) -> Int {
  match status {
    :answered => @answered
    :skipped => @skipped
    :absent => @absent
    :missing => @missing
    :declined => @declined
    :undecided => @undecided
    :off_path => @off_path
    :unconfirmed => @unconfirmed
  }
}

pub fn Tally.total(self) -> Int { @answered + @blanks() + @flagged() }

pub fn Tally.blanks(self) -> Int { @skipped + @absent + @missing + @declined + @undecided }

pub fn Tally.flagged(self) -> Int { @off_path + @unconfirmed }

pub fn tally_of(cells: [Cell]) -> Tally {
  claim result.total() == cells.size
  claim every status: Status {
    result.count(status) == cells.count(it => it.status() == status)
  }

  Tally {
    answered: cells.count(it => it.status() == :answered),
    skipped: cells.count(it => it.status() == :skipped),
    absent: cells.count(it => it.status() == :absent),
    missing: cells.count(it => it.status() == :missing),
    declined: cells.count(it => it.status() == :declined),
    undecided: cells.count(it => it.status() == :undecided),
    off_path: cells.count(it => it.status() == :off_path),
    unconfirmed: cells.count(it => it.status() == :unconfirmed),
  }
}
