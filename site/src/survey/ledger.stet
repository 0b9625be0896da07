// The record of all the findings, with how each one stands against today's exports.
import ./finding { Finding, Outcome, Subject }
import ./form { Form }
import ./standing { Coordinates, Obstacle, Standing }
import ./tidy { Style }
import ./versions { Version }

// `exported` is what the export has there now, if it still has that interview and question.
pub data Line {
  finding: Finding,
  version: Text,
  standing: Standing,
  exported: Text?,
  is_unreadable: Bool,
}

pub fn lines(findings: [Finding], versions: [Version], forms: [Form]) -> List<Line> {
  // Every finding is listed, and is said to be used just where it is.
  claim result.size == findings.size
  claim every at, one in findings {
    result[at].finding == one
      and result[at].standing == match form_of(one.about, forms) {
        some(version) => standing.of(one, version)
        none => :set_aside(:unread_version)
      }
  }

  findings.map(one => {
    title = versions.first_where(it => it.id == one.about.version_id)?.title()
    line_for(one, title else "A removed version", forms)
  })
}

fn line_for(one: Finding, title: Str, forms: [Form]) -> Line {
  var line = Line {
    finding: one,
    version: title,
    standing: :set_aside(:unread_version),
    exported: none,
    is_unreadable: false,
  }

  version = form_of(one.about, forms) else return line
  line.standing = standing.of(one, version)
  coordinates = standing.locate(one.about, version) catch _ { return line }
  line.exported = version.interviews[coordinates.row].exported(coordinates.column)
  line.is_unreadable =
    line.standing is :used(_) and is_unreadable(one.outcome, coordinates, version)
  line
}

fn form_of(about: Subject, forms: [Form]) -> read Form? {
  forms.first_where(it => it.id == about.version_id)
}

fn is_unreadable(outcome: Outcome, coordinates: Coordinates, version: Form) -> Bool {
  typed = outcome.typed() else return false
  answer = version.styles[coordinates.column].tidy(typed).answer else return false
  version.rules.any(rule => {
    rule.condition.tests()
      .any(it => it.column == coordinates.column and it.compare(answer) == :unknown)
  })
}

// Returns the finding to record. One whose interview or question is gone can still be changed, and
// then stays set aside until the entry that it remembers is back.
pub fn revised(
  about: Subject,
  outcome: Outcome,
  findings: [Finding],
  forms: [Form],
  blank_marks: [Text],
) -> Finding fails Obstacle {
  claim if succeeds { result.about == about and result.outcome == outcome }

  if outcome is :answer(typed) and Style { blank_marks }.is_blank(typed) {
    fail Obstacle.blank_answer
  }

  new_finding(about, outcome, forms) catch obstacle {
    Finding { ..findings.first_where(it => it.about == about) else fail obstacle, outcome }
  }
}

fn new_finding(about: Subject, outcome: Outcome, forms: [Form]) -> Finding fails Obstacle {
  standing.new_finding(about, outcome, form_of(about, forms) else fail Obstacle.unread_version)
}
