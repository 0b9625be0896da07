// A record of everything that tidying changed, so that the supervisor can check it.
import ./dataset { Dataset, Interview }
import ./matching { Question }
import ./tidy { Change }

// `times` counts the interviews in which this question's entry was changed in just this way.
pub data Rewrite { question: Text, written: Text, answer: Text?, change: Change, times: Int }

// Changes are counted together if they have the same question, entry, answer and kind.
type Alike = (Text, Text, Text?, Change)

pub fn list(combined: Dataset) -> List<Rewrite> {
  // Every change to a question's entry is listed.
  claim every question in combined.questions {
    every interview in combined.interviews {
      if change_in(combined, interview, question) is some(alike) {
        result.any(it => is_for(it, alike))
      }
    }
  }

  var times = Map<Alike, Int>()
  for index, question in combined.questions {
    invariant every done in combined.questions[..index] {
      are_counted(times, combined, combined.interviews, done)
    }

    for at, interview in combined.interviews {
      invariant every done in combined.questions[..index] {
        are_counted(times, combined, combined.interviews, done)
      }

      invariant are_counted(times, combined, combined.interviews[..at], question)

      column = question.columns[interview.version] else continue
      entry = combined.retraced(interview).entries[column]
      change = entry.change else continue
      times.get_or_insert((question.name, entry.written, entry.answer?.text, change), 0) += 1
    }
  }

  var found = List<Rewrite>()
  for (question, written, answer, change), count in times {
    invariant every alike, _ in times { _rest.has(alike) or found.any(it => is_for(it, alike)) }

    found.push(Rewrite { question, written, answer, change, times: count })
  }

  found.sorted_by(rewrite => Int(rewrite.change))
}

spec fn change_in(combined: Dataset, interview: Interview, question: Question) -> Alike? {
  column = try try question.columns.get(interview.version)
  version = try combined.forms.get(interview.version)
  entry = try (try version.interviews.get(interview.row)).entries.get(column)
  (question.name, entry.written, entry.answer?.text, try entry.change)
}

spec fn is_for(rewrite: Rewrite, alike: Alike) -> Bool {
  (rewrite.question, rewrite.written, rewrite.answer, rewrite.change) == alike
}

spec fn are_counted(
  times: Map<Alike, Int>,
  combined: Dataset,
  interviews: [Interview],
  question: Question,
) -> Bool {
  every interview in interviews {
    if change_in(combined, interview, question) is some(alike) { times.has(alike) }
  }
}

pub fn total(rewrites: [Rewrite], change: Change) -> Int {
  rewrites.filter(it => it.change == change).sum(it => it.times)
}
