// A record of everything that tidying changed, so that the supervisor can check it.
import ./dataset { Dataset }
import ./tidy { Change }

// `times` counts the interviews in which this question's entry was changed in just this way.
pub data Rewrite { question: Text, written: Text, answer: Text?, change: Change, times: Int }

pub fn list(combined: Dataset) -> List<Rewrite> {
  var times = Map<(Text, Text, Text?, Change), Int>()
  for question in combined.questions {
    for interview in combined.interviews {
      column = question.columns[interview.version] else continue
      entry = combined.retraced(interview).entries[column]
      change = entry.change else continue
      times.get_or_insert((question.name, entry.written, entry.answer?.text, change), 0) += 1
    }
  }

  var found = List<Rewrite>()
  for (question, written, answer, change), count in times {
    found.push(Rewrite { question, written, answer, change, times: count })
  }

  found.sorted_by(rewrite => Int(rewrite.change))
}

pub fn total(rewrites: [Rewrite], change: Change) -> Int {
  rewrites.filter(it => it.change == change).sum(it => it.times)
}
