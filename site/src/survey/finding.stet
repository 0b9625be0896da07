// What a return visit found. It's kept apart from the exports, so a fresh one doesn't wipe it.
import json { Json }

// One question in one interview, by names that a fresh export will have too. `id_column` is where
// the household's id came from, since the same id in another column may be another household.
pub data Subject is Json { version_id: Int, id_column: Text, household: Text, column: Text }

// An answer is kept as it was typed.
pub type Outcome is Json = answer(Text) | nothing_new

// `was` is the export's entry, as it was written.
pub data Finding is Json { about: Subject, was: Text, outcome: Outcome }

pub fn Outcome.typed(self) -> Text? {
  if self is :answer(typed) { typed } else { none }
}

pub spec fn are_apart(findings: [Finding]) -> Bool {
  every at, one in findings {
    every other in 0..at { findings[other].about != one.about }
  }
}

// A newer finding takes the place of an older one about the same thing.
pub fn recorded(earlier: [Finding], newer: [Finding]) -> List<Finding> {
  claim are_apart(result)
  claim every one in result { earlier.has(one) or newer.has(one) }
  claim if are_apart(newer) {
    every one in newer { result.has(one) }
  }

  // No finding is lost unless it's replaced.
  claim if are_apart(earlier) {
    every one in earlier { result.has(one) or newer.any(it => it.about == one.about) }
  }

  var by_subject = Map<Subject, Finding>()
  for at, one in earlier {
    invariant if are_apart(earlier) {
      every done in earlier[..at] { by_subject.get(done.about) == done }
    }

    by_subject[one.about] = one
  }

  for at, one in newer {
    invariant every about, kept in by_subject {
      kept.about == about and (earlier.has(kept) or newer.has(kept))
    }

    invariant if are_apart(newer) {
      every done in newer[..at] { by_subject.get(done.about) == done }
    }

    invariant if are_apart(earlier) {
      every older in earlier {
        by_subject.get(older.about) == older or newer.any(it => it.about == older.about)
      }
    }

    by_subject[one.about] = one
  }

  by_subject.values()
}

pub fn without(about: Subject, findings: [Finding]) -> List<Finding> {
  claim every one: Finding {
    result.has(one) == (findings.has(one) and one.about != about)
  }

  claim if are_apart(findings) { are_apart(result) }

  findings.filter(it => it.about != about)
}
