// What's known about one question in one interview.
import ./codes { Answer }

// Whether an interview's path went through a question.
pub type Route = through | around | unknown

// A blank has nowhere to keep a value, so no later stage can read one as a zero or a no.
pub type Cell =
  | answered(Answer)     // It was on the path, and has an answer.
  | off_path(Answer)     // The rules skip it, and yet it has an answer.
  | unconfirmed(Answer)  // It has an answer, but nobody can tell whether it was on the path.
  | missing              // It was on the path, and is blank.
  | declined             // It would be missing, and a return visit found nothing new.
  | skipped              // The rules skip it, and it's blank.
  | undecided            // It's blank, and nobody can tell whether it was on the path.
  | absent               // The interview's version doesn't have the question.

pub table Status | label: Str        | meaning: Str {
  answered       | "Answered"        | "Asked, and answered."
  skipped        | "Rightly skipped" | "Blank, because a rule says not to ask."
  absent         | "Not in version"  | "Blank, because that version doesn't have the question."
  missing        | "Missing"         | "Blank, though it should have been asked."
  declined       | "Declined"        | "Blank, and a return visit got no answer."
  undecided      | "Can't tell"      | "Blank, and the answer that decides it is missing or unclear."
  off_path       | "Off the path"    | "Answered, though a rule says not to ask. Kept and flagged."
  unconfirmed    | "Unconfirmed"     | "Answered, but the answer that decides it is missing or unclear."
}

pub fn Status.is_trouble(self) -> Bool {
  claim result == (self is not :answered | :skipped | :absent | :declined)

  self is :missing | :undecided | :off_path | :unconfirmed
}

pub fn Cell.status(self) -> Status {
  match self {
    :answered(_) => :answered
    :off_path(_) => :off_path
    :unconfirmed(_) => :unconfirmed
    :missing => :missing
    :declined => :declined
    :skipped => :skipped
    :undecided => :undecided
    :absent => :absent
  }
}

pub fn Cell.answer(self) -> Text? {
  claim (result is none) == (@status() is :missing | :declined | :skipped | :undecided | :absent)

  match self {
    :answered(answer) | :off_path(answer) | :unconfirmed(answer) => answer.text
    :missing | :declined | :skipped | :undecided | :absent => none
  }
}

// The route that a cell's status stands for. A question that's absent has none.
pub spec fn Cell.route(self) -> Route? {
  match self {
    :answered(_) | :missing | :declined => :through
    :off_path(_) | :skipped => :around
    :unconfirmed(_) | :undecided => :unknown
    :absent => none
  }
}

// `is_declined` says that a return visit found nothing new.
pub fn classify(answer: Answer?, route: Route, is_declined: Bool) -> Cell {
  // No answer is dropped or changed, and none is made up.
  claim result.answer() == answer?.text
  claim if result is :answered(kept) | :off_path(kept) | :unconfirmed(kept) { answer == kept }
  claim (result.status() == :off_path) == (answer is not none and route == :around)
  claim (result.status() == :skipped) == (answer is none and route == :around)
  claim (result.status() == :missing) == (answer is none and route == :through and not is_declined)
  claim (result.status() == :declined) == (answer is none and route == :through and is_declined)
  claim (result.status() == :answered) == (answer is not none and route == :through)
  claim result.status() != :absent

  match (answer, route) {
    (some(given), :through) => :answered(given)
    (some(given), :around) => :off_path(given)
    (some(given), :unknown) => :unconfirmed(given)
    (none, :through) => if is_declined { :declined } else { :missing }
    (none, :around) => :skipped
    (none, :unknown) => :undecided
  }
}
