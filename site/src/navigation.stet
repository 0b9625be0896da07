// Which stage is showing. It's in the query string, so Back works, and any static host will do.
import router

pub table Stage   | label: Str        | short_label: Str {
  overview        | "Overview"        | "Overview"
  paste           | "Paste exports"   | "Paste"
  match_questions | "Match questions" | "Match"
  unify_digits    | "Unify digits"    | "Digits"
  retrace_paths   | "Retrace paths"   | "Paths"
  results         | "Dataset"         | "Dataset"
  return_visits   | "Return visits"   | "Visits"
}

pub live stage = Stage.from_name(router.query("stage") else "") else :overview

// The id of the version that's open for pasting.
pub var open_version: Int? = none

// The position of the interview whose path is drawn.
pub var open_interview: Int? = none

pub fn go_to(next: Stage) {
  if @stage != next { router.push("?stage={next.name}") }
}

pub fn show_version(id: Int) {
  @open_version = id
  go_to(:paste)
}

pub fn show_interview(position: Int) {
  @open_interview = position
  go_to(:retrace_paths)
}
