// Mistakes in pasted text.
import extra/code_view { Mark }
import ../survey/sheet { Problem }

pub view Problems(problems: [Problem]) {
  for problem in problems key problem.line {
    <p class="alert danger" role="alert">"Line {problem.line}: {problem.message}"</p>
  }
}

// Marks the whole of each line that has a problem.
pub fn marks_for(problems: [Problem], text: Str) -> List<Mark> {
  if problems.is_empty() { return [] }

  lines = text.lines()
  problems.filter_map(problem => {
    Mark { line: problem.line, start: 0, end: (try lines.get(problem.line - 1)).size }
  })
}
