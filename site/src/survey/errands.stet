// Works out which questions would settle one interview's troubles.
import ./cell { Cell }
import ./path { Rule }

pub table Need | label: Str {
  ask          | "Ask"      // The answer is missing.
  clarify      | "Clarify"  // A rule can't read the answer.
  recheck      | "Recheck"  // Later answers contradict it.
}

// One question to put to a household. `knock_ons` are the later columns that are in doubt, or off
// the path, because of this one.
pub data Errand { column: Size, need: Need, knock_ons: List<Size> }

// A doubt is listed once, at the question where it began, which keeps the list short. That
// may be one which a visit has settled, so the caller has to leave those out.
pub fn find(rules: [Rule], cells: [Cell]) -> List<Errand> {
  proved require path.have_tests(rules) and path.follows(rules, cells)

  // Every missing answer is asked for.
  claim every column in 0..cells.size {
    if cells[column] == :missing { result.any(it => it.column == column and it.need == :ask) }
  }

  // No blank off the path is, so nobody walks back for a question that was rightly skipped.
  claim every errand in result {
    errand.column < cells.size
      and (cells[errand.column] is :missing | :declined
        or cells[errand.column].answer() is not none)
  }

  // Each answer that's off the path, and each doubt, leads to an errand at an earlier question.
  claim every column, cell in cells {
    if is_knock_on(cell) { result.any(it => it.knock_ons.has(column)) }
  }

  // There's no errand but for a missing answer, or for those.
  claim every errand in result {
    (errand.need == :ask) == (cells[errand.column] is :missing | :declined)
      and (errand.need == :ask or errand.knock_ons.size > 0)
      and are_knock_ons(errand.knock_ons, errand.column, cells)
  }

  knock_ons = knock_ons_of(rules, cells)
  var found = List<Errand>()
  for column in 0..cells.size {
    invariant every done in 0..column {
      if knock_ons[done].size > 0
          and cells[done] is :answered(_) | :missing | :declined | :unconfirmed(_) {
        found.any(it => it.knock_ons == knock_ons[done])
      }
    }

    need = need_at(cells[column], knock_ons[column].map(later => cells[later])) else continue
    found.push(Errand { column, need, knock_ons: knock_ons[column] })
  }

  found
}

pub spec fn is_knock_on(cell: Cell) -> Bool { cell is :off_path(_) | :undecided | :unconfirmed(_) }

spec fn are_knock_ons(columns: [Size], origin: Int, cells: [Cell]) -> Bool {
  every later in columns { origin < later < cells.size and is_knock_on(cells[later]) }
}

// A trouble begins at a question that has an answer, or should have had one.
spec fn are_origins(columns: [Size], later: Int, cells: [Cell]) -> Bool {
  every at in columns {
    at < min(later, cells.size)
      and cells[at] is :answered(_) | :missing | :declined | :unconfirmed(_)
  }
}

fn need_at(cell: Cell, knock_ons: [Cell]) -> Need? {
  if cell is :missing | :declined { return :ask }
  if cell.answer() is none or knock_ons.is_empty() { return none }

  need_for_answer(knock_ons)
}

fn need_for_answer(knock_ons: [Cell]) -> Need {
  if knock_ons.all(it => it is :off_path(_)) { :recheck } else { :clarify }
}

// Keeps only some of its knock-ons, which may leave it nothing to clarify.
pub fn Errand.for_the_sake_of(self, knock_ons: [Size], cells: [Cell]) -> Errand {
  need = if @need == :ask { @need } else { need_for_answer(knock_ons.map(later => cells[later])) }
  Errand { column: @column, need, knock_ons }
}

// For each column, returns the later ones whose trouble goes back to it.
fn knock_ons_of(rules: [Rule], cells: [Cell]) -> List<List<Size>> {
  proved require path.have_tests(rules) and path.follows(rules, cells)
  claim result.size == cells.size
  claim every origin, later in result { are_knock_ons(later, origin, cells) }
  claim every column, cell in cells {
    if is_knock_on(cell) {
      any origin, later in result {
        later.has(column) and cells[origin] is :answered(_) | :missing | :declined | :unconfirmed(_)
      }
    }
  }

  var origins = List<List<Size>>(), knock_ons = List.filled(cells.size, List<Size>())
  for column, cell in cells {
    invariant every done in 0..column {
      if is_knock_on(cells[done]) { knock_ons[origins[done][0]].has(done) }
    }

    origins.push(origins_of(column, rules, cells, origins))
    if cell is :undecided | :unconfirmed(_) | :off_path(_) {
      for at, origin in origins[column] {
        invariant at == 0 or knock_ons[origins[column][0]].has(column)

        knock_ons[origin].push(column)
      }
    }
  }

  knock_ons
}

// Follows a detour or a doubt back through the earlier questions that shared it.
fn origins_of(column: Size, rules: [Rule], cells: [Cell], earlier: [List<Size>]) -> List<Size> {
  proved require path.have_tests(rules) and path.follows(rules, cells)
  proved require earlier.size == column and column < cells.size
  proved require every at, origins in earlier {
    are_origins(origins, at, cells)
      and (cells[at] is :answered(_) | :missing | :declined or origins.size > 0)
  }

  claim are_origins(result, column, cells)
  claim cells[column] is :answered(_) | :missing | :declined or result.size > 0

  if cells[column] is :answered(_) | :missing | :declined { return [] }

  is_ruled_out = cells[column] is :skipped | :off_path(_)
  origins = path.deciding_columns(rules, cells, column).flat_map(at => match cells[at] {
    :answered(_) | :missing | :declined => [at]
    :unconfirmed(_) if is_ruled_out => [at]
    :unconfirmed(_) if path.is_unreadable_for(rules, cells, column, at) => earlier[at] + [at]
    else => earlier[at]
  })

  Set.of(origins).keys()
}
