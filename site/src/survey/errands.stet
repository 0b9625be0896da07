// Works out which questions would settle one interview's troubles.
import ./cell { Cell }
import ./path { Rule }

pub table Need | label: Str {
  ask          | "Ask"      // The answer is missing.
  clarify      | "Clarify"  // A rule can't read the answer.
  recheck      | "Recheck"  // Later answers contradict it.
}

// One question to put to a household. `knock_ons` are the later columns that are in doubt, or off
// the path, because of this one.
pub data Errand { column: Size, need: Need, knock_ons: List<Size> }

// A doubt is listed once, at the question where it began, which keeps the list short.
pub fn find(rules: [Rule], cells: [Cell]) -> List<Errand> {
  // Every missing answer is asked for.
  claim every column in 0..cells.size {
    if cells[column] == :missing { result.any(it => it.column == column and it.need == :ask) }
  }

  // No other blank is, so nobody walks back for a question that was rightly skipped.
  claim every errand in result {
    errand.column < cells.size
      and (cells[errand.column] == :missing or cells[errand.column].answer() is not none)
  }

  knock_ons = knock_ons_of(rules, cells)
  var found = List<Errand>()
  for column in 0..cells.size {
    need = need_at(cells[column], knock_ons[column].map(later => cells[later])) else continue
    found.push(Errand { column, need, knock_ons: knock_ons[column] })
  }

  found
}

fn need_at(cell: Cell, knock_ons: [Cell]) -> Need? {
  if cell == :missing { return :ask }
  if cell.answer() is none or knock_ons.is_empty() { return none }

  if knock_ons.all(it => it is :off_path(_)) { :recheck } else { :clarify }
}

// For each column, returns the later ones whose trouble goes back to it.
fn knock_ons_of(rules: [Rule], cells: [Cell]) -> List<List<Size>> {
  var origins = List<List<Size>>(), knock_ons = List.filled(cells.size, List<Size>())
  for column, cell in cells {
    origins.push(origins_of(column, rules, cells, origins))
    if cell is :undecided | :unconfirmed(_) | :off_path(_) {
      for origin in origins[column] { knock_ons[origin].push(column) }
    }
  }

  knock_ons
}

// Follows a detour or a doubt back through the earlier questions that shared it.
fn origins_of(column: Size, rules: [Rule], cells: [Cell], earlier: [List<Size>]) -> List<Size> {
  if cells[column] is :answered(_) | :missing { return [] }

  is_ruled_out = cells[column] is :skipped | :off_path(_)
  origins = path.deciding_columns(rules, cells, column).flat_map(at => match cells[at] {
    :answered(_) | :missing => [at]
    :unconfirmed(_) if is_ruled_out => [at]
    else => earlier[at]
  })

  Set.of(origins).keys()
}
