// Lines up the columns of several versions as one list of questions.
import ./grouping { Group }

// A column, and the group that it should be put with. Two versions' columns are the same question
// if they're in the same group.
pub data Wish { column: Size, group: Group }

// `columns` has the question's column in each version, or none where that version lacks it.
pub data Line { group: Group, columns: List<Size?> }

// A question that only a later version has goes after the one that it follows there.
pub fn line_up(wishes: [List<Wish>]) -> List<Line> {
  claim every line in result { line.columns.size == wishes.size }

  // No column is lost or used twice, whatever the groups are, and none is made up.
  claim every version in 0..wishes.size {
    every column: Size {
      uses(result, version, column) == wishes[version].count(wish => wish.column == column)
    }
  }

  var lines = List<Line>()
  for version in 0..wishes.size {
    invariant every other in 0..wishes.size {
      every column: Size {
        uses(lines, other, column)
          == if other < version { wishes[other].count(wish => wish.column == column) } else { 0 }
      }
    }

    add_version(edit lines, wishes.size, version, wishes[version])
  }

  lines
}

pub spec fn uses(lines: [Line], version: Int, column: Size) -> Int {
  lines.count(line => line.columns.get(version) == some(some(column)))
}

fn add_version(edit lines: List<Line>, versions: Size, version: Size, wishes: [Wish]) {
  proved require version < versions and lines.all(line => line.columns.size == versions)
  claim every line in lines { line.columns.size == versions }
  claim every other in 0..versions {
    every column: Size {
      uses(lines, other, column)
        == uses(old lines, other, column)
          + if other == version { wishes.count(wish => wish.column == column) } else { 0 }
    }
  }

  var next: Size = 0
  for wish in wishes {
    // The questions that this version dropped come before those that it added.
    while next < lines.size and not wishes.any(it => it.group == lines[next].group) { next += 1 }
    next = put(edit lines, versions, version, wish, next) + 1
  }
}

// Puts the column on its group's line, or else on a new line at `next`, and returns where that is.
fn put(edit lines: List<Line>, versions: Size, version: Size, wish: Wish, next: Size) -> Size {
  proved require version < versions and lines.all(line => line.columns.size == versions)
  claim every line in lines { line.columns.size == versions }
  claim every other in 0..versions {
    every column: Size {
      uses(lines, other, column)
        == uses(old lines, other, column)
          + if other == version and column == wish.column { 1 } else { 0 }
    }
  }

  found = lines.find_where(line => line.group == wish.group and line.columns[version] is none)
  if found is some(at) {
    lines[at].columns[version] = wish.column
    return at
  }

  columns =
    List.filled_by(versions, other => if other == version { some(wish.column) } else { none })
  lines.insert(next, Line { group: wish.group, columns })
  next
}

fn wishes_for(groups: Str) -> List<Wish> {
  names = groups.words().list()
  List.filled_by(names.size, column => Wish { column, group: names[column] })
}

test "questions are matched in any order, and a new one keeps its place" {
  lines = line_up([wishes_for("a b c"), wishes_for("x c a y"), wishes_for("b b")])
  expect lines.map(line => line.group).join(" ") == "x a b y c b"
  expect lines.map(line => line.columns)
    == [[none, 0, none], [0, 2, none], [1, none, 0], [none, 3, none], [2, 1, none], [none, none, 1]]
}
