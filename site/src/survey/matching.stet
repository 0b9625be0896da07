// Decides which columns of different versions are the same question. They match by name, unless
// the supervisor has said otherwise.
import ./anchors { Anchor, Origin }
import ./form { Form }
import ./grouping { Group }
import ./header { Key, Name }
import ./lineup { Line, Wish }
import ./words

// A match that the supervisor has made, which puts one column in a question. It names the column,
// and so still applies after a newer export is pasted.
pub data Link { origin: Origin, anchor: Anchor }

pub fn Link.new(version_id: Int, column: Str, group: Str) -> Link {
  Link { origin: Origin { version_id, column }, anchor: Anchor { group } }
}

fn Link.is_in(self, version: Form) -> Bool { @origin.version_id == version.id }

// Whether it says which column `version` has for `group`.
fn Link.fills(self, group: Str, version: Form) -> Bool {
  @is_in(version) and @anchor.group == group
}

// `columns` has the question's column in each version, or none where that version lacks it.
pub data Question { key name: Text, group: Group, columns: List<Size?> }

pub fn questions(forms: [Form], links: [Link]) -> List<Question> {
  claim every question in result { fits(question, forms) }
  claim has_each_column_once(result, forms)
  claim are_distinct(result.map(question => question.name))

  questions_in(grouping.by_name(forms.map(it => it.columns)), forms, links)
}

// `usual` has the group that each column's name leads to.
pub fn questions_in(usual: Map<Text, Group>, forms: [Form], links: [Link]) -> List<Question> {
  claim every question in result { fits(question, forms) }
  claim has_each_column_once(result, forms)
  claim are_distinct(result.map(question => question.name))

  wished = forms.map(version => wishes(version, usual, links))
  prove every index, version in forms {
    every column: Size {
      wished[index].count(wish => wish.column == column) == version.questions().count_of(column)
    }
  }

  lines = lineup.line_up(wished)
  names = unique_names(lines, forms)
  List.filled_by(lines.size, at => {
    Question { name: names[at], group: lines[at].group, columns: lines[at].columns }
  })
}

// In each version, the question has one of the columns that are questions, or none.
pub spec fn fits(question: Question, forms: [Form]) -> Bool {
  question.columns.size == forms.size and every index, version in forms {
    if question.columns[index] is some(column) { version.is_question(column) }
  }
}

// Each column but the household's id is in exactly one question, whatever the links are.
pub spec fn has_each_column_once(found: [Question], forms: [Form]) -> Bool {
  every index, version in forms {
    every column: Size {
      found.count(it => it.columns.get(index) == some(some(column)))
        == if version.is_question(column) { 1 } else { 0 }
    }
  }
}

fn wishes(version: Form, usual: Map<Text, Group>, links: [Link]) -> List<Wish> {
  claim result.map(wish => wish.column) == version.questions()

  own_links = links.filter(link => link.is_in(version) and version.columns.has(link.origin.column))
  version.questions().map(column => {
    name = version.columns[column]
    linked = own_links.first_where(link => link.origin.column == name)?.anchor.group
    group = usual.get(name) else panic("every column's name has a group")
    Wish { column, group: linked else first_free(group, version, column, own_links) }
  })
}

// Returns the questions that would have the wrong columns if a version had been renumbered. A
// column that the supervisor chose isn't counted, and nor are two versions with the same names.
pub fn joined_by_number(found: [Question], forms: [Form], links: [Link]) -> List<Question> {
  names = forms.map(version => version.columns.map(header.read))
  wholes = names.map(own => own.map(name => name.whole()))
  unsure = Set.of(names.flat_map(told_by_number).map(name => name.whole()))
  found.filter(question => {
    var first_with = Map<Key, Size>()
    for index, version in forms {
      column = question.columns[index] else continue
      whole = wholes[index][column]
      is_chosen = links.any(it => it.is_in(version) and it.origin.column == version.columns[column])
      if is_chosen or not unsure.has(whole) { continue }
      if wholes[first_with.get_or_insert(whole, index)] != wholes[index] { return true }
    }

    false
  })
}

// Returns those of a version's names that only a number tells apart.
fn told_by_number(names: [Name]) -> List<Name> {
  names.filter(name => words.of(name.without_number().words).is_empty())
    + grouping.sharing(names, name => name.without_number()).keys()
    + grouping.sharing(names, name => name.wording).keys()
}

// Returns `wanted`, unless another of the version's columns has been linked to that.
fn first_free(wanted: Str, version: Form, column: Size, links: [Link]) -> Group {
  var group = Text(wanted)
  while links.any(link => link.fills(group, version)) {
    group = grouping.apart_from(group, version.id, version.columns[column])
  }

  group
}

// An empty name is left out of this, since `sheet.parse` refuses a column that has one.
spec fn are_distinct(names: [Text]) -> Bool {
  every at, name in names {
    name == "" or every other in 0..at { names[other] != name }
  }
}

// A question takes its name from the first version that has it. If two would have the same name,
// the later version's gets that version's name too.
fn unique_names(lines: [Line], forms: [Form]) -> List<Text> {
  claim result.size == lines.size
  claim are_distinct(result)

  var names = List.filled(lines.size, Text("")), taken = Set<Text>()
  for index, version in forms {
    invariant are_distinct(names) and every name in names { name == "" or taken.has(name) }

    for at, line in lines {
      column = line.columns[index] else continue
      if not names[at].is_empty() { continue }
      var name = copy version.columns[column]
      while taken.has(name) { name.add(" ({version.name})") }
      taken.add(name)
      names[at] = name
    }
  }

  names
}

// Makes `column` the one that `version` has for `question`, in place of any other.
pub fn link(edit links: List<Link>, question: Question, version: Form, column: Size) {
  name = version.columns[column]
  links.retain(it => not (it.is_in(version) and it.origin.column == name))
  links.retain(it => not it.fills(question.group, version))
  links.push(Link(version.id, name, question.group))
}

// Leaves `version` with no column for `question`. The one that it had goes back to where its name
// belongs, or else stands alone.
pub fn unlink(edit links: List<Link>, question: Question, version: Form, forms: [Form]) {
  links.retain(it => not it.fills(question.group, version))
  wished = wishes(version, grouping.by_name(forms.map(it => it.columns)), links)
  namesake = wished.first_where(it => it.group == question.group)?.column else return
  name = version.columns[namesake]
  group =
    first_free(grouping.apart_from(question.group, version.id, name), version, namesake, links)
  links.push(Link(version.id, name, group))
}

// Moves all of `later`'s columns to `earlier`.
pub fn join(edit links: List<Link>, earlier: Question, later: Question, forms: [Form]) {
  for index, version in forms {
    if later.columns[index] is some(column) { link(edit links, earlier, version, column) }
  }
}
