// What a group is, and every way that one is named.
import ./header { Key, Name }

// A group is the label that makes columns of different versions one question. Each column is in one
// group: the one that its name leads to, unless a match has put it in another.
//
// A group is usually the wording that its columns share, such as "crops" for "Q4. Crops" and
// "q5_crops", so it outlasts a renumbering. Words have no punctuation, which leaves three signs
// free for making a group that no wording leads to:
//
//     other_         A second question that would have had the same label (`for_names`).
//     crops/2/bali   Version 2's "bali", which is kept out of "crops" (`apart_from`).
//     other~         No question at all, for a setting that has to wait (`waiting_for`).
//
// Groups are saved, so changing how one is spelled would need an upgrade.
pub type Group = Text

// Returns the group that each column's name leads to. `exports` has each version's names.
pub fn by_name(exports: [List<Text>]) -> Map<Text, Group> {
  for_names(exports, Map.of(Set.of(exports.flatten()).keys(), it => (it, header.read(it))))
}

// `read_as` has each of the exports' names, as it's read for matching. Where a version has two
// questions called "Other", only their numbers tell them apart, so those go by their whole names in
// every version.
pub fn for_names(exports: [List<Text>], read_as: Map<Text, Name>) -> Map<Text, Group> {
  names =
    exports.map(columns => columns.map(it => read_as.get(it) else panic("every name was read")))
  repeats = names.map(own => sharing(own, name => name.wording))

  // So do "8. Roof" and "8_roof", which are one name, though only the first is like "9. Roof".
  read_two_ways = sharing(Set.of(names.flatten()).keys(), name => name.whole())
  var groups = Map<Text, Group>(), by_match = Map<(Bool, Key), Group>(), taken = Set<Group>()
  for index, columns in exports {
    for at, name in names[index] {
      if groups.has(columns[at]) { continue }
      is_by_whole = read_two_ways.has(name)
        or (not name.numbering.is_empty() and repeats.any(it => it.has(name)))
      matched_by = (is_by_whole, if is_by_whole { name.whole() } else { name.wording })
      if not by_match.has(matched_by) {
        // A setting follows a renumbering by its group, so that doesn't depend on any later
        // version.
        var group = (if repeats[index].has(name) { name.whole() } else { name.wording }).text()
        while taken.has(group) { group.add("_") }
        taken.add(group)
        by_match[matched_by] = group
      }

      groups[columns[at]] = by_match.get(matched_by) else panic("it was just added")
    }
  }

  groups
}

// Returns the names that have `part` in common with another.
pub fn sharing(names: [Name], part: fn(Name) -> Key) -> Set<Name> {
  Set.of(
    names.group_by(name => part(name).text()).values().filter(alike => alike.size > 1).flatten()
  )
}

// Returns a group for one column that has been taken out of `group`, or has no room in it.
pub fn apart_from(group: Str, version_id: Int, column: Str) -> Group {
  "{group}/{version_id}/{column}"
}

pub fn is_apart(group: Str) -> Bool { group.has('/') }

// Returns a group for a setting to wait in, once its own has passed to another question. It's none
// of those `in_use`, so that settings about different questions don't end up together.
pub fn waiting_for(group: Str, in_use: [Group]) -> Group {
  var own = "{group}~"
  while in_use.has(own) { own.add("~") }

  own
}

test "groups are spelled as saved projects have them" {
  expect by_name([["Q4. Crops", "Q4 other"], ["q5_crops", "other", "Q4 other"]]).values()
    == ["crops", "other", "crops", "other_"]
  expect apart_from("crops", 2, "Q3 bali") == "crops/2/Q3 bali"
  expect waiting_for("other", []) == "other~" and waiting_for("other", ["other~"]) == "other~~"
}
