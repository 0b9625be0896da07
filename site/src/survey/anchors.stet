// Keeps each of the supervisor's settings with its question. A setting is a match, a list of
// choices, an untick or the place. A group alone can't do that, since which question is in the
// group "other" depends on what other columns there are. So an anchor remembers the question's
// columns too.
//
// Anchors are brought up to date in two steps, since the matches decide what the questions are:
// 1. NamedColumns goes by the columns' names alone, and says where each match leads now.
// 2. MatchedColumns has the questions that those matches give, and says where the rest go.
import json { Json }
import ./form { Form }
import ./grouping { Group }
import ./header
import ./matching { Link, Question }

// One of a question's columns, by names that a fresh export will have too.
pub data Origin is Json { version_id: Int, column: Text }

// The question that a setting is about. `group` is its group today, or one that no question has if
// it's waiting. If the columns in `origins` are parted, the setting goes with the first.
pub data Anchor is Json { group: Group, origins: List<Origin> = [] }

// Returns the position of its question, unless it's waiting.
pub fn Anchor.find_in(self, questions: [Question]) -> Size? {
  questions.find_where(it => it.group == @group)
}

// A column as it was at the last change, and the group that its name led to then.
pub data Sighting is Json { origin: Origin, group: Group }

// The columns before any match, each with the group that its name leads to. Comparing today's with
// those that were last seen tells a column that's new from one that was already there.
pub type NamedColumns {
  forms: List<Form>,
  groups_by_name: Map<Text, Group>,
  today: Map<Origin, Group>,
  last_seen: Map<Origin, Group>,
  unfinished: List<Int>,
  in_use: List<Group>,
}

// `unfinished` has the ids of the versions with no interviews, and `in_use` the settings' groups.
pub fn NamedColumns.new(
  forms: [Form],
  take groups_by_name: Map<Text, Group>,
  unfinished: [Int],
  seen: [Sighting],
  in_use: [Group],
) -> NamedColumns {
  var today = Map<Origin, Group>()
  for version in forms {
    for column in version.questions() {
      name = version.columns[column]
      today[Origin { version_id: version.id, column: name }] =
        groups_by_name.get(name) else panic("every column's name has a group")
    }
  }

  last_seen = Map.of(seen, it => (it.origin, it.group))
  NamedColumns { forms, groups_by_name, today, last_seen, unfinished, in_use }
}

// An export with no interviews has been emptied, or its names are still being typed. So what it has
// today doesn't count yet, and what it had before is remembered.
fn NamedColumns.is_unfinished(self, origin: Origin) -> Bool { @unfinished.has(origin.version_id) }

// Returns what the next change will have as the columns that were last seen.
pub fn NamedColumns.sightings(self) -> List<Sighting> {
  remembered = @last_seen.filter((origin, _) => @is_unfinished(origin))
  seen = @today.filter((origin, _) => not @is_unfinished(origin))
  remembered.map((origin, group) => Sighting { origin, group: @today.get(origin) else group })
    + seen.map((origin, group) => Sighting { origin, group })
}

// Returns the first of these that still has its name, and the group that this leads to. If none
// does, a new column with the same name will do, as when an export is moved to another version.
fn NamedColumns.survivor(self, origins: [Origin]) -> (Origin, Group)? {
  for origin in origins {
    if @today.get(origin) is some(group) { return (origin, group) }
  }

  for origin in origins {
    name = header.read(origin.column)
    for other, group in @today {
      if not @last_seen.has(other) and header.read(other.column) == name { return (other, group) }
    }
  }

  none
}

// A setting that has lost its columns keeps its group, which outlasts a renumbering. But if that
// has passed to a question that was there before, the setting waits under a group of its own.
fn NamedColumns.group_without_survivor(self, group: Str) -> Group {
  earlier = @today.filter((_, own) => own == group).map((origin, _) => @last_seen.get(origin))
  if earlier.has(none) or earlier.all(it => it == group) { return group }

  grouping.waiting_for(group, @in_use)
}

// Points each link at the group that its question's names lead to today.
pub fn NamedColumns.redirect(self, links: [Link]) -> List<Link> {
  var found = List<Link>(), taken = Set<(Int, Group)>()
  for link in links {
    (origin, anchor) = (link.origin, link.anchor)
    var group = @survivor(anchor.origins)?.1 else @group_without_survivor(anchor.group)

    // Two questions that become one have room for only one of this version's columns.
    if @today.has(origin) {
      while taken.has((origin.version_id, group)) {
        group = grouping.apart_from(group, origin.version_id, origin.column)
      }

      taken.add((origin.version_id, group))
    }

    found.push(Link { origin, anchor: Anchor { ..anchor, group } })
  }

  found
}

// The same columns after the matches, each with the group of the question that it ends up in.
pub type MatchedColumns {
  pub readonly questions: List<Question>,
  named: NamedColumns,
  groups: Map<Origin, Group>,
}

pub fn MatchedColumns.new(take named: NamedColumns, links: [Link]) -> MatchedColumns {
  questions = matching.questions_in(named.groups_by_name, named.forms, links)
  var groups = Map<Origin, Group>()
  for at, version in named.forms {
    for question in questions {
      column = question.columns[at] else continue
      groups[Origin { version_id: version.id, column: version.columns[column] }] = question.group
    }
  }

  MatchedColumns { questions, named, groups }
}

pub fn MatchedColumns.of_group(self, group: Str) -> List<Origin> {
  @groups.filter((_, own) => own == group).keys()
}

// Whether the column is in the group that its name leads to.
pub fn MatchedColumns.is_by_name(self, origin: Origin) -> Bool {
  @groups.has(origin) and @groups.get(origin) == @named.today.get(origin)
}

// Returns the anchor with the group and the columns that its question has today.
pub fn MatchedColumns.follow(self, anchor: Anchor) -> Anchor {
  group = @home(anchor.origins) else @named.group_without_survivor(anchor.group)
  Anchor { group, origins: @origins(group, anchor.origins) }
}

// Returns the group of the question that these columns belonged to, if one still has its name.
pub fn MatchedColumns.home(self, origins: [Origin]) -> Group? {
  (first, by_name) = try @named.survivor(origins)

  // A column that she takes out of a question doesn't take its settings along, unless it's the
  // last.
  is_left_behind = origins.any(it => @named.last_seen.has(it) and @groups.get(it) == by_name)
  if is_left_behind { by_name } else { try @groups.get(first) }
}

// Returns the columns to remember of a question, given those that were remembered until now.
pub fn MatchedColumns.origins(self, group: Str, earlier: [Origin]) -> List<Origin> {
  @renewed(earlier, @of_group(group).sorted_by(it => not @is_by_name(it)))
}

// An anchor's origins are of three kinds, in this order. `own` has its question's columns today.
fn MatchedColumns.renewed(self, earlier: [Origin], own: [Origin]) -> List<Origin> {
  // Those that it still has come first, so that it goes back to its own question if a join is
  // undone. An unfinished export is taken to have what it had.
  staying = earlier.filter(it => {
    own.has(it) or (@named.is_unfinished(it) and @named.last_seen.has(it))
  })

  // Next are its other columns, but a half-typed name never takes the place of a remembered one.
  joining = own.filter(it => not (@named.is_unfinished(it) and shares_version(it, earlier)))
  present = staying + joining

  // Last are those that are gone with nothing in their place, which the next export may bring back.
  awaited = earlier.filter(it => not @groups.has(it) and not shares_version(it, present))
  Set.of(present + awaited).keys()
}

fn shares_version(origin: Origin, others: [Origin]) -> Bool {
  others.any(it => it.version_id == origin.version_id)
}

// Renews the origins of links that have been redirected. A link remembers just the columns whose
// names lead to its group, and shares them with the group's other links. A group that was set apart
// has none, so each of its columns gets a link instead.
pub fn MatchedColumns.anchored(self, links: [Link]) -> List<Link> {
  (linked, anchors) = (Set.of(links.map(it => it.origin)), links.map(it => it.anchor))
  var found = links.map(link => {
    group = link.anchor.group
    if grouping.is_apart(group) { return link }

    shared = anchors.filter(it => it.group == group).flat_map(it => it.origins)
    own = @of_group(group).filter(it => @is_by_name(it)).sorted_by(it => linked.has(it))
    Link { ..link, anchor: Anchor { group, origins: @renewed(link.anchor.origins + shared, own) } }
  })

  for origin, group in @groups {
    if not grouping.is_apart(group) or linked.has(origin) { continue }
    if anchors.any(it => it.group == group) {
      found.push(Link { origin, anchor: Anchor { group } })
    }
  }

  found
}
