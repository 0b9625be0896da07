// Keeps what the supervisor has chosen with its question. A group alone can't, since which question
// is in the group "other" depends on what other columns there are.
import json { Json }
import ./form { Form }
import ./grouping { Group }
import ./header
import ./matching { Link, Question }

// One of a question's columns, by names that a fresh export will have too.
pub data Origin is Json { version_id: Int, column: Text }

// The question that a choice is about. `group` is its group today, or one that no question has if
// it's waiting. If the columns in `origins` are parted, the choice goes with the first.
pub data Anchor is Json { group: Group, origins: List<Origin> = [] }

// Returns the position of its question, unless it's waiting.
pub fn Anchor.find_in(self, questions: [Question]) -> Size? {
  questions.find_where(it => it.group == @group)
}

// A column, and the group that its name led to.
pub data Sighting is Json { origin: Origin, group: Group }

// Today's columns and those that were last seen, each with the group that its name leads to.
pub type Shift {
  forms: List<Form>,
  usual: Map<Text, Group>,
  today: Map<Origin, Group>,
  before: Map<Origin, Group>,
  unfinished: List<Int>,
  in_use: List<Group>,
}

// `unfinished` has the versions with no interviews. Such an export has been emptied, or its names
// are still being typed, so what it had before is remembered. `in_use` has the choices' groups.
pub fn Shift.new(
  forms: [Form],
  take usual: Map<Text, Group>,
  unfinished: [Int],
  seen: [Sighting],
  in_use: [Group],
) -> Shift {
  var today = Map<Origin, Group>()
  for version in forms {
    for column in version.questions() {
      name = version.columns[column]
      today[Origin { version_id: version.id, column: name }] =
        usual.get(name) else panic("every column's name has a group")
    }
  }

  Shift {
    forms,
    usual,
    today,
    before: Map.of(seen, it => (it.origin, it.group)),
    unfinished,
    in_use,
  }
}

pub fn Shift.sightings(self) -> List<Sighting> {
  kept = @before.filter((origin, _) => @unfinished.has(origin.version_id))
  added = @today.filter((origin, _) => not @unfinished.has(origin.version_id))
  kept.map((origin, group) => Sighting { origin, group: @today.get(origin) else group })
    + added.map((origin, group) => Sighting { origin, group })
}

// Returns the first of these that still has its name, and the group that this leads to. If none
// does, a new column with the same name will do, as when an export is moved to another version.
fn Shift.kept(self, origins: [Origin]) -> (Origin, Group)? {
  for origin in origins {
    if @today.get(origin) is some(group) { return (origin, group) }
  }

  for origin in origins {
    name = header.read(origin.column)
    for other, group in @today {
      if not @before.has(other) and header.read(other.column) == name { return (other, group) }
    }
  }

  none
}

// A choice that has lost its columns keeps its group, which outlasts a renumbering. But if that has
// passed to a question that was there before, the choice waits under a group of its own.
fn Shift.without_columns(self, group: Str) -> Group {
  earlier = @today.filter((_, usual) => usual == group).map((origin, _) => @before.get(origin))
  if earlier.has(none) or earlier.all(it => it == group) { return group }

  grouping.waiting_for(group, @in_use)
}

// Points each link at the group that its question's names lead to today.
pub fn Shift.redirect(self, links: [Link]) -> List<Link> {
  var found = List<Link>(), taken = Set<(Int, Group)>()
  for link in links {
    (origin, anchor) = (link.origin, link.anchor)
    var group = @kept(anchor.origins)?.1 else @without_columns(anchor.group)

    // Two questions that become one have room for only one of this version's columns.
    if @today.has(origin) {
      while taken.has((origin.version_id, group)) {
        group = grouping.apart_from(group, origin.version_id, origin.column)
      }

      taken.add((origin.version_id, group))
    }

    found.push(Link { origin, anchor: Anchor { ..anchor, group } })
  }

  found
}

// Today's questions, once the links have been redirected.
pub type Layout { pub readonly questions: List<Question>, shift: Shift, groups: Map<Origin, Group> }

pub fn Layout.new(take shift: Shift, links: [Link]) -> Layout {
  questions = matching.questions_in(shift.usual, shift.forms, links)
  var groups = Map<Origin, Group>()
  for at, version in shift.forms {
    for question in questions {
      column = question.columns[at] else continue
      groups[Origin { version_id: version.id, column: version.columns[column] }] = question.group
    }
  }

  Layout { questions, shift, groups }
}

pub fn Layout.columns(self, group: Str) -> List<Origin> {
  @groups.filter((_, own) => own == group).keys()
}

// Whether the column is in the group that its name leads to.
pub fn Layout.is_by_name(self, origin: Origin) -> Bool {
  @groups.has(origin) and @groups.get(origin) == @shift.today.get(origin)
}

// Returns the group of the question that these columns belonged to, if one still has its name.
pub fn Layout.home(self, origins: [Origin]) -> Group? {
  (first, usual) = try @shift.kept(origins)

  // A column that she takes out of a question doesn't take its choices along, unless it's the last.
  is_left_behind = origins.any(it => @shift.before.has(it) and @groups.get(it) == usual)
  if is_left_behind { usual } else { try @groups.get(first) }
}

pub fn Layout.follow(self, anchor: Anchor) -> Anchor {
  group = @home(anchor.origins) else @shift.without_columns(anchor.group)
  Anchor { group, origins: @origins(group, anchor.origins) }
}

// Returns what to remember of a question, given what was remembered until now.
pub fn Layout.origins(self, group: Str, earlier: [Origin]) -> List<Origin> {
  @renewed(earlier, @columns(group).sorted_by(it => not @is_by_name(it)))
}

// The oldest come first, so that a choice goes back to its own question if a join is undone. Last
// are those that a fresh export has dropped, which the next may bring back.
fn Layout.renewed(self, earlier: [Origin], own: [Origin]) -> List<Origin> {
  paused = earlier.filter(it => @shift.unfinished.has(it.version_id))
  kept = earlier.filter(it => own.has(it) or (paused.has(it) and @shift.before.has(it)))
  held = kept + own.filter(it => not shares_version(it, paused))
  dropped = earlier.filter(it => not @groups.has(it) and not shares_version(it, held))
  Set.of(held + dropped).keys()
}

fn shares_version(origin: Origin, others: [Origin]) -> Bool {
  others.any(it => it.version_id == origin.version_id)
}

// A link remembers the columns whose names lead to its group, and shares them with the group's
// other links. A group that was set apart has none, so each of its columns gets a link instead.
pub fn Layout.anchored(self, links: [Link]) -> List<Link> {
  linked = Set.of(links.map(it => it.origin))
  anchors = links.map(it => it.anchor)
  var found = links.map(link => {
    group = link.anchor.group
    if grouping.is_apart(group) { return link }

    earlier =
      link.anchor.origins + anchors.filter(it => it.group == group).flat_map(it => it.origins)
    own = @columns(group).filter(it => @is_by_name(it)).sorted_by(it => linked.has(it))
    Link { ..link, anchor: Anchor { group, origins: @renewed(earlier, own) } }
  })

  for origin, group in @groups {
    if grouping.is_apart(group)
        and not linked.has(origin)
        and anchors.any(it => it.group == group) {
      found.push(Link { origin, anchor: Anchor { group } })
    }
  }

  found
}
