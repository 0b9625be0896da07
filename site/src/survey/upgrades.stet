// Brings what older pages saved up to date, as it's opened. Nothing else knows about those pages.
import ./anchors { Anchor, MatchedColumns }
import ./following { Outlines }
import ./grouping { Group }
import ./header { Key, Name }
import ./saving { SavedLink, SavedProject }
import ./sheet
import ./versions { Version }
import ./words

pub fn up_to_date(take saved: SavedProject) -> SavedProject {
  by_wording = if saved.has_groups_by_wording { saved } else { with_groups_by_wording(saved) }
  if by_wording.has_anchors { by_wording } else { with_anchors(by_wording) }
}

// The first upgrade. Groups used to be topics, so the settings about "8_roof" are under "roof".
fn with_groups_by_wording(saved: SavedProject) -> SavedProject {
  renamed = wordings_by_topic(saved.versions)
  SavedProject {
    ..saved,
    links: saved.links.map(link => SavedLink { ..link, group: now(link.group, renamed) }),
    kept_apart: saved.kept_apart.map(((a, b)) => (now(a, renamed), now(b, renamed))),
    place: if saved.place is :named(group) { :named(now(group, renamed)) } else { saved.place },
    waived: saved.waived.map(group => now(group, renamed)),
    has_groups_by_wording: true,
  }
}

// A group that was named by its topic goes with its first column, whose name the page showed.
fn wordings_by_topic(pasted: [Version]) -> Map<Group, Group> {
  exports = pasted.map(it => sheet.parse(it.export_text).columns catch _ { [] })
  groups = groups_without_currency(exports)
  var renamed = Map<Group, Group>(), seen = Set<Text>()
  for columns in exports {
    topics = columns.map(header.topic)
    for at, name in columns {
      whole = words.key(name)
      if seen.has(whole) { continue }
      seen.add(whole)
      group = if topics.count(it => it == topics[at]) > 1 { whole } else { topics[at] }
      if not renamed.has(group) and groups.get(name) is some(found) { renamed[group] = found }
    }
  }

  renamed
}

// The second upgrade. A setting used to have only a group, groups left out currency signs, and the
// unticks were in `waived`. So each setting first gets the columns that its group had then, and
// from those it finds today's.
fn with_anchors(saved: SavedProject) -> SavedProject {
  var current = saved.unpack()
  exports = Outlines(current.versions)
  older_groups = groups_without_currency(exports.names())
  current.sightings = following.named_columns(current, exports, older_groups).sightings()
  older = following.named_columns(current, exports, older_groups)

  // A list also had the columns that it was typed for, which only count if its group has passed to
  // another question.
  matched = MatchedColumns(older, current.links)
  for edit list in current.choice_lists {
    own = matched.of_group(list.anchor.group)
    has_passed = not list.anchor.origins.any(it => own.has(it))
      and list.anchor.origins.any(it => matched.is_by_name(it))
    if not own.is_empty() and not has_passed { list.anchor.origins.clear() }
  }

  current.unticked = saved.waived.map(group => Anchor { group })
  following.follow(edit current, older)
  following.follow_questions(edit current)

  // Pairs that are kept apart have no anchors, so each group goes with its first column.
  var renamed = Map<Group, Group>()
  for at, one in older.sightings() {
    _ = renamed.get_or_insert(one.group, current.sightings[at].group)
  }

  current.kept_apart = current.kept_apart.map(((a, b)) => (now(a, renamed), now(b, renamed)))
  saving.pack(current)
}

fn groups_without_currency(exports: [List<Text>]) -> Map<Text, Group> {
  names = Set.of(exports.flatten()).keys()
  grouping.for_names(exports, Map.of(names, it => (it, without_currency(header.read(it)))))
}

fn without_currency(name: Name) -> Name {
  Name { ..name, wording: Key { words: name.wording.words } }
}

fn now(group: Str, renamed: Map<Group, Group>) -> Group { renamed.get(group) else group }
