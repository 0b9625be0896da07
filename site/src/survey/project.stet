// All that the supervisor has pasted and chosen. It's what the page saves, and everything else is
// worked out from it.
import json { Json }
import ./anchors { Anchor, Layout, Origin, Sighting }
import ./choice_lists { ChoiceList }
import ./dataset { Dataset }
import ./finding { Finding }
import ./following { follow_questions }
import ./form { Form }
import ./grouping { Group }
import ./header
import ./matching { Link, Question }
import ./sheet
import ./tidy
import ./versions { Version }
import ./words

// A choice of a column or a question, which the page guesses at until the supervisor makes it.
pub type Choice is Json = guess | nothing | named(Text)

pub data Project is Json {
  versions: List<Version> = [],
  next_id: Int = 1,
  blank_marks: Text = tidy.usual_blank_marks,
  links: List<Link> = [],
  kept_apart: List<(Group, Group)> = [],  // Pairs of groups that were suggested as a match in vain.
  place: Choice = :guess,  // The group of the question that says where a household is.
  waived: List<Text> = [],  // An older project has this in place of `unticked`.
  has_groups_by_wording: Bool = false,  // It's only false in an older project.
  findings: List<Finding> = [],
  choice_lists: List<ChoiceList> = [],
  unticked: List<Anchor> = [],       // The questions that aren't worth a visit.
  place_origins: List<Origin> = [],  // The place's columns, even if it's a guess.
  sightings: List<Sighting> = [],    // The columns that there were at the last change.
  has_anchors: Bool = false,         // It's only false in an older project.
}

// Reads what the page saved, now or in the past.
pub fn from_saved(text: Str) -> Project? {
  var saved = try json.try_decode<Project>(text)
  if not saved.has_groups_by_wording { saved = with_groups_by_wording(saved) }
  if not saved.has_anchors { saved.add_anchors() }

  saved
}

// An older project has its choices about "8_roof" under "roof".
fn with_groups_by_wording(take saved: Project) -> Project {
  renamed = renamed_groups(saved.versions)
  Project {
    ..saved,
    links: saved.links.map(link => Link { ..link, group: now(link.group, renamed) }),
    kept_apart: saved.kept_apart.map(((a, b)) => (now(a, renamed), now(b, renamed))),
    place: if saved.place is :named(group) { :named(now(group, renamed)) } else { saved.place },
    waived: saved.waived.map(group => now(group, renamed)),
    has_groups_by_wording: true,
  }
}

// A group that was named by its topic goes with its first column, whose name the page showed.
fn renamed_groups(versions: [Version]) -> Map<Text, Text> {
  exports = versions.map(it => sheet.parse(it.export_text).columns catch _ { [] })
  groups = groups_without_currency(exports)
  var renamed = Map<Text, Text>(), seen = Set<Text>()
  for columns in exports {
    topics = columns.map(header.topic)
    for at, name in columns {
      whole = words.key(name)
      if seen.has(whole) { continue }
      seen.add(whole)
      group = if topics.count(it => it == topics[at]) > 1 { whole } else { topics[at] }
      if not renamed.has(group) and groups.get(name) is some(found) { renamed[group] = found }
    }
  }

  renamed
}

fn groups_without_currency(exports: [List<Text>]) -> Map<Text, Group> {
  names = Set.of(exports.flatten()).keys()
  grouping.for_names(exports, Map.of(names, it => (it, header.read_without_currency(it))))
}

fn now(group: Str, renamed: Map<Text, Text>) -> Text { renamed.get(group) else group }

// An older project has its choices by group alone, and its groups leave out currency signs. A list
// also has the columns that it was typed for, which only count if its group has passed to another
// question.
pub fn Project.add_anchors(edit self) {
  exports = following.Outlines(@versions)
  usual = groups_without_currency(exports.names())
  @sightings = following.shift_of(self, exports, usual).sightings()
  older = following.shift_of(self, exports, usual)
  layout = Layout(older, @links)
  for edit list in @choice_lists {
    own = layout.columns(list.group)
    has_passed =
      not list.origins.any(it => own.has(it)) and list.origins.any(it => layout.is_by_name(it))
    if not own.is_empty() and not has_passed { list.origins.clear() }
  }

  @unticked = @waived.map(group => Anchor { group })
  @waived.clear()
  @has_anchors = true
  following.follow(edit self, older)
  follow_questions(edit self)

  var renamed = Map<Text, Text>()
  for at, one in older.sightings() { _ = renamed.get_or_insert(one.group, @sightings[at].group) }

  @kept_apart = @kept_apart.map(((a, b)) => (now(a, renamed), now(b, renamed)))
}

pub fn Project.blank() -> Project {
  var project = Project { has_groups_by_wording: true, has_anchors: true }
  _ = project.add_version()
  project
}

// Returns the new version's id.
pub fn Project.add_version(edit self) -> Int {
  var number = @versions.size + 1
  while @versions.any(version => version.name == "Version {number}") { number += 1 }

  @versions.push(Version { id: @next_id, name: "Version {number}" })
  @next_id += 1
  @next_id - 1
}

pub fn Project.remove_version(edit self, id: Int) {
  // Its findings go with it, and no others do.
  claim @findings == (old @findings).filter(it => it.about.version_id != id)

  @findings.retain(it => it.about.version_id != id)
  @versions.retain(version => version.id != id)
  @links.retain(link => link.form_id != id)
  if @versions.is_empty() { _ = @add_version() }
  follow_questions(edit self)
}

// Does nothing if another tab has removed the version.
pub fn Project.change_version(edit self, id: Int, change: fn(edit Version)) {
  at = @versions.find_where(version => version.id == id) else return
  before = copy @versions[at]
  change(edit @versions[at])
  if not before.has_columns_of(@versions[at]) { follow_questions(edit self) }
}

// Makes `column` the one that `version` has for `question`, or leaves it with none.
pub fn Project.choose_column(
  edit self,
  question: Question,
  version: Form,
  column: Size?,
  forms: [Form],
) {
  match column {
    some(chosen) => matching.link(edit @links, question, version, chosen)
    none => matching.unlink(edit @links, question, version, forms)
  }

  follow_questions(edit self)
}

pub fn Project.join(edit self, earlier: Question, later: Question, forms: [Form]) {
  matching.join(edit @links, earlier, later, forms)
  follow_questions(edit self)
}

pub fn Project.reset_matches(edit self) {
  @links.clear()
  @kept_apart.clear()
  follow_questions(edit self)
}

pub fn Project.set_place(edit self, choice: Choice) {
  @place = choice
  @place_origins.clear()
  follow_questions(edit self)
}

pub fn Project.set_waived(edit self, group: Str, is_waived: Bool) {
  @unticked.retain(it => it.group != group)
  if is_waived { @unticked.push(Anchor { group }) }
  follow_questions(edit self)
}

// A list with no choices clears the one that's there.
pub fn Project.set_list(edit self, newer: ChoiceList, combined: Dataset) {
  @choice_lists = choice_lists.with_list(newer, @choice_lists, combined)
  follow_questions(edit self)
}
