// All that the supervisor has pasted and chosen. It's what the page saves, and everything else is
// worked out from it.
import json { Json }
import ./anchors { Anchor, Layout, Origin, Shift, Sighting }
import ./choice_lists { ChoiceList }
import ./dataset { Dataset }
import ./finding { Finding }
import ./form { Form }
import ./grouping { Group }
import ./header
import ./matching { Link, Question }
import ./rulebook { Rulebook }
import ./sheet
import ./tidy
import ./versions { Version }
import ./visits
import ./words

// A choice of a column or a question, which the page guesses at until the supervisor makes it.
pub type Choice is Json = guess | nothing | named(Text)

pub data Project is Json {
  versions: List<Version> = [],
  next_id: Int = 1,
  blank_marks: Text = tidy.usual_blank_marks,
  links: List<Link> = [],
  kept_apart: List<(Group, Group)> = [],  // Pairs of groups that were suggested as a match in vain.
  place: Choice = :guess,  // The group of the question that says where a household is.
  waived: List<Text> = [],  // An older project has this in place of `unticked`.
  has_groups_by_wording: Bool = false,  // It's only false in an older project.
  findings: List<Finding> = [],
  choice_lists: List<ChoiceList> = [],
  unticked: List<Anchor> = [],       // The questions that aren't worth a visit.
  place_origins: List<Origin> = [],  // The place's columns, even if it's a guess.
  sightings: List<Sighting> = [],    // The columns that there were at the last change.
  has_anchors: Bool = false,         // It's only false in an older project.
}

// Reads what the page saved, now or in the past.
pub fn from_saved(text: Str) -> Project? {
  var saved = try json.try_decode<Project>(text)
  if not saved.has_groups_by_wording { saved = with_groups_by_wording(saved) }
  if not saved.has_anchors { saved.add_anchors() }

  saved
}

// An older project has its choices about "8_roof" under "roof".
fn with_groups_by_wording(take saved: Project) -> Project {
  renamed = renamed_groups(saved.versions)
  Project {
    ..saved,
    links: saved.links.map(link => Link { ..link, group: now(link.group, renamed) }),
    kept_apart: saved.kept_apart.map(((a, b)) => (now(a, renamed), now(b, renamed))),
    place: if saved.place is :named(group) { :named(now(group, renamed)) } else { saved.place },
    waived: saved.waived.map(group => now(group, renamed)),
    has_groups_by_wording: true,
  }
}

// A group that was named by its topic goes with its first column, whose name the page showed.
fn renamed_groups(versions: [Version]) -> Map<Text, Text> {
  exports = versions.map(it => sheet.parse(it.export_text).columns catch _ { [] })
  groups = groups_without_currency(exports)
  var renamed = Map<Text, Text>(), seen = Set<Text>()
  for columns in exports {
    topics = columns.map(header.topic)
    for at, name in columns {
      whole = words.key(name)
      if seen.has(whole) { continue }
      seen.add(whole)
      group = if topics.count(it => it == topics[at]) > 1 { whole } else { topics[at] }
      if not renamed.has(group) and groups.get(name) is some(found) { renamed[group] = found }
    }
  }

  renamed
}

fn groups_without_currency(exports: [List<Text>]) -> Map<Text, Group> {
  names = Set.of(exports.flatten()).keys()
  grouping.for_names(exports, Map.of(names, it => (it, header.read_without_currency(it))))
}

fn now(group: Str, renamed: Map<Text, Text>) -> Text { renamed.get(group) else group }

// An older project has its choices by group alone, and its groups leave out currency signs. A list
// also has the columns that it was typed for, which only count if its group has passed to another
// question.
pub fn Project.add_anchors(edit self) {
  @sightings = @shift(groups_without_currency).sightings()
  older = @shift(groups_without_currency)
  layout = Layout(older, @links)
  for edit list in @choice_lists {
    own = layout.columns(list.group)
    has_passed =
      not list.origins.any(it => own.has(it)) and list.origins.any(it => layout.is_by_name(it))
    if not own.is_empty() and not has_passed { list.origins.clear() }
  }

  @unticked = @waived.map(group => Anchor { group })
  @waived.clear()
  @has_anchors = true
  @follow(older)
  @follow_questions()

  var renamed = Map<Text, Text>()
  for at, one in older.sightings() { _ = renamed.get_or_insert(one.group, @sightings[at].group) }

  @kept_apart = @kept_apart.map(((a, b)) => (now(a, renamed), now(b, renamed)))
}

// Reads the exports' names, even where a version's rows or rules have a mistake.
fn Project.shift(self, groups_of: fn([List<Text>]) -> Map<Text, Group>) -> Shift {
  var forms = List<Form>(), unfinished = @versions.map(it => it.id)
  for version in @versions {
    (names, has_rows) = sheet.outline(version.export_text) else continue
    household_column = version.find_household_column(names.columns)
    forms.push(Form(version.id, version.title(), names, household_column, Rulebook {}, []))
    if has_rows { unfinished.retain(id => id != version.id) }
  }

  in_use = @links.map(it => it.group)
    + @choice_lists.map(it => it.group)
    + @unticked.map(it => it.group)
    + if @place is :named(group) { [group] } else { [] }
  usual = groups_of(forms.map(it => it.columns))
  Shift(forms, usual, unfinished, @sightings, in_use)
}

// Gives each choice the group and the columns that its question has today. This has to come after
// every change to the columns, the matches or the choices.
fn Project.follow_questions(edit self) { @follow(@shift(grouping.by_name)) }

fn Project.follow(edit self, take shift: Shift) {
  claim @findings == old @findings

  // No list or untick is lost on the way.
  claim @choice_lists.map(it => it.typed) == (old @choice_lists).map(it => it.typed)
  claim @unticked.size == (old @unticked).size

  links = shift.redirect(@links)
  @sightings = shift.sightings()

  layout = Layout(shift, links)
  @links = layout.anchored(links)
  @unticked = @unticked.map(it => layout.follow(it))
  @choice_lists = @choice_lists.map(list => {
    Anchor { group, origins } = layout.follow(Anchor { group: list.group, origins: list.origins })
    ChoiceList { ..list, group, origins }
  })

  if @place == :guess { @follow_guess(layout) }
  if @place is :named(chosen) {
    Anchor { group, origins } = layout.follow(Anchor { group: chosen, origins: @place_origins })
    @place = :named(group)
    @place_origins = origins
  }
}

// She can't pick the place that's already showing, so a guess stays with its question as a choice
// would, unless a likelier name has turned up.
fn Project.follow_guess(edit self, layout: Layout) {
  guess = visits.likely_place(layout.questions)
  earlier = @place_origins.filter_map(it => visits.place_rank(it.column))
  is_likelier = guess is some(it)
    and visits.place_rank(it.name) is some(rank)
    and earlier.all(other => rank < other)
  if layout.home(@place_origins) is some(group) and guess?.group != group and not is_likelier {
    @place = :named(group)
  } else if guess is some(question) {
    @place_origins = layout.origins(question.group, @place_origins)
  }
}

pub fn Project.blank() -> Project {
  var project = Project { has_groups_by_wording: true, has_anchors: true }
  _ = project.add_version()
  project
}

// Returns the new version's id.
pub fn Project.add_version(edit self) -> Int {
  var number = @versions.size + 1
  while @versions.any(version => version.name == "Version {number}") { number += 1 }

  @versions.push(Version { id: @next_id, name: "Version {number}" })
  @next_id += 1
  @next_id - 1
}

pub fn Project.remove_version(edit self, id: Int) {
  // Its findings go with it, and no others do.
  claim @findings == (old @findings).filter(it => it.about.version_id != id)

  @findings.retain(it => it.about.version_id != id)
  @versions.retain(version => version.id != id)
  @links.retain(link => link.form_id != id)
  if @versions.is_empty() { _ = @add_version() }
  @follow_questions()
}

// Does nothing if another tab has removed the version.
pub fn Project.change_version(edit self, id: Int, change: fn(edit Version)) {
  at = @versions.find_where(version => version.id == id) else return
  before = copy @versions[at]
  change(edit @versions[at])
  if not before.has_columns_of(@versions[at]) { @follow_questions() }
}

// Makes `column` the one that `version` has for `question`, or leaves it with none.
pub fn Project.choose_column(
  edit self,
  question: Question,
  version: Form,
  column: Size?,
  forms: [Form],
) {
  match column {
    some(chosen) => matching.link(edit @links, question, version, chosen)
    none => matching.unlink(edit @links, question, version, forms)
  }

  @follow_questions()
}

pub fn Project.join(edit self, earlier: Question, later: Question, forms: [Form]) {
  matching.join(edit @links, earlier, later, forms)
  @follow_questions()
}

pub fn Project.reset_matches(edit self) {
  @links.clear()
  @kept_apart.clear()
  @follow_questions()
}

pub fn Project.set_place(edit self, choice: Choice) {
  @place = choice
  @place_origins.clear()
  @follow_questions()
}

pub fn Project.set_waived(edit self, group: Str, is_waived: Bool) {
  @unticked.retain(it => it.group != group)
  if is_waived { @unticked.push(Anchor { group }) }
  @follow_questions()
}

// A list with no choices clears the one that's there.
pub fn Project.set_list(edit self, newer: ChoiceList, combined: Dataset) {
  @choice_lists = choice_lists.with_list(newer, @choice_lists, combined)
  @follow_questions()
}
