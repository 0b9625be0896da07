// All that the supervisor has pasted and set, and her edits to it. Everything else is worked out
// from this.
import ./anchors { Anchor, Sighting }
import ./choice_lists { ChoiceList }
import ./dataset { Dataset }
import ./finding { Finding }
import ./following { follow_questions }
import ./form { Form }
import ./grouping { Group }
import ./matching { Link, Question }
import ./places { Place }
import ./tidy
import ./versions { Version }

// The links, the lists, the unticks and the place are her settings, each of which is about one
// question (anchors.stet). A field that's added here has to be added to saving.stet too.
pub data Project {
  versions: List<Version> = [],
  next_id: Int = 1,
  blank_marks: Text = tidy.usual_blank_marks,
  findings: List<Finding> = [],
  links: List<Link> = [],
  kept_apart: List<(Group, Group)> = [],  // Pairs that were suggested as a match in vain.
  choice_lists: List<ChoiceList> = [],
  unticked: List<Anchor> = [],  // The questions that aren't worth a visit.
  place: Place = :guess([]),
  sightings: List<Sighting> = [],  // The columns that there were at the last change.
}

pub fn Project.blank() -> Project {
  var project = Project {}
  _ = project.add_version()
  project
}

// Returns the new version's id.
pub fn Project.add_version(edit self) -> Int {
  var number = @versions.size + 1
  while @versions.any(version => version.name == "Version {number}") { number += 1 }

  @versions.push(Version { id: @next_id, name: "Version {number}" })
  @next_id += 1
  @next_id - 1
}

pub fn Project.remove_version(edit self, id: Int) {
  // Its findings go with it, and no others do.
  claim @findings == (old @findings).filter(it => it.about.version_id != id)

  @findings.retain(it => it.about.version_id != id)
  @versions.retain(version => version.id != id)
  @links.retain(link => link.origin.version_id != id)
  if @versions.is_empty() { _ = @add_version() }
  follow_questions(edit self)
}

// Does nothing if another tab has removed the version.
pub fn Project.change_version(edit self, id: Int, change: fn(edit Version)) {
  at = @versions.find_where(version => version.id == id) else return
  before = copy @versions[at]
  change(edit @versions[at])
  if not before.has_columns_of(@versions[at]) { follow_questions(edit self) }
}

// Makes `column` the one that `version` has for `question`, or leaves it with none.
pub fn Project.choose_column(
  edit self,
  question: Question,
  version: Form,
  column: Size?,
  forms: [Form],
) {
  match column {
    some(chosen) => matching.link(edit @links, question, version, chosen)
    none => matching.unlink(edit @links, question, version, forms)
  }

  follow_questions(edit self)
}

pub fn Project.join(edit self, earlier: Question, later: Question, forms: [Form]) {
  matching.join(edit @links, earlier, later, forms)
  follow_questions(edit self)
}

pub fn Project.reset_matches(edit self) {
  @links.clear()
  @kept_apart.clear()
  follow_questions(edit self)
}

// With no group, the visits aren't listed by place.
pub fn Project.set_place(edit self, group: Group?) {
  @place = if group is some(chosen) { :chosen(Anchor { group: chosen }) } else { :nothing }
  follow_questions(edit self)
}

pub fn Project.set_unticked(edit self, group: Str, is_unticked: Bool) {
  @unticked.retain(it => it.group != group)
  if is_unticked { @unticked.push(Anchor { group }) }
  follow_questions(edit self)
}

// A list with no choices clears the one that's there.
pub fn Project.set_list(edit self, newer: ChoiceList, combined: Dataset) {
  @choice_lists = choice_lists.with_list(newer, @choice_lists, combined)
  follow_questions(edit self)
}
