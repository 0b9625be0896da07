// The supervisor's project, which is saved in the browser, and all that follows from it.
import storage
import widgets/dialog
import ./navigation
import ./sample/sample
import ./survey/changes
import ./survey/choice_lists { ChoiceList }
import ./survey/dataset { Dataset }
import ./survey/finding { Finding, Outcome, Subject }
import ./survey/form { Form }
import ./survey/grouping { Group }
import ./survey/ledger
import ./survey/matching { Question }
import ./survey/project { Project }
import ./survey/saving
import ./survey/standing { Obstacle }
import ./survey/suggestions { Suggestion }
import ./survey/tidy
import ./survey/versions { Version }
import ./survey/visits

pub const typing_pause = 300ms

// This goes up whenever the project is replaced, so that fields which hold a copy start over.
pub var generation = 0

live saved = storage.slot(
  "project",
  saving.pack(sample.example()),
  from_text: saving.from_text,
  shows_notice: false,
  on.outside_change: @generation += 1,
)

live current = @saved.value.unpack()
pub live has_save_failed = @saved.has_failed
pub live is_save_unreadable = @saved.is_unreadable

// These are taken out first, so that a later stage's settings don't have the exports read again.
pub live versions = @current.versions
pub live blank_marks = @current.blank_marks
live links = @current.links
live kept_apart = @current.kept_apart
live place_setting = @current.place
pub live unticked = @current.unticked.map(it => it.group)
pub live findings = @current.findings
pub live lists = @current.choice_lists

// The results keep a version's old name until she leaves Paste, which shows none of theirs. So
// typing a name doesn't have every interview retraced at each key.
var names_before_typing = Map<Int, Text>()

live versions_in_use = @versions.map(version => {
  held = if navigation.stage == :paste { @names_before_typing.get(version.id) } else { none }
  Version { ..version, name: held else version.name }
})

task use_typed_names {
  restart on navigation.stage

  @names_before_typing.clear()
}

pub live readings = @versions_in_use.map(version => version.reading(@blank_marks))
pub live exported = @readings.filter_map(reading => reading.form())
pub live combined = Dataset(@exported.map(version => version.with_findings(@findings)), @links)
pub live record = ledger.lines(@findings, @versions, @exported)
pub live totals = @combined.tally_everything()
pub live rewrites = changes.list(@combined)
pub live troubles = @combined.interviews.map(interview => @combined.troubles(interview))
pub live suggested = suggestions.find(@combined, @kept_apart)
pub live joined_by_number = matching.joined_by_number(@combined.questions, @combined.forms, @links)
pub live has_own_matches = not (@links.is_empty() and @kept_apart.is_empty())

pub live place = @place_setting.question(@combined.questions)
pub live possible_visits = visits.plan(@combined, @place)
pub live planned = visits.without(@unticked, @possible_visits)

// Results that left a version out would look complete, so there are none until it's mended.
pub live unmended: Version? = @readings.find_where(it => it.has_mistake()).map(at => @versions[at])
pub live has_results = @unmended is none and @totals.total() > 0

pub fn replace_project(next: Project) {
  set_rules_after_pause.stop()
  set_blank_marks_after_pause.stop()
  @saved.set(saving.pack(next))
  @generation += 1
}

fn change_project<R: Owned>(change: pure fn(edit Project) -> R) -> R {
  @saved.change(it => it.change(change))
}

pub fn add_version() -> Int { change_project(it => it.add_version()) }

pub fn remove_version(id: Int) { change_project(it => it.remove_version(id)) }

pub fn change_version(id: Int, change: pure fn(edit Version)) {
  change_project(it => it.change_version(id, change))
}

pub fn rename_version(version: Version, name: Text) {
  _ = @names_before_typing.get_or_insert(version.id, version.name)
  change_version(version.id, it => it.name = copy name)
}

// The pause keeps a half-typed rule from being called a mistake, and a large survey from being
// retraced at every key. It's here, and not in a view, so that leaving the field loses nothing.
pub action set_rules_after_pause(id: Int, rules_text: Text) {
  restart if running for id

  await sleep(typing_pause)
  change_version(id, it => it.rules_text = rules_text)
}

pub fn choose_column(question: Question, version: Form, column: Size?) {
  forms = copy @combined.forms
  change_project(it => it.choose_column(question, version, column, forms))
}

pub fn join(suggestion: Suggestion) {
  forms = copy @combined.forms
  change_project(it => it.join(suggestion.earlier, suggestion.later, forms))
}

pub fn keep_apart(suggestion: Suggestion) {
  change_project(it => it.kept_apart.push(suggestion.groups()))
}

pub action reset_matches() {
  skip if running

  question = "Forget the matches that you've chosen?"
  if await dialog.confirm(question, accept: "Forget them", is_destructive: true) {
    change_project(it => it.reset_matches())
  }
}

pub fn set_blank_marks(marks: Text) { change_project(it => it.blank_marks = marks) }

// A field that's removed while it has the focus, as by Back, never says that it has changed.
pub action set_blank_marks_after_pause(marks: Text) {
  restart if running

  await sleep(typing_pause)
  set_blank_marks(marks)
}

pub fn set_place(group: Group?) { change_project(it => it.set_place(group)) }

pub fn set_unticked(group: Group, is_unticked: Bool) {
  change_project(it => it.set_unticked(group, is_unticked))
}

pub fn record_one(about: Subject, outcome: Outcome) fails Obstacle {
  record_all([ledger.revised(about, outcome, @findings, @exported, tidy.blank_marks(@blank_marks))])
}

pub fn record_all(newer: [Finding]) {
  change_project(it => it.findings = finding.recorded(it.findings, newer))
}

pub fn remove_finding(about: Subject) {
  change_project(it => it.findings = finding.without(about, it.findings))
}

pub fn set_list(newer: ChoiceList) {
  survey = copy @combined
  change_project(it => it.set_list(newer, survey))
}
