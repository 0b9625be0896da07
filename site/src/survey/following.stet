// Brings a project's settings up to date with its questions.
import ./anchors { MatchedColumns, NamedColumns }
import ./choice_lists { ChoiceList }
import ./form { Form }
import ./grouping { Group }
import ./project { Project }
import ./rulebook { Rulebook }
import ./sheet
import ./versions { Version }

// Gives each setting the group and the columns that its question has today. This has to come after
// every change to the columns or the settings.
pub fn follow_questions(edit current: Project) {
  exports = Outlines(current.versions)
  follow(edit current, named_columns(current, exports, grouping.by_name(exports.names())))
}

// The exports' names, which are read even where a version's rows or rules have a mistake. `forms`
// have no interviews. `unfinished` has the ids of the versions whose exports have none either.
pub type Outlines { forms: List<Form>, unfinished: List<Int> }

pub fn Outlines.new(pasted: [Version]) -> Outlines {
  var forms = List<Form>(), unfinished = pasted.map(it => it.id)
  for version in pasted {
    (names, has_rows) = sheet.outline(version.export_text) else continue
    household_column = version.find_household_column(names.columns)
    forms.push(Form(version.id, version.title(), names, household_column, Rulebook {}, []))
    if has_rows { unfinished.retain(id => id != version.id) }
  }

  Outlines { forms, unfinished }
}

pub fn Outlines.names(self) -> List<List<Text>> { @forms.map(it => it.columns) }

// `groups_by_name` has the group that each of the exports' names leads to.
pub fn named_columns(
  current: Project,
  exports: Outlines,
  take groups_by_name: Map<Text, Group>,
) -> NamedColumns {
  settings = current.links.map(it => it.anchor)
    + current.choice_lists.map(it => it.anchor)
    + current.unticked
    + if current.place is :chosen(anchor) { [anchor] } else { [] }
  in_use = settings.map(it => it.group)
  NamedColumns(exports.forms, groups_by_name, exports.unfinished, current.sightings, in_use)
}

pub fn follow(edit current: Project, take named: NamedColumns) {
  claim current.findings == old current.findings

  // No list or untick is lost on the way.
  claim current.choice_lists.map(it => it.typed) == (old current.choice_lists).map(it => it.typed)
  claim current.unticked.size == (old current.unticked).size

  links = named.redirect(current.links)
  current.sightings = named.sightings()

  matched = MatchedColumns(named, links)
  current.links = matched.anchored(links)
  current.unticked = current.unticked.map(it => matched.follow(it))
  current.choice_lists =
    current.choice_lists.map(it => ChoiceList { ..it, anchor: matched.follow(it.anchor) })
  current.place = current.place.followed(matched)
}
