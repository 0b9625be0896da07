// Draws what a supervisor might do, and checks after each step that nothing she has chosen has left
// its question. A question is known here by its columns alone, as it is to her.
import ./choice_lists { ChoiceList }
import ./dataset { Dataset }
import ./helpers { begin, combine, paste, reloaded }
import ./project { Project }

// They're much alike, so that which of them match depends on the others.
const names = ["other", "Q2 other", "Q4 other", "Q7 other", "अन्य", "crops", "Q5 crops"]

type Name = Size where it < names.size
type Names = List<Name> where it.size <= 4
type Third = Size where it < 3
type Pick = Size where it < 12

type Step =
  | paste(Third, Names)  // With no names, the export is emptied.
  | add_column(Third, Name)
  | remove(Third)  // An empty version is added, so that there are still three.
  | choose(Pick, Third, Pick?)
  | reset

type Steps = List<Step> where it.size <= 8

// A version's id, and the name of one of its columns.
type Column = (Int, Text)

// Returns the columns of the question that has this group, if any does.
fn columns_of(group: Str, combined: Dataset) -> List<Column> {
  var found = List<Column>()
  question = combined.questions.first_where(it => it.group == group) else return found
  for at, version in combined.forms {
    if question.columns[at] is some(column) { found.push((version.id, version.columns[column])) }
  }

  found
}

fn all_columns(combined: Dataset) -> List<Column> {
  combined.questions.flat_map(it => columns_of(it.group, combined))
}

fn group_of(column: Column, combined: Dataset) -> Text? {
  combined.questions.first_where(it => columns_of(it.group, combined).has(column))?.group
}

// An export can't have a name twice.
fn as_header(own: [Text]) -> Text { Set.of(own).keys().join(",") }

fn header_of(drawn: Names) -> Text { as_header(drawn.map(it => Text(names[it]))) }

fn apply(edit saved: Project, step: Step) {
  combined = combine(saved)
  match step {
    :paste(at, drawn) => paste(edit saved, saved.versions[at].id, header_of(drawn))
    :add_column(at, added) => {
      header = saved.versions[at].export_text.cut('\n').0.split(',').list()[1..].map(it => Text(it))
      paste(edit saved, saved.versions[at].id, as_header([Text(names[added])] + header))
    }
    :remove(at) => {
      saved.remove_version(saved.versions[at].id)
      _ = saved.add_version()
    }
    :choose(question, version, column) if not combined.forms.is_empty() => {
      form = combined.forms[version % combined.forms.size]
      saved.choose_column(
        combined.questions[question % combined.questions.size],
        form,
        column.map(it => form.questions()[it % form.questions().size]),
        combined.forms,
      )
    }
    :choose(_, _, _) => {}
    :reset => saved.reset_matches()
  }

  // Whatever keeps a setting with its question has to outlast a reload.
  saved = reloaded(saved)
}

// A question has room for one column of each version, so one can be displaced, and come back.
fn is_set_apart(column: Column, combined: Dataset) -> Bool {
  group_of(column, combined)?.has('/') else false
}

fn is_where_its_name_leads(column: Column, combined: Dataset) -> Bool {
  group_of(column, combined) == group_of(column, Dataset(combined.forms, []))
}

// Whether these columns were another question before, and no new column's name leads to that.
fn is_another_question(columns: [Column], before: Dataset, after: Dataset) -> Bool {
  (were, by_name) = (all_columns(before), Dataset(after.forms, []))
  group = columns.first().map(it => group_of(it, after)) else return false
  columns.all(it => were.has(it) and not is_set_apart(it, before))
    and all_columns(after).all(it => were.has(it) or group_of(it, by_name) != group)
}

// Returns the columns of the questions that have the list, the untick and the place.
fn chosen(saved: Project) -> List<List<Column>> {
  combined = combine(saved)
  listed = saved.choice_lists[0].home(combined).map(at => combined.questions[at].group)
  place = if saved.place is :chosen(anchor) {
    anchor.group
  } else {
    panic("the place was forgotten")
  }

  [listed else "", saved.unticked[0].group, place].map(group => columns_of(group, combined))
}

test "a list, an untick and the place stay with a column that keeps its name" (
  exports: [Names; 3],
  earlier: Steps,
  pick: Pick,
  later: Steps,
) {
  var saved = begin(exports.map(header_of))
  for step in earlier { apply(edit saved, step) }

  first = combine(saved)
  question = first.questions.get(pick % max(1, first.questions.size)) else return
  saved.set_list(ChoiceList("yam", question), first)
  saved.set_unticked(question.group, true)
  saved.set_place(question.group)
  expect chosen(saved).all(it => it == columns_of(question.group, first))

  // A column whose export was emptied is still its question's.
  var emptied = List<Column>()
  for step in later {
    (had, before) = (chosen(saved)[0], combine(saved))
    apply(edit saved, step)
    (has, are) = (chosen(saved), all_columns(combine(saved)))
    expect has[1] == has[0] and has[2] == has[0]

    if had.any(it => are.has(it)) {
      expect has[0].any(it => had.has(it) or emptied.has(it))
    } else if step is :paste(_, _) | :add_column(_, _) | :remove(_) {
      expect not is_another_question(has[0], before, combine(saved))
    }

    emptied = (emptied + had).filter(column => not are.any(it => it.0 == column.0))
  }
}

test "a matched column stays with a column that keeps its name, whatever is pasted or removed" (
  exports: [Names; 3],
  matches: List<(Pick, Third, Pick)>,
  steps: Steps,
) {
  var saved = begin(exports.map(header_of)), emptied = List<Column>()
  for (question, version, column) in matches.first_items(3) {
    apply(edit saved, :choose(question, version, column))
  }

  for step in steps {
    (before, links) =
      (combine(saved), saved.links.map(it => (it.origin.version_id, it.origin.column)))
    apply(edit saved, step)
    after = combine(saved)
    (were, are) = (all_columns(before), all_columns(after))
    expect Set.of(after.questions.map(it => it.group)).size == after.questions.size

    // If two questions become one by name, there may be no room for a column to stay.
    is_crowded = are.any(it => is_set_apart(it, after) and not is_set_apart(it, before))
    for column in if step is :choose(_, _, _) | :reset or is_crowded { [] } else { links } {
      had = columns_of(group_of(column, before) else continue, before).filter(it => it != column)
      has = columns_of(group_of(column, after) else continue, after).filter(it => it != column)

      // Then it's itself the column that has kept its name.
      if is_where_its_name_leads(column, before) and is_where_its_name_leads(column, after) {
        continue
      }

      if had.any(it => are.has(it)) {
        expect has.any(it => had.has(it) or emptied.has(it))
      } else if not is_set_apart(column, before) {
        expect not is_another_question(has, before, after)
      }
    }

    emptied = (emptied + were).filter(column => not are.any(it => it.0 == column.0))
  }
}
