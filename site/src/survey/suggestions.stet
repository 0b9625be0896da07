// Finds questions that may have been renamed between versions. They're only ever suggested, since
// two that look alike can differ, as rice in kilograms and rice in muri do.
import ./dataset { Dataset }
import ./grouping { Group }
import ./header
import ./matching { Question }
import ./words

pub type Evidence = similar_names | same_position

pub data Suggestion { earlier: Question, later: Question, evidence: Evidence }

pub fn Suggestion.groups(self) -> (Group, Group) { (@earlier.group, @later.group) }

type Kind = yes_or_no | number | other

// What's compared of a question that some version lacks. `follows` has the groups of the questions
// that come just before it, and none for a version that begins with it.
data Profile {
  question: Question,
  kind: Kind?,
  letter_pairs: Set<(Char, Char)>,
  follows: List<Group?>,
}

// Names count as similar if they share at least this many of their letter pairs, in percent.
const similar_percent = 40

// No question is in more than one suggestion, and the likeliest pairs are taken first.
pub fn find(combined: Dataset, kept_apart: [(Group, Group)]) -> List<Suggestion> {
  candidates =
    combined.questions.filter(it => it.columns.has(none) and not grouping.is_apart(it.group))
  profiles = candidates.map(it => profile(it, combined))
  var ranked = List<(Int, Suggestion)>()
  for a in profiles {
    for b in profiles {
      (score, evidence) = compare(a, b) else continue
      ranked.push((score, Suggestion { earlier: a.question, later: b.question, evidence }))
    }
  }

  var found = List<Suggestion>(), used = Set<Group>()
  for (_, suggestion) in ranked.sorted_by(it => -it.0) {
    (earlier, later) = suggestion.groups()
    if kept_apart.has((earlier, later)) or used.has(earlier) or used.has(later) { continue }
    used.add(earlier)
    used.add(later)
    found.push(suggestion)
  }

  found
}

fn compare(earlier: Profile, later: Profile) -> (Int, Evidence)? {
  if not could_join(earlier.question, later.question) { return none }
  if earlier.kind is not none and later.kind is not none and earlier.kind != later.kind {
    return none
  }

  shared = earlier.letter_pairs.keys().count(pair => later.letter_pairs.has(pair))
  percent = 200 * shared / max(1, earlier.letter_pairs.size + later.letter_pairs.size)
  if percent >= similar_percent { return (percent, :similar_names) }

  // A name in English and one in Nepali have no letters in common, so their positions have to do.
  is_translated = is_english(earlier.question.name) != is_english(later.question.name)
  if is_translated and earlier.follows.any(group => later.follows.has(group)) {
    return (0, :same_position)
  }

  none
}

fn is_english(name: Str) -> Bool { header.topic(name).bytes.all(byte => byte < 128) }

// Two questions that one version both has can't be the same.
fn could_join(earlier: Question, later: Question) -> Bool {
  var has_begun = false
  for version, column in earlier.columns {
    if column is not none { has_begun = true }
    if later.columns[version] is not none and (column is not none or not has_begun) { return false }
  }

  true
}

fn profile(question: Question, combined: Dataset) -> Profile {
  letters = " {header.topic(question.name)} ".chars.list()
  var follows = List<Group?>()
  for version, column in question.columns {
    if column is some(at) { follows.push(group_before(at, version, combined)) }
  }

  Profile {
    question,
    kind: usual_kind(combined.cells(question).filter_map(it => it.answer())),
    letter_pairs: Set.of(List.filled_by(letters.size - 1, at => (letters[at], letters[at + 1]))),
    follows,
  }
}

fn group_before(column: Size, version: Size, combined: Dataset) -> Group? {
  if column == 0 { return none }

  combined.questions.first_where(it => it.columns[version] == column - 1)?.group
}

fn usual_kind(answers: [Text]) -> Kind? {
  if answers.is_empty() { return none }
  if answers.count(it => words.yes_or_no(it) is not none) * 2 > answers.size { return :yes_or_no }

  if answers.count(it => words.number(it) is not none) * 2 > answers.size {
    :number
  } else {
    :other
  }
}
