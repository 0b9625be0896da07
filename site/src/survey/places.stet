// The question that says where a household is, by which the visits are listed.
import ./anchors { Anchor, MatchedColumns, Origin }
import ./matching { Question }
import ./words

pub type Place =
  | guess(List<Origin>)  // She hasn't said. These are the columns of the page's last guess.
  | nothing
  | chosen(Anchor)

// While the chosen question isn't in the dataset, the page guesses.
pub fn Place.question(self, questions: [Question]) -> Question? {
  match self {
    :nothing => none
    :chosen(anchor) if anchor.find_in(questions) is some(at) => questions[at]
    :chosen(_) | :guess(_) => likeliest(questions)
  }
}

pub fn Place.followed(self, matched: MatchedColumns) -> Place {
  match self {
    :nothing => :nothing
    :chosen(anchor) => :chosen(matched.follow(anchor))
    :guess(origins) => followed_guess(origins, matched)
  }
}

// She can't pick the place that's already showing, so a guess stays with its question as if she
// had, unless a likelier name has turned up.
fn followed_guess(origins: [Origin], matched: MatchedColumns) -> Place {
  guess = likeliest(matched.questions)
  earlier = origins.filter_map(it => rank(it.column))
  is_likelier =
    guess is some(it) and rank(it.name) is some(own) and earlier.all(other => own < other)
  if matched.home(origins) is some(group) and guess?.group != group and not is_likelier {
    return :chosen(matched.follow(Anchor { group, origins }))
  }

  :guess(if guess is some(question) { matched.origins(question.group, origins) } else { origins })
}

const place_words = ["village", "गाउँ", "tole", "टोल", "ward", "वडा"]

// Returns the position of the first of those words that a name has.
fn rank(name: Str) -> Size? {
  own = words.of(name)
  place_words.find_where(word => own.has(word))
}

// Guesses which question says where a household is.
pub fn likeliest(questions: [Question]) -> Question? {
  questions.filter_map(it => (try rank(it.name), it)).min_by(it => it.0)?.1
}
