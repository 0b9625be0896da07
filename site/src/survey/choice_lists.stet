// The lists of choices that the supervisor has typed, and which question each belongs to.
import ./anchors { Anchor }
import ./choices
import ./dataset { Dataset }
import ./matching { Question }

pub data ChoiceList { anchor: Anchor, typed: Text }

pub fn ChoiceList.new(typed: Str, question: Question) -> ChoiceList {
  ChoiceList { anchor: Anchor { group: question.group }, typed }
}

// Returns the position of its question, if the dataset has that.
pub fn ChoiceList.home(self, combined: Dataset) -> Size? { @anchor.find_in(combined.questions) }

// Returns the choices of each of the dataset's questions. One that was joined from two has both
// their lists.
pub fn by_question(lists: [ChoiceList], combined: Dataset) -> List<List<Text>> {
  claim result.size == combined.questions.size

  // A question with no list of its own gets no choices from another's, or from one that's waiting.
  claim every at, own in result { own.is_empty() or lists.any(it => it.home(combined) == at) }

  homes = lists.map(list => (list.home(combined), list.typed))
  List.filled_by(combined.questions.size, at => {
    choices.read(homes.filter(it => it.0 == at).map(it => it.1).join(","))
  })
}

// Takes the place of whatever its question had. One with no choices just clears that.
pub fn with_list(newer: ChoiceList, lists: [ChoiceList], combined: Dataset) -> List<ChoiceList> {
  claim every list in result { list == newer or lists.has(list) }
  claim choices.read(newer.typed).is_empty() or result.has(newer)

  // Changing or clearing a question's list loses no other.
  claim if newer.home(combined) is not none {
    every list in lists {
      list.home(combined) == newer.home(combined) or result.has(list)
    }
  }

  // Two lists that are waiting may have one group, and then only their columns tell them apart.
  is_waiting = newer.home(combined) is none
  var kept = lists.filter(it => {
    if is_waiting { it.anchor != newer.anchor } else { it.anchor.group != newer.anchor.group }
  })

  if not choices.read(newer.typed).is_empty() { kept.push(newer) }

  kept
}
