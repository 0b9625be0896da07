// The lists of choices that the supervisor has typed, and which question each belongs to.
import json { Json }
import ./anchors { Origin }
import ./choices
import ./dataset { Dataset }
import ./matching { Question }

// `group` and `origins` are its anchor, which the project keeps up to date.
pub data ChoiceList is Json { group: Text, origins: List<Origin>, typed: Text }

pub fn ChoiceList.new(typed: Str, question: Question) -> ChoiceList {
  ChoiceList { group: question.group, origins: [], typed }
}

// Returns the position of its question, if the dataset has that.
pub fn ChoiceList.home(self, combined: Dataset) -> Size? {
  combined.questions.find_where(it => it.group == @group)
}

// Returns the choices of each of the dataset's questions. One that was joined from two has both
// their lists.
pub fn by_question(lists: [ChoiceList], combined: Dataset) -> List<List<Text>> {
  claim result.size == combined.questions.size

  // A question with no list of its own gets no choices from another's, or from one that's waiting.
  claim every at, own in result { own.is_empty() or lists.any(it => it.home(combined) == at) }

  homes = lists.map(list => (list.home(combined), list.typed))
  List.filled_by(combined.questions.size, at => {
    choices.read(homes.filter(it => it.0 == at).map(it => it.1).join(","))
  })
}

// Takes the place of whatever its question had. One with no choices just clears that.
pub fn with_list(newer: ChoiceList, lists: [ChoiceList], combined: Dataset) -> List<ChoiceList> {
  claim every list in result { list == newer or lists.has(list) }
  claim choices.read(newer.typed).is_empty() or result.has(newer)

  // Changing or clearing a question's list loses no other.
  claim if newer.home(combined) is not none {
    every list in lists {
      list.home(combined) == newer.home(combined) or result.has(list)
    }
  }

  home = newer.home(combined)
  var kept = lists.filter(it => {
    it.group != newer.group or (home is none and it.origins != newer.origins)
  })

  if not choices.read(newer.typed).is_empty() { kept.push(newer) }

  kept
}
