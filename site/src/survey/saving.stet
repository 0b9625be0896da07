// The form in which the browser keeps a project. It's apart from Project, so that the code can be
// reshaped without changing what's saved.
import json { Json }
import ./anchors { Anchor, Origin, Sighting }
import ./choice_lists { ChoiceList }
import ./finding { Finding }
import ./grouping { Group }
import ./matching { Link }
import ./project { Choice, Project }
import ./tidy
import ./upgrades
import ./versions { Version }

// The defaults are for older projects, which lack some fields. Only upgrades.stet reads `waived`
// and the two flags.
pub data SavedProject is Json {
  versions: List<Version> = [],
  next_id: Int = 1,
  blank_marks: Text = tidy.usual_blank_marks,
  links: List<Link> = [],
  kept_apart: List<(Group, Group)> = [],
  place: Choice = :guess,
  waived: List<Group> = [],
  has_groups_by_wording: Bool = false,
  findings: List<Finding> = [],
  choice_lists: List<ChoiceList> = [],
  unticked: List<Anchor> = [],
  place_origins: List<Origin> = [],
  sightings: List<Sighting> = [],
  has_anchors: Bool = false,
}

// Reads what the page saved, now or in the past.
pub fn from_text(text: Str) -> SavedProject? {
  upgrades.up_to_date(try json.try_decode<SavedProject>(text))
}

pub fn pack(current: Project) -> SavedProject {
  SavedProject {
    versions: current.versions,
    next_id: current.next_id,
    blank_marks: current.blank_marks,
    links: current.links,
    kept_apart: current.kept_apart,
    place: current.place,
    has_groups_by_wording: true,
    findings: current.findings,
    choice_lists: current.choice_lists,
    unticked: current.unticked,
    place_origins: current.place_origins,
    sightings: current.sightings,
    has_anchors: true,
  }
}

pub fn SavedProject.unpack(self) -> Project {
  Project {
    versions: @versions,
    next_id: @next_id,
    blank_marks: @blank_marks,
    findings: @findings,
    links: @links,
    kept_apart: @kept_apart,
    choice_lists: @choice_lists,
    unticked: @unticked,
    place: @place,
    place_origins: @place_origins,
    sightings: @sightings,
  }
}

// Makes an edit to the project that's saved here, and returns what that edit does.
pub fn SavedProject.change<R>(edit self, change: fn(edit Project) -> R) -> R {
  var current = @unpack()
  outcome = change(edit current)
  self = pack(current)
  outcome
}
