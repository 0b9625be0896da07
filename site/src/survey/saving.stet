// The form in which the browser keeps a project. It's apart from Project, so that the code can be
// reshaped without changing what's saved.
import json { Json }
import ./anchors { Anchor, Origin, Sighting }
import ./choice_lists { ChoiceList }
import ./finding { Finding }
import ./grouping { Group }
import ./matching { Link }
import ./places { Place }
import ./project { Project }
import ./tidy
import ./upgrades
import ./versions { Version }

// The defaults are for older projects, which lack some fields. Only upgrades.stet reads `waived`
// and the two flags.
pub data SavedProject is Json {
  versions: List<Version> = [],
  next_id: Int = 1,
  blank_marks: Text = tidy.usual_blank_marks,
  links: List<SavedLink> = [],
  kept_apart: List<(Group, Group)> = [],
  place: SavedPlace = :guess,
  waived: List<Group> = [],
  has_groups_by_wording: Bool = false,
  findings: List<Finding> = [],
  choice_lists: List<SavedList> = [],
  unticked: List<Anchor> = [],
  place_origins: List<Origin> = [],
  sightings: List<Sighting> = [],
  has_anchors: Bool = false,
}

// These each have an anchor, laid out flat. The place's origins are in `place_origins`.
pub data SavedLink is Json { form_id: Int, column: Text, group: Group, origins: List<Origin> = [] }
pub data SavedList is Json { group: Group, origins: List<Origin>, typed: Text }
pub type SavedPlace is Json = guess | nothing | named(Group)

// Reads what the page saved, now or in the past.
pub fn from_text(text: Str) -> SavedProject? {
  upgrades.up_to_date(try json.try_decode<SavedProject>(text))
}

pub fn pack(take current: Project) -> SavedProject {
  (place, place_origins) = pack_place(current.place)
  SavedProject {
    versions: current.versions,
    next_id: current.next_id,
    blank_marks: current.blank_marks,
    links: current.links.map(pack_link),
    kept_apart: current.kept_apart,
    place,
    has_groups_by_wording: true,
    findings: current.findings,
    choice_lists: current.choice_lists.map(pack_list),
    unticked: current.unticked,
    place_origins,
    sightings: current.sightings,
    has_anchors: true,
  }
}

pub fn SavedProject.unpack(self) -> Project {
  Project {
    versions: @versions,
    next_id: @next_id,
    blank_marks: @blank_marks,
    findings: @findings,
    links: @links.map(unpack_link),
    kept_apart: @kept_apart,
    choice_lists: @choice_lists.map(unpack_list),
    unticked: @unticked,
    place: unpack_place(@place, @place_origins),
    sightings: @sightings,
  }
}

// Makes an edit to the project that's saved here, and returns what that edit does.
pub fn SavedProject.change<R>(edit self, change: fn(edit Project) -> R) -> R {
  var current = @unpack()
  outcome = change(edit current)
  self = pack(current)
  outcome
}

fn pack_link(link: Link) -> SavedLink {
  Anchor { group, origins } = link.anchor
  SavedLink { form_id: link.origin.version_id, column: link.origin.column, group, origins }
}

fn unpack_link(saved: SavedLink) -> Link {
  Link {
    origin: Origin { version_id: saved.form_id, column: saved.column },
    anchor: Anchor { group: saved.group, origins: saved.origins },
  }
}

fn pack_list(list: ChoiceList) -> SavedList {
  SavedList { group: list.anchor.group, origins: list.anchor.origins, typed: list.typed }
}

fn unpack_list(saved: SavedList) -> ChoiceList {
  ChoiceList { anchor: Anchor { group: saved.group, origins: saved.origins }, typed: saved.typed }
}

fn pack_place(place: Place) -> (SavedPlace, List<Origin>) {
  match place {
    :guess(origins) => (:guess, origins)
    :nothing => (:nothing, [])
    :chosen(anchor) => (:named(anchor.group), anchor.origins)
  }
}

fn unpack_place(saved: SavedPlace, origins: [Origin]) -> Place {
  match saved {
    :guess => :guess(origins)
    :nothing => :nothing
    :named(group) => :chosen(Anchor { group, origins })
  }
}
