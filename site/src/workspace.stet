// The supervisor's project, which is saved in the browser, and all that follows from it.
import storage
import ./sample/sample
import ./survey/dataset { Dataset }
import ./survey/project { Project, Version }

// This goes up whenever the project is replaced, so that fields which hold a copy start over.
pub var generation = 0

live saved = storage.slot(
  "project",
  sample.example(),
  shows_notice: false,
  on.outside_change: @generation += 1,
)

pub live current = @saved.value
pub live has_save_failed = @saved.has_failed

// These are taken out first, so that a later stage's choices don't have the exports read again.
pub live versions = @current.versions
pub live blank_marks = @current.blank_marks
live links = @current.links

pub live readings = @versions.map(version => version.reading(@blank_marks))
pub live combined = Dataset(@readings.filter_map(reading => reading.form()), @links)
pub live totals = @combined.tally_everything()

// Results that left a version out would look complete, so there are none until it's mended.
pub live unmended: Version? = @readings.find_where(it => it.has_mistake()).map(at => @versions[at])
pub live has_results = @unmended is none and @totals.total() > 0

pub fn replace_project(next: Project) {
  @saved.set(next)
  @generation += 1
}

pub fn add_version() -> Int { @saved.change(it => it.add_version()) }

pub fn remove_version(id: Int) { @saved.change(it => it.remove_version(id)) }

// Does nothing if another tab has removed the version.
pub fn change_version(id: Int, change: pure fn(edit Version)) {
  @saved.change(it => {
    if edit it.versions.first_where(version => version.id == id) is some(found) {
      change(edit found)
    }
  })
}
