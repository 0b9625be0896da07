// The supervisor's project, which is saved in the browser, and all that follows from it.
import storage
import ./sample/sample
import ./survey/dataset { Dataset }

live saved = storage.slot("project", sample.example())

pub live project = @saved.value

// These are taken out first, so that a later stage's choices don't have the exports read again.
pub live versions = @project.versions
pub live blank_marks = @project.blank_marks
live links = @project.links

pub live readings = @versions.map(version => version.reading(@blank_marks))
pub live combined = Dataset(@readings.filter_map(reading => reading.form()), @links)
pub live totals = @combined.tally_everything()
