import json
import test_tabs { BrowserTab, open_blank_tab }
import ../survey/project { Project, Version }

// Opens the page on a saved project, whose versions each have an export and its rules.
pub fn open_with(pasted: [(Str, Str)], address: Str = "/") -> BrowserTab {
  var saved = Project {}
  for index, (export_text, rules_text) in pasted {
    id = saved.add_version()
    saved.versions[index] = Version { id, name: "V{id}", export_text, rules_text }
  }

  tab = open_blank_tab()
  tab.store(:local, "project", json.encode(saved))
  tab.visit(address)
  tab
}

// Between them, these two versions have every status.
pub const farm_survey: [(Str, Str)] = [
  (
    "id,ward,farms,land,crops\nA,1,yes,2,rice\nB,1,no,,\nC,2,no,0,\nD,2,,,\nE,2,yes,,maize",
    "ask land if farms = yes\nask crops if land > 0",
  ),
  ("id,ward,farms,land,goats\nF,१,हो,४,३\nG,,no,,NA", "skip land if farms = no"),
]
