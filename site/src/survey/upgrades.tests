import json
import ./anchors { Origin }
import ./helpers { begin, opened, outline, reloaded }
import ./project { Project }
import ./saving { SavedList }

test "an older project's settings follow their columns, once" {
  saved = """
    \{"versions":[
      \{"id":1,"name":"A","export_text":"id,2_tole,7 day spend,Q5_1_kg,Q6_2_kg,Q7 other,Q8 other"},
      \{"id":2,"name":"B","export_text":"id,30 day spend,weekly,Q8 other,9_roof"},
      \{"id":3,"name":"C","export_text":"id,,unreadable"}],
    "next_id":4,"blank_marks":"-99",
    "links":[\{"form_id":2,"column":"weekly","group":"day spend"}],
    "kept_apart":[["q5 1 kg","roof"]],"place":\{"named":"tole"},"waived":["q6 2 kg","q8 other","other","gone"]}
    """
  current = opened(saved)
  expect current.versions.size == 3 and current.next_id == 4 and current.blank_marks == "-99"
  expect current.links.map(it => (it.origin.version_id, it.origin.column, it.anchor.group))
    == [(2, "weekly", "7 day spend")]
  expect current.kept_apart == [("1 kg", "9 roof")]
    and saving.pack(current).place == :named("2 tole")
  expect current.unticked.map(it => it.group) == ["2 kg", "q8 other", "other", "gone"]

  newer = Project {
    ..each(current, Project.blank()),
    versions: current.versions,
    unticked: [Anchor { group: "day spend" }],
  }

  expect reloaded(newer) == newer
}

test "an older project's list is on its own question, even if it had moved from that" {
  (first, second, link, expected) = each(
    ("other,Q4 other", "", "", "Q4 other[yam], other"),
    ("Q5 other", "", "", "Q5 other[yam]"),
    ("Q4 other", "other", "other/1/Q4 other", "Q4 other, other[yam]"),
    ("fuel", "Q4 other", "other/2/Q4 other", "Q4 other, fuel"),
  )
  origins = [Origin { version_id: 1, column: "Q4 other" }]
  older = SavedProject {
    versions: begin([first, second]).versions,
    has_groups_by_wording: true,
    links: [1, 2]
      .filter(id => link.contains("/{id}/"))
      .map(form_id => SavedLink { form_id, column: "Q4 other", group: link }),
    choice_lists: [SavedList { group: "other", origins, typed: "yam" }],
  }

  expect outline(opened(json.encode(older))) == expected
}

test "an older project's settings hold, though its groups left out currency signs" {
  (link, expected) = each(
    ((3, "शुल्क", "fee"), "fee ($)+शुल्क[yam], fee (₹)"),
    ((2, "fee (₹)", "fee"), "fee ($)+fee (₹)[yam], शुल्क"),
    ((1, "fee ($)", "fee/1/fee ($)"), "fee ($), fee (₹)[yam], शुल्क"),
  )
  older = SavedProject {
    versions: begin(["fee ($)", "fee (₹)", "शुल्क"]).versions,
    links: [SavedLink { form_id: link.0, column: link.1, group: link.2 }],
    kept_apart: [("fee", "शुल्क")],
    place: :named("fee"),
    waived: ["fee"],
    has_groups_by_wording: each(false, true),
    choice_lists: [SavedList { group: "fee", origins: [], typed: "yam" }],
  }

  saved = opened(json.encode(older))
  group = saved.choice_lists[0].anchor.group
  expect outline(saved) == expected and saved.kept_apart == [("fee $", "शुल्क")]
  expect saving.pack(saved).place == :named(group) and saved.unticked.map(it => it.group) == [group]
}
