import ./helpers { opened, reloaded, saved_today }

test "a project is saved in just the form that it was read in" {
  expect json.encode(pack(opened(saved_today))) == saved_today.lines().map(it => it.trim()).join("")
}

test "nothing in a project is lost or upgraded by saving it" (current: Project) {
  expect reloaded(current) == current
}

test "a plain project is saved as today's" {
  expect pack(Project {}) == SavedProject { has_groups_by_wording: true, has_anchors: true }
}
