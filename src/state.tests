// These tests break each rule in `State.rules` on purpose. The routes never do, so nothing else
// would notice if a rule were weakened.
import ./samples { sample_text }

// Returns whether the rules let a member make this edit, in a school that has one person in each
// role, who is named after it.
fn is_allowed(member: Str, make_edit: fn(edit State)) -> Bool {
  var before = State {}
  before.schools.put("nur", Private("nur", School { name: "An-Nur", time_zone: "UTC" }))
  for role in Role.all { before.roles.put(("nur", role.name), role) }

  var after = copy before, tx = saved_state.fake_tx(member, Moment.epoch())
  make_edit(edit after)
  saved_state.run_rules(before, after, edit tx)
  tx.broken_rule is none
}

test "a school never changes" {
  expect not is_allowed("head", state => state.schools.remove("nur"))
}

test "only a head gives roles" {
  by = each(Role.all).name
  expect is_allowed(by, state => state.roles.put(("nur", "student"), :teacher)) == (by == "head")
  expect not is_allowed(by, state => state.roles.remove(("nur", "head")))
  expect is_allowed("stranger", state => state.roles.put(("nur", "stranger"), :applicant))
  expect not is_allowed("stranger", state => state.roles.put(("nur", "stranger"), :head))
}

test "a member belongs to at most 20 schools" {
  expect is_allowed("head", state => for i in 1..20 { state.roles.put(("{i}", "head"), :head) })
  expect not is_allowed("head", state => for i in 1..21 { state.roles.put(("{i}", "head"), :head) })
}

test "only a head supplies the text" {
  (by, text) = (each(Role.all).name, Private("nur", Frozen.of(IndexedText(sample_text()))))
  expect is_allowed(by, state => state.texts.put("nur", text)) == (by == "head")
}
