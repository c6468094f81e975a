// These tests break each rule in `State.rules` on purpose. The routes never do, so nothing else
// would notice if a rule were weakened or removed.

fn sample_state() -> State {
  var state = State {}
  state.children.put("ann", Child { name: "Ann", guardians: ["pat"] })
  state
}

// Returns the name of the rule that this edit of the sample breaks, or "" if it's allowed.
fn broken_rule(user_id: Str, role: Role, make_edit: fn(edit State)) -> Text {
  before = sample_state()
  var after = copy before, tx = saved_state.fake_tx(user_id, Moment.epoch(), role.rank)
  make_edit(edit after)
  saved_state.run_rules(before, after, edit tx)
  if tx.broken_rule is some(broken) { broken.text() } else { "" }
}

fn add_guardian(edit state: State) {
  state.children.put("ann", Child { name: "Ann", guardians: ["pat", "val"] })
}

test "only a coordinator says who a child's guardians are" {
  rule = "only a coordinator says who a child's guardians are"
  expect broken_rule("cora", :coordinator, add_guardian) == ""
  expect broken_rule("val", :volunteer, add_guardian) == rule
  expect broken_rule("pat", :family, add_guardian) == rule
}
