// These tests break each rule in `State.rules` on purpose. The routes never do, so nothing else
// would notice if a rule were weakened or removed.

fn sample_state() -> State {
  var state = State {}
  state.factories.insert("acme", Factory { name: "Acme", number: 1, founder: "ann" })
  state.roles.insert(("acme", "ann"), :engineer)
  state.roles.insert(("acme", "audrey"), :auditor)
  state
}

// Returns whether the rules let `user_id` make this edit to the sample state.
fn is_allowed(user_id: Str, make_edit: fn(edit State)) -> Bool {
  before = sample_state()
  var after = copy before, tx = saved_state.fake_tx(user_id, Moment.epoch())
  make_edit(edit after)
  saved_state.run_rules(before, after, edit tx)
  tx.broken_rule is none
}

test "a factory is never changed or removed" {
  other = Factory { name: "Other", number: 2, founder: "bo" }
  expect is_allowed("bo", state => state.factories.insert("other", other))
  expect not is_allowed("bo", state => state.factories.put("acme", other))
  expect not is_allowed("ann", state => state.factories.remove("acme"))
}

test "only an engineer gives or takes a role, but anyone may leave" {
  expect is_allowed("ann", state => state.roles.put(("acme", "bo"), :engineer))
  expect not is_allowed("bo", state => state.roles.put(("acme", "bo"), :auditor))
  expect not is_allowed("audrey", state => state.roles.put(("acme", "audrey"), :engineer))
  expect not is_allowed("bo", state => state.roles.remove(("acme", "audrey")))
  expect is_allowed("audrey", state => state.roles.remove(("acme", "audrey")))
}

test "a factory has at most 10,000 people" {
  count = each(10_000, 10_001)
  expect (count == 10_000) == is_allowed("ann", state => {
    for i in 2..count { state.roles.put(("acme", "{i}"), :auditor) }
  })
}
