// These tests break each rule in `State.rules` on purpose. The routes never do, so nothing else
// would notice if a rule were weakened or removed.

fn sample_state() -> State {
  var state = State {}
  state.factories.insert("acme", Factory { name: "Acme", number: 1, founder: "ann" })
  state
}

// Returns whether the rules let `user_id` make this edit to the sample state.
fn is_allowed(user_id: Str, make_edit: fn(edit State)) -> Bool {
  before = sample_state()
  var after = copy before, tx = saved_state.fake_tx(user_id, Moment.epoch())
  make_edit(edit after)
  saved_state.run_rules(before, after, edit tx)
  tx.broken_rule is none
}

test "a factory is never changed or removed" {
  other = Factory { name: "Other", number: 2, founder: "bo" }
  expect is_allowed("bo", state => state.factories.insert("other", other))
  expect not is_allowed("bo", state => state.factories.put("acme", other))
  expect not is_allowed("ann", state => state.factories.remove("acme"))
}
