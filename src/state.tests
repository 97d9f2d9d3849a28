// These tests break each rule in `State.rules` on purpose. The routes never do, so nothing else
// would notice if a rule were weakened or removed.

const sample_plan = Plan { clearance: 2, one_in: 2, watch_run: 2 }

const defect = production.Inspection { conforms: false, at: Moment.epoch() }

const selected = production.Decision {
  run: sampling.Run(sample_plan, 7, 1),
  is_selected: true,
  switches: [],
  at: Moment.epoch(),
}

fn add_line(edit state: State, id: Str) {
  state.lines.insert(id, Line("acme", "Press", 7, sample_plan))
  add_plan(edit state, id, 1)
}

fn add_plan(edit state: State, line: Str, number: Int, set_by: Str = "ann") {
  change = PlanChange { settings: sample_plan, first: 1, set_at: Moment.epoch(), set_by }
  state.plans.put((line, number), change)
}

fn sample_state() -> State {
  var state = State {}
  state.factories.insert("acme", Factory { name: "Acme", number: 1, founder: "ann" })
  state.roles.insert(("acme", "ann"), :engineer)
  state.roles.insert(("acme", "audrey"), :auditor)
  add_line(edit state, "press")
  unit = Unit { serial: "a", posted_at: Moment.epoch(), plan: state.line("press").plan }
  state.units.insert(("press", 1), Unit { ..unit, inspection: defect, decision: selected })
  state.units.insert(("press", 2), Unit { ..unit, serial: "b" })
  state
}

// Returns whether the rules let `user_id` make this edit to the sample state.
fn is_allowed(user_id: Str, make_edit: fn(edit State)) -> Bool {
  before = sample_state()
  var after = copy before, tx = saved_state.fake_tx(user_id, Moment.epoch())
  make_edit(edit after)
  saved_state.run_rules(before, after, edit tx)
  tx.broken_rule is none
}

test "a factory is never changed or removed" {
  other = Factory { name: "Other", number: 2, founder: "bo" }
  expect is_allowed("bo", state => state.factories.insert("other", other))
  expect not is_allowed("bo", state => state.factories.put("acme", other))
  expect not is_allowed("ann", state => state.factories.remove("acme"))
}

test "only an engineer gives or takes a role, but anyone may leave" {
  expect is_allowed("ann", state => state.roles.put(("acme", "bo"), :engineer))
  expect not is_allowed("bo", state => state.roles.put(("acme", "bo"), :auditor))
  expect not is_allowed("audrey", state => state.roles.put(("acme", "audrey"), :engineer))
  expect not is_allowed("bo", state => state.roles.remove(("acme", "audrey")))
  expect is_allowed("audrey", state => state.roles.remove(("acme", "audrey")))
}

test "a factory has at most 10,000 people" {
  count = each(10_000, 10_001)
  expect (count == 10_000) == is_allowed("ann", state => {
    for i in 2..count { state.roles.put(("acme", "{i}"), :auditor) }
  })
}

test "a line keeps its factory and its seed" {
  expect not is_allowed("ann", state => state.lines.remove("press"))
  expect not is_allowed(
    "ann",
    state => _ =
      state.lines.update("press", line => line.progress.run = sampling.Run(sample_plan, 8, 1)),
  )
  expect not is_allowed("ann", state => _ = state.lines.update("press", line => line.factory = "x"))
}

test "only an engineer sets a plan, it's recorded, and the record stays" {
  (user, is_recorded) = (each("ann", "audrey", ""), each(true, false))
  expect (user == "ann" and is_recorded) == is_allowed(user, state => {
    _ = state.lines.update("press", line => _ = line.set_plan(Plan { ..sample_plan, one_in: 9 }))
    if is_recorded { add_plan(edit state, "press", 2) }
  })

  expect not is_allowed("ann", state => add_plan(edit state, "press", 1, set_by: "bo"))
}

test "a factory has at most 1,000 lines" {
  expect is_allowed("ann", state => for i in 1..1_000 { add_line(edit state, "{i}") })
  expect not is_allowed("ann", state => for i in 1..1_001 { add_line(edit state, "{i}") })
}

fn may_edit_unit(position: Int, make_edit: fn(edit Unit)) -> Bool {
  is_allowed("", state => _ = state.units.update(("press", position), make_edit))
}

test "what's on record about a unit never changes" {
  expect may_edit_unit(2, unit => unit.inspection = defect)
  expect not may_edit_unit(1, unit => unit.inspection = production.Inspection {
    ..defect,
    conforms: true,
  })

  expect not may_edit_unit(1, unit => unit.inspection = none)
  expect may_edit_unit(2, unit => unit.decision = selected)
  expect not may_edit_unit(1, unit => unit.decision = production.Decision {
    ..selected,
    is_selected: false,
  })

  expect not may_edit_unit(2, unit => unit.serial = "c")
  expect not is_allowed("", state => state.units.remove(("press", 2)))
}
