// These tests break each rule in `State.rules` on purpose. The routes never do, so nothing else
// would notice if a rule were weakened or removed.

const sample_plan = Plan { clearance: 2, one_in: 2, watch_run: 2 }

const defect = production.ReportedFinding { finding: :defect, at: Moment.epoch() }

fn run_at(position: Int) -> sampling.Run { sampling.Run(sample_plan, 7, position) }

fn selected_at(position: Int) -> production.Decision {
  production.Decision { run: run_at(position), is_selected: true, switches: [], at: Moment.epoch() }
}

fn move_replay(edit state: State, position: Int) {
  _ = state.lines.update("press", line => line.progress.run = run_at(position))
}

fn move_end(edit state: State, position: Int) {
  _ = state.lines.update("press", line => line.next_position = position)
}

fn new_unit(state: State, serial: Str) -> Unit {
  Unit { serial, posted_at: Moment.epoch(), plan: state.line("press").plan }
}

fn add_line(edit state: State, id: Str) {
  state.lines.insert(id, Line("acme", "Press", 7, sample_plan))
  add_plan(edit state, id)
}

// Records the line's present plan.
fn add_plan(edit state: State, id: Str, set_by: Str = "ann") {
  production.PlanVersion { number, settings, first } = state.line(id).plan
  state.plans.put((id, number), PlanChange { settings, first, set_at: Moment.epoch(), set_by })
}

// The line has three units. The first has been decided, and the others have no result.
fn sample_state() -> State {
  var state = State {}
  state.factories.insert("acme", Factory { name: "Acme", number: 1, founder: "ann" })
  state.roles.insert(("acme", "ann"), :engineer)
  state.roles.insert(("acme", "audrey"), :auditor)
  state.key_factories.insert("gauge", "acme")
  state.key_factories.insert("foreign", "other")
  add_line(edit state, "press")
  unit = new_unit(state, "a")
  state.units.insert(("press", 1), Unit { ..unit, reported: defect, decision: selected_at(1) })
  state.units.insert(("press", 2), Unit { ..unit, serial: "b" })
  state.units.insert(("press", 3), Unit { ..unit, serial: "c" })
  move_end(edit state, 4)
  move_replay(edit state, 2)
  state
}

// Returns the rule that stops `user_id` from making this edit to the sample state, or "".
fn broken_rule(user_id: Str, make_edit: fn(edit State)) -> Text {
  broken_from(sample_state(), user_id, make_edit)
}

fn broken_from(before: State, user_id: Str, make_edit: fn(edit State)) -> Text {
  var after = copy before, tx = saved_state.fake_tx(user_id, Moment.epoch())
  make_edit(edit after)
  saved_state.run_rules(before, after, edit tx)
  tx.broken_rule?.text() else ""
}

fn is_allowed(user_id: Str, make_edit: fn(edit State)) -> Bool {
  broken_rule(user_id, make_edit) == ""
}

test "a factory is never changed or removed" {
  other = Factory { name: "Other", number: 2, founder: "bo" }
  expect is_allowed("bo", state => state.factories.insert("other", other))
  expect not is_allowed("bo", state => state.factories.put("acme", other))
  expect not is_allowed("ann", state => state.factories.remove("acme"))
}

test "only an engineer gives or takes a role, but anyone may leave" {
  expect is_allowed("ann", state => state.roles.put(("acme", "bo"), :engineer))
  expect not is_allowed("bo", state => state.roles.put(("acme", "bo"), :auditor))
  expect not is_allowed("audrey", state => state.roles.put(("acme", "audrey"), :engineer))
  expect not is_allowed("bo", state => state.roles.remove(("acme", "audrey")))
  expect is_allowed("audrey", state => state.roles.remove(("acme", "audrey")))
}

test "a factory keeps an engineer" {
  rule = "a factory keeps an engineer"
  expect broken_rule("ann", state => state.roles.remove(("acme", "ann"))) == rule
  expect broken_rule("ann", state => state.roles.put(("acme", "ann"), :auditor)) == rule
}

test "a factory has at most 10,000 people" {
  count = each(10_000, 10_001)
  expect (count == 10_000) == is_allowed("ann", state => {
    for i in 2..count { state.roles.put(("acme", "{i}"), :auditor) }
  })
}

fn editing_line(user_id: Str, make_edit: fn(edit Line)) -> Text {
  broken_rule(user_id, state => _ = state.lines.update("press", make_edit))
}

test "a line keeps its factory and its seed" {
  rule = "a line keeps its factory and its seed"
  expect broken_rule("ann", state => state.lines.remove("press")) == rule
  expect editing_line("ann", line => line.progress.run = sampling.Run(sample_plan, 8, 2)) == rule
  expect editing_line("ann", line => line.factory = "x") == rule
}

fn change_plan(edit state: State) {
  _ = state.lines.update("press", line => {
    _ = line.set_plan(Plan { ..sample_plan, one_in: 9 }) catch _ { panic("the line has no limit") }
  })
}

test "only an engineer sets a plan, it's recorded, and the record stays" {
  (user, is_recorded) = (each("ann", "audrey", ""), each(true, false))
  expect (user == "ann" and is_recorded) == is_allowed(user, state => {
    change_plan(edit state)
    if is_recorded { add_plan(edit state, "press", set_by: user) }
  })

  expect not is_allowed("ann", state => add_plan(edit state, "press", set_by: "bo"))
}

fn may_record_plan(make_edit: fn(edit PlanChange)) -> Bool {
  is_allowed("ann", state => {
    change_plan(edit state)
    add_plan(edit state, "press")
    _ = state.plans.update(("press", 2), make_edit)
  })
}

test "a plan's record has its settings, its first unit and who set it" {
  expect may_record_plan(_ => {})
  expect not may_record_plan(record => record.settings = sample_plan)
  expect not may_record_plan(record => record.first = 1)
  expect not may_record_plan(record => record.set_by = "bo")
}

// Gives the line a limit and records it, whether or not its plan meets it.
fn change_limit(edit state: State, ppm: Limit?, set_by: Str = "ann") {
  number = state.line("press").limit.number + 1
  _ = state.lines.update("press", line => line.limit = LimitVersion { number, ppm })
  state.limits.put(("press", number), LimitChange { ppm, first: 4, set_at: Moment.epoch(), set_by })
}

fn recording_limit(make_edit: fn(edit LimitChange)) -> Text {
  broken_rule("ann", state => {
    change_limit(edit state, 900_000)
    _ = state.limits.update(("press", 1), make_edit)
  })
}

test "only an engineer sets a limit, and it's recorded" {
  rule = "only an engineer sets a limit, and it's recorded"
  user = each("audrey", "key:gauge", "")
  expect broken_rule(user, state => change_limit(edit state, 900_000, set_by: user)) == rule
  expect editing_line("ann", line => line.limit.ppm = 900_000) == rule

  expect recording_limit(_ => {}) == ""
  expect recording_limit(record => record.ppm = none) == rule
  expect recording_limit(record => record.first = 1) == rule
  expect recording_limit(record => record.set_by = "bo") == rule
}

// The same as `broken_rule`, for Ann's edit once the line has the lowest limit that its plan meets.
fn broken_under_limit(make_edit: fn(edit State)) -> Text {
  var before = sample_state()
  change_limit(edit before, forecast.aoql_ppm(sample_plan))
  broken_from(before, "ann", make_edit)
}

test "past limits never change" {
  rule = "past limits never change"
  expect broken_under_limit(state => state.limits.remove(("press", 1))) == rule
  expect broken_under_limit(state => {
    _ = state.limits.update(("press", 1), record => record.set_by = "bo")
  }) == rule
}

test "a line's plan meets its limit, whichever of them changes" {
  rule = "a line's plan meets its limit"
  aoql = forecast.aoql_ppm(sample_plan)
  expect broken_rule("ann", state => change_limit(edit state, aoql)) == ""
  expect broken_rule("ann", state => change_limit(edit state, aoql - 1)) == rule

  (clearance, broken) = each((1, rule), (3, ""))
  expect broken == broken_under_limit(state => {
    settings = Plan { ..sample_plan, clearance }
    _ = state.lines.update("press", line => {
      line.plan = production.PlanVersion { number: 2, settings, first: 4 }
    })

    add_plan(edit state, "press")
  })
}

test "a factory has at most 1,000 lines" {
  expect is_allowed("ann", state => for i in 1..1_000 { add_line(edit state, "{i}") })
  expect not is_allowed("ann", state => for i in 1..1_001 { add_line(edit state, "{i}") })
}

fn may_edit_unit(position: Int, make_edit: fn(edit Unit)) -> Bool {
  is_allowed("key:gauge", state => _ = state.units.update(("press", position), make_edit))
}

test "what's on record about a unit never changes" {
  expect may_edit_unit(2, unit => unit.reported = defect)
  expect not may_edit_unit(1, unit => unit.reported = production.ReportedFinding {
    ..defect,
    finding: :conforming,
  })

  expect not may_edit_unit(1, unit => unit.reported = none)
  expect not may_edit_unit(1, unit => unit.decision = production.Decision {
    ..selected_at(1),
    is_selected: false,
  })

  expect not may_edit_unit(2, unit => unit.serial = "z")
  expect not is_allowed("", state => state.units.remove(("press", 2)))
}

test "a loss is final, and doesn't replace a result" {
  loss = production.ReportedFinding { ..defect, finding: :lost }
  expect may_edit_unit(2, unit => unit.reported = loss)
  expect not may_edit_unit(1, unit => unit.reported = loss)

  var before = sample_state()
  _ = before.units.update(("press", 2), unit => unit.reported = loss)
  later = each(none, some(defect), some(production.ReportedFinding { ..loss, at: loss.at + 1s }))
  expect broken_from(before, "key:gauge", state => {
    _ = state.units.update(("press", 2), unit => unit.reported = later)
  }) == "what's on record about a unit never changes"
}

test "a line and its replay only go forward" {
  rule = "a line and its replay only go forward"
  expect broken_rule("", state => move_replay(edit state, 1)) == rule
  expect broken_rule("", state => move_end(edit state, 3)) == rule

  // The replay's counts can't change while it stands still, either.
  expect editing_line("", line => line.progress.run = run_at(1).after(:conforming)) == rule
}

// Saves a unit at this position of a line, and moves the sample line's end to `end`.
fn posting(
  position: Int,
  end: Int,
  line: Str = "press",
  plan_number: Int = 1,
  user: Str = "key:gauge",
) -> Text {
  broken_rule(user, state => {
    var unit = new_unit(state, "new")
    unit.plan.number = plan_number
    state.units.insert((line, position), unit)
    move_end(edit state, end)
  })
}

// Saves a unit's decision, made by a run at `run_position`, and moves the replay to `next`.
fn deciding(position: Int, run_position: Int, next: Int) -> Text {
  broken_rule("", state => {
    _ = state.units.update(("press", position), unit => unit.decision = selected_at(run_position))
    move_replay(edit state, next)
  })
}

test "a line skips no position, and its replay skips no decision" {
  rule = "a line skips no position, and its replay skips no decision"
  expect broken_rule("", state => move_end(edit state, 5)) == rule
  expect posting(each(4, 5), end: 6) == rule
  expect broken_rule("", state => move_replay(edit state, each(3, 99))) == rule
  position = each(2, 3)
  expect deciding(position, position, next: 4) == rule
}

test "a unit joins the end of its line, under the line's plan" {
  rule = "a unit joins the end of its line, under the line's plan"
  expect posting(4, end: 5) == ""
  expect posting(each(0, 4, 9), end: 4) == rule
  expect posting(1, end: 4, line: "missing") == rule
  expect posting(4, end: 5, plan_number: 2) == rule
}

test "a unit is decided as the replay passes its position" {
  rule = "a unit is decided as the replay passes its position"
  expect deciding(2, 2, next: 3) == ""
  expect deciding(2, 2, next: 2) == rule
  expect deciding(2, each(1, 3), next: 3) == rule
}

test "only a factory's own stations post its units and results" {
  rule = "only a factory's own stations post its units and results"
  user = each("key:foreign", "key:revoked", "gauge", "ann", "")
  expect posting(4, end: 5, user: user) == rule
  expect broken_rule(user, state => {
    _ = state.units.update(("press", 2), unit => unit.reported = defect)
  }) == rule
}
