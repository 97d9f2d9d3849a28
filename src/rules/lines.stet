// The rules about lines, their plans and their quality limits.
part of state

fn guard_lines(before: State, after: State, edit tx: Tx) {
  lines_stay = tx.keeps_rule("a line keeps its factory and its seed", keeps_lines(before, after))
  proved require lines_stay
}

fn keeps_lines(before: State, after: State) -> Bool {
  after.lines.all_changes(before.lines, (_, was, line) => {
    was is none or (was?.factory == line?.factory and was?.seed() == line?.seed())
  })
}

fn guard_plans(before: State, after: State, edit tx: Tx) {
  plans_are_by_engineers = tx.keeps_rule(
    "only an engineer sets a plan, and it's recorded",
    may_set_plans(before, after, tx.user_id),
  )
  proved require plans_are_by_engineers

  plans_stay =
    tx.keeps_rule("past plans never change", after.plans.all_old_rows(before.plans, _ => false))
  proved require plans_stay
}

fn may_set_plans(before: State, after: State, user: Str) -> Bool {
  after.lines.all_changes(before.lines, (id, was, changed) => {
    line = changed else return true
    if was?.plan == some(line.plan) { return true }
    record = after.plans.get((id, line.plan.number)) else return false
    before.is_engineer(user, line.factory)
      and record.set_by == user
      and record.settings == line.plan.settings
      and record.first == line.plan.first
  })
}

fn guard_quality_limits(before: State, after: State, edit tx: Tx) {
  limits_are_by_engineers = tx.keeps_rule(
    "only an engineer sets a limit, and it's recorded",
    may_set_limits(before, after, tx.user_id),
  )
  proved require limits_are_by_engineers

  limits_stay =
    tx.keeps_rule("past limits never change", after.limits.all_old_rows(before.limits, _ => false))
  proved require limits_stay

  limits_are_met = tx.keeps_rule("a line's plan meets its limit", meets_limits(before, after))
  proved require limits_are_met
}

fn may_set_limits(before: State, after: State, user: Str) -> Bool {
  after.lines.all_changes(before.lines, (id, was, changed) => {
    line = changed else return true
    if line.limit == (was?.limit else LimitVersion {}) { return true }
    record = after.limits.get((id, line.limit.number)) else return false
    before.is_engineer(user, line.factory)
      and not before.limits.has((id, line.limit.number))
      and record.set_by == user
      and record.ppm == line.limit.ppm
      and record.first == line.next_position
  })
}

// Every post and turn changes its line, so the AOQL is only worked out for a new plan or limit.
fn meets_limits(before: State, after: State) -> Bool {
  after.lines.all_changes(before.lines, (_, was, changed) => {
    line = changed else return true
    limit = line.limit.ppm else return true
    (was?.plan == some(line.plan) and was?.limit == some(line.limit))
      or forecast.aoql_ppm(line.plan.settings) <= limit
  })
}
