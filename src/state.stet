// The stored data, and the rules that every change to it has to follow.
part proofs/record

import server/saved_state { Tx }
import server/store
import ./forecast { Limit }
import ./production { LimitVersion, Line, Name, PlanVersion, Position, Unit }
import ./quality
import ./sampling { Plan, Run }

// `number` identifies the factory when the server shares out its background work.
pub data Factory { name: Name, number: Int, founder: Text }

pub data FactoryIndexes { founder: store.Index<Text>, number: store.Index<Int> }

pub FactoryIndexes is store.Indexes<Text, Factory> {
  fn add_keys(edit self, _id: Text, factory: Factory) {
    @founder.add(factory.founder)
    @number.add_unique(factory.number)
  }
}

pub type Role = engineer | auditor

pub data RoleIndexes { member: store.Index<Text>, engineer_of: store.Index<Text> }

pub RoleIndexes is store.Indexes<(Text, Text), Role> {
  fn add_keys(edit self, key: (Text, Text), role: Role) {
    (factory, member) = key
    @member.add(member)
    if role is :engineer { @engineer_of.add(factory) }
  }
}

pub data LineIndexes {
  factory: store.Index<Text>,
  needs_replay: store.Index<Text>,  // by factory, and only the lines that do
}

pub LineIndexes is store.Indexes<Text, Line> {
  fn add_keys(edit self, _id: Text, line: Line) {
    @factory.add(line.factory)
    if line.needs_replay { @needs_replay.add(line.factory) }
  }
}

pub data PlanChange { settings: Plan, first: Position, set_at: Moment, set_by: Text }

// `first` is the position of the next unit that was to be posted.
pub data LimitChange { ppm: Limit?, first: Position, set_at: Moment, set_by: Text }

pub type UnitKey = (Text, Int)  // the line's id, and the unit's position

pub data UnitIndexes {
  serial: store.Index<(Text, Text)>,
  posted: store.Index<(Text, Moment)>,
  switched: store.Index<(Text, Moment)>,  // like `posted`, for only the units that have a switch
}

pub UnitIndexes is store.Indexes<UnitKey, Unit> {
  fn add_keys(edit self, key: UnitKey, unit: Unit) {
    (line, _) = key
    @serial.add_unique((line, unit.serial))
    @posted.add((line, unit.posted_at))
    if unit.decision is some(decision) and not decision.switches.is_empty() {
      @switched.add((line, unit.posted_at))
    }
  }
}

pub type State {
  pub factories: store.Table<Text, Factory, store.InMemory, FactoryIndexes> = store.Table(),

  // by factory and member
  pub roles: store.Table<(Text, Text), Role, store.InMemory, RoleIndexes> = store.Table(),

  pub lines: store.Table<Text, Line, store.InMemory, LineIndexes> = store.Table(),

  // The factory that each station's key belongs to, by the key's id.
  pub key_factories: store.Table<Text, Text> = store.Table(),

  // by line and plan number
  pub plans: store.Table<(Text, Int), PlanChange, store.OnDisk> = store.Table(),

  // by line and the change's number
  pub limits: store.Table<(Text, Int), LimitChange, store.OnDisk> = store.Table(),

  pub units: store.Table<UnitKey, Unit, store.OnDisk, UnitIndexes> = store.Table(),
}

pub State is store.Tables

// These two are for an id that the server stored itself. One from a caller goes through
// access.stet.
pub fn State.factory(self, id: Str) -> Factory {
  @factories.get(id) else panic("a factory is never removed")
}

pub fn State.line(self, id: Str) -> Line { @lines.get(id) else panic("a line is never removed") }

// Returns the line's unit that has this serial, and its position.
pub fn State.unit(self, line: Str, serial: Str) -> (Position, Unit)? {
  claim if result is some((position, unit)) { @units.row((line, position)) == unit }

  ((found_line, position), unit) = try @units.find(it => it.serial, (line, serial))
  if found_line != line { panic("a serial is indexed under its own line") }
  (position, unit)
}

// Returns none for a person, or for a key that has been revoked.
pub fn State.factory_of_station(self, caller_id: Str) -> Text? {
  @key_factories.get(try caller_id.strip_prefix("key:"))
}

pub const database = saved_state.Database<State>.new()

pub State is saved_state.Stored {
  keeps_members = true

  // Each rule guards every write. Those with a `proved require` are also proved for every route and
  // job.
  fn rules(before: State, after: State, edit tx: Tx) {
    // A new table won't compile until it's listed here.
    State { factories, roles: _, lines: _, key_factories: _, plans, limits, units: _ } = after

    factories_stay = tx.keeps_rule(
      "a factory is never changed or removed",
      factories.all_old_rows(before.factories, _ => false),
    )
    proved require factories_stay

    roles_are_by_engineers = tx.keeps_rule(
      "only an engineer gives or takes a role",
      may_set_roles(before, after, tx.user_id),
    )
    proved require roles_are_by_engineers

    // A rule only refuses a change once its work is done, and ending a role may take seconds. So a
    // route has to refuse the last engineer itself.
    engineers_stay = tx.keeps_rule("a factory keeps an engineer", keeps_engineers(before, after))
    proved require engineers_stay

    lines_stay = tx.keeps_rule("a line keeps its factory and its seed", keeps_lines(before, after))
    proved require lines_stay

    plans_are_by_engineers = tx.keeps_rule(
      "only an engineer sets a plan, and it's recorded",
      may_set_plans(before, after, tx.user_id),
    )
    proved require plans_are_by_engineers

    plans_stay =
      tx.keeps_rule("past plans never change", plans.all_old_rows(before.plans, _ => false))
    proved require plans_stay

    limits_are_by_engineers = tx.keeps_rule(
      "only an engineer sets a limit, and it's recorded",
      may_set_limits(before, after, tx.user_id),
    )
    proved require limits_are_by_engineers

    limits_stay =
      tx.keeps_rule("past limits never change", limits.all_old_rows(before.limits, _ => false))
    proved require limits_stay

    limits_are_met = tx.keeps_rule("a line's plan meets its limit", meets_limits(before, after))
    proved require limits_are_met

    units_stay = keeps_units(before, after)
    tx.guard_rule("what's on record about a unit never changes", units_stay)

    is_forward = goes_forward(before, after)
    tx.guard_rule("a line and its replay only go forward", is_forward)

    has_no_gaps = skips_nothing(before, after)
    tx.guard_rule("a line skips no position, and its replay skips no decision", has_no_gaps)

    is_at_end = adds_units_at_end(before, after)
    tx.guard_rule("a unit joins the end of its line, under the line's plan", is_at_end)

    is_in_turn = decides_in_turn(before, after)
    tx.guard_rule("a unit is decided as the replay passes its position", is_in_turn)

    // Those five are proved from a valid state, which every change leaves. Only a test of the rules
    // skips their proofs.
    if not tx.skips_proof {
      proved require if before.is_valid() { after.is_valid() }
      proved require if before.is_valid() { units_stay }
      proved require if before.is_valid() { is_forward }
      proved require if before.is_valid() { has_no_gaps }
      proved require if before.is_valid() { is_at_end }
      proved require if before.is_valid() { is_in_turn }

      // This one is only proved, since a guard would have to read every undecided unit.
      proved require if before.is_valid() { after.keeps_word_of(before) }

      // This one needs no guard, since it follows from the one that keeps each unit's record.
      proved require if before.is_valid() { after.keeps_contributions_of(before) }
    }

    // Which line a key is for is known only to the library, so this can't be proved.
    is_by_station = may_post(before, after, tx.user_id)
    tx.guard_rule("only a factory's own stations post its units and results", is_by_station)

    guard_limits(before, after, edit tx)
  }
}

pub fn State.is_engineer(self, member: Str, factory: Str) -> Bool {
  @roles.get((factory, member)) == some(:engineer)
}

pub fn State.has_engineer(self, factory: Str) -> Bool {
  @roles.count_by(it => it.engineer_of, factory) > 0
}

fn keeps_engineers(before: State, after: State) -> Bool {
  after.roles.all_changes(before.roles, ((factory, _), _, _) => after.has_engineer(factory))
}

fn may_set_roles(before: State, after: State, user: Str) -> Bool {
  after.roles.all_changes(before.roles, ((factory, member), _, role) => {
    is_founding_or_leaving = not before.factories.has(factory) or role is none
    before.is_engineer(user, factory) or (member == user and is_founding_or_leaving)
  })
}

fn keeps_lines(before: State, after: State) -> Bool {
  after.lines.all_changes(before.lines, (_, was, line) => {
    was is none or (was?.factory == line?.factory and was?.seed() == line?.seed())
  })
}

fn may_set_plans(before: State, after: State, user: Str) -> Bool {
  after.lines.all_changes(before.lines, (id, was, changed) => {
    line = changed else return true
    if was?.plan == some(line.plan) { return true }
    record = after.plans.get((id, line.plan.number)) else return false
    before.is_engineer(user, line.factory)
      and record.set_by == user
      and record.settings == line.plan.settings
      and record.first == line.plan.first
  })
}

fn may_set_limits(before: State, after: State, user: Str) -> Bool {
  after.lines.all_changes(before.lines, (id, was, changed) => {
    line = changed else return true
    if line.limit == (was?.limit else LimitVersion {}) { return true }
    record = after.limits.get((id, line.limit.number)) else return false
    before.is_engineer(user, line.factory)
      and not before.limits.has((id, line.limit.number))
      and record.set_by == user
      and record.ppm == line.limit.ppm
      and record.first == line.next_position
  })
}

// Every post and turn changes its line, so the AOQL is only worked out for a new plan or limit.
fn meets_limits(before: State, after: State) -> Bool {
  after.lines.all_changes(before.lines, (_, was, changed) => {
    line = changed else return true
    limit = line.limit.ppm else return true
    (was?.plan == some(line.plan) and was?.limit == some(line.limit))
      or forecast.aoql_ppm(line.plan.settings) <= limit
  })
}

fn may_post(before: State, after: State, user: Str) -> Bool {
  factory = before.factory_of_station(user)
  after.units.all_changes(before.units, ((id, _), was, unit) => {
    is_posted = was is none or was?.reported != unit?.reported
    not is_posted or after.lines.read(id, line => some(line.factory) == factory) == some(true)
  })
}

fn keeps_units(before: State, after: State) -> Bool {
  after.units.all_changes(before.units, (_, was, changed) => {
    earlier = was else return true
    unit = changed else return false
    unit == Unit {
      ..earlier,
      reported: earlier.reported else unit.reported,
      decision: earlier.decision else unit.decision,
    }
  })
}

// These are the positions of a line's first unit that's undecided, and its first that's still to be
// posted. Both are 1 for a line that doesn't exist yet.
fn State.undecided(self, id: Str) -> Int { @lines.read(id, line => line.progress.run.next) else 1 }
fn State.unposted(self, id: Str) -> Int { @lines.read(id, line => line.next_position) else 1 }

fn goes_forward(before: State, after: State) -> Bool {
  after.lines.all_changes(before.lines, (id, was, changed) => {
    is_unmoved = was is none or was?.progress == changed?.progress
    before.unposted(id) <= after.unposted(id)
      and (before.undecided(id) < after.undecided(id) or is_unmoved)
  })
}

fn skips_nothing(before: State, after: State) -> Bool {
  after.lines.all_changes(before.lines, (id, _, _) => {
    every position in before.unposted(id)..after.unposted(id) { after.units.has((id, position)) }
      and every position in before.undecided(id)..after.undecided(id) {
        after.units.get((id, position))?.decision is not none
      }
  })
}

fn adds_units_at_end(before: State, after: State) -> Bool {
  after.units.all_changes(before.units, ((id, position), was, changed) => {
    was is not none
      or (before.unposted(id) <= position < after.unposted(id)
        and changed?.plan == after.lines.get(id)?.plan)
  })
}

fn decides_in_turn(before: State, after: State) -> Bool {
  after.units.all_changes(before.units, ((id, position), was, changed) => {
    decision = changed?.decision else return true
    was?.decision is not none
      or (before.undecided(id) <= position < after.undecided(id) and decision.run.next == position)
  })
}

// An honest request can break these, and then gets 409 with the message.
fn guard_limits(before: State, after: State, edit tx: Tx) {
  few_factories = after.factories.all_new_values(
    before.factories,
    factory => factory.founder,
    founder => after.factories.count_by(it => it.founder, founder) <= 20,
  )
  tx.guard_rule("the quota of factories", few_factories, message: "You can create 20 factories.")

  few_people = after.roles.all_changes(before.roles, ((factory, _), _, _) => {
    after.roles.count_under(factory) <= 10_000
  })

  tx.guard_rule("the quota of people", few_people, message: "A factory can have 10,000 people.")

  few_lines = after.lines.all_new_values(
    before.lines,
    line => line.factory,
    factory => after.lines.count_by(it => it.factory, factory) <= 1_000,
  )
  tx.guard_rule("the quota of lines", few_lines, message: "A factory can have 1,000 lines.")
}
