// The stored data, and the rules that every change to it has to follow.
part proofs/record, rules/factories, rules/lines, rules/quotas, rules/units

import server/saved_state { Tx }
import server/store
import ./forecast { Limit }
import ./production { LimitVersion, Line, Name, PlanVersion, Position, Unit }
import ./quality
import ./sampling { Plan, Run }

// `number` identifies the factory when the server shares out its background work.
pub data Factory { name: Name, number: Int, founder: Text }

pub data FactoryIndexes { founder: store.Index<Text>, number: store.Index<Int> }

pub FactoryIndexes is store.Indexes<Text, Factory> {
  fn add_keys(edit self, _id: Text, factory: Factory) {
    @founder.add(factory.founder)
    @number.add_unique(factory.number)
  }
}

pub type Role = engineer | auditor

pub data RoleIndexes { member: store.Index<Text>, engineer_of: store.Index<Text> }

pub RoleIndexes is store.Indexes<(Text, Text), Role> {
  fn add_keys(edit self, key: (Text, Text), role: Role) {
    (factory, member) = key
    @member.add(member)
    if role is :engineer { @engineer_of.add(factory) }
  }
}

pub data LineIndexes {
  factory: store.Index<Text>,
  needs_replay: store.Index<Text>,  // by factory, and only the lines that do
}

pub LineIndexes is store.Indexes<Text, Line> {
  fn add_keys(edit self, _id: Text, line: Line) {
    @factory.add(line.factory)
    if line.needs_replay { @needs_replay.add(line.factory) }
  }
}

pub data PlanChange { settings: Plan, first: Position, set_at: Moment, set_by: Text }

// `first` is the position of the next unit that was to be posted.
pub data LimitChange { ppm: Limit?, first: Position, set_at: Moment, set_by: Text }

pub type UnitKey = (Text, Int)  // the line's id, and the unit's position

pub data UnitIndexes {
  serial: store.Index<(Text, Text)>,
  posted: store.Index<(Text, Moment)>,
  switched: store.Index<(Text, Moment)>,  // like `posted`, for only the units that have a switch
}

pub UnitIndexes is store.Indexes<UnitKey, Unit> {
  fn add_keys(edit self, key: UnitKey, unit: Unit) {
    (line, _) = key
    @serial.add_unique((line, unit.serial))
    @posted.add((line, unit.posted_at))
    if unit.decision is some(decision) and not decision.switches.is_empty() {
      @switched.add((line, unit.posted_at))
    }
  }
}

pub type State {
  pub factories: store.Table<Text, Factory, store.InMemory, FactoryIndexes> = store.Table(),

  // by factory and member
  pub roles: store.Table<(Text, Text), Role, store.InMemory, RoleIndexes> = store.Table(),

  pub lines: store.Table<Text, Line, store.InMemory, LineIndexes> = store.Table(),

  // The factory that each station's key belongs to, by the key's id.
  pub key_factories: store.Table<Text, Text> = store.Table(),

  // by line and plan number
  pub plans: store.Table<(Text, Int), PlanChange, store.OnDisk> = store.Table(),

  // by line and the change's number
  pub limits: store.Table<(Text, Int), LimitChange, store.OnDisk> = store.Table(),

  pub units: store.Table<UnitKey, Unit, store.OnDisk, UnitIndexes> = store.Table(),
}

pub State is store.Tables

// These two are for an id that the server stored itself. One from a caller goes through
// access.stet.
pub fn State.factory(self, id: Str) -> Factory {
  @factories.get(id) else panic("a factory is never removed")
}

pub fn State.line(self, id: Str) -> Line { @lines.get(id) else panic("a line is never removed") }

// Returns the line's unit that has this serial, and its position.
pub fn State.unit(self, line: Str, serial: Str) -> (Position, Unit)? {
  claim if result is some((position, unit)) { @units.row((line, position)) == unit }

  ((found_line, position), unit) = try @units.find(it => it.serial, (line, serial))
  if found_line != line { panic("a serial is indexed under its own line") }
  (position, unit)
}

pub fn State.is_engineer(self, member: Str, factory: Str) -> Bool {
  @roles.get((factory, member)) == some(:engineer)
}

pub fn State.has_engineer(self, factory: Str) -> Bool {
  @roles.count_by(it => it.engineer_of, factory) > 0
}

// Returns none for a person, or for a key that has been revoked.
pub fn State.factory_of_station(self, caller_id: Str) -> Text? {
  @key_factories.get(try caller_id.strip_prefix("key:"))
}

pub const database = saved_state.Database<State>.new()

pub State is saved_state.Stored {
  keeps_members = true

  // The rules are in rules/. Each `keeps_rule` and `guard_rule` there is checked on every write,
  // and each `proved require` is proved for every route and job.
  fn rules(before: State, after: State, edit tx: Tx) {
    // A new table won't compile until it's listed here.
    State { factories: _, roles: _, lines: _, key_factories: _, plans: _, limits: _, units: _ } =
      after

    guard_factories(before, after, edit tx)
    guard_roles(before, after, edit tx)
    guard_lines(before, after, edit tx)
    guard_plans(before, after, edit tx)
    guard_quality_limits(before, after, edit tx)

    // Every change leaves a valid state. This has to stay here, since a function only passes its
    // helpers' proofs on to the routes if it has a `proved require` of its own.
    proved require if needs_proof(before, tx) { after.is_valid() }

    guard_record(before, after, edit tx)
    guard_posts(before, after, edit tx)
    guard_quotas(before, after, edit tx)
  }
}
