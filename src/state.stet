// The stored data, and the rules that every change to it has to follow.
import server/saved_state { Tx }
import server/store

// What people call a factory, a line or a station.
pub type Name = Text where 1 <= it.char_count() <= 100, not it.is_blank()

// `number` identifies the factory when the server shares out its background work.
pub data Factory { name: Name, number: Int, founder: Text }

pub data FactoryIndexes { founder: store.Index<Text>, number: store.Index<Int> }

pub FactoryIndexes is store.Indexes<Text, Factory> {
  fn add_keys(edit self, _id: Text, factory: Factory) {
    @founder.add(factory.founder)
    @number.add_unique(factory.number)
  }
}

pub type Role = engineer | auditor

pub data RoleIndexes { member: store.Index<Text>, engineer_of: store.Index<Text> }

pub RoleIndexes is store.Indexes<(Text, Text), Role> {
  fn add_keys(edit self, key: (Text, Text), role: Role) {
    (factory, member) = key
    @member.add(member)
    if role is :engineer { @engineer_of.add(factory) }
  }
}

pub type State {
  pub factories: store.Table<Text, Factory, store.InMemory, FactoryIndexes> = store.Table(),

  // by factory and member
  pub roles: store.Table<(Text, Text), Role, store.InMemory, RoleIndexes> = store.Table(),
}

pub State is store.Tables

pub const database = saved_state.Database<State>.new()

pub State is saved_state.Stored {
  keeps_members = true

  fn rules(before: State, after: State, edit tx: Tx) {
    // A new table won't compile until it's listed here.
    State { factories: _, roles: _ } = after

    guard_factories(before, after, edit tx)
    guard_roles(before, after, edit tx)
  }
}

fn State.is_engineer(self, member: Str, factory: Str) -> Bool {
  @roles.get((factory, member)) == some(:engineer)
}

fn guard_factories(before: State, after: State, edit tx: Tx) {
  is_kept = after.factories.all_old_rows(before.factories, _ => false)
  tx.guard_rule("a factory is never changed or removed", is_kept)

  within_quota = after.factories.all_new_values(
    before.factories,
    factory => factory.founder,
    founder => after.factories.count_by(it => it.founder, founder) <= 20,
  )
  tx.guard_rule("the quota of factories", within_quota, message: "You can create 20 factories.")
}

fn guard_roles(before: State, after: State, edit tx: Tx) {
  is_allowed = after.roles.all_changes(before.roles, ((factory, member), _, role) => {
    is_founding_or_leaving = not before.factories.has(factory) or role is none
    before.is_engineer(tx.user_id, factory) or (member == tx.user_id and is_founding_or_leaving)
  })

  tx.guard_rule("only an engineer gives or takes a role", is_allowed)

  has_engineer = after.roles.all_changes(before.roles, ((factory, _), _, _) => {
    after.roles.count_by(it => it.engineer_of, factory) > 0
  })

  tx.guard_rule(
    "a factory keeps an engineer",
    has_engineer,
    message: "A factory needs an engineer.",
  )

  within_quota = after.roles.all_changes(before.roles, ((factory, _), _, _) => {
    after.roles.count_under(factory) <= 10_000
  })

  tx.guard_rule("the quota of people", within_quota, message: "A factory can have 10,000 people.")
}
