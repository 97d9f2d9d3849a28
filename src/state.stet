// The stored data, and the rules that every change to it has to follow.
import server/saved_state { Tx }
import server/store

// What people call a factory, a line or a station.
pub type Name = Text where 1 <= it.char_count() <= 100, not it.is_blank()

// `number` identifies the factory when the server shares out its background work.
pub data Factory { name: Name, number: Int, founder: Text }

pub data FactoryIndexes { founder: store.Index<Text>, number: store.Index<Int> }

pub FactoryIndexes is store.Indexes<Text, Factory> {
  fn add_keys(edit self, _id: Text, factory: Factory) {
    @founder.add(factory.founder)
    @number.add_unique(factory.number)
  }
}

pub type State {
  pub factories: store.Table<Text, Factory, store.InMemory, FactoryIndexes> = store.Table(),
}

pub State is store.Tables

pub const database = saved_state.Database<State>.new()

pub State is saved_state.Stored {
  keeps_members = true

  fn rules(before: State, after: State, edit tx: Tx) {
    // A new table won't compile until it's listed here.
    State { factories } = after

    tx.guard_rule(
      "a factory is never changed or removed",
      factories.all_old_rows(before.factories, _ => false),
    )

    within_quota = factories.all_new_values(
      before.factories,
      factory => factory.founder,
      founder => factories.count_by(it => it.founder, founder) <= 20,
    )
    tx.guard_rule("the quota of factories", within_quota, message: "You can create 20 factories.")
  }
}
