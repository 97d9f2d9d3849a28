// The quotas. An honest request can break these rules, and then gets 409 with the message.
part of state

fn guard_quotas(before: State, after: State, edit tx: Tx) {
  few_factories = after.factories.all_new_values(
    before.factories,
    factory => factory.founder,
    founder => after.factories.count_by(it => it.founder, founder) <= 20,
  )
  tx.guard_rule("the quota of factories", few_factories, message: "You can create 20 factories.")

  few_people = after.roles.all_changes(before.roles, ((factory, _), _, _) => {
    after.roles.count_under(factory) <= 10_000
  })

  tx.guard_rule("the quota of people", few_people, message: "A factory can have 10,000 people.")

  few_lines = after.lines.all_new_values(
    before.lines,
    line => line.factory,
    factory => after.lines.count_by(it => it.factory, factory) <= 1_000,
  )
  tx.guard_rule("the quota of lines", few_lines, message: "A factory can have 1,000 lines.")
}
