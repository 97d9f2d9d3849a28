// The rules about factories and the roles in them.
part of state

fn guard_factories(before: State, after: State, edit tx: Tx) {
  factories_stay = tx.keeps_rule(
    "a factory is never changed or removed",
    after.factories.all_old_rows(before.factories, _ => false),
  )
  proved require factories_stay
}

fn guard_roles(before: State, after: State, edit tx: Tx) {
  roles_are_by_engineers = tx.keeps_rule(
    "only an engineer gives or takes a role",
    may_set_roles(before, after, tx.user_id),
  )
  proved require roles_are_by_engineers

  // A rule only refuses a change once its work is done, and ending a role may take seconds. So a
  // route has to refuse the last engineer itself.
  engineers_stay = tx.keeps_rule("a factory keeps an engineer", keeps_engineers(before, after))
  proved require engineers_stay
}

fn keeps_engineers(before: State, after: State) -> Bool {
  after.roles.all_changes(before.roles, ((factory, _), _, _) => after.has_engineer(factory))
}

fn may_set_roles(before: State, after: State, user: Str) -> Bool {
  after.roles.all_changes(before.roles, ((factory, member), _, role) => {
    is_founding_or_leaving = not before.factories.has(factory) or role is none
    before.is_engineer(user, factory) or (member == user and is_founding_or_leaving)
  })
}
