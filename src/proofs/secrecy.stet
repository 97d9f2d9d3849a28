// The permission check tells a stranger nothing, not even that what they asked for exists.
part of access

// Returns the check's refusal, or none if it lets the user through.
fn refusal(check: fn() fails error.Error) -> error.Error? {
  check() catch refused { return refused }
  none
}

// Whatever the two states hold, someone who has no role in a factory is refused alike in both.
pub fn a_factory_is_hidden(
  one: State,
  other: State,
  user: Str,
  factory: Str,
  action: Action,
) -> ProofOnly<Bool> fails nothing {
  claim result

  if one.roles.has((factory, user)) or other.roles.has((factory, user)) { return proof_only(true) }
  in_one = refusal(() => permit(one, user, factory, action))
  in_other = refusal(() => permit(other, user, factory, action))
  proof_only(in_one is not none and identical(in_one, in_other))
}

fn is_stranger(state: State, user: Str, id: Str) -> Bool {
  found = state.lines.get(id) else return true
  not state.roles.has((found.factory, user))
}

// The same for a line, which may be in one state and missing from the other.
pub fn a_line_is_hidden(
  one: State,
  other: State,
  user: Str,
  id: Str,
  action: Action,
) -> ProofOnly<Bool> fails nothing {
  claim result

  if not (is_stranger(one, user, id) and is_stranger(other, user, id)) { return proof_only(true) }
  in_one = refusal(() => _ = line(one, user, id, action))
  in_other = refusal(() => _ = line(other, user, id, action))
  proof_only(in_one is not none and identical(in_one, in_other))
}
