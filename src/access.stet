// Who may do what. Handlers get a factory's rows through these functions, and don't test the caller
// themselves. A stranger gets 404, as if the factory didn't exist.
import error
import server/http { SignedIn }
import ./state { Role, State }

pub type Action = read | manage

table may(role: Role, action: Action) -> Bool {
  :engineer | _       => true
  :auditor  | :read   => true
  :auditor  | :manage => false
}

// Returns the caller's role, or fails unless it lets them do this in the factory.
pub fn permit(
  state: State,
  caller: SignedIn<Text>,
  factory: Str,
  action: Action,
) -> ignorable Role {
  claim if succeeds { state.roles.row((factory, caller.id)) == result }
  claim if succeeds and action is :manage { result is :engineer }

  role = error.found(state.roles.get((factory, caller.id)))
  if not may(role, action) { fail error.forbidden(code: "engineers_only") }
  role
}

// Anyone may leave a factory, but only an engineer may remove someone else.
pub fn permit_removal(state: State, caller: SignedIn<Text>, factory: Str, member: Str) {
  permit(state, caller, factory, if member == caller.id { :read } else { :manage })
}
