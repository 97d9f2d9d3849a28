// Who may do what. Handlers get a factory's rows through these functions, and don't test the caller
// themselves. A stranger gets 404, as if the factory didn't exist.
//
// `user` is the caller's id. In a change, pass `tx.user_id`, which is who `State.rules` is about.
part proofs/secrecy

import error
import server/api_keys
import server/http { SignedIn }
import ./production { Line }
import ./state { database, Role, State }

pub type Action = read | manage

table may(role: Role, action: Action) -> Bool {
  :engineer | _       => true
  :auditor  | :read   => true
  :auditor  | :manage => false
}

// Returns the caller's role, or fails unless it lets them do this in the factory.
pub fn permit(state: State, user: Str, factory: Str, action: Action) -> ignorable Role {
  claim if succeeds { state.roles.row((factory, user)) == result }
  claim if succeeds and action is :manage { result is :engineer }

  // An engineer is never refused, and an auditor may always read.
  claim if state.roles.row((factory, user)) is some(held)
      and (held is :engineer or action is :read) {
    succeeds
  }

  role = error.found(state.roles.get((factory, user)))
  if not may(role, action) { fail error.forbidden(code: "engineers_only") }
  role
}

// Anyone may leave a factory, but only an engineer may remove someone else.
pub fn permit_removal(state: State, user: Str, factory: Str, member: Str) {
  permit(state, user, factory, if member == user { :read } else { :manage })
}

// An engineer who gives up the role may not decide that their own keys go on working.
pub fn permit_keeping_keys(user: Str, maker: Str) {
  if maker == user {
    fail error.forbidden("Only another engineer may keep your keys.", code: "own_keys")
  }
}

// Returns the line, or fails unless the caller may do this in its factory.
pub fn line(state: State, user: Str, id: Str, action: Action) -> Line {
  claim if succeeds { state.lines.row(id) == result }
  claim if succeeds { state.roles.row((result.factory, user)) is not none }
  claim if succeeds and action is :manage { state.roles.row((result.factory, user)) == :engineer }

  claim if state.lines.row(id) is some(wanted)
      and state.roles.row((wanted.factory, user)) is some(held)
      and (held is :engineer or action is :read) {
    succeeds
  }

  found = error.found(state.lines.get(id))
  permit(state, user, found.factory, action)
  found
}

// Returns the id of the line whose station is calling, which is the only line that it may use.
pub fn station_line(caller: SignedIn<Text>) -> Text {
  api_keys.team_of(database.members(), caller) else fail error.new(401)
}
