// The routes for factories and the people who work in them.
import error
import json { Json }
import server/api_keys
import server/http { Created, Reply, Request, Response, SignedIn }
import server/saved_state { Tx }
import server/verbs { Verbs }
import ./access
import ./paging { Page }
import ./production { Name }
import ./state { database, Factory, Role, State }
import ./station_keys { KeyChoice }

pub fn add_routes(edit router: http.Router<Text>) {
  router.write("POST /factories", create)
  router.read("GET /factories", list)
  router.read("GET /factories/:factory/people", list_people)

  // One engineer may have made 100,000 keys, which all have to end in the same change as the role.
  router.with(http.Options { cpu: 10s }, group => {
    group.write("POST /factories/:factory/people", set_role)
    group.write("DELETE /factories/:factory/people/:member", remove_person)
  })
}

data NewFactory is Json { name: Name }
data FactoryView is Json { id: Text, name: Text, role: Role }

fn create(caller: SignedIn<Text>, request: Request, new: NewFactory) -> Response {
  database.write(request, caller, (state, tx) => {
    id = tx.new_id()
    number = state.factories.size() + 1
    state.factories.insert(id, Factory { name: new.name, number, founder: tx.user_id })
    state.roles.insert((id, tx.user_id), :engineer)
    Created(FactoryView { id, name: new.name, role: :engineer }).respond()
  })
}

fn list(caller: SignedIn<Text>, request: Request, wanted: paging.Wanted) -> Page<FactoryView> {
  database.read(request, state => {
    roles = state.roles.all_with_key(it => it.member, caller.id)
    paging.reply(roles.page(wanted.cursor, wanted.limit, ((id, _), role) => {
      FactoryView { id, name: state.factory(id).name, role }
    }))
  })
}

data KeysQuery { keys: KeyChoice? }
KeysQuery is http.Query { null_is_none = false }

// Gives a member this role, or removes them if it's none. Change a role only through this, so that
// an engineer's keys never outlast theirs by default.
fn change_role(
  edit state: State,
  edit tx: Tx,
  factory: Str,
  member: Str,
  role: Role?,
  choice: KeyChoice?,
) {
  ending = if state.is_engineer(member, factory) and role != some(:engineer) {
    station_keys.chosen_to_end(state, tx, factory, member, choice)
  } else {
    []
  }

  match role {
    some(given) => state.roles.put((factory, member), given)
    none => state.roles.remove((factory, member))
  }

  if not state.has_engineer(factory) { fail error.conflict("A factory needs an engineer.") }
  for (line, key) in ending { station_keys.end_key(edit state, edit tx, line, key) }
}

// Other factories' writes wait while keys are revoked, and a refused request can be sent again and
// again. So once that has begun, nothing else may refuse the request.
spec fn is_refused_in_time() -> Bool { api_keys.revoke never called or api_keys.revoke failed }

data NewRole is Json { name: Text, role: Role }
data Person is Json { id: Text, name: Text, role: Role }

// Adds the member who has this name to the factory, or changes their role there.
fn set_role(
  caller: SignedIn<Text>,
  request: Request,
  factory: Str,
  new: NewRole,
  query: KeysQuery,
) -> Response {
  database.write(request, caller, (state, tx) => {
    claim if fails { is_refused_in_time() }

    access.permit(state, tx.user_id, factory, :manage)
    member = tx.members.by_name(new.name) else fail error.new(404, code: "unknown_member")
    change_role(edit state, edit tx, factory, member.id, new.role, query.keys)
    http.json_of(200, Person { id: member.id, name: member.name, role: new.role })
  })
}

fn list_people(
  caller: SignedIn<Text>,
  request: Request,
  factory: Str,
  wanted: paging.Wanted,
) -> Page<Person> {
  page = database.read(request, state => {
    access.permit(state, caller.id, factory, :read)
    state.roles.all()
      .under(factory)
      .page(wanted.cursor, wanted.limit, ((_, id), role) => (id, role))
  })

  everyone = database.members()
  people = page.items.map(((id, role)) => {
    member = everyone.get(id) else panic("an account is never removed")
    Person { id, name: member.name, role }
  })

  Page { items: people, next: page.next }
}

fn remove_person(
  caller: SignedIn<Text>,
  request: Request,
  factory: Str,
  member: Str,
  query: KeysQuery,
) -> Response {
  database.write(request, caller, (state, tx) => {
    claim if fails { is_refused_in_time() }

    access.permit_removal(state, tx.user_id, factory, member)
    _ = error.found(state.roles.get((factory, member)))
    change_role(edit state, edit tx, factory, member, none, query.keys)
    tx.withhold_stored_responses(member)
    http.empty(204)
  })
}
