// The routes for factories and the people who work in them.
import error
import json { Json }
import server/http { Created, Reply, Request, Response, SignedIn }
import server/verbs { Verbs }
import ./access
import ./paging { Page }
import ./production { Name }
import ./state { database, Factory, Role, State }

pub fn add_routes(edit router: http.Router<Text>) {
  router.write("POST /factories", create)
  router.read("GET /factories", list)
  router.write("POST /factories/:factory/people", set_role)
  router.read("GET /factories/:factory/people", list_people)
  router.write("DELETE /factories/:factory/people/:member", remove_person)
}

data NewFactory is Json { name: Name }
data FactoryView is Json { id: Text, name: Text, role: Role }

fn create(caller: SignedIn<Text>, request: Request, new: NewFactory) -> Response {
  database.write(request, caller, (state, tx) => {
    id = tx.new_id()
    number = state.factories.size() + 1
    state.factories.insert(id, Factory { name: new.name, number, founder: tx.user_id })
    state.roles.insert((id, tx.user_id), :engineer)
    Created(FactoryView { id, name: new.name, role: :engineer }).respond()
  })
}

fn list(caller: SignedIn<Text>, request: Request, wanted: paging.Wanted) -> Page<FactoryView> {
  database.read(request, state => {
    roles = state.roles.all_with_key(it => it.member, caller.id)
    paging.reply(roles.page(wanted.cursor, wanted.limit, ((id, _), role) => {
      FactoryView { id, name: state.factory(id).name, role }
    }))
  })
}

data NewRole is Json { name: Text, role: Role }
data Person is Json { id: Text, name: Text, role: Role }

// Adds the member who has this name to the factory, or changes their role there.
fn set_role(caller: SignedIn<Text>, request: Request, factory: Str, new: NewRole) -> Response {
  database.write(request, caller, (state, tx) => {
    access.permit(state, tx.user_id, factory, :manage)
    member = tx.members.by_name(new.name) else fail error.new(404, code: "unknown_member")
    state.roles.put((factory, member.id), new.role)
    http.json_of(200, Person { id: member.id, name: member.name, role: new.role })
  })
}

fn list_people(
  caller: SignedIn<Text>,
  request: Request,
  factory: Str,
  wanted: paging.Wanted,
) -> Page<Person> {
  page = database.read(request, state => {
    access.permit(state, caller.id, factory, :read)
    state.roles.all()
      .under(factory)
      .page(wanted.cursor, wanted.limit, ((_, id), role) => (id, role))
  })

  everyone = database.members()
  people = page.items.map(((id, role)) => {
    member = everyone.get(id) else panic("an account is never removed")
    Person { id, name: member.name, role }
  })

  Page { items: people, next: page.next }
}

fn remove_person(caller: SignedIn<Text>, request: Request, factory: Str, member: Str) -> Response {
  database.write(request, caller, (state, tx) => {
    access.permit_removal(state, tx.user_id, factory, member)
    _ = error.found(state.roles.get((factory, member)))
    state.roles.remove((factory, member))
    tx.withhold_stored_responses(member)
    http.empty(204)
  })
}
