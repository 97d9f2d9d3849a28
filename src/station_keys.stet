// The routes for the keys that stations sign in with. A key belongs to its line, so it can outlast
// its maker's role, but only if another engineer chooses that.
import error
import json { Json }
import server/account
import server/api_keys
import server/http { Request, Response, SignedIn }
import server/members
import server/saved_state { Tx }
import server/verbs { Verbs }
import ./access
import ./production { Name }
import ./state { database, State }

pub fn add_routes(edit router: http.Router<Text>) {
  router.with(members.slow, group => group.write("POST /lines/:id/keys", create))
  router.read("GET /lines/:id/keys", list)
  router.write("DELETE /lines/:id/keys/:key", revoke)
}

// All of a factory's stations get one share of the server between them, however many lines it has.
// This returns "" for a person, who gets a share of their own.
pub fn tenant_of(caller_id: Str) -> Text { database.state().factory_of_station(caller_id) else "" }

data NewKey is Json { label: Name, password: account.Password? }

// A key outlasts the session, so ten minutes after logging in this needs the password.
fn create(caller: SignedIn<Text>, request: Request, id: Str, new: NewKey) -> Response {
  // The library counts the line's keys before it runs the check below, so without this one a
  // stranger could tell that a line is full.
  _ = access.line(database.state(), caller.id, id, :manage)
  api_keys.create(
    request,
    caller,
    new.password,
    new.label,
    database,
    password_grace: 10m,
    rights: :team(id),
    prefix: "station_",
    (state, tx, key) => {
      line = access.line(state, tx.user_id, id, :manage)
      state.key_factories.insert(key.id, line.factory)
      http.json_of(201, key)
    },
  )
}

data Keys is Json { items: List<api_keys.Key> }

fn list(caller: SignedIn<Text>, request: Request, id: Str) -> Keys {
  _ = database.read(request, state => access.line(state, caller.id, id, :read))
  Keys { items: api_keys.list(database.members(), :team(id)) }
}

fn revoke(caller: SignedIn<Text>, request: Request, id: Str, key: Str) -> Response {
  database.write(request, caller, (state, tx) => {
    _ = access.line(state, tx.user_id, id, :manage)
    end_key(edit state, edit tx, id, key)
    http.empty(204)
  })
}

pub fn end_key(edit state: State, edit tx: Tx, line: Str, key: Str) {
  api_keys.revoke(edit tx, :team(line), key)
  state.key_factories.remove(key)
}

// What becomes of an engineer's keys when they lose the role.
pub type KeyChoice = revoke | keep

// Of the keys that `maker` made for the factory's lines, returns the line and id of each that the
// caller's choice ends. It fails if there are any and no choice was made, since ending them could
// stop a line.
pub fn chosen_to_end(
  state: State,
  tx: Tx,
  factory: Str,
  maker: Str,
  choice: KeyChoice?,
) -> List<(Text, Text)> {
  var made = List<(Text, Text)>()
  for line in state.lines.all_with_key(it => it.factory, factory).keys() {
    for key in api_keys.list(tx.members, :team(line)) {
      if key.creator is some(creator) and creator == maker { made.push((line, key.id)) }
    }
  }

  if made.is_empty() { return [] }
  chosen = choice else fail error.conflict(
    "This engineer made {made.size} of the working keys. Add keys=revoke or keys=keep.",
    code: "has_keys",
  )

  match chosen {
    :revoke => made
    :keep => {
      access.permit_keeping_keys(tx.user_id, maker)
      []
    }
  }
}
