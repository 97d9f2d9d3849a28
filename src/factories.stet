// The routes for factories.
import json { Json }
import server/http { Created, Request, Response, SignedIn }
import server/verbs { Verbs }
import ./state { database, Factory, Name }

pub fn add_routes(edit router: http.Router<Text>) { router.write("POST /factories", create) }

data NewFactory is Json { name: Name }
data FactoryView is Json { id: Text, name: Text }

fn create(caller: SignedIn<Text>, request: Request, new: NewFactory) -> Response {
  database.write(request, caller, (state, tx) => {
    id = tx.new_id()
    number = state.factories.size() + 1
    state.factories.insert(id, Factory { name: new.name, number, founder: tx.user_id })
    Created(FactoryView { id, name: new.name }).respond()
  })
}
