// The routes that a line's stations call. A station's key says which line it's on.
import json { Json }
import server/http { Request, SignedIn }
import server/verbs { Verbs }
import ./access
import ./state { database }

pub fn add_routes(edit router: http.Router<Text>) {
  router.with(http.Options { caller_kinds: ["team_key"] }, group => {
    group.read("GET /station", show_line)
  })
}

data StationView is Json { line: Text, name: Text, next_position: Int }

fn show_line(caller: SignedIn<Text>, request: Request) -> StationView {
  id = access.station_line(caller)
  database.read(request, state => {
    line = state.line(id)
    StationView { line: id, name: line.name, next_position: line.next_position }
  })
}
