// Removes an engineer who has made as many keys as a factory can have, bar one.
import exec
import json { Json }
import tasks
import web
import ./server { add_keys, keys_per_line, line_count, Plant }

data Person is Json { id: Text }

fn status_of(station: web.Client) -> Int? { station.send("/station", web.Request {}).status() }

fn main() {
  running = server.start()
  (plant, bob) = (Plant(clearance: 1, one_in: 1, watch_run: 1), server.sign_up("bob"))
  new_role = `{"name":"bob","role":"engineer"}`
  bob_id = plant.engineer.post_json<Person>("/factories/{plant.factory}/people", new_role).id
  stations = tasks.map_index(line_count, max_tasks: 32, i => {
    if i == 0 { return add_keys(bob, plant.line, keys_per_line - 1) }
    add_keys(bob, server.add_line(bob, plant.factory, 1, 1, 1), keys_per_line)
  })

  removal: Url = "/factories/{plant.factory}/people/{bob_id}?keys=revoke"
  _ = plant.engineer.request(removal, web.Request { method: "DELETE" })
  if status_of(plant.station) != some(200) { panic("another engineer's key was ended") }
  for line in 0..line_count by 111 {
    if status_of(stations[line]) != some(401) { panic("a key outlasted its maker's role") }
  }

  _ = exec.stop(running, :term, 10s)
}
