// Removes an engineer who has made as many keys as a factory can have, bar one.
import tasks
import web
import ./server { add_keys, keys_per_line, line_count, Plant }

fn status_of(station: web.Client) -> Int? { station.send("/station", web.Request {}).status() }

fn main() {
  running = server.start()
  (plant, bob) = (Plant(), server.sign_up("bob"))
  bob_id = server.make_engineer(plant.engineer, plant.factory, "bob")
  stations = tasks.map_index(line_count, max_tasks: 32, i => {
    if i == 0 { return add_keys(bob, plant.line, keys_per_line - 1) }
    add_keys(bob, server.add_line(bob, plant.factory), keys_per_line)
  })

  removal: Url = "/factories/{plant.factory}/people/{bob_id}?keys=revoke"
  _ = plant.engineer.request(removal, web.Request { method: "DELETE" })
  if status_of(plant.station) != some(200) { panic("another engineer's key was ended") }
  for line in 0..line_count by 111 {
    if status_of(stations[line]) != some(401) { panic("a key outlasted its maker's role") }
  }

  server.stop(running)
}
