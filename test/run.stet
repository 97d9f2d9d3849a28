// Runs the built server with real sockets and files: the largest batches of the longest serials, a
// kill while it has a backlog, and then every download.
import exec
import json { Json }
import tasks
import unix
import web
import ./server { batch_size, Inspected, Plant }

const unit_count = 50_000

data Comparison is Json { units: Int, different_decisions: Int }

fn serial(position: Int) -> Text { position.zero_pad(100) }

fn post_results(plant: Plant, take positions: List<Int>) {
  plant.post_results(positions.map(at => Inspected { serial: serial(at), conforms: at % 97 != 0 }))
}

// The first unit's result comes last, so that the whole stream is a backlog when this returns.
fn post_backlog(plant: Plant) {
  for first in 1..=unit_count by batch_size {
    positions: List<Int> = List.filled_by(batch_size, i => first + i)
    plant.post_units(positions.map(at => serial(at)))
    post_results(plant, positions.filter(at => at != 1))
  }

  post_results(plant, [1])
}

fn row_count(engineer: web.Client, path: Url) -> Int { engineer.get(path).text().count("\n") - 1 }

fn check_downloads(engineer: web.Client, line: Str) {
  if row_count(engineer, "/lines/{line}/decisions.csv") != unit_count {
    panic("decisions are lost")
  }

  if row_count(engineer, "/lines/{line}/switches.csv") < 2 { panic("switches are lost") }

  if row_count(engineer, "/lines/{line}/rerun.csv?clearance=50&one_in=10&watch_run=20")
      != unit_count {
    panic("the rerun is short")
  }
}

// A rerun's totals and a quality report take no time in a simulation, so only here can those
// overlap.
fn check_reruns(engineer: web.Client, line: Str) {
  path: Url = "/lines/{line}/rerun?clearance=50&one_in=10&watch_run=20"
  expected = Comparison { units: unit_count, different_decisions: 0 }
  if engineer.get_json<Comparison>(path) != expected { panic("the rerun differs from the record") }
  check_limited_to_two(engineer, path)
  check_limited_to_two(engineer, "/lines/{line}/quality")
}

fn check_limited_to_two(engineer: web.Client, path: Url) {
  statuses = tasks.map_index(8, _ => engineer.send(path, web.Request {}).status())
  served = statuses.count(status => status == some(200))
  refused = statuses.count(status => status == some(429))
  if served < 2 or refused == 0 or served + refused != 8 { panic("reruns aren't limited to two") }
}

fn main() {
  var running = server.start()
  plant = Plant(clearance: 50, one_in: 10, watch_run: 20)
  post_backlog(plant)

  _ = exec.stop(running, :kill, 0s)
  running = server.start()
  plant.wait_for_replay(unit_count)
  check_downloads(plant.engineer, plant.line)
  check_reruns(plant.engineer, plant.line)

  // On Windows, :term is a kill.
  stopped = exec.stop(running, :term, 10s)
  if stopped is not :exited(0) and Process.system() is not :windows {
    panic("the server didn't stop cleanly")
  }
}
