// Runs the built server with real sockets and files: the largest batches of the longest serials, a
// kill while it has a backlog, and then every download.
import tasks
import web
import ./server { batch_size, Entry, Plan, Plant }

const unit_count = 50_000
const plan = Plan { clearance: 50, one_in: 10, watch_run: 20 }

fn serial(position: Int) -> Text { position.zero_pad(100) }

fn post_results(plant: Plant, take positions: List<Int>) {
  plant.post_results(positions.map(at => Entry { serial: serial(at), conforms: at % 97 != 0 }))
}

// The first unit's result comes last, so that the whole stream is a backlog when this returns.
fn post_backlog(plant: Plant) {
  for first in 1..=unit_count by batch_size {
    positions: List<Int> = List.filled_by(batch_size, i => first + i)
    plant.post_units(positions.map(at => serial(at)))
    post_results(plant, positions.filter(at => at != 1))
  }

  post_results(plant, [1])
}

fn check_downloads(plant: Plant) {
  if plant.count_decisions() != unit_count { panic("decisions are lost") }
  if plant.count_switches() < 2 { panic("switches are lost") }
  if plant.count_rerun_rows(plan) != unit_count { panic("the rerun is short") }
}

// A rerun's totals and a quality report take no time in a simulation, so only here can those
// overlap.
fn check_reruns(plant: Plant) {
  totals = plant.rerun(plan)
  if totals.units != unit_count or totals.different_decisions != 0 {
    panic("the rerun differs from the record")
  }

  check_limited_to_two(plant.engineer, plant.rerun_path(plan))
  check_limited_to_two(plant.engineer, "/lines/{plant.line}/quality")
}

fn check_limited_to_two(engineer: web.Client, path: Url) {
  statuses = tasks.map_index(8, _ => engineer.send(path, web.Request {}).status())
  served = statuses.count(status => status == some(200))
  refused = statuses.count(status => status == some(429))
  if served < 2 or refused == 0 or served + refused != 8 { panic("reruns aren't limited to two") }
}

fn main() {
  var running = server.start()
  plant = Plant(plan)
  post_backlog(plant)

  running = server.kill_and_restart(running)
  plant.wait_for_replay(unit_count)
  check_downloads(plant)
  check_reruns(plant)
  server.stop(running)
}
