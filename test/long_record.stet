// Asks for every download of a record that's too long for the server to hold. The server is given
// little memory, so that this takes thousands of units and not millions.
import exec
import ./server { batch_size, Entry, Plan, Plant }

const unit_count = 90_000

// A sheet doubles each quote, so this makes the longest rows.
fn serial(position: Int) -> Text { "{position}".pad_start(100, '"') }

// With counts of 1, the first of each three units clears the line, and the third reverts it.
fn post_record(plant: Plant) {
  for first in 1..=unit_count by batch_size {
    positions: List<Int> = List.filled_by(batch_size, i => first + i)
    plant.post_units(positions.map(at => serial(at)))
    plant.post_results(positions.map(at => Entry { serial: serial(at), conforms: at % 3 == 1 }))
  }
}

fn check_downloads(plant: Plant) {
  if plant.count_decisions() != unit_count { panic("decisions are lost") }
  if plant.count_switches() != unit_count / 3 * 2 { panic("switches are lost") }

  other = Plan { clearance: 2, one_in: 2, watch_run: 2 }
  if plant.count_rerun_rows(other) != unit_count { panic("the rerun's sheet is short") }
  if plant.rerun(other).units != unit_count { panic("the rerun is short") }

  report = plant.report()
  if report.units != unit_count or report.defect_ppm != 666_667 { panic("the report is wrong") }
}

fn main() {
  running = server.start([exec.EnvVar { name: "STET_MEMORY", value: "64M" }])
  plant = Plant(Plan { clearance: 1, one_in: 1, watch_run: 1 })
  post_record(plant)
  plant.wait_for_replay(unit_count)
  check_downloads(plant)
  server.stop(running)
}
