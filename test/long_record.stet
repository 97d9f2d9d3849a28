// Asks for every download of a record that's too long for the server to hold. The server is given
// little memory, so that this takes thousands of units and not millions.
import exec
import io
import json { Json }
import ./server { batch_size, Inspected, Plant }

const unit_count = 90_000

// A sheet doubles each quote, so this makes the longest rows.
fn serial(position: Int) -> Text { "{position}".pad_start(100, '"') }

// With counts of 1, the first of each three units clears the line, and the third reverts it.
fn post_record(plant: Plant) {
  for first in 1..=unit_count by batch_size {
    positions: List<Int> = List.filled_by(batch_size, i => first + i)
    plant.post_units(positions.map(at => serial(at)))
    plant.post_results(positions.map(at => Inspected { serial: serial(at), conforms: at % 3 == 1 }))
  }
}

fn check_sheet(plant: Plant, path: Url, row_count: Int) {
  plant.engineer.download(path, "sheet.csv")
  if io.read("sheet.csv").count(byte => byte == '\n') != row_count + 1 { panic("rows are lost") }
}

data Comparison is Json { units: Int }
data Report is Json { units: Int, defect_ppm: Int }

fn check_downloads(plant: Plant) {
  check_sheet(plant, "/lines/{plant.line}/decisions.csv", unit_count)
  check_sheet(plant, "/lines/{plant.line}/switches.csv", unit_count / 3 * 2)
  check_sheet(plant, "/lines/{plant.line}/rerun.csv?clearance=2&one_in=2&watch_run=2", unit_count)

  totals: Url = "/lines/{plant.line}/rerun?clearance=2&one_in=2&watch_run=2"
  if plant.engineer.get_json<Comparison>(totals).units != unit_count { panic("the rerun is short") }

  report = plant.engineer.get_json<Report>("/lines/{plant.line}/quality")
  if report != Report { units: unit_count, defect_ppm: 666_667 } { panic("the report is wrong") }
}

fn main() {
  running = server.start([exec.EnvVar { name: "STET_MEMORY", value: "64M" }])
  plant = Plant(clearance: 1, one_in: 1, watch_run: 1)
  post_record(plant)
  plant.wait_for_replay(unit_count)
  check_downloads(plant)
  _ = exec.stop(running, :term, 10s)
}
