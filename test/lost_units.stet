// Reports a long stream lost to the built server, in the largest batches of the longest serials,
// and kills the server while that's a backlog.
import exec
import json { Json }
import ./server { batch_size, Inspected, Plant }

const unit_count = 20_000

// JSON takes six bytes for each of these control characters, so this makes the largest posts.
fn serial(position: Int) -> Text { "{position}".pad_start(100, '\u{1}') }

// The first unit clears the line. Its result comes last, so that the line has to wait until then.
fn post_backlog(plant: Plant) {
  plant.post_units([serial(0)])
  for first in 1..=unit_count by batch_size {
    serials: List<Text> = List.filled_by(batch_size, i => serial(first + i))
    plant.post_units(serials)
    plant.post_results(serials.map(lost => Inspected { serial: lost, lost: true }))
  }

  plant.post_results([Inspected { serial: serial(0), conforms: true }])
}

data Report is Json { selected: Int, selected_lost: Int, defects_found: Int, estimated_missed: Int }
data Comparison is Json { without_result: Int, different_decisions: Int }

fn check_record(plant: Plant) {
  report = plant.engineer.get_json<Report>("/lines/{plant.line}/quality")
  if report != Report {
    selected: 1 + unit_count / 10,
    selected_lost: unit_count / 10,
    defects_found: 0,
    estimated_missed: 0,
  } {
    panic("the report is wrong")
  }

  settings: Url = "/lines/{plant.line}/rerun?clearance=1&one_in=10&watch_run=1"
  totals = plant.engineer.get_json<Comparison>(settings)
  if totals != Comparison { without_result: unit_count, different_decisions: 0 } {
    panic("the rerun differs from the record")
  }

  sheet = plant.engineer.get("/lines/{plant.line}/decisions.csv").text()
  if sheet.count(`,"lost",`) != unit_count { panic("the sheet lacks some losses") }
}

fn main() {
  var running = server.start()
  plant = Plant(clearance: 1, one_in: 10, watch_run: 1)
  post_backlog(plant)

  _ = exec.stop(running, :kill, 0s)
  running = server.start()
  plant.wait_for_replay(1 + unit_count)
  check_record(plant)
  _ = exec.stop(running, :term, 10s)
}
