// Reports a long stream lost to the built server, in the largest batches of the longest serials,
// and kills the server while that's a backlog.
import ./server { batch_size, Entry, Plan, Plant }

const unit_count = 20_000
const plan = Plan { clearance: 1, one_in: 10, watch_run: 1 }

// JSON takes six bytes for each of these control characters, so this makes the largest posts.
fn serial(position: Int) -> Text { "{position}".pad_start(100, '\u{1}') }

// The first unit clears the line. Its result comes last, so that the line has to wait until then.
fn post_backlog(plant: Plant) {
  plant.post_units([serial(0)])
  for first in 1..=unit_count by batch_size {
    serials: List<Text> = List.filled_by(batch_size, i => serial(first + i))
    plant.post_units(serials)
    plant.post_results(serials.map(lost => Entry { serial: lost, lost: true }))
  }

  plant.post_results([Entry { serial: serial(0), conforms: true }])
}

fn check_record(plant: Plant) {
  report = plant.report()
  if report.selected != 1 + unit_count / 10 or report.selected_lost != unit_count / 10 {
    panic("the report's counts are wrong")
  }

  if report.defects_found != 0 or report.estimated_missed != 0 {
    panic("a loss counts as a defect")
  }

  totals = plant.rerun(plan)
  if totals.without_result != unit_count or totals.different_decisions != 0 {
    panic("the rerun differs from the record")
  }

  sheet = plant.engineer.get("/lines/{plant.line}/decisions.csv").text()
  if sheet.count(`,"lost",`) != unit_count { panic("the sheet lacks some losses") }
}

fn main() {
  var running = server.start()
  plant = Plant(plan)
  post_backlog(plant)

  running = server.kill_and_restart(running)
  plant.wait_for_replay(1 + unit_count)
  check_record(plant)
  server.stop(running)
}
