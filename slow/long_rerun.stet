// Reruns a line of 28 million units, as totals and as a sheet. It takes about half an hour and 5 GB
// of disk, so the gate doesn't run it. Add `-- uuid` to use UUIDs for serials.
//
//     stet build
//     PROGRAM=$PWD/tmp/main DATA=$(mktemp -d) URL=http://127.0.0.1:8080 stet run slow/long_rerun.stet
import uuid
import web
import ../test/server { batch_size, Entry, Plan, Plant }

const unit_count = 28_000_000

// Posts these units, and each one that's pulled as conforming.
fn produce(plant: Plant, take serials: List<Text>) {
  while not serials.is_empty() {
    units = plant.post_units(serials)
    pulled = units.filter(unit => unit.decision == "pull")
    plant.post_results(pulled.map(unit => Entry { serial: unit.serial, conforms: true }))
    serials = units.filter(unit => unit.decision == "hold").map(unit => unit.serial)
  }
}

fn serial(position: Int, is_uuid: Bool) -> Text {
  if is_uuid { "{uuid.v4(Random.bytes(16))}" } else { "SN-{position.zero_pad(9)}" }
}

fn check_rerun(plant: Plant) {
  patient = Plant { ..plant, engineer: web.Client { ..plant.engineer, timeout: 10m } }
  other = Plan { clearance: 5, one_in: 10, watch_run: 5 }
  if patient.rerun(other).units != unit_count { panic("the rerun is short") }
  if patient.count_rerun_rows(other) != unit_count { panic("the sheet is short") }
}

fn main() {
  is_uuid = Env.args() is ["uuid"]
  running = server.start()
  plant = Plant(Plan { clearance: 1, one_in: 1_000, watch_run: 5 })
  for first in 1..=unit_count by batch_size {
    produce(plant, List.filled_by(batch_size, i => serial(first + i, is_uuid)))
  }

  plant.wait_for_replay(unit_count)
  check_rerun(plant)
  server.stop(running)
}
