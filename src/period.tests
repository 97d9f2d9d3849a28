import ./production { PlanVersion }
import ./sampling { Plan }

// There are few of these, so that many units share a time.
type Second = Int where 0 <= it <= 5
type BatchSize = Int where 1 <= it <= 4

fn state_with(times: [Second]) -> State {
  plan = PlanVersion {
    number: 1,
    settings: Plan { clearance: 1, one_in: 1, watch_run: 1 },
    first: 1,
  }

  var state = State {}
  for line in ["lathe", "press", "saw"] {
    for i, second in times {
      state.units.insert((line, i + 1), Unit {
        serial: "u{i}",
        posted_at: Moment.from_seconds(second),
        plan,
      })
    }
  }

  state
}

test "batches of keys have each of a period's units once, however the clock moved" (
  times: List<Second>,
  ends: [Second; 2],
  count: BatchSize,
) {
  (state, from, to) = (state_with(times), min(ends[0], ends[1]), max(ends[0], ends[1]))
  period = Period { from: Moment.from_seconds(from), to: Moment.from_seconds(to) }
  var found = List<UnitKey>()
  for _ in 0..=times.size {
    batch = period.keys_after(state, "press", found.last(), count)
    expect batch.size <= count
    if batch.is_empty() { break }
    found.append(batch)
  }

  every_key: List<UnitKey> = List.filled_by(times.size, i => ("press", i + 1))
  expect found.sorted() == every_key.filter(key => from <= times[key.1 - 1] < to)
}
