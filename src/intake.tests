import ./production { Advice }
import ./replay
import ./sampling { Finding, Plan }

type Small = Int where 1 <= it <= 3
type Share = Int where 0 <= it <= 7

// `report` gives a finding to one of the first units that have none, and `replay` takes a short
// turn.
type Step =
  | post(Small)
  | report(Share, Finding)
  | report_all
  | replay(Small)
  | plan(Small, Small, Small)

fn advice_so_far(state: State) -> List<Advice> {
  line = state.line("press")
  state.units.all().to_list().map((((_, position), unit)) => line.advice(position, unit))
}

fn unreported(state: State) -> List<Text> {
  state.units.all().values().filter(unit => unit.reported is none).map(unit => unit.serial)
}

fn take_step(edit state: State, step: Step) {
  now = Moment.epoch()
  match step {
    :post(count) => for _ in 0..count {
      _ = add_unit(edit state, "press", "u{state.units.size()}", now)
    }
    :report(skipped, finding) => if unreported(state).get(skipped) is some(serial) {
      add_finding(edit state, "press", serial, ReportedFinding { finding, at: now })
    }
    :report_all => for serial in unreported(state) {
      add_finding(edit state, "press", serial, ReportedFinding { finding: :conforming, at: now })
    }
    :replay(limit) => if state.line("press").needs_replay {
      replay.replay_units(edit state, "press", now, limit)
    }
    :plan(clearance, one_in, watch_run) => _ = state.lines.update("press", line => {
      _ = line.set_plan(Plan { clearance, one_in, watch_run })
    })
  }
}

test "what a station is told about a posted unit is what goes on record" (
  clearance: Small,
  one_in: Small,
  watch_run: Small,
  steps: [Step; 40],
) {
  var state = State {}, told = List<Advice>()
  state.lines.insert("press", Line("acme", "Press", 7, Plan { clearance, one_in, watch_run }))
  for step in steps {
    take_step(edit state, step)
    latest = advice_so_far(state)
    for index, earlier in told { expect earlier is :hold or latest[index] == earlier }
    told = latest
  }

  // Once every finding is in, nothing is left undecided.
  take_step(edit state, :report_all)
  while state.line("press").needs_replay { take_step(edit state, :replay(3)) }
  for index, unit in state.units.all().values() {
    expect unit.decision is some(decision)
      and told[index] != if decision.is_selected { :pass } else { :pull }
  }
}

test "a lost unit never keeps its line waiting" (
  clearance: Small,
  one_in: Small,
  watch_run: Small,
  steps: [Step; 40],
) {
  var state = State {}
  state.lines.insert("press", Line("acme", "Press", 7, Plan { clearance, one_in, watch_run }))
  for step in steps { take_step(edit state, step) }
  while not unreported(state).is_empty() { take_step(edit state, :report(0, :lost)) }
  while state.line("press").needs_replay { take_step(edit state, :replay(3)) }

  line = state.line("press")
  expect line.waiting_for is none and line.progress.run.next == line.next_position
}
