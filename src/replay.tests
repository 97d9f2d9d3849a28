import server/scenarios { becomes_true, power_loss, set_disk_fault, start, wait }
import ./helpers {
  Plant, add_line, add_station, numbered, plan, post_results, post_units, with_server,
}
import ./intake
import ./production { ReportedFinding }
import ./sampling { Plan }

with scenarios

test "a line clears, watches and reverts as its results come in" {
  with_server(() => {
    plant = Plant("ann", plan(2, 1, 2))
    for position, (result, mode) in [
      (".", "full"),
      (".", "sampling"),
      ("x", "watch"),
      (".", "watch"),
      (".", "sampling"),
      ("x", "watch"),
      ("x", "full"),
    ] {
      plant.produce(result, first: position + 1)
      expect plant.status().text_at("mode") == mode
    }
  })
}

test "results count in the order that their units were made" {
  with_server(() => {
    plant = Plant("ann", plan(2, 1, 2))
    _ = post_units(plant.station, ["a", "b", "c"])
    _ = post_results(plant.station, [("c", true), ("b", true)])
    wait(1s)
    expect plant.status().text_at("waiting_for") == "a" and plant.status().int_at("replayed") == 0
    expect plant.status().int_at("posted") == 3

    _ = post_results(plant.station, [("a", false)])
    wait(1s)
    expect plant.status().text_at("mode") == "sampling" and plant.status().int_at("replayed") == 3
    expect plant.status().json_at("waiting_for") == "null"
  })
}

test "a turn decides no more units than its limit, and asks for another if some are left" {
  var state = State {}
  now = Moment.epoch()
  settings = Plan { clearance: 2, one_in: 2, watch_run: 2 }
  state.lines.insert("press", Line("acme", "Press", 7, settings))
  for serial in numbered(1, 5) {
    _ = intake.add_unit(edit state, "press", serial, now)
    intake.add_finding(edit state, "press", serial, ReportedFinding {
      finding: :conforming,
      at: now,
    })
  }

  for (decided, needs_replay) in [(2, true), (4, true), (5, false)] {
    expect state.line("press").needs_replay
    replay_units(edit state, "press", now, 2)
    expect state.units.all().values().count(unit => unit.decision is not none) == decided
    expect state.line("press").needs_replay == needs_replay
  }
}

test "a backlog of several turns is worked off" {
  with_server(() => {
    plant = Plant("ann")
    plant.produce(".".repeat(units_per_turn * 2 + 1))
    expect plant.status().int_at("replayed") == units_per_turn * 2 + 1
  })
}

test "a turn that fails is tried again, and so is one that a power failure cuts short" {
  with_server(() => {
    plant = Plant("ann")
    _ = post_units(plant.station, ["a"])
    set_disk_fault(:slow(1s))
    _ = post_results(plant.station, [("a", true)])
    if each(true, false) {
      power_loss()
      set_disk_fault(:ok)
      start([])
    } else {
      set_disk_fault(:full)
      wait(5s)
      set_disk_fault(:ok)
    }

    expect becomes_true(1m, () => plant.status().int_at("replayed") == 1)
  })
}

test "a backlog that a full disk stops is finished once there's room, with no further post" {
  with_server(() => {
    plant = Plant("ann")
    hold_backlog(plant)
    set_disk_fault(:slow(100ms))
    _ = post_results(plant.station, [("u1", true)])
    set_disk_fault(:full)
    wait(5s)
    expect plant.status().int_at("replayed") < 1_000

    set_disk_fault(:ok)
    expect becomes_true(1m, () => plant.status().int_at("replayed") == 1_000)
  })
}

// Posts 1,000 units, and every result but the first, which will release them all.
fn hold_backlog(plant: Plant) {
  backlog = numbered(1, 1_000)
  _ = post_units(plant.station, backlog)
  _ = post_results(plant.station, backlog[1..].map(serial => (serial, true)))
  wait(1s)
}

fn replayed_lines(plant: Plant) -> Int {
  plant.engineer.get("{plant.factory}/lines").body.count(`"replayed":1`)
}

test "a small factory's line goes ahead of a busy factory's backlog" {
  with_server(() => {
    (busy, small) = (Plant("ann"), Plant("bo"))
    stations = List.filled_by(40, _ => {
      add_station(busy.engineer, add_line(busy.engineer, busy.factory, plan(2, 4, 2)))
    })

    for station in stations + [small.station] { _ = post_units(station, ["a"]) }
    wait(1s)

    // A slow disk makes each turn take time, so the busy factory's turns queue up.
    set_disk_fault(:slow(100ms))
    _ = tasks.map(stations, station => post_results(station, [("a", true)]))
    _ = post_results(small.station, [("a", true)])
    while small.status().int_at("replayed") == 0 { wait(20ms) }
    expect replayed_lines(busy) < 20
    expect becomes_true(1m, () => replayed_lines(busy) == 40)
  })
}

test "one line's long backlog is worked off in short turns, with a small factory's in between" {
  with_server(() => {
    (busy, small) = (Plant("ann"), Plant("bo"))
    _ = post_units(small.station, ["a"])
    hold_backlog(busy)

    set_disk_fault(:slow(100ms))
    _ = post_results(busy.station, [("u1", true)])
    _ = post_results(small.station, [("a", true)])
    while small.status().int_at("replayed") == 0 { wait(20ms) }
    expect 0 < busy.status().int_at("replayed") < 1_000
    expect becomes_true(1m, () => busy.status().int_at("replayed") == 1_000)
  })
}
