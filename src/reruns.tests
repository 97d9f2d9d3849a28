import json
import tasks
import server/scenarios { close, move_clock, wait }
import ./comparison { Tally }
import ./helpers {
  Made, Plant, add_line, columns, numbered, plan, post_results, post_units, server_time, sign_up,
  start_download, with_server,
}
import ./reading { batch_size }

with scenarios

test "a rerun compares another plan with the record, and changes nothing" {
  with_server(() => {
    plant = Plant("ann", plan(1, 4, 1))
    query = "clearance=2&one_in=1&watch_run=3"
    expect plant.engineer.get("{plant.line}/rerun?{query}").int_at("units") == 0

    // The line selects 1, 4 and 7, and waits for 7. Nobody inspects 2 or 6.
    _ = post_units(plant.station, numbered(1, 8))
    _ = post_results(plant.station, [("u1", true), ("u3", false), ("u4", true), ("u5", false)])
    wait(1s)
    before = plant.engineer.get("{plant.line}/decisions.csv").body

    sheet = plant.engineer.get("{plant.line}/rerun.csv?{query}")
    expect columns(sheet, [
      "serial", "result", "recorded_decision", "rerun_mode", "rerun_decision", "rerun_switch",
    ])
      == [
        "u1 conforming pull full pull ",
        "u2  pass full pull cleared",
        "u3 defect pass sampling pull ",
        "u4 conforming pull watch pull ",
        "u5 defect pass watch pull second_defect",
        "u6  pass full pull ",
      ]
    expect columns(sheet, ["recorded_mode"]).join(" ")
      == "full sampling sampling sampling sampling sampling"

    expect plant.engineer.get("{plant.line}/rerun?{query}").body == json.encode(Comparison {
      units: 6,
      without_result: 2,
      recorded: Tally { selected: 2, defects_missed: none, switches_to_fractional: 1 },
      rerun: Tally {
        selected: 6,
        defects_found: none,
        defects_missed: none,
        switches_to_fractional: 1,
        switches_to_full: 1,
      },
      different_decisions: 4,
      assumed_conforming: 2,
    })

    expect plant.engineer.get("{plant.line}/decisions.csv").body == before

    _ = post_results(plant.station, [("u2", true), ("u6", true)])
    expect defect_totals(plant.engineer.get("{plant.line}/rerun?{query}")) == ["0", "2", "2", "0"]
  })
}

test "a plan's own settings repeat the record, for a period that starts partway through it" {
  with_server(() => {
    plant = Plant("ann", plan(9, 2, 1))
    plant.produce("...")
    _ = plant.engineer.put("{plant.line}/plan", plan(5, 4, 3))
    pattern = "...........x.x......x.xx."
    plant.produce(pattern + ".".repeat(25), first: 4)
    from = server_time()
    for first in [54, 579] { plant.produce(pattern.repeat(21), first) }

    totals = plant.engineer.get("{plant.line}/rerun?clearance=5&one_in=4&watch_run=3&from={from}")
    expect totals.int_at("units") == 1_050 and totals.int_at("different_decisions") == 0
    expect totals.json_at("rerun") == totals.json_at("recorded")
    expect totals.int_at("recorded.switches_to_full") > 0

    other =
      plant.engineer.get("{plant.line}/rerun.csv?clearance=3&one_in=4&watch_run=3&from={from}")
    expect columns(other, ["serial", "rerun_mode"])[..4]
      == ["u54 full", "u55 full", "u56 full", "u57 sampling"]
  })
}

test "a rerun needs a role in the factory, a valid plan and a valid period" {
  with_server(() => {
    (plant, stranger) = (Plant("ann"), sign_up("bo"))
    for route in ["rerun", "rerun.csv"] {
      path = "{plant.line}/{route}?clearance=1&watch_run=1"
      expect stranger.get("{path}&one_in=1").status() == 404
      expect plant.engineer.get("{path}&one_in=0").status() == 400

      backward = "from=2027-01-02T00:00:00Z&to=2027-01-01T00:00:00Z"
      expect plant.engineer.get("{path}&one_in=1&{backward}").status() == 400
    }
  })
}

test "a rerun counts only the period's units, even if the clock was set back" {
  with_server(() => {
    plant = Plant("ann", plan(9, 4, 1))
    plant.produce(".")
    move_clock(48h)
    plant.produce("x", first: 2)
    move_clock(-24h)
    plant.produce("..", first: 3)
    times = columns(plant.engineer.get("{plant.line}/decisions.csv"), ["posted_at"])
    query = "clearance=2&one_in=1&watch_run=1"

    // Unit 2 is outside the period, but its defect still comes between the others on the line.
    early = "{query}&to={times[3]}"
    expect columns(plant.engineer.get("{plant.line}/rerun.csv?{early}"), ["serial", "rerun_switch"])
      == ["u1 ", "u3 ", "u4 cleared"]

    totals = plant.engineer.get("{plant.line}/rerun?{early}")
    expect totals.int_at("units") == 3 and totals.int_at("rerun.defects_found") == 0

    // This period's first unit on the line is its last in time.
    late = plant.engineer.get("{plant.line}/rerun.csv?{query}&from={times[1]}")
    expect columns(late, ["serial"]) == ["u2", "u3", "u4"]
  })
}

test "the record's totals count a change of plan as a switch to full inspection" {
  with_server(() => {
    plant = Plant("ann", plan(1, 4, 1))
    plant.produce(".")
    _ = plant.engineer.put("{plant.line}/plan", plan(5, 4, 1))
    plant.produce(".", first: 2)
    totals = plant.engineer.get("{plant.line}/rerun?clearance=1&one_in=4&watch_run=1")
    expect totals.int_at("recorded.switches_to_fractional") == 1
    expect totals.int_at("recorded.switches_to_full") == 1
  })
}

test "a factory may have two reruns going, whatever other factories have" {
  with_server(() => {
    (busy, small) = (Plant("ann"), Plant("bo"))
    _ = busy.produce_batch()
    query = "clearance=1&one_in=2&watch_run=1"
    other_line = add_line(busy.engineer, busy.factory, plan(2, 4, 2))
    for connection in ["first", "second"] {
      expect busy.engineer.get("{other_line}/rerun?{query}").status() == 200
      start_download(connection, busy.engineer, "{busy.line}/rerun.csv?{query}")
    }

    expect busy.engineer.get("{other_line}/rerun?{query}").status() == 429
    expect small.engineer.get("{small.line}/rerun?{query}").status() == 200
    expect busy.engineer.get("{other_line}/quality").status() == 429
    expect small.engineer.get("{small.line}/quality").status() == 200

    // A reader who hangs up gives their place back.
    close("first")
    wait(1s)
    expect busy.engineer.get("{other_line}/rerun?{query}").status() == 200
  })
}

test "a rerun begins at the period's first unit, even if the replay passes that meanwhile" {
  set_time_limit(120s)
  with_server(() => {
    plant = Plant("ann")
    plant.hold_across_batches()

    (sheet, _) = simulate(
      only: [],
      () => tasks.all(
        () => plant.engineer.get("{plant.line}/rerun.csv?clearance=2&one_in=4&watch_run=2"),
        () => post_results(plant.station, [("u1", true)]),
      ),
    )
    positions = columns(sheet, ["position"])
    expect positions == List.filled_by(positions.size, i => "{i + 1}")
  })
}

// Returns the defects found and missed on the record's side, and then on the rerun's.
fn defect_totals(totals: scenarios.Reply) -> List<Text> {
  ["recorded", "rerun"].flat_map(side => {
    ["defects_found", "defects_missed"].map(total => totals.json_at("{side}.{total}"))
  })
}

test "a defect total is null until the results that it needs have been posted" {
  with_server(() => {
    plant = Plant("ann", plan(1, 4, 1))
    _ = post_units(plant.station, numbered(1, 5))
    _ = post_results(plant.station, [("u1", true), ("u4", false)])
    wait(1s)
    expect plant.status().int_at("replayed") == 5

    rerun = "{plant.line}/rerun?clearance=1&watch_run=1"
    same = plant.engineer.get("{rerun}&one_in=4")
    expect defect_totals(same) == ["1", "null", "1", "null"]
    expect same.int_at("without_result") == 3 and same.int_at("assumed_conforming") == 0

    stricter = plant.engineer.get("{rerun}&one_in=1")
    expect defect_totals(stricter) == ["1", "null", "null", "null"]
    expect stricter.json_at("recorded") == same.json_at("recorded")
    expect stricter.int_at("assumed_conforming") == 3 and stricter.int_at("rerun.selected") == 5

    _ = post_results(plant.station, [("u2", true), ("u3", true), ("u5", false)])
    complete = plant.engineer.get("{rerun}&one_in=1")
    expect defect_totals(complete) == ["1", "1", "2", "0"]
    expect complete.int_at("without_result") == 0

    empty = plant.engineer.get("{rerun}&one_in=1&to=2020-01-01T00:00:00Z")
    expect defect_totals(empty) == ["0", "0", "0", "0"] and empty.int_at("without_result") == 0
    expect empty.body == json.encode(Comparison {})
  })
}

test "a rerun gives no defect totals if it selects an uninspected unit from outside the period" {
  set_time_limit(120s)
  later_count = each(0, batch_size)
  with_server(() => {
    // The line passes unit 2, which is outside the period. The rerun selects it, so its result
    // decides whether the rerun clears there, and so whether it finds the defect in unit 3.
    plant = Plant("ann", plan(1, 4, 1))
    to = server_time() + 12h
    plant.produce(".")
    move_clock(24h)
    _ = post_units(plant.station, ["u2"])
    if later_count > 0 { plant.produce(".".repeat(later_count), first: 3) }
    move_clock(-24h)
    plant.produce("x", first: later_count + 3)

    totals = plant.engineer.get("{plant.line}/rerun?clearance=2&one_in=4&watch_run=1&to={to}")
    expect defect_totals(totals)[2..] == ["null", "null"]
    expect totals.int_at("recorded.defects_found") + totals.int_at("recorded.defects_missed") == 1
    expect totals.int_at("units") == 2
    expect totals.int_at("without_result") == 0 and totals.int_at("assumed_conforming") == 0
  })
}

test "a rerun takes a lost unit as neither a defect nor a good unit" {
  with_server(() => {
    // The line pulls u1, u4 and u7.
    plant = Plant("ann", plan(1, 4, 1))
    plant.produce("...?..x")
    rerun = "{plant.line}/rerun?clearance=1&watch_run=1"
    same = plant.engineer.get("{rerun}&one_in=4")
    expect defect_totals(same) == ["1", "null", "1", "null"]
    expect same.int_at("units") == 7 and same.int_at("recorded.selected") == 3
    expect same.int_at("without_result") == 1 and same.int_at("assumed_conforming") == 0
    expect defect_totals(plant.engineer.get("{rerun}&one_in=1")) == ["1", "null", "1", "null"]

    // The line passes u8, so nobody knows what a plan that pulled it would have found.
    plant.produce("?", first: 8)
    expect defect_totals(plant.engineer.get("{rerun}&one_in=4")) == ["1", "null", "1", "null"]
    stricter = plant.engineer.get("{rerun}&one_in=1")
    expect defect_totals(stricter) == ["1", "null", "null", "null"]
    expect stricter.int_at("without_result") == 2 and stricter.int_at("assumed_conforming") == 0

    sheet = plant.engineer.get("{plant.line}/rerun.csv?clearance=4&one_in=1&watch_run=1")
    expect columns(sheet, ["result"]).join(" ")
      == "conforming conforming conforming lost conforming conforming defect lost"
    expect columns(sheet, ["rerun_mode", "rerun_switch"]).all(row => row == "full ")
  })
}

test "a plan's own settings repeat a record that has lost units" {
  with_server(() => {
    plant = Plant("ann", plan(2, 2, 2))
    plant.produce("?.?...??..xx??..??xx.?..x?.....".repeat(10))
    totals = plant.engineer.get("{plant.line}/rerun?clearance=2&one_in=2&watch_run=2")
    expect totals.int_at("units") == 310 and totals.int_at("different_decisions") == 0
    expect totals.json_at("rerun") == totals.json_at("recorded")
    expect totals.int_at("rerun.switches_to_full") > 0 and totals.int_at("rerun.defects_found") > 0
  })
}

test "no result that's posted later makes a defect total false" (drawn: [Made; 16]) {
  set_time_limit(120s)

  // A loss would leave some totals null for good, so each of these units gets a result in the end.
  made = drawn.map(unit => if unit.finding is :lost {
    Made { ..unit, finding: :conforming }
  } else {
    unit
  })

  with_server(() => {
    plant = Plant("ann", plan(1, 3, 1))
    to = plant.make(made)

    var paths = List<Text>()
    for clearance in 1..=3 {
      for one_in in 1..=3 {
        path = "{plant.line}/rerun?clearance={clearance}&one_in={one_in}&watch_run=1"
        paths.append([path, "{path}&to={to}"])
      }
    }

    early = paths.map(path => defect_totals(plant.engineer.get(path)))
    plant.report_all(made)
    for i, path in paths {
      for j, total in defect_totals(plant.engineer.get(path)) {
        expect total != "null" and (early[i][j] == total or early[i][j] == "null")
      }
    }
  })
}

test "a refused rerun.csv gets its status and an error, and no part of a sheet" {
  with_server(() => {
    (plant, stranger) = (Plant("ann"), sign_up("bo"))
    _ = plant.produce_batch()
    path = "{plant.line}/rerun.csv?clearance=1&one_in=2&watch_run=1"
    for connection in ["first", "second"] { start_download(connection, plant.engineer, path) }

    backward = "from=2027-01-02T00:00:00Z&to=2027-01-01T00:00:00Z"
    for (refusal, status, code) in [
      (stranger.get(path), 404, "not_found"),
      (plant.engineer.get("{path}&{backward}"), 400, "bad_period"),
      (plant.engineer.get(path), 429, "too_many_reruns"),
    ] {
      expect refusal.status() == status and refusal.text_at("error") == code
      expect not refusal.contains("position") and not refusal.contains("csv")
    }
  })
}
