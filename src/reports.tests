import tasks
import server/scenarios { move_clock, wait }
import ./helpers {
  Made, Plant, columns, give_role, numbered, plan, post_losses, post_results, post_units, report_of,
  server_time, sign_up, with_server,
}
import ./reading { batch_size }

with scenarios

test "a report estimates from the selected units alone, each by its own plan" {
  with_server(() => {
    plant = Plant("ann", plan(1, 4, 1))
    expect report_of(plant) == "0 0 0 0 0 null null"

    _ = post_units(plant.station, numbered(1, 7))
    _ = post_results(plant.station, [("u1", true), ("u4", false)])
    expect report_of(plant) == "6 2 0 1 3 666667 500000"

    _ = post_results(plant.station, [("u7", true)])
    expect report_of(plant) == "7 3 0 1 3 571429 428571"

    expect post_results(plant.station, [("u2", false), ("u3", false)]).status() == 204
    expect report_of(plant) == "7 3 0 1 3 571429 428571"

    _ = plant.engineer.put("{plant.line}/plan", plan(1, 2, 1))
    plant.produce("x", first: 8)
    expect report_of(plant) == "8 4 0 2 3 625000 375000"

    times = columns(plant.engineer.get("{plant.line}/decisions.csv"), ["posted_at"])
    expect report_of(plant, "from={times[7]}") == "1 1 0 1 0 1000000 0"
    expect report_of(plant, "to={times[7]}") == "7 3 0 1 3 571429 428571"
  })
}

test "no more defects are estimated to be missed than there are passed units" {
  with_server(() => {
    plant = Plant("ann", plan(1, 4, 1))
    _ = post_units(plant.station, numbered(1, 9))
    _ = post_results(plant.station, [
      ("u1", true),
      ("u4", false),
      ("u7", false),
      ("u8", false),
      ("u9", true),
    ])
    expect report_of(plant) == "9 5 0 3 4 777778 444444"
  })
}

test "a whole record may be estimated to have missed more than its two parts" {
  with_server(() => {
    plant = Plant("ann", plan(1, 4, 1))
    _ = post_units(plant.station, numbered(1, 4))
    wait(1m)
    _ = post_units(plant.station, numbered(5, 9))
    _ = post_results(plant.station, [("u1", true), ("u4", false), ("u7", true)])

    later = columns(plant.engineer.get("{plant.line}/decisions.csv"), ["posted_at"])[4]
    expect report_of(plant, "to={later}") == "4 2 0 1 2 750000 500000"
    expect report_of(plant, "from={later}") == "5 1 0 0 0 0 0"
    expect report_of(plant) == "9 3 0 1 3 444444 333333"
  })
}

test "a report needs a role in the factory and a valid period" {
  with_server(() => {
    (plant, bo) = (Plant("ann"), sign_up("bo"))
    path = "{plant.line}/quality"
    expect bo.get(path).status() == 404

    _ = give_role(plant.engineer, plant.factory, "bo", "auditor")
    expect bo.get(path).status() == 200
    expect bo.get("{path}?from=yesterday").status() == 400
    expect bo.get("{path}?from=2027-01-02T00:00:00Z&to=2027-01-01T00:00:00Z").status() == 400
  })
}

test "a report covers the units that a rerun would, even if the clock was set back" {
  set_time_limit(120s)
  with_server(() => {
    plant = Plant("ann", plan(2, 3, 2))
    start = server_time()
    pattern = ".......x.x...xx....x"
    plant.produce(pattern.repeat(45))
    move_clock(48h)
    plant.produce(pattern, first: 901)
    move_clock(-24h)
    plant.produce(pattern.repeat(10), first: 921)
    _ = post_units(plant.station, List.filled_by(20, i => "uninspected {i}"))
    wait(1s)
    expect batch_size < plant.status().int_at("replayed") < plant.status().int_at("posted")

    for period in ["", "from={start + 12h}", "to={start + 36h}", "from={start + 36h}"] {
      report = plant.engineer.get("{plant.line}/quality?{period}")
      rerun = plant.engineer.get("{plant.line}/rerun?clearance=1&one_in=1&watch_run=1&{period}")
      expect report.int_at("units") == rerun.int_at("units")
      expect report.int_at("selected") == rerun.int_at("recorded.selected")
      expect report.int_at("defects_found") == rerun.int_at("recorded.defects_found")
    }
  })
}

test "a report that overlaps the replay has no holes" {
  set_time_limit(120s)
  with_server(() => {
    // Only unit 1 is a defect, so a report that has any units has to have found it.
    plant = Plant("ann")
    plant.hold_across_batches()

    (report, _) = simulate(
      only: [],
      () => tasks.all(
        () => plant.engineer.get("{plant.line}/quality"),
        () => post_results(plant.station, [("u1", false)]),
      ),
    )
    expect report.int_at("defects_found") == min(report.int_at("units"), 1)
  })
}

test "a report shows that every sampled unit was lost" {
  with_server(() => {
    plant = Plant("ann", plan(74, 10, 50))
    plant.produce(".".repeat(74))
    _ = post_units(plant.station, numbered(1, 1_000))
    for _ in 0..93 {
      wait(1s)
      expect post_losses(plant.station, [plant.status().text_at("waiting_for")]).status() == 204
    }

    expect report_of(plant) == "1000 167 93 0 0 0 0"
    expect plant.status().text_at("mode") == "sampling"
  })
}

test "a lost unit that the line passed isn't among a report's losses" {
  with_server(() => {
    plant = Plant("ann", plan(1, 4, 1))
    _ = post_units(plant.station, numbered(1, 9))
    _ = post_results(plant.station, [("u1", true), ("u7", false)])
    for lost in ["u4", "u2"] {
      expect post_losses(plant.station, [lost]).status() == 204
      expect report_of(plant) == "9 3 1 1 3 444444 333333"
    }

    expect report_of(plant, "from=2999-01-01T00:00:00Z") == "0 0 0 0 0 null null"
  })
}

test "a report counts a loss during full inspection, once the replay has reached it" {
  with_server(() => {
    plant = Plant("ann", plan(2, 4, 1))
    _ = post_units(plant.station, numbered(1, 4))
    _ = post_results(plant.station, [("u1", true)])
    _ = post_losses(plant.station, ["u2", "u4"])
    expect report_of(plant) == "2 2 1 0 0 0 0" and plant.status().text_at("waiting_for") == "u3"

    _ = post_results(plant.station, [("u3", true)])
    expect report_of(plant) == "4 4 2 0 0 0 0" and plant.status().text_at("mode") == "full"
  })
}

type Small = Int where 1 <= it <= 3

test "a report accounts for every pulled unit in its period's sheet" (
  made: [Made; 24],
  counts: [Small; 3],
) {
  set_time_limit(120s)
  with_server(() => {
    plant = Plant("ann", plan(counts[0], counts[1], counts[2]))
    split = plant.make(made)
    plant.report_all(made)

    for period in ["", "from={split}", "to={split}"] {
      report = plant.engineer.get("{plant.line}/quality?{period}")
      sheet = plant.engineer.get("{plant.line}/decisions.csv?{period}")
      rows = columns(sheet, ["decision", "result"])
      (lost, defects) = (report.int_at("selected_lost"), report.int_at("defects_found"))
      expect lost == rows.count(row => row == "pull lost")
      expect defects == rows.count(row => row == "pull defect")
      expect report.int_at("selected") - lost - defects
        == rows.count(row => row == "pull conforming")
    }
  })
}
