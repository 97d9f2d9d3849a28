import tasks
import server/scenarios { Reply, becomes_true, move_clock, wait, write_bytes_until }
import server/sheets
import ./helpers {
  Plant, columns, give_role, parse_sheet, plan, post_losses, post_results, post_units, sign_up,
  start_download, with_server,
}
import ./reading { batch_size }

with scenarios

const switch_columns: List<Text> = ["serial", "from", "to", "reason", "applies_from_position"]

test "an auditor downloads each decision, and each switch with its reason" {
  with_server(() => {
    (plant, auditor) = (Plant("ann", plan(1, 4, 1)), sign_up("bo"))
    expect auditor.get("{plant.line}/decisions.csv").status() == 404
    expect auditor.get("{plant.line}/switches.csv").status() == 404
    _ = give_role(plant.engineer, plant.factory, "bo", "auditor")

    // The defects at 3 and 5 weren't selected, so they don't count.
    plant.produce("..xxx.x")
    _ = post_units(plant.station, ["u8", "u9"])
    decisions = auditor.get("{plant.line}/decisions.csv")
    expect decisions.header("content-type") == sheets.content_type
    expect columns(decisions, ["position", "serial", "mode", "decision", "result"]) == [
      "1 u1 full pull conforming",
      "2 u2 sampling pass conforming",
      "3 u3 sampling pass defect",
      "4 u4 sampling pull defect",
      "5 u5 watch pass defect",
      "6 u6 watch pass conforming",
      "7 u7 watch pull defect",
      "8 u8  pull ",
      "9 u9  hold ",
    ]
    expect columns(auditor.get("{plant.line}/switches.csv"), switch_columns)
      == ["u1 full fractional cleared 2", "u7 fractional full second_defect 8"]
  })
}

test "a new plan is a switch only if the line was sampling" {
  with_server(() => {
    plant = Plant("ann", plan(2, 4, 1))
    plant.produce(".")
    _ = plant.engineer.put("{plant.line}/plan", plan(2, 5, 1))
    plant.produce("..", first: 2)
    _ = plant.engineer.put("{plant.line}/plan", plan(9, 5, 1))
    _ = plant.engineer.put("{plant.line}/plan", plan(1, 5, 1))
    plant.produce(".", first: 4)
    expect columns(plant.engineer.get("{plant.line}/switches.csv"), switch_columns) == [
      "u3 full fractional cleared 4",
      "u4 fractional full plan_changed 4",
      "u4 full fractional cleared 5",
    ]
  })
}

test "a new plan's switch goes on record once its first unit has a result or a loss" {
  with_server(() => {
    plant = Plant("ann", plan(1, 4, 1))
    plant.produce(".")
    _ = plant.engineer.put("{plant.line}/plan", plan(2, 4, 1))
    expect post_units(plant.station, ["u2"]).text_at("units.0.decision") == "pull"
    wait(1s)
    path = "{plant.line}/switches.csv"
    expect columns(plant.engineer.get(path), switch_columns) == ["u1 full fractional cleared 2"]

    _ = post_losses(plant.station, ["u2"])
    wait(1s)
    expect columns(plant.engineer.get(path), switch_columns)
      == ["u1 full fractional cleared 2", "u2 fractional full plan_changed 2"]
  })
}

test "each row names the plan that its unit was posted under" {
  with_server(() => {
    plant = Plant("ann", plan(1, 4, 1))
    plant.produce(".")
    _ = plant.engineer.put("{plant.line}/plan", plan(1, 5, 1))
    plant.produce(".", first: 2)
    _ = post_units(plant.station, ["u3"])
    _ = plant.engineer.put("{plant.line}/plan", plan(1, 6, 1))

    wanted: List<Text> = ["serial", "plan_number"]
    expect columns(plant.engineer.get("{plant.line}/decisions.csv"), wanted)
      == ["u1 1", "u2 2", "u3 2"]
    expect columns(plant.engineer.get("{plant.line}/switches.csv"), wanted)
      == ["u1 1", "u2 2", "u2 2"]
  })
}

test "the sheets say when a unit was posted, inspected and decided" {
  with_server(() => {
    // Unit 2 has its result a day after it's posted, and is decided a day later, after unit 1.
    plant = Plant("ann", plan(2, 4, 1))
    _ = post_units(plant.station, ["u1", "u2"])
    for serial in ["u2", "u1"] {
      move_clock(24h)
      _ = post_results(plant.station, [(serial, true)])
    }

    wait(1s)
    decisions = plant.engineer.get("{plant.line}/decisions.csv")
    expect columns(decisions, ["posted_at"])[1].starts_with("2027-03-01T")
    expect columns(decisions, ["inspected_at"])[1].starts_with("2027-03-02T")
    expect columns(decisions, ["decided_at"])[1].starts_with("2027-03-03T")

    times: List<Text> = ["posted_at", "decided_at"]
    expect columns(plant.engineer.get("{plant.line}/switches.csv"), times)
      == columns(decisions, times)[1..]
  })
}

test "a long sheet breaks off if its reader is removed from the factory" {
  sheet = each("decisions.csv", "rerun.csv?clearance=1&one_in=2&watch_run=1")
  is_removed = each(true, false)
  with_server(() => {
    (plant, auditor) = (Plant("ann"), sign_up("bo"))
    auditor_id = give_role(plant.engineer, plant.factory, "bo", "auditor").text_at("id")
    serials = plant.produce_batch()
    plant.produce(".", first: batch_size + 1)

    start_download("download", auditor, "{plant.line}/{sheet}")
    if is_removed {
      expect plant.engineer.delete("{plant.factory}/people/{auditor_id}").status() == 204
    }

    rest = write_bytes_until("download", "", 5s, _ => false)
    expect rest.body.contains(serials[batch_size - 1])
    expect rest.body.contains("u{batch_size + 1}") == not is_removed

    // Only a whole sheet has the last chunk, so one that broke off can't be taken for the record.
    expect rest.body.ends_with("\r\n0\r\n\r\n") == not is_removed
  })
}

test "a period includes its start but not its end, even if the clock was set back" {
  with_server(() => {
    plant = Plant("ann", plan(2, 4, 1))
    plant.produce(".")
    move_clock(48h)
    plant.produce(".", first: 2)
    move_clock(-24h)
    plant.produce(".", first: 3)

    decisions = "{plant.line}/decisions.csv"
    times = columns(plant.engineer.get(decisions), ["posted_at"])
    for (query, serials) in [
      ("from={times[1]}", "u3 u2"),
      ("to={times[1]}", "u1"),
      ("from={times[0]}&to={times[2]}", "u1 u3"),
      ("from={times[0]}&to={times[0]}", ""),
      ("from=1900-01-01T00:00:00Z&to=9999-01-01T00:00:00%2B02:00", "u1 u3 u2"),
    ] {
      expect columns(plant.engineer.get("{decisions}?{query}"), ["serial"]).join(" ") == serials
    }

    switches = "{plant.line}/switches.csv"
    expect columns(plant.engineer.get("{switches}?from={times[2]}"), ["serial"]) == ["u2"]
    expect columns(plant.engineer.get("{switches}?to={times[2]}"), ["serial"]) == []
    expect plant.engineer.get("{decisions}?from={times[1]}&to={times[0]}").status() == 400
    expect plant.engineer.get("{decisions}?from=yesterday").status() == 400
  })
}

// Each run has a different fault inside `simulate`, such as a crash, a power loss or a full disk.
test "whatever fails, what was acknowledged is kept and each switch is recorded once" {
  set_time_limit(120s)
  with_server(() => {
    plant = Plant("ann", plan(1, 1, 1))
    serials: List<Text> = ["a", "b", "c"]
    results: List<(Text, Bool)> = [("a", true), ("b", false), ("c", false)]
    replies = simulate(() => {
      sent = (post_units(plant.station, serials), post_results(plant.station, results))
      wait(100ms)
      sent
    })

    // The station only sends again what wasn't acknowledged.
    if replies.0.end is not :status(200) { _ = post_units(plant.station, serials) }
    if replies.1.end is not :status(204) { _ = post_results(plant.station, results) }
    expect becomes_true(1m, () => plant.status().int_at("replayed") == 3)
    expect columns(plant.engineer.get("{plant.line}/switches.csv"), switch_columns)
      == ["a full fractional cleared 2", "c fractional full second_defect 4"]
  })
}

// Posts more than a batch of units that have a switch, if the plan's counts are all 1.
fn produce_many_switches(plant: Plant, first: Int) {
  half = ".xx".repeat(batch_size / 4 + 1)
  for start in [first, first + half.size] { plant.produce(half, start) }
}

// Returns each row of a sheet, with its unit's position.
fn rows_of(sheet: Reply) -> List<(Int, List<Text>)> {
  parse_sheet(sheet).rows.map(row => (row[0].to_int() else panic("no position"), row))
}

// Asks for the decisions, the switches, a rerun's sheet and its totals, all at once.
fn download_all(plant: Plant) -> List<Reply> {
  query = "clearance=1&one_in=1&watch_run=1"
  routes: List<Text> = ["decisions.csv", "switches.csv", "rerun.csv?{query}", "rerun?{query}"]
  tasks.map(routes, route => plant.engineer.get("{plant.line}/{route}"))
}

test "a download that overlaps the replay has all of the record up to some unit, and no more" {
  set_time_limit(5m)
  is_held_at_start = each(true, false)
  (held_shift, next_shift) = (each(-24h, 24h), each(-24h, 24h))
  with_server(() => {
    // One unit holds up the replay, before or after a long stretch. The clock may put it and the
    // two that follow it at either end of the period, which is the order that batches are read in.
    plant = Plant("ann", plan(1, 1, 1))
    if not is_held_at_start { produce_many_switches(plant, 1) }
    held = plant.status().int_at("posted") + 1
    move_clock(held_shift)
    _ = post_units(plant.station, ["held"])
    move_clock(next_shift - held_shift)
    plant.produce("xx", first: held + 1)
    move_clock(-next_shift)
    if is_held_at_start { produce_many_switches(plant, held + 3) }

    (early, _) = simulate(
      only: [],
      () => tasks.all(
        () => download_all(plant),
        () => post_results(plant.station, [("held", true)]),
      ),
    )
    wait(1s)
    whole = download_all(plant)

    // Decisions are listed whether or not the replay has passed them.
    expect columns(early[0], ["position"]) == columns(whole[0], ["position"])
    for sheet in 1..=2 {
      rows = rows_of(early[sheet])
      last = max(rows.map(row => row.0).max() else 0, held - 1)
      expect rows == rows_of(whole[sheet]).filter(row => row.0 <= last)
    }

    // The units go ".xx" over and over, so their count says what the totals have to be.
    units = early[3].int_at("units")
    expect units >= held - 1
    expect early[3].int_at("rerun.switches_to_fractional") == units.ceil_div(3)
    expect early[3].int_at("rerun.switches_to_full") == units / 3
  })
}

test "a long sheet of switches breaks off too, if its reader is removed" {
  is_removed = each(true, false)
  with_server(() => {
    (plant, auditor) = (Plant("ann", plan(1, 1, 1)), sign_up("bo"))
    auditor_id = give_role(plant.engineer, plant.factory, "bo", "auditor").text_at("id")
    for _ in 0..3 {
      produce_many_switches(plant, plant.status().int_at("posted") + 1)
    }

    start_download("download", auditor, "{plant.line}/switches.csv")
    if is_removed {
      expect plant.engineer.delete("{plant.factory}/people/{auditor_id}").status() == 204
    }

    rest = write_bytes_until("download", "", 5s, _ => false)
    expect rest.body.contains("u{plant.status().int_at("posted")}") == not is_removed
    expect rest.body.ends_with("\r\n0\r\n\r\n") == not is_removed
  })
}
