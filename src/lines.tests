import tasks
import server/scenarios { kill, start }
import ./helpers {
  Plant, add_factory, add_line, give_role, new_line, plan, post_units, put_limit, sign_up,
  with_server,
}

with scenarios

test "a plan's counts have to be from 1 to 1,000,000" {
  with_server(() => {
    ann = sign_up("ann")
    line = add_line(ann, add_factory(ann, "Acme"), plan(1, 1, 1))
    for bad in [0, -1, 1_000_001] {
      for settings in [plan(bad, 1, 1), plan(1, bad, 1), plan(1, 1, bad)] {
        expect ann.put("{line}/plan", settings).status() == 400
      }
    }

    expect ann.put("{line}/plan", plan(1_000_000, 1_000_000, 1_000_000)).status() == 200
  })
}

test "each change of plan is kept, and setting the same one again is no change" {
  with_server(() => {
    (ann, bo) = (sign_up("ann"), sign_up("bo"))
    factory = add_factory(ann, "Acme")
    line = add_line(ann, factory, plan(5, 4, 3))
    for _ in 0..2 {
      expect ann.put("{line}/plan", plan(9, 4, 3)).int_at("plan_number") == 2
    }

    expect bo.get(line).status() == 404

    _ = give_role(ann, factory, "bo", "auditor")
    expect bo.put("{line}/plan", plan(1, 4, 3)).status() == 403
    expect bo.get(line).json_at("plan") == plan(9, 4, 3)

    history = bo.get("{line}/plans")
    expect history.int_at("items.size") == 2 and history.json_at("items.0.plan") == plan(5, 4, 3)
  })
}

test "each line gets a seed of its own, and lines are listed in pages" {
  with_server(() => {
    ann = sign_up("ann")
    lines = "{add_factory(ann, "Acme")}/lines"
    for _ in 0..2 {
      _ = ann.post(lines, "\{\"name\":\"Press\",\"plan\":{plan(1, 1, 1)}\}")
    }

    first = ann.get("{lines}?limit=1")
    second = ann.get("{lines}?limit=1&cursor={first.text_at("next")}")
    expect first.int_at("items.0.seed") != second.int_at("items.0.seed")
    expect second.json_at("next") == "null"
  })
}

test "a line's seed has at most 15 digits, and its name at most 100 characters" {
  with_server(() => {
    ann = sign_up("ann")
    lines = "{add_factory(ann, "Acme")}/lines"
    settings = plan(1, 4, 1)
    for seed in [0, 999_999_999_999_999] {
      created = ann.post(lines, new_line("Press", settings, seed))
      expect created.status() == 201 and created.int_at("seed") == seed
      expect ann.get("/lines/{created.text_at("id")}").int_at("seed") == seed
    }

    for seed in [-1, 1_000_000_000_000_000] {
      expect ann.post(lines, new_line("Press", settings, seed)).status() == 400
    }

    expect ann.post(lines, new_line("é".repeat(100), settings)).status() == 201
    expect ann.post(lines, new_line("é".repeat(101), settings)).status() == 400
  })
}

fn forecast_path(line: Str, clearance: Int, one_in: Int, watch_run: Int) -> Text {
  "{line}/forecast?clearance={clearance}&one_in={one_in}&watch_run={watch_run}"
}

test "a line shows its plan's AOQL, and forecasts what any other would do" {
  with_server(() => {
    (plant, bo) = (Plant("ann", plan(50, 10, 50)), sign_up("bo"))
    expect plant.status().int_at("aoql_ppm") == 28_593

    path = forecast_path(plant.line, 50, 5, 50)
    expect bo.get("{path}&defect_ppm=20000").status() == 404

    _ = give_role(plant.engineer, plant.factory, "bo", "auditor")
    expect bo.get("{path}&defect_ppm=20000").body
      == `{"inspected_ppm":295606,"outgoing_ppm":14088,"aoql_ppm":19714,"least_clearance":null}`
    for bad in ["", "&defect_ppm=", "&defect_ppm=-1", "&defect_ppm=1000001"] {
      expect bo.get("{path}{bad}").status() == 400
    }

    expect bo.get("{forecast_path(plant.line, 50, 0, 50)}&defect_ppm=0").status() == 400
  })
}

fn expect_over_limit(reply: scenarios.Reply, aoql_ppm: Int, limit_ppm: Int) {
  expect reply.status() == 409 and reply.contains("over_limit")
  expect reply.contains("AOQL is {aoql_ppm} ppm") and reply.contains("limit of {limit_ppm} ppm")
}

test "a limit and a plan are each refused unless the plan meets the limit" {
  with_server(() => {
    plant = Plant("ann", plan(50, 10, 50))
    (ann, line) = (plant.engineer, plant.line)
    expect_over_limit(put_limit(ann, line, 28_592), 28_593, 28_592)
    expect plant.status().json_at("limit_ppm") == "null"
    expect ann.get("{line}/quality_limits").int_at("items.size") == 0

    limited = put_limit(ann, line, 28_593)
    expect limited.int_at("limit_ppm") == 28_593 and limited.body == plant.status().body
    expect ann.put("{line}/plan", plan(50, 5, 50)).status() == 200
    expect put_limit(ann, line, 20_000).status() == 200

    before = plant.status().body
    expect_over_limit(ann.put("{line}/plan", plan(73, 10, 50)), 20_151, 20_000)
    expect plant.status().body == before and ann.get("{line}/plans").int_at("items.size") == 2
    expect ann.put("{line}/plan", plan(74, 10, 50)).int_at("aoql_ppm") == 19_902

    expect put_limit(ann, line, none).json_at("limit_ppm") == "null"
    expect ann.put("{line}/plan", plan(73, 10, 50)).status() == 200
  })
}

test "a forecast gives the least clearance that meets the line's limit" {
  with_server(() => {
    plant = Plant("ann", plan(1, 1, 1))
    for (limit, clearance, one_in, watch_run, least) in [
      (20_000, 50, 10, 50, "74"),
      (20_000, 1, 5, 50, "50"),
      (1, 50, 10, 50, "null"),
      (1, 9, 1, 9, "1"),
    ] {
      expect put_limit(plant.engineer, plant.line, limit).status() == 200
      path = forecast_path(plant.line, clearance, one_in, watch_run)
      expect plant.engineer.get("{path}&defect_ppm=20000").json_at("least_clearance") == least
    }
  })
}

test "each change of limit is kept, and none changes a decision" {
  with_server(() => {
    plant = Plant("ann", plan(1, 4, 1))
    (ann, bo, line) = (plant.engineer, sign_up("bo"), plant.line)
    ann_id = ann.get("{plant.factory}/people").text_at("items.0.id")
    bo_id = give_role(ann, plant.factory, "bo", "engineer").text_at("id")
    plant.produce(".")
    expect put_limit(ann, line, none).status() == 200
    for engineer in [ann, bo] {
      limited = put_limit(engineer, line, 500_000)
      expect limited.text_at("mode") == "sampling" and limited.int_at("plan_number") == 1
    }

    posted = post_units(plant.station, ["u2", "u3", "u4", "u5"])
    expect List.filled_by(4, i => posted.text_at("units.{i}.decision")).join(" ")
      == "pass pass pull pass"
    expect put_limit(bo, line, none).text_at("mode") == "sampling"

    kill()
    start([])
    first = ann.get("{line}/quality_limits?limit=1")
    second = ann.get("{line}/quality_limits?limit=1&cursor={first.text_at("next")}")
    expect second.json_at("next") == "null"
    for (page, ppm, position, set_by) in [
      (first, "500000", 2, ann_id),
      (second, "null", 6, bo_id),
    ] {
      expect page.json_at("items.0.limit_ppm") == ppm
      expect page.int_at("items.0.first_position") == position
      expect page.text_at("items.0.set_by") == set_by
    }

    expect first.text_at("items.0.set_at").starts_with("2027-03-01T09:")
  })
}

test "only an engineer sets a limit, which has to be given, and binds no rerun" {
  with_server(() => {
    (plant, bo) = (Plant("ann", plan(1, 1, 1)), sign_up("bo"))
    (ann, line) = (plant.engineer, plant.line)
    for ppm in [1_000_000, 1] { expect put_limit(ann, line, ppm).status() == 200 }
    expect ann.get("{line}/rerun?clearance=50&one_in=10&watch_run=50").status() == 200

    expect ann.put("{line}/quality_limit", `{}`).status() == 400
    for bad in [0, 1_000_001] { expect put_limit(ann, line, bad).status() == 400 }

    expect put_limit(bo, line, 2).status() == 404
    expect bo.get("{line}/quality_limits").status() == 404

    _ = give_role(ann, plant.factory, "bo", "auditor")
    for ppm in [some(1), some(2), none] { expect put_limit(bo, line, ppm).status() == 403 }
    expect bo.get("{line}/quality_limits").int_at("items.size") == 2
    expect plant.status().int_at("limit_ppm") == 1
  })
}

test "when a looser plan and a tighter limit are set at once, just one is accepted" {
  with_server(() => {
    (plant, bo) = (Plant("ann", plan(50, 5, 50)), sign_up("bo"))
    _ = give_role(plant.engineer, plant.factory, "bo", "engineer")
    statuses = simulate(
      only: [],
      () => tasks.all(
        () => plant.engineer.put("{plant.line}/plan", plan(50, 10, 50)).status(),
        () => put_limit(bo, plant.line, 20_000).status(),
      ),
    )

    shown = (plant.status().int_at("aoql_ppm"), plant.status().json_at("limit_ppm"))
    expect (statuses == (200, 409) and shown == (28_593, "null"))
      or (statuses == (409, 200) and shown == (19_714, "20000"))
  })
}

test "whatever fails, a limit and its record are saved together" {
  set_time_limit(120s)
  with_server(() => {
    plant = Plant("ann")
    reply = simulate(() => put_limit(plant.engineer, plant.line, 500_000))

    is_set = plant.status().json_at("limit_ppm") == "500000"
    expect is_set or reply.end is not :status(200)
    changes = plant.engineer.get("{plant.line}/quality_limits").int_at("items.size")
    expect changes == if is_set { 1 } else { 0 }
  })
}
