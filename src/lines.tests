import server/scenarios
import ./helpers { Plant, add_factory, add_line, give_role, plan, sign_up, with_server }

with scenarios

test "a plan's counts have to be from 1 to 1,000,000" {
  with_server(() => {
    ann = sign_up("ann")
    line = add_line(ann, add_factory(ann, "Acme"), plan(1, 1, 1))
    for bad in [0, -1, 1_000_001] {
      for settings in [plan(bad, 1, 1), plan(1, bad, 1), plan(1, 1, bad)] {
        expect ann.put("{line}/plan", settings).status() == 400
      }
    }

    expect ann.put("{line}/plan", plan(1_000_000, 1_000_000, 1_000_000)).status() == 200
  })
}

test "each change of plan is kept, and setting the same one again is no change" {
  with_server(() => {
    (ann, bo) = (sign_up("ann"), sign_up("bo"))
    factory = add_factory(ann, "Acme")
    line = add_line(ann, factory, plan(5, 4, 3))
    for _ in 0..2 {
      expect ann.put("{line}/plan", plan(9, 4, 3)).int_at("plan_number") == 2
    }

    expect bo.get(line).status() == 404

    _ = give_role(ann, factory, "bo", "auditor")
    expect bo.put("{line}/plan", plan(1, 4, 3)).status() == 403
    expect bo.get(line).json_at("plan") == plan(9, 4, 3)

    history = bo.get("{line}/plans")
    expect history.int_at("items.size") == 2 and history.json_at("items.0.plan") == plan(5, 4, 3)
  })
}

test "each line gets a seed of its own, and lines are listed in pages" {
  with_server(() => {
    ann = sign_up("ann")
    lines = "{add_factory(ann, "Acme")}/lines"
    for _ in 0..2 {
      _ = ann.post(lines, "\{\"name\":\"Press\",\"plan\":{plan(1, 1, 1)}\}")
    }

    first = ann.get("{lines}?limit=1")
    second = ann.get("{lines}?limit=1&cursor={first.text_at("next")}")
    expect first.int_at("items.0.seed") != second.int_at("items.0.seed")
    expect second.json_at("next") == "null"
  })
}

fn forecast_path(line: Str, clearance: Int, one_in: Int, watch_run: Int) -> Text {
  "{line}/forecast?clearance={clearance}&one_in={one_in}&watch_run={watch_run}"
}

test "a line shows its plan's AOQL, and forecasts what any other would do" {
  with_server(() => {
    (plant, bo) = (Plant("ann", plan(50, 10, 50)), sign_up("bo"))
    expect plant.status().int_at("aoql_ppm") == 28_593

    path = forecast_path(plant.line, 50, 5, 50)
    expect bo.get("{path}&defect_ppm=20000").status() == 404

    _ = give_role(plant.engineer, plant.factory, "bo", "auditor")
    expect bo.get("{path}&defect_ppm=20000").body
      == `{"inspected_ppm":295606,"outgoing_ppm":14088,"aoql_ppm":19714}`
    for bad in ["", "&defect_ppm=", "&defect_ppm=-1", "&defect_ppm=1000001"] {
      expect bo.get("{path}{bad}").status() == 400
    }

    expect bo.get("{forecast_path(plant.line, 50, 0, 50)}&defect_ppm=0").status() == 400
  })
}
