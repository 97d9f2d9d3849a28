import tasks
import server/scenarios { TestClient, kill, set_disk_fault, start, wait }
import ./helpers { Plant, add_line, add_station, plan, post_results, post_units, with_server }

with scenarios

test "units take positions in order, and a serial that's posted again keeps its own" {
  with_server(() => {
    station = Plant("ann").station
    expect post_units(station, ["a", "b"]).int_at("units.1.position") == 2

    again = post_units(station, ["b", "c/1", "c/1"])
    expect again.int_at("units.0.position") == 2 and again.json_at("repeated") == `["b","c/1"]`
    expect station.get("/station/units?serial=c%2F1").int_at("position") == 3
    expect station.get("/station").int_at("next_position") == 4
    expect station.get("/station/units?serial=d").status() == 404

    // Another line may use the same serials.
    expect post_units(Plant("bo").station, ["b"]).int_at("units.0.position") == 1
  })
}

test "a batch with a bad serial or too many is refused" {
  with_server(() => {
    station = Plant("ann").station
    expect post_units(station, ["a", " "]).status() == 400
    expect post_units(station, ["a".repeat(101)]).status() == 400
    expect post_units(station, List.filled_by(1_001, i => "{i}")).status() == 400
    expect station.get("/station").int_at("next_position") == 1
  })
}

test "a result can't be changed, and a refused batch saves none of its results" {
  with_server(() => {
    station = Plant("ann").station
    _ = post_units(station, ["a", "b"])
    for _ in 0..2 { expect post_results(station, [("a", false)]).status() == 204 }

    changed = post_results(station, [("b", true), ("a", true)])
    expect changed.status() == 409 and changed.text_at("message").contains("results[1]")
    expect post_results(station, [("b", true), ("z", true)]).status() == 404

    kill()
    start([])
    expect station.get("/station/units?serial=a").json_at("conforms") == "false"
    expect station.get("/station/units?serial=b").json_at("conforms") == "null"
  })
}

test "stations that post at once share out the positions, and only one result wins" {
  with_server(() => {
    station = Plant("ann").station
    statuses = simulate(only: [], () => tasks.map_index(2, i => {
      _ = post_units(station, ["own {i}", "shared"])
      post_results(station, [("shared", i == 0)]).status()
    }))

    expect statuses.has(204) and statuses.has(409)
    expect station.get("/station").int_at("next_position") == 4
  })
}

test "a small factory's post doesn't wait behind a busy factory's uploads" {
  with_server(() => {
    (busy, small) = (Plant("ann"), Plant("bo"))
    lines = List.filled_by(4, _ => add_line(busy.engineer, busy.factory, plan(2, 4, 2)))
    stations = lines.map(line => add_station(busy.engineer, line))
    backlog: List<Text> = List.filled_by(501, i => "{i}")

    set_disk_fault(:slow(100ms))
    (uploads, saved_first) = tasks.all(
      () => tasks.map(stations, station => post_units(station, backlog).status()),
      () => {
        wait(50ms)
        expect post_units(small.station, ["a"]).status() == 200
        busy.engineer.get("{busy.factory}/lines").body.count(`"posted":501`)
      },
    )
    expect uploads.all(status => status == 200) and saved_first <= 2
  })
}

fn selections(station: TestClient, query: Str = "") -> Text {
  listed = station.get("/station/selections{query}")
  List
    .filled_by(listed.int_at("units.size"), i => {
      "{listed.int_at("units.{i}.position")}:{listed.text_at("units.{i}.decision")}"
    })
    .join(" ")
}

// With this seed and plan, sampling that begins at 2 selects 4, 7, 10 and 16.
test "a station sees coming units as far as the first result that could switch the line" {
  with_server(() => {
    plant = Plant("ann", plan(1, 4, 1))
    expect selections(plant.station) == "1:pull"
    plant.produce(".")
    expect selections(plant.station) == "2:pass 3:pass 4:pull 5:pass 6:pass 7:pull"
    expect selections(plant.station, "?from=1&limit=2") == "1:pull 2:pass"
    expect selections(plant.station, "?from={Int.max_value()}") == ""

    // Units 4 and 7 could both be defects, so 8 has to wait.
    posted = post_units(plant.station, List.filled_by(7, i => "u{i + 2}"))
    expect posted.text_at("units.5.decision") == "pull"
    expect posted.text_at("units.6.decision") == "hold"

    second_conforms = each(true, false)
    _ = post_results(plant.station, [("u4", false), ("u7", second_conforms)])
    wait(1s)
    expect selections(plant.station, "?from=8")
      == if second_conforms {
        "8:pass 9:pass 10:pull 11:pass 12:pass 13:pass 14:pass 15:pass 16:pull"
      } else {
        "8:pull"
      }
  })
}

test "each reply holds a unit only if its decision isn't settled" {
  with_server(() => {
    plant = Plant("ann", plan(1, 4, 1))
    plant.produce(".")
    serials: List<Text> = List.filled_by(7, i => "u{i + 2}")
    decisions: List<Text> = ["pass", "pass", "pull", "pass", "pass", "pull", "hold"]
    posted = post_units(plant.station, serials)
    expect List.filled_by(7, i => posted.text_at("units.{i}.decision")) == decisions

    wait(1s)
    expect plant.status().text_at("waiting_for") == "u4"
    lookups = serials.map(serial => plant.station.get("/station/units?serial={serial}"))
    expect lookups.map(lookup => lookup.text_at("decision")) == decisions
    expect selections(plant.station, "?from=2")
      == "2:pass 3:pass 4:pull 5:pass 6:pass 7:pull 8:hold"
  })
}

test "a new plan applies from the next unit that's posted" {
  with_server(() => {
    plant = Plant("ann", plan(1, 4, 1))
    plant.produce(".")
    _ = post_units(plant.station, ["u2", "u3", "u4", "u5"])
    _ = plant.engineer.put("{plant.line}/plan", plan(2, 4, 1))
    expect selections(plant.station, "?from=3") == "3:pass 4:pull 5:pass 6:pull 7:pull"
    expect plant.status().text_at("mode") == "full"
    expect plant.engineer.get("{plant.line}/plans").int_at("items.1.first_position") == 6
  })
}
