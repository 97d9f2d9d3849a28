import tasks
import server/scenarios { Reply, TestClient, kill, set_disk_fault, start, wait }
import ./helpers {
  Plant, add_line, add_station, cells, columns, numbered, plan, post_entries, post_losses,
  post_results, post_units, report_of, with_server,
}

with scenarios

test "units take positions in order, and a serial that's posted again keeps its own" {
  with_server(() => {
    station = Plant("ann").station
    expect post_units(station, ["a", "b"]).int_at("units.1.position") == 2

    again = post_units(station, ["b", "c/1", "c/1"])
    expect again.int_at("units.0.position") == 2 and again.json_at("repeated") == `["b","c/1"]`
    expect station.get("/station/units?serial=c%2F1").int_at("position") == 3
    expect station.get("/station").int_at("next_position") == 4
    expect station.get("/station/units?serial=d").status() == 404

    // Another line may use the same serials.
    expect post_units(Plant("bo").station, ["b"]).int_at("units.0.position") == 1
  })
}

test "a batch with a bad serial or too many is refused" {
  with_server(() => {
    station = Plant("ann").station
    expect post_units(station, ["a", " "]).status() == 400
    expect post_units(station, ["a".repeat(101)]).status() == 400
    expect post_units(station, List.filled_by(1_001, i => "{i}")).status() == 400
    expect station.get("/station").int_at("next_position") == 1
  })
}

test "a batch may be empty, and a serial's size is counted in bytes" {
  with_server(() => {
    station = Plant("ann", plan(1, 4, 1)).station
    empty = post_units(station, [])
    expect empty.status() == 200 and empty.body == `{"units":[],"repeated":[]}`
    expect post_results(station, []).status() == 204

    expect post_units(station, ["é".repeat(51)]).status() == 400
    expect post_units(station, ["é".repeat(50)]).int_at("units.0.position") == 1
  })
}

test "a result can't be changed, and a refused batch saves none of its results" {
  with_server(() => {
    station = Plant("ann").station
    _ = post_units(station, ["a", "b"])
    for _ in 0..2 { expect post_results(station, [("a", false)]).status() == 204 }

    changed = post_results(station, [("b", true), ("a", true)])
    expect changed.status() == 409 and changed.text_at("message").contains("results[1]")
    expect post_results(station, [("b", true), ("z", true)]).status() == 404

    kill()
    start([])
    expect station.get("/station/units?serial=a").json_at("conforms") == "false"
    expect station.get("/station/units?serial=b").json_at("conforms") == "null"
  })
}

test "stations that post at once share out the positions, and only one result wins" {
  with_server(() => {
    station = Plant("ann").station
    statuses = simulate(only: [], () => tasks.map_index(2, i => {
      _ = post_units(station, ["own {i}", "shared"])
      post_results(station, [("shared", i == 0)]).status()
    }))

    expect statuses.has(204) and statuses.has(409)
    expect station.get("/station").int_at("next_position") == 4
  })
}

test "a small factory's post doesn't wait behind a busy factory's uploads" {
  with_server(() => {
    (busy, small) = (Plant("ann"), Plant("bo"))
    lines = List.filled_by(4, _ => add_line(busy.engineer, busy.factory, plan(2, 4, 2)))
    stations = lines.map(line => add_station(busy.engineer, line))
    backlog: List<Text> = List.filled_by(501, i => "{i}")

    set_disk_fault(:slow(100ms))
    (uploads, saved_first) = tasks.all(
      () => tasks.map(stations, station => post_units(station, backlog).status()),
      () => {
        wait(50ms)
        expect post_units(small.station, ["a"]).status() == 200
        busy.engineer.get("{busy.factory}/lines").body.count(`"posted":501`)
      },
    )
    expect uploads.all(status => status == 200) and saved_first <= 2
  })
}

fn selections(station: TestClient, query: Str = "") -> Text {
  listed = station.get("/station/selections{query}")
  List
    .filled_by(listed.int_at("units.size"), i => {
      "{listed.int_at("units.{i}.position")}:{listed.text_at("units.{i}.decision")}"
    })
    .join(" ")
}

// With this seed and plan, sampling that begins at 2 selects 4, 7, 10 and 16.
test "a station sees coming units as far as the first result that could switch the line" {
  with_server(() => {
    plant = Plant("ann", plan(1, 4, 1))
    expect selections(plant.station) == "1:pull"
    plant.produce(".")
    expect selections(plant.station) == "2:pass 3:pass 4:pull 5:pass 6:pass 7:pull"
    expect selections(plant.station, "?from=1&limit=2") == "1:pull 2:pass"
    expect selections(plant.station, "?from={Int.max_value()}") == ""

    // Units 4 and 7 could both be defects, so 8 has to wait.
    posted = post_units(plant.station, numbered(2, 8))
    expect posted.text_at("units.5.decision") == "pull"
    expect posted.text_at("units.6.decision") == "hold"

    second_conforms = each(true, false)
    _ = post_results(plant.station, [("u4", false), ("u7", second_conforms)])
    wait(1s)
    expect selections(plant.station, "?from=8")
      == if second_conforms {
        "8:pass 9:pass 10:pull 11:pass 12:pass 13:pass 14:pass 15:pass 16:pull"
      } else {
        "8:pull"
      }
  })
}

test "each reply holds a unit only if its decision isn't settled" {
  with_server(() => {
    plant = Plant("ann", plan(1, 4, 1))
    plant.produce(".")
    serials = numbered(2, 8)
    decisions: List<Text> = ["pass", "pass", "pull", "pass", "pass", "pull", "hold"]
    posted = post_units(plant.station, serials)
    expect List.filled_by(7, i => posted.text_at("units.{i}.decision")) == decisions

    wait(1s)
    expect plant.status().text_at("waiting_for") == "u4"
    lookups = serials.map(serial => plant.station.get("/station/units?serial={serial}"))
    expect lookups.map(lookup => lookup.text_at("decision")) == decisions
    expect selections(plant.station, "?from=2")
      == "2:pass 3:pass 4:pull 5:pass 6:pass 7:pull 8:hold"
  })
}

test "a new plan applies from the next unit that's posted" {
  with_server(() => {
    plant = Plant("ann", plan(1, 4, 1))
    plant.produce(".")
    _ = post_units(plant.station, ["u2", "u3", "u4", "u5"])
    _ = plant.engineer.put("{plant.line}/plan", plan(2, 4, 1))
    expect selections(plant.station, "?from=3") == "3:pass 4:pull 5:pass 6:pull 7:pull"
    expect plant.status().text_at("mode") == "full"
    expect plant.engineer.get("{plant.line}/plans").int_at("items.1.first_position") == 6
  })
}

// Lets the replay catch up, and returns the line's mode, how far it has got and what it waits for.
fn progress_of(plant: Plant) -> Text {
  wait(1s)
  status = plant.status()
  "{status.text_at("mode")} {status.int_at("replayed")} {status.json_at("waiting_for")}"
}

// Returns the decision, `conforms` and `lost` of the unit that's at this place in the reply.
fn told(reply: Reply, place: Str = "") -> Text {
  decision = reply.text_at("{place}decision")
  "{decision} {reply.json_at("{place}conforms")} {reply.json_at("{place}lost")}"
}

fn look_up(plant: Plant, serial: Str) -> Text {
  told(plant.station.get("/station/units?serial={serial}"))
}

// Returns each unit's result and the time of that, from decisions.csv.
fn inspections(plant: Plant) -> List<List<Text>> {
  cells(plant.engineer.get("{plant.line}/decisions.csv"), ["result", "inspected_at"])
}

// The line has u1 to u8, and selects u1, which conforms, u4, which is lost, and u7.
fn plant_with_loss() -> Plant {
  plant = Plant("ann", plan(1, 4, 1))
  _ = post_units(plant.station, numbered(1, 8))
  _ = post_results(plant.station, [("u1", true)])
  expect progress_of(plant) == `sampling 3 "u4"` and look_up(plant, "u8") == "hold null false"
  expect post_losses(plant.station, ["u4"]).status() == 204
  plant
}

test "a line goes on past a lost unit, which isn't a defect" {
  with_server(() => {
    plant = plant_with_loss()
    expect progress_of(plant) == `sampling 6 "u7"`
    expect ["u1", "u4", "u7", "u8"].map(serial => look_up(plant, serial))
      == ["pull true false", "pull null true", "pull null false", "pass null false"]
    expect told(post_units(plant.station, ["u4"]), "units.0.") == "pull null true"

    listed = plant.station.get("/station/selections?from=1")
    expect told(listed, "units.3.") == "pull null true"
    expect told(listed, "units.8.") == "pass null false"

    _ = post_results(plant.station, [("u7", false)])
    expect progress_of(plant) == "watch 8 null" and look_up(plant, "u7") == "pull false false"
    expect columns(plant.engineer.get("{plant.line}/switches.csv"), ["serial", "reason"])
      == ["u1 cleared"]
    expect report_of(plant) == "8 3 1 1 3 500000 375000"
  })
}

test "a loss is final, and a refused batch saves none of its losses" {
  with_server(() => {
    plant = plant_with_loss()
    _ = post_results(plant.station, [("u7", false)])
    wait(1m)
    before = inspections(plant)
    expect post_losses(plant.station, ["u4"]).status() == 204

    for changed in [
      post_results(plant.station, [("u4", true)]),
      post_results(plant.station, [("u4", false)]),
      post_losses(plant.station, ["u5", "u1"]),
      post_losses(plant.station, ["u7"]),
      post_entries(plant.station, [
        `{"serial":"u5","lost":true}`,
        `{"serial":"u5","conforms":true}`,
      ]),
    ] {
      expect changed.status() == 409 and changed.text_at("error") == "different_result"
    }

    unknown = post_losses(plant.station, ["u99"])
    expect unknown.status() == 404 and unknown.text_at("error") == "unknown_serial"
    expect look_up(plant, "u5") == "pass null false" and inspections(plant) == before
  })
}

test "a passed unit may be lost, and the sheet has each loss after a restart" {
  with_server(() => {
    plant = plant_with_loss()
    _ = post_results(plant.station, [("u7", false)])
    wait(1s)
    expect post_losses(plant.station, ["u2"]).status() == 204
    expect look_up(plant, "u2") == "pass null true"
    expect report_of(plant) == "8 3 1 1 3 500000 375000"

    kill()
    start([])
    rows = inspections(plant)
    expect rows[1][0] == "lost" and rows[2] == ["", ""] and rows[3][0] == "lost"
    expect "" < rows[3][1] < rows[1][1]
  })
}

test "an entry has either a result or a loss, and null counts as left out" {
  with_server(() => {
    plant = plant_with_loss()
    for (fields, message) in [
      (`,"lost":true,"conforms":true`, "lost: must be true, and sent without conforms"),
      (`,"lost":true,"conforms":false`, "lost: must be true, and sent without conforms"),
      (`,"lost":false,"conforms":true`, "lost: must be true, and sent without conforms"),
      (`,"lost":false`, "lost: must be true, and sent without conforms"),
      ("", "conforms: is needed"),
      (`,"lost":null,"conforms":null`, "conforms: is needed"),
    ] {
      entry = "\{\"serial\":\"u5\"{fields}\}"
      expect post_entries(plant.station, [entry]).status() == 400

      // It's refused as malformed even after an entry that has no unit.
      second = post_entries(plant.station, [`{"serial":"u99","lost":true}`, entry])
      expect second.status() == 400 and second.text_at("message") == "results[1].{message}"
    }

    expect look_up(plant, "u5") == "pass null false"
    expect post_entries(plant.station, [`{"serial":"u5","lost":true,"conforms":null}`]).status()
      == 204
    expect post_entries(plant.station, [`{"serial":"u6","lost":null,"conforms":true}`]).status()
      == 204
    expect look_up(plant, "u5") == "pass null true" and look_up(plant, "u6") == "pass true false"
  })
}

test "losses and results may share a batch, in any order" {
  with_server(() => {
    plant = Plant("ann", plan(1, 4, 1))
    _ = post_units(plant.station, numbered(1, 9))
    batch: List<Text> = [
      `{"serial":"u7","lost":true}`,
      `{"serial":"u4","lost":true}`,
      `{"serial":"u1","conforms":true}`,
    ]
    expect post_entries(plant.station, batch).status() == 204
    expect progress_of(plant) == "sampling 9 null"
    expect report_of(plant) == "9 3 2 0 0 0 0"
  })
}

test "a line goes on past a lost unit in every mode, and stays in that mode" {
  with_server(() => {
    plant = Plant("ann", plan(2, 1, 1))
    for index, (result, mode) in [
      (".", "full"),
      ("?", "full"),
      (".", "full"),
      (".", "sampling"),
      ("?", "sampling"),
      ("x", "watch"),
      ("?", "watch"),
      ("x", "full"),
    ] {
      plant.produce(result, first: index + 1)
      expect progress_of(plant) == "{mode} {index + 1} null"
    }

    expect report_of(plant) == "8 8 3 2 0 250000 0"
  })
}

test "of a loss and a result that are posted at once, only one wins" {
  with_server(() => {
    plant = Plant("ann", plan(1, 4, 1))
    _ = post_units(plant.station, ["u1"])
    statuses = simulate(
      only: [],
      () => tasks.all(
        () => post_losses(plant.station, ["u1"]).status(),
        () => post_results(plant.station, [("u1", true)]).status(),
      ),
    )

    if statuses == (204, 409) {
      expect look_up(plant, "u1") == "pull null true" and progress_of(plant) == "full 1 null"
    } else {
      expect statuses == (409, 204)
      expect look_up(plant, "u1") == "pull true false" and progress_of(plant) == "sampling 1 null"
    }
  })
}

test "a post that's repeated with an idempotency key isn't left on hold" {
  with_server(() => {
    plant = Plant("ann", plan(1, 4, 1))
    repeater = plant.station.with_header("idempotency-key", "0123456789abcdef")
    expect told(post_units(repeater, ["u1", "u2"]), "units.1.") == "hold null false"
    _ = post_results(plant.station, [("u1", true)])
    wait(1s)

    again = post_units(repeater, ["u1", "u2"])
    expect told(again, "units.0.") == "pull true false"
    expect told(again, "units.1.") == "pass null false"
    expect again.status() == 200 and again.json_at("repeated") == `["u1","u2"]`
    expect again.body == post_units(plant.station, ["u1", "u2"]).body

    next = post_units(repeater, ["u3"])
    expect next.status() == 200 and told(next, "units.0.") == "pass null false"
    expect next.int_at("units.0.position") == 3 and plant.status().int_at("posted") == 3
  })
}

test "a post of units ignores even a malformed or used idempotency key, but one of results doesn't" {
  with_server(() => {
    station = Plant("ann").station
    for key in ["", "two words", "k".repeat(1_000)] {
      expect post_units(station.with_header("idempotency-key", key), ["a", "b"]).status() == 200
    }

    repeater = station.with_header("idempotency-key", "0123456789abcdef")
    expect post_results(repeater, [("a", true)]).status() == 204
    expect post_units(repeater, ["c"]).status() == 200
    expect post_results(repeater, [("b", true)]).text_at("error") == "key_reused"
  })
}
