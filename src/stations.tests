import tasks
import server/scenarios { kill, start }
import ./helpers { Plant, post_results, post_units, with_server }

with scenarios

test "units take positions in order, and a serial that's posted again keeps its own" {
  with_server(() => {
    station = Plant("ann").station
    expect post_units(station, ["a", "b"]).int_at("units.1.position") == 2

    again = post_units(station, ["b", "c/1", "c/1"])
    expect again.int_at("units.0.position") == 2 and again.json_at("repeated") == `["b","c/1"]`
    expect station.get("/station/units?serial=c%2F1").int_at("position") == 3
    expect station.get("/station").int_at("next_position") == 4
    expect station.get("/station/units?serial=d").status() == 404

    // Another line may use the same serials.
    expect post_units(Plant("bo").station, ["b"]).int_at("units.0.position") == 1
  })
}

test "a batch with a bad serial or too many is refused" {
  with_server(() => {
    station = Plant("ann").station
    expect post_units(station, ["a", " "]).status() == 400
    expect post_units(station, ["a".repeat(101)]).status() == 400
    expect post_units(station, List.filled_by(1_001, i => "{i}")).status() == 400
    expect station.get("/station").int_at("next_position") == 1
  })
}

test "a result can't be changed, and a refused batch saves none of its results" {
  with_server(() => {
    station = Plant("ann").station
    _ = post_units(station, ["a", "b"])
    for _ in 0..2 { expect post_results(station, [("a", false)]).status() == 204 }

    changed = post_results(station, [("b", true), ("a", true)])
    expect changed.status() == 409 and changed.text_at("message").contains("results[1]")
    expect post_results(station, [("b", true), ("z", true)]).status() == 404

    kill()
    start([])
    expect station.get("/station/units?serial=a").json_at("conforms") == "false"
    expect station.get("/station/units?serial=b").json_at("conforms") == "null"
  })
}

test "stations that post at once share out the positions, and only one result wins" {
  with_server(() => {
    station = Plant("ann").station
    statuses = simulate(only: [], () => tasks.map_index(2, i => {
      _ = post_units(station, ["own {i}", "shared"])
      post_results(station, [("shared", i == 0)]).status()
    }))

    expect statuses.has(204) and statuses.has(409)
    expect station.get("/station").int_at("next_position") == 4
  })
}
