// These tests find each route by themselves, including any that's added later.
import server/access_test { Customer }
import server/request_search
import server/scenarios { TestClient, anonymous }
import server/two_worlds
import ./helpers {
  Plant, add_factory, add_line, add_station, give_role, plan, post_losses, post_results, post_units,
  put_limit, sign_up, with_server,
}

with scenarios

fn set_up_customer(name: Str) -> Customer {
  (engineer, auditor, spare) = (sign_up(name), sign_up("{name}-audit"), sign_up("{name}-spare"))
  factory = add_factory(engineer, "{name} works")
  _ = give_role(engineer, factory, "{name}-audit", "auditor")
  spare_id = give_role(engineer, factory, "{name}-spare", "engineer").text_at("id")
  line = add_line(engineer, factory, plan(3, 2, 2), "{name} press")
  _ = engineer.put("{line}/plan", plan(1, 2, 2))
  _ = put_limit(engineer, line, 400_000)
  station = add_station(engineer, line, "{name}-gauge")
  _ = post_units(station, List.filled_by(8, i => "{name} unit {i}"))
  _ = post_results(station, List.filled_by(6, i => ("{name} unit {i}", i == 0)))
  _ = post_losses(station, ["{name} unit 6"])
  _ = station.get("/station/units?serial={name}+unit+0")
  Customer {
    people: [engineer, auditor, station],
    refused: [(auditor, "POST /factories/:factory/*"), (auditor, "POST PUT DELETE /lines/*")],
    leavers: [
      (spare, engineer.new_request("DELETE", "{factory}/people/{spare_id}?keys=revoke", "")),
    ],
  }
}

test "each route keeps factories apart" {
  set_time_limit(5m)

  // An engineer may give a role to any account, since one auditor may serve several factories.
  access_test.run(with_server, set_up_customer, [
    :shared_input("POST /factories/:factory/people", "name"),
  ])
}

test "no sequence of requests breaks a rule" (seed: request_search.Seed) {
  request_search.run(with_server, seed, set_up_customer)
}

test "another factory can't tell that a line exists, even given its id" {
  set_time_limit(5m)
  two_worlds.run(with_server, worlds => {
    (ann, bo) = (Plant("ann"), Plant("bo"))
    outsiders = [bo.engineer, bo.station, anonymous()]
    created = worlds.secretly(owner: ann.engineer, outsiders: outsiders, () => {
      ann.engineer.post("{ann.factory}/lines", "\{\"name\":\"Lathe\",\"plan\":{plan(3, 2, 2)}\}")
    })

    try_removing_engineer(outsiders, ann)
    worlds.also_get(trials_of("/lines/{created.text_at("id")}"))
  })
}

test "another factory can't tell what a line has made, or how it turned out" {
  set_time_limit(5m)
  two_worlds.run(with_server, worlds => {
    (ann, bo) = (Plant("ann", plan(1, 1, 1)), Plant("bo", plan(1, 1, 1)))
    outsiders = [bo.engineer, bo.station, anonymous()]
    bo.produce(".")
    _ = worlds.secretly(owner: ann.engineer, outsiders: outsiders, () => {
      ann.produce(".xx")
      _ = put_limit(ann.engineer, ann.line, 400_000)
      ann.engineer.put("{ann.line}/plan", plan(2, 3, 4))
    })

    try_removing_engineer(outsiders, ann)
    worlds.also_get(trials_of(ann.line) + trials_of(bo.line) + ["/station/units?serial=u2"])
  })
}

// `two_worlds` can't make up the requests in these two helpers by itself.
fn try_removing_engineer(outsiders: [TestClient], plant: Plant) {
  people = "{plant.factory}/people"
  engineer_id = plant.engineer.get(people).text_at("items.0.id")
  for outsider in outsiders { _ = outsider.delete("{people}/{engineer_id}") }
}

fn trials_of(line: Str) -> List<Text> {
  settings = "clearance=1&one_in=1&watch_run=1"
  ["rerun?", "rerun.csv?", "forecast?defect_ppm=1&"].map(route => "{line}/{route}{settings}")
}
