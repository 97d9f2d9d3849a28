// These tests find each route by themselves, including any that's added later.
import server/access_test { Customer }
import server/request_search
import server/scenarios
import ./helpers {
  add_factory, add_line, add_station, give_role, plan, post_results, post_units, sign_up,
  with_server,
}

with scenarios

fn set_up_customer(name: Str) -> Customer {
  (engineer, auditor, spare) = (sign_up(name), sign_up("{name}-audit"), sign_up("{name}-spare"))
  factory = add_factory(engineer, "{name} works")
  _ = give_role(engineer, factory, "{name}-audit", "auditor")
  spare_id = give_role(engineer, factory, "{name}-spare", "engineer").text_at("id")
  line = add_line(engineer, factory, plan(3, 2, 2), "{name} press")
  _ = engineer.put("{line}/plan", plan(1, 2, 2))
  station = add_station(engineer, line, "{name}-gauge")
  _ = post_units(station, List.filled_by(8, i => "{name} unit {i}"))
  _ = post_results(station, List.filled_by(6, i => ("{name} unit {i}", i == 0)))
  _ = station.get("/station/units?serial={name}+unit+0")
  Customer {
    people: [engineer, auditor, station],
    refused: [(auditor, "POST /factories/:factory/*"), (auditor, "POST PUT DELETE /lines/*")],
    leavers: [(spare, engineer.new_request("DELETE", "{factory}/people/{spare_id}", ""))],
  }
}

test "each route keeps factories apart" {
  set_time_limit(5m)

  // An engineer may give a role to any account, since one auditor may serve several factories.
  access_test.run(with_server, set_up_customer, [
    :shared_input("POST /factories/:factory/people", "name"),
  ])
}

test "no sequence of requests breaks a rule" (seed: request_search.Seed) {
  request_search.run(with_server, seed, set_up_customer)
}
