import tasks
import server/scenarios { TestClient, anonymous }
import ./helpers {
  Plant, add_factory, add_line, add_station, give_role, named, plan, sign_up, with_server,
}

with scenarios

test "a member can create up to 20 named factories" {
  with_server(() => {
    ann = sign_up("ann")
    expect anonymous().post("/factories", named("Acme")).status() == 401
    expect ann.post("/factories", named(" ")).status() == 400
    for _ in 0..20 {
      expect ann.post("/factories", named("Acme")).text_at("name") == "Acme"
    }

    expect ann.post("/factories", named("Acme")).status() == 409
    expect sign_up("bo").post("/factories", named("Acme")).status() == 201
  })
}

test "an auditor reads, a stranger sees nothing, and a removed person becomes a stranger" {
  with_server(() => {
    (ann, bo) = (sign_up("ann"), sign_up("bo"))
    factory = add_factory(ann, "Acme")
    expect bo.get("{factory}/people").status() == 404
    expect give_role(ann, factory, "nobody", "auditor").status() == 404

    bo_id = give_role(ann, factory, "bo", "auditor").text_at("id")
    expect bo.get("/factories").text_at("items.0.role") == "auditor"
    expect bo.get("{factory}/people").int_at("items.size") == 2
    expect give_role(bo, factory, "bo", "engineer").status() == 403

    expect ann.delete("{factory}/people/{bo_id}").status() == 204
    expect bo.get("{factory}/people").status() == 404
    expect bo.get("/factories").int_at("items.size") == 0
  })
}

test "an auditor may leave, but can't remove anyone else" {
  with_server(() => {
    (ann, bo, _) = (sign_up("ann"), sign_up("bo"), sign_up("cy"))
    factory = add_factory(ann, "Acme")
    ids = ["bo", "cy"].map(name => give_role(ann, factory, name, "auditor").text_at("id"))
    expect bo.delete("{factory}/people/{ids[1]}").status() == 403
    expect bo.delete("{factory}/people/{ids[0]}").status() == 204
    expect ann.get("{factory}/people").int_at("items.size") == 2
  })
}

test "someone who was removed can't get an old reply by repeating its request" {
  with_server(() => {
    (ann, bo, _) = (sign_up("ann"), sign_up("bo"), sign_up("cy"))
    factory = add_factory(ann, "Acme")
    bo_id = give_role(ann, factory, "bo", "engineer").text_at("id")
    repeater = bo.with_header("idempotency-key", "0123456789abcdef")
    cy_id = give_role(repeater, factory, "cy", "auditor").text_at("id")
    expect give_role(repeater, factory, "cy", "auditor").contains(cy_id)

    _ = ann.delete("{factory}/people/{bo_id}")
    expect not give_role(repeater, factory, "cy", "auditor").contains(cy_id)
  })
}

test "when the last two engineers step down at once, one has to stay" {
  with_server(() => {
    names: List<Text> = ["ann", "bo"]
    people = names.map(name => sign_up(name))
    factory = add_factory(people[0], "Acme")
    _ = give_role(people[0], factory, "bo", "engineer")
    statuses = simulate(only: [], () => {
      tasks.map_index(2, i => give_role(people[i], factory, names[i], "auditor").status())
    })

    expect statuses.has(200) and statuses.has(409)
  })
}

// Ann and Bob are engineers of a factory with two lines. The stations have Bob's key for each line,
// Ann's for the first, and Bob's for a factory of his own.
data Works {
  ann: TestClient,
  bob: TestClient,
  ann_id: Text,
  bob_id: Text,
  factory: Text,
  lines: List<Text>,
  stations: List<TestClient>,
}

fn Works.new() -> Works {
  (ann, bob) = (sign_up("ann"), sign_up("bob"))
  factory = add_factory(ann, "Acme")
  ann_id = ann.get("{factory}/people").text_at("items.0.id")
  bob_id = give_role(ann, factory, "bob", "engineer").text_at("id")
  lines: List<Text> = List.filled_by(2, _ => add_line(ann, factory, plan(2, 2, 2)))
  own_line = add_line(bob, add_factory(bob, "Bob works"), plan(2, 2, 2))
  stations: List<TestClient> = [
    add_station(bob, lines[0]),
    add_station(bob, lines[1]),
    add_station(ann, lines[0]),
    add_station(bob, own_line),
  ]
  Works { ann, bob, ann_id, bob_id, factory, lines, stations }
}

fn Works.remove(self, by: TestClient, member_id: Str, query: Str = "") -> scenarios.Reply {
  by.delete("{@factory}/people/{member_id}{query}")
}

fn Works.key_statuses(self) -> List<Int> {
  @stations.map(station => station.get("/station").status())
}

// Returns "" for someone who has no role in the factory.
fn Works.role_of(self, person: TestClient) -> Text {
  listed = person.get("/factories")
  for i in 0..listed.int_at("items.size") {
    if listed.text_at("items.{i}.name") == "Acme" { return listed.text_at("items.{i}.role") }
  }

  ""
}

test "an engineer who has keys isn't removed without a choice about them" {
  with_server(() => {
    works = Works()
    refusal = works.remove(works.ann, works.bob_id)
    expect refusal.status() == 409 and refusal.text_at("error") == "has_keys"
    expect refusal.text_at("message").contains(" 2 ")

    (stranger, auditor) = (sign_up("cy"), sign_up("di"))
    _ = give_role(works.ann, works.factory, "di", "auditor")
    for query in ["", "?keys=revoke", "?keys=keep"] {
      expect works.remove(stranger, works.bob_id, query).status() == 404
      expect works.remove(auditor, works.bob_id, query).status() == 403
    }

    expect works.role_of(works.bob) == "engineer"
    expect works.key_statuses() == [200, 200, 200, 200]
  })
}

test "revoking ends just the keys that the leaver made for that factory" {
  with_server(() => {
    works = Works()
    expect works.remove(works.ann, works.bob_id, "?keys=revoke").status() == 204
    expect works.key_statuses() == [401, 401, 200, 200]
  })
}

test "only another engineer may keep someone's keys, and an auditor has nothing to choose" {
  with_server(() => {
    works = Works()
    expect give_role(works.bob, works.factory, "bob", "auditor", "?keys=keep").status() == 403
    expect works.role_of(works.bob) == "engineer"
    expect give_role(works.ann, works.factory, "bob", "auditor", "?keys=keep").status() == 200
    expect works.remove(works.bob, works.bob_id, "?keys=revoke").status() == 204
    expect works.key_statuses() == [200, 200, 200, 200]
  })
}

test "revoked keys need no choice, and the last engineer keeps her role and her key" {
  with_server(() => {
    works = Works()
    for line in works.lines {
      key = works.bob.get("{line}/keys").text_at("items.0.id")
      expect works.bob.delete("{line}/keys/{key}").status() == 204
    }

    expect works.remove(works.bob, works.bob_id).status() == 204
    expect works.remove(works.ann, works.ann_id, "?keys=revoke").status() == 409
    expect works.key_statuses() == [401, 401, 200, 200]
  })
}

test "any other choice about keys is a bad query, even where there's nothing to choose" {
  with_server(() => {
    works = Works()
    for query in ["?keys=delete", "?keys=KEEP", "?keys=", "?keys=keep&keys=revoke"] {
      expect works.remove(works.ann, works.bob_id, query).status() == 400
      expect give_role(works.ann, works.factory, "bob", "auditor", query).status() == 400
      expect give_role(works.ann, works.factory, "bob", "engineer", query).status() == 400
    }

    expect works.role_of(works.bob) == "engineer"
    expect works.key_statuses() == [200, 200, 200, 200]
  })
}

test "the last engineer is asked about her keys first, and can leave once there's another" {
  is_leaving = each(true, false)
  with_server(() => {
    (plant, _) = (Plant("eve"), sign_up("bob"))
    (eve, people) = (plant.engineer, "{plant.factory}/people")
    herself = "{people}/{eve.get(people).text_at("items.0.id")}"
    for (query, status, code, message) in [
      ("", 409, "has_keys", "This engineer made 1 of the working keys."),
      ("?keys=keep", 403, "own_keys", "Only another engineer may keep your keys."),
      ("?keys=revoke", 409, "conflict", "A factory needs an engineer."),
    ] {
      refusal = if is_leaving {
        eve.delete("{herself}{query}")
      } else {
        give_role(eve, plant.factory, "eve", "auditor", query)
      }

      expect refusal.status() == status and refusal.text_at("error") == code
      expect refusal.text_at("message").starts_with(message)
      expect eve.get(people).text_at("items.0.role") == "engineer"
      expect plant.station.get("/station").status() == 200
    }

    _ = give_role(eve, plant.factory, "bob", "engineer")
    expect eve.delete("{herself}?keys=revoke").status() == 204
    expect plant.station.get("/station").status() == 401
  })
}
