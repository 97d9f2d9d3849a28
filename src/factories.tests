import tasks
import server/scenarios { anonymous }
import ./helpers { add_factory, give_role, named, sign_up, with_server }

with scenarios

test "a member can create up to 20 named factories" {
  with_server(() => {
    ann = sign_up("ann")
    expect anonymous().post("/factories", named("Acme")).status() == 401
    expect ann.post("/factories", named(" ")).status() == 400
    for _ in 0..20 {
      expect ann.post("/factories", named("Acme")).text_at("name") == "Acme"
    }

    expect ann.post("/factories", named("Acme")).status() == 409
    expect sign_up("bo").post("/factories", named("Acme")).status() == 201
  })
}

test "an auditor reads, a stranger sees nothing, and a removed person becomes a stranger" {
  with_server(() => {
    (ann, bo) = (sign_up("ann"), sign_up("bo"))
    factory = add_factory(ann, "Acme")
    expect bo.get("{factory}/people").status() == 404
    expect give_role(ann, factory, "nobody", "auditor").status() == 404

    bo_id = give_role(ann, factory, "bo", "auditor").text_at("id")
    expect bo.get("/factories").text_at("items.0.role") == "auditor"
    expect bo.get("{factory}/people").int_at("items.size") == 2
    expect give_role(bo, factory, "bo", "engineer").status() == 403

    expect ann.delete("{factory}/people/{bo_id}").status() == 204
    expect bo.get("{factory}/people").status() == 404
    expect bo.get("/factories").int_at("items.size") == 0
  })
}

test "an auditor may leave, but can't remove anyone else" {
  with_server(() => {
    (ann, bo, _) = (sign_up("ann"), sign_up("bo"), sign_up("cy"))
    factory = add_factory(ann, "Acme")
    ids = ["bo", "cy"].map(name => give_role(ann, factory, name, "auditor").text_at("id"))
    expect bo.delete("{factory}/people/{ids[1]}").status() == 403
    expect bo.delete("{factory}/people/{ids[0]}").status() == 204
    expect ann.get("{factory}/people").int_at("items.size") == 2
  })
}

test "someone who was removed can't get an old reply by repeating its request" {
  with_server(() => {
    (ann, bo, _) = (sign_up("ann"), sign_up("bo"), sign_up("cy"))
    factory = add_factory(ann, "Acme")
    bo_id = give_role(ann, factory, "bo", "engineer").text_at("id")
    repeater = bo.with_header("idempotency-key", "0123456789abcdef")
    cy_id = give_role(repeater, factory, "cy", "auditor").text_at("id")
    expect give_role(repeater, factory, "cy", "auditor").contains(cy_id)

    _ = ann.delete("{factory}/people/{bo_id}")
    expect not give_role(repeater, factory, "cy", "auditor").contains(cy_id)
  })
}

test "when the last two engineers step down at once, one has to stay" {
  with_server(() => {
    names: List<Text> = ["ann", "bo"]
    people = names.map(name => sign_up(name))
    factory = add_factory(people[0], "Acme")
    _ = give_role(people[0], factory, "bo", "engineer")
    statuses = simulate(only: [], () => {
      tasks.map_index(2, i => give_role(people[i], factory, names[i], "auditor").status())
    })

    expect statuses.has(200) and statuses.has(409)
  })
}
