import server/scenarios { as_user, wait }
import ./helpers { add_factory, add_line, give_role, plan, sign_up, with_server }

with scenarios

test "a key works on its own line's station routes, until it's revoked" {
  with_server(() => {
    ann = sign_up("ann")
    line = add_line(ann, add_factory(ann, "Acme"), plan(2, 2, 2))
    key = ann.post("{line}/keys", `{"label":"Gauge"}`)
    station = as_user("gauge").with_header("authorization", "Bearer {key.text_at("key")}")
    expect "/lines/{station.get("/station").text_at("line")}" == line
    expect station.put("{line}/plan", plan(1, 9, 1)).status() == 401
    expect ann.get("/station").status() == 401

    listed = ann.get("{line}/keys")
    expect listed.text_at("items.0.label") == "Gauge" and not listed.contains(key.text_at("key"))
    expect ann.delete("{line}/keys/{key.text_at("id")}").status() == 204
    expect station.get("/station").status() == 401
  })
}

test "only an engineer makes a key, and an old session needs the password" {
  with_server(() => {
    (ann, bo) = (sign_up("ann"), sign_up("bo"))
    factory = add_factory(ann, "Acme")
    keys = "{add_line(ann, factory, plan(2, 2, 2))}/keys"
    expect bo.post(keys, `{"label":"Gauge"}`).status() == 404
    _ = give_role(ann, factory, "bo", "auditor")
    expect bo.post(keys, `{"label":"Gauge"}`).status() == 403
    expect ann.get(keys).int_at("items.size") == 0

    wait(11m)
    expect ann.post(keys, `{"label":"Gauge"}`).status() == 403
    expect ann.post(keys, `{"label":"Gauge","password":"ann password"}`).status() == 201
  })
}

test "a line has at most 100 keys, and a stranger can't tell when it's full" {
  with_server(() => {
    (ann, bo) = (sign_up("ann"), sign_up("bo"))
    keys = "{add_line(ann, add_factory(ann, "Acme"), plan(2, 2, 2))}/keys"
    refusal = bo.post(keys, `{"label":"Gauge"}`)
    for _ in 0..100 { expect ann.post(keys, `{"label":"Gauge"}`).status() == 201 }
    expect ann.post(keys, `{"label":"Gauge"}`).status() == 409

    when_full = bo.post(keys, `{"label":"Gauge"}`)
    expect when_full.status() == 404 and when_full.body == refusal.body
  })
}
