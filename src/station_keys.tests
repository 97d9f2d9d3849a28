import tasks
import server/scenarios { TestClient, as_user, kill, start, wait }
import ./state { Role }
import ./helpers { add_factory, add_line, add_station, give_role, plan, sign_up, with_server }

with scenarios

test "a key works on its own line's station routes, until it's revoked" {
  with_server(() => {
    ann = sign_up("ann")
    line = add_line(ann, add_factory(ann, "Acme"), plan(2, 2, 2))
    key = ann.post("{line}/keys", `{"label":"Gauge"}`)
    station = as_user("gauge").with_header("authorization", "Bearer {key.text_at("key")}")
    expect "/lines/{station.get("/station").text_at("line")}" == line
    expect station.put("{line}/plan", plan(1, 9, 1)).status() == 401
    expect ann.get("/station").status() == 401

    listed = ann.get("{line}/keys")
    expect listed.text_at("items.0.label") == "Gauge" and not listed.contains(key.text_at("key"))
    expect ann.delete("{line}/keys/{key.text_at("id")}").status() == 204
    expect station.get("/station").status() == 401
  })
}

test "only an engineer makes a key, and an old session needs the password" {
  with_server(() => {
    (ann, bo) = (sign_up("ann"), sign_up("bo"))
    factory = add_factory(ann, "Acme")
    keys = "{add_line(ann, factory, plan(2, 2, 2))}/keys"
    expect bo.post(keys, `{"label":"Gauge"}`).status() == 404
    _ = give_role(ann, factory, "bo", "auditor")
    expect bo.post(keys, `{"label":"Gauge"}`).status() == 403
    expect ann.get(keys).int_at("items.size") == 0

    wait(11m)
    expect ann.post(keys, `{"label":"Gauge"}`).status() == 403
    expect ann.post(keys, `{"label":"Gauge","password":"ann password"}`).status() == 201
  })
}

test "a line has at most 100 keys, and a stranger can't tell when it's full" {
  with_server(() => {
    (ann, bo) = (sign_up("ann"), sign_up("bo"))
    keys = "{add_line(ann, add_factory(ann, "Acme"), plan(2, 2, 2))}/keys"
    refusal = bo.post(keys, `{"label":"Gauge"}`)
    for _ in 0..100 { expect ann.post(keys, `{"label":"Gauge"}`).status() == 201 }
    expect ann.post(keys, `{"label":"Gauge"}`).status() == 409

    when_full = bo.post(keys, `{"label":"Gauge"}`)
    expect when_full.status() == 404 and when_full.body == refusal.body
  })
}

type Person = ann | bob | cy
type Site = east | west
type Choice = unsaid | revoke | keep

// A role of none is a removal.
data RoleChange { by: Person, member: Person, site: Site, role: Role?, choice: Choice }
type Step = change_role(RoleChange) | make_key(Person, Site) | crash

// This models roles and keys from README.md's words alone.
data ModelKey { maker: Person, site: Site, station: TestClient, works: Bool = true }
data Model { roles: Map<(Site, Person), Role> = Map(), keys: List<ModelKey> = [] }

fn Model.is_engineer(self, site: Site, person: Person) -> Bool {
  @roles.get((site, person)) == some(:engineer)
}

// Returns the status that the request should get.
fn Model.change_role(edit self, change: RoleChange) -> Int {
  RoleChange { by, member, site, role, choice } = change
  if not @roles.has((site, by)) { return 404 }
  if not @is_engineer(site, by) and not (by == member and role is none) { return 403 }
  if role is none and not @roles.has((site, member)) { return 404 }

  if @is_engineer(site, member) and role != some(:engineer) {
    if @keys.any(key => key.works and key.maker == member and key.site == site) {
      if choice is :unsaid { return 409 }
      if choice is :keep and by == member { return 403 }
    }

    if Person.all.count(person => @is_engineer(site, person)) == 1 { return 409 }
    for edit key in @keys {
      if key.maker == member and key.site == site and choice is not :keep { key.works = false }
    }
  }

  if role is some(given) {
    @roles[(site, member)] = given
    return 200
  }

  _ = @roles.swap_remove((site, member))
  204
}

// Takes the steps on both the server and the model, and tries every key after each.
fn expect_to_follow_model(steps: List<Step>) {
  with_server(() => {
    // Everyone starts as an engineer of both factories, and has made a key in each.
    people = Person.all.map(person => sign_up(person.name))
    factories = Site.all.map(site => add_factory(people[0], site.name))
    var model = Model {}, ids = Map<Person, Text>(), set_up = List<Step>()
    for site in Site.all {
      for person in Person.all {
        ids[person] =
          give_role(people[0], factories[Int(site)], person.name, "engineer").text_at("id")
        model.roles[(site, person)] = :engineer
        set_up.push(:make_key(person, site))
      }
    }

    for step in set_up + steps {
      match step {
        :make_key(maker, site) => if model.is_engineer(site, maker) {
          line = add_line(people[Int(maker)], factories[Int(site)], plan(2, 2, 2))
          model.keys.push(ModelKey { maker, site, station: add_station(people[Int(maker)], line) })
        }
        :change_role(change) => {
          (by, factory) = (people[Int(change.by)], factories[Int(change.site)])
          query = if change.choice is :unsaid { "" } else { "?keys={change.choice.name}" }
          reply = match change.role {
            some(role) => give_role(by, factory, change.member.name, role.name, query)
            none => by.delete("{factory}/people/{ids[change.member]}{query}")
          }

          expect reply.status() == model.change_role(change)
        }
        :crash => {
          kill()
          start([])
        }
      }

      for key in model.keys {
        expect key.station.get("/station").status() == if key.works { 200 } else { 401 }
      }
    }

    for (site, person), role in model.roles {
      listed = people[Int(person)].get("/factories")
      expect listed.contains("\"name\":\"{site.name}\",\"role\":\"{role.name}\"")
    }
  })
}

test "an engineer's keys outlast their role only if another engineer kept them" {
  set_time_limit(120s)

  // Someone has become an auditor or left, and then Ann or Bob changes Bob's role in any way.
  (earlier, earlier_role) = (each(Person.all), each(some(Role.auditor), none))
  role = each(some(Role.engineer), some(Role.auditor), none)
  (by, choice) = (each(Person.ann, Person.bob), each(Choice.all))
  expect_to_follow_model([
    :change_role(RoleChange {
      by: :ann,
      member: earlier,
      site: :east,
      role: earlier_role,
      choice: :revoke,
    }),
    :change_role(RoleChange { by, member: :bob, site: :east, role, choice }),
  ])
}

test "roles and keys follow the model through any changes" (steps: [Step; 16]) {
  set_time_limit(120s)
  expect_to_follow_model(copy steps[..])
}

test "a key that's made while its maker is being removed doesn't outlast him" {
  query = each("", "?keys=revoke")
  with_server(() => {
    (ann, bob) = (sign_up("ann"), sign_up("bob"))
    factory = add_factory(ann, "Acme")
    bob_id = give_role(ann, factory, "bob", "engineer").text_at("id")
    keys = "{add_line(ann, factory, plan(2, 2, 2))}/keys"
    (made, removal) = simulate(
      only: [],
      () => tasks.all(
        () => bob.post(keys, `{"label":"Gauge"}`).status(),
        () => ann.delete("{factory}/people/{bob_id}{query}").status(),
      ),
    )

    is_refused = made == 201 and query == ""
    expect removal == if is_refused { 409 } else { 204 }
    expect ann.get(keys).int_at("items.size") == if is_refused { 1 } else { 0 }
  })
}

test "whatever fails, a role and its keys end together" {
  set_time_limit(120s)
  with_server(() => {
    (ann, bob) = (sign_up("ann"), sign_up("bob"))
    factory = add_factory(ann, "Acme")
    bob_id = give_role(ann, factory, "bob", "engineer").text_at("id")
    stations = List.filled_by(2, _ => add_station(bob, add_line(ann, factory, plan(2, 2, 2))))
    removal = simulate(() => ann.delete("{factory}/people/{bob_id}?keys=revoke"))

    has_role = bob.get("/factories").int_at("items.size") == 1
    expect not (has_role and removal.end is :status(204))
    for station in stations {
      expect station.get("/station").status() == if has_role { 200 } else { 401 }
    }
  })
}
