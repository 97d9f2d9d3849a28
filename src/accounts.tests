import server/scenarios { anonymous, as_user }
import ./helpers { Plant, plan, with_server }

with scenarios

test "logging out ends a token but not a key, and logging in again needs the password" {
  with_server(() => {
    plant = Plant("ann", plan(1, 4, 1))
    expect plant.engineer.post("/logout", "").status() == 204
    expect plant.engineer.get("/factories").status() == 401
    expect plant.station.get("/station").status() == 200

    expect anonymous().post("/login", `{"name":"ann","password":"a wrong guess"}`).status() == 401
    login = anonymous().post("/login", `{"name":"ann","password":"ann password"}`)
    listed = as_user("ann").with_login(login).get("/factories")
    expect listed.int_at("items.size") == 1
    expect "/factories/{listed.text_at("items.0.id")}" == plant.factory
  })
}
