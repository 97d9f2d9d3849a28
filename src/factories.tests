import server/scenarios { anonymous }
import ./helpers { named, sign_up, with_server }

with scenarios

test "a member can create up to 20 named factories" {
  with_server(() => {
    ann = sign_up("ann")
    expect anonymous().post("/factories", named("Acme")).status() == 401
    expect ann.post("/factories", named(" ")).status() == 400
    for _ in 0..20 {
      expect ann.post("/factories", named("Acme")).text_at("name") == "Acme"
    }

    expect ann.post("/factories", named("Acme")).status() == 409
    expect sign_up("bo").post("/factories", named("Acme")).status() == 201
  })
}
