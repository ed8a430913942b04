// These tests run the real server beside an empty database, on a simulated network and clock.
import server/scenarios { anonymous }
import ./team { add_car, chief, hire, with_server }

with scenarios
with Keys, KeyChecks = team.test_keys()

test "only a chief hands out tokens, and a new token ends the last one" {
  with_server(() => {
    ann = hire("ann", "mechanic")
    expect ann.get("/cars").status() == 200 and anonymous().get("/cars").status() == 401
    expect ann.post("/accounts/2/token", "").status() == 403
    expect chief().post("/accounts/2/token", "").status() == 201
    expect ann.get("/cars").status() == 401
  })
}

test "a car has a name of its own" {
  with_server(() => {
    add_car("red")
    expect chief().post("/cars", `{"name":"red"}`).status() == 409
    expect chief().post("/cars", `{"name":"a/b"}`).status() == 400
    expect chief().get("/cars").json_at("items") == `[{"id":1,"name":"red"}]`
  })
}
