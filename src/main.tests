// These tests run the real server beside an empty database, on a simulated network and clock.
import server/scenarios { anonymous }
import ./team { add_car, chief, hire, with_server }

with scenarios
with Keys, KeyChecks = team.test_keys()

test "only a chief hands out tokens, and a new token ends the last one" {
  with_server(() => {
    ann = hire("ann", "mechanic")
    expect ann.get("/cars").status() == 200 and anonymous().get("/cars").status() == 401
    expect ann.post("/accounts/2/token", "").status() == 403
    expect chief().post("/accounts/2/token", "").status() == 201
    expect ann.get("/cars").status() == 401
  })
}

test "a car has a name of its own" {
  with_server(() => {
    add_car("red")
    expect chief().post("/cars", `{"name":"red"}`).status() == 409
    expect chief().post("/cars", `{"name":"a/b"}`).status() == 400
    expect chief().get("/cars").json_at("items") == `[{"id":1,"name":"red"}]`
  })
}

test "each person changes only the records of their job" {
  with_server(() => {
    add_car("red")
    team.add_part("H-1", "hub")
    (mechanic, pit_wall) = (hire("ann", "mechanic"), hire("bo", "pit_wall"))
    writes: List<(Text, Text, Text, Text)> = [
      ("mechanic", "POST", "/fittings", `{"part":"H-1","into":{"car":"red"}}`),
      ("mechanic", "POST", "/removals", `{"part":"H-1"}`),
      ("mechanic", "DELETE", "/fittings/1", ""),
      ("pit_wall", "POST", "/cars/red/runs", team.run_body(0, 1, 5000)),
      ("pit_wall", "DELETE", "/runs/1", ""),
      ("chief", "POST", "/cars", `{"name":"blue"}`),
      ("chief", "POST", "/parts", `{"serial":"H-2","kind":"hub","life_metres":9}`),
      ("chief", "PATCH", "/parts/H-1", `{"life_metres":9}`),
      ("chief", "POST", "/accounts", `{"name":"cy","role":"chief"}`),
      ("chief", "POST", "/accounts/4/token", ""),
    ]

    for (job, method, path, body) in writes {
      expect anonymous().call(method, path, body).status() == 401
      for (role, person) in [("mechanic", mechanic), ("pit_wall", pit_wall), ("chief", chief())] {
        if role == job {
          expect person.call(method, path, body).status() is 200 | 201 | 204
        } else if role != "chief" {
          expect person.call(method, path, body).status() == 403
        }
      }
    }
  })
}
