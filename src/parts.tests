import keys
import server/scenarios
import ./team { chief, with_server }

with scenarios
with Keys, keys.KeyChecks = team.test_keys()

test "parts are listed by serial, and each has its own" {
  with_server(() => {
    team.add_part("H-1", "hub")
    team.add_part("B-1", "bearing")
    expect chief().post("/parts", `{"serial":"H-1","kind":"nut","life_metres":5}`).status() == 409
    expect chief().get("/parts").text_at("items.0.serial") == "B-1"
    expect chief().get("/parts?kind=hub").json_at("items")
      == `[{"id":1,"serial":"H-1","kind":"hub","life_metres":1000000}]`
  })
}

test "a part needs a life, which can be amended" {
  with_server(() => {
    expect chief().post("/parts", `{"serial":"H-1","kind":"hub"}`).status() == 400
    team.add_part("H-1", "hub")
    expect chief().patch("/parts/H-1", `{"life_metres":-1}`).status() == 400
    expect chief().patch("/parts/H-2", `{"life_metres":7}`).status() == 404
    expect chief().patch("/parts/H-1", `{"life_metres":7}`).body
      == `{"id":1,"serial":"H-1","kind":"hub","life_metres":7}`
  })
}
