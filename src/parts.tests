import keys
import server/scenarios
import ./team { chief, with_server }

with scenarios
with Keys, keys.KeyChecks = team.test_keys()

test "parts are listed by serial, and each has its own" {
  with_server(() => {
    team.add_part("H-1", "hub")
    team.add_part("B-1", "bearing")
    expect chief().post("/parts", `{"serial":"H-1","kind":"nut","life_metres":5}`).status() == 409
    expect chief().get("/parts").text_at("items.0.serial") == "B-1"
    expect chief().get("/parts?kind=hub").json_at("items")
      == `[{"id":1,"serial":"H-1","kind":"hub","life_metres":1000000}]`
  })
}

test "a part needs a life, which can be amended" {
  with_server(() => {
    expect chief().post("/parts", `{"serial":"H-1","kind":"hub"}`).status() == 400
    team.add_part("H-1", "hub")
    expect chief().patch("/parts/H-1", `{"life_metres":-1}`).status() == 400
    expect chief().patch("/parts/H-2", `{"life_metres":7}`).status() == 404
    expect chief().patch("/parts/H-1", `{"life_metres":7}`).body
      == `{"id":1,"serial":"H-1","kind":"hub","life_metres":7}`
  })
}

test "a limit is shown beside the life, and stays until it's amended or set to null" {
  with_server(() => {
    rating = `"life_metres":9,"inspect_every_metres":1000000000,"inspect_after_strikes":1000000`
    expect chief().post("/parts", `{"serial":"H-1","kind":"hub",` + rating + "}").contains(rating)
    expect chief().get("/parts").contains(rating) and chief().get("/parts/H-1").contains(rating)

    for (patch, limits) in [
      (`{"life_metres":7}`, `,"inspect_every_metres":1000000000,"inspect_after_strikes":1000000`),
      (`{"inspect_every_metres":null}`, `,"inspect_after_strikes":1000000`),
      (`{"inspect_after_strikes":1}`, `,"inspect_after_strikes":1`),
      (`{"inspect_every_metres":1,"inspect_after_strikes":null}`, `,"inspect_every_metres":1`),
    ] {
      expect chief().patch("/parts/H-1", patch).body
        == `{"id":1,"serial":"H-1","kind":"hub","life_metres":7` + limits + "}"
    }
  })
}

test "a limit that's out of range, or is set by a mechanic, changes nothing" {
  with_server(() => {
    team.add_part("H-1", "hub")
    before = chief().get("/parts").body
    for (field, limit) in [
      ("inspect_every_metres", 0),
      ("inspect_every_metres", 1_000_000_001),
      ("inspect_after_strikes", 0),
      ("inspect_after_strikes", 1_000_001),
    ] {
      rating = json.object().put("kind", "nut").put("life_metres", 9).put(field, limit)
      expect chief().patch("/parts/H-1", rating.finish()).status() == 400
      expect chief().post("/parts", rating.put("serial", "N-1").finish()).status() == 400
    }

    mechanic = team.hire("ann", "mechanic")
    expect mechanic.patch("/parts/H-1", `{"inspect_after_strikes":5}`).status() == 403
    expect chief().get("/parts").body == before
  })
}
