// Writes that are sent again under their Idempotency-Key.
import json
import keys
import server/scenarios { Reply, TestClient, day, kill, start, wait }
import ./team { add_car, add_part, chief, fit, hire, with_server }

with scenarios
with keys.Keys, KeyChecks = team.test_keys()

fn keyed(key: Str, sender: TestClient = chief()) -> TestClient {
  sender.with_header("idempotency-key", key)
}

fn expect_repeated(reply: Reply, first: Reply) {
  expect (reply.status(), reply.body) == (first.status(), first.body)
}

fn inspect(sender: TestClient, part: Str, verdict: Str) -> Reply {
  sender.post("/inspections", json.object().put("part", part).put("result", verdict).finish())
}

fn inspection_count(serial: Str) -> Int {
  chief().get("/parts/{serial}/inspections").int_at("items.size")
}

fn with_car(scene: fn()) {
  with_server(() => {
    add_car("red")
    for (serial, kind) in [("K1", "wheel"), ("K2", "disc"), ("K3", "pad")] {
      add_part(serial, kind)
    }

    _ = [fit("K1", "red"), fit("K2", "red")]
    scene()
  })
}

test "a pass that's retried late doesn't release a part that has failed since" {
  with_car(() => {
    first = inspect(keyed("a"), "K1", "pass")
    expect first.status() == 201 and inspect(chief(), "K1", "fail").status() == 201

    wait(25h)
    expect_repeated(inspect(keyed("a"), "K1", "pass"), first)
    wait(day * 400)
    kill()
    start([])
    expect_repeated(inspect(keyed("a"), "K1", "pass"), first)

    expect inspection_count("K1") == 2 and team.is_quarantined("K1")
    plan = chief().get("/race-plan?car=red&laps=20&lap_metres=5000")
    expect plan.text_at("unresolved.0.serial") == "K1"
  })
}

test "a late retry doesn't take a refitted part off, or give a scrapped part its life back" {
  with_car(() => {
    removal = keyed("b").new_request("POST", "/removals", `{"part":"K2"}`)
    amendment = keyed("c").new_request("PATCH", "/parts/K3", `{"life_metres":900000}`)
    (removed, amended) = (removal.send(), amendment.send())
    expect removed.status() == 200 and amended.status() == 200
    expect chief().post("/fittings", `{"part":"K2","into":{"car":"red"}}`).status() == 201
    expect chief().patch("/parts/K3", `{"life_metres":0}`).status() == 200

    wait(25h)
    expect_repeated(removal.send(), removed)
    expect_repeated(amendment.send(), amended)
    expect chief().get("/parts/K2").text_at("part.car") == "red"
    expect chief().get("/parts/K3").int_at("part.life_metres") == 0
  })
}

test "a key is one account's, outlasts its record, and needs a working token" {
  with_car(() => {
    expect inspect(keyed("a"), "K1", "pass").status() == 201
    wait(25h)
    reused = inspect(keyed("a"), "K2", "fail")
    expect reused.status() == 409 and reused.text_at("code") == "key_reused"

    ann = keyed("a", hire("ann", "mechanic"))
    first = inspect(ann, "K2", "pass")
    expect first.status() == 201
    expect chief().delete("/inspections/{first.int_at("id")}").status() == 204
    wait(25h)
    expect_repeated(inspect(ann, "K2", "pass"), first)
    expect inspection_count("K2") == 0

    expect chief().delete("/accounts/2/token").status() == 204
    expect inspect(ann, "K2", "pass").status() == 401

    token = chief().post("/accounts/2/token", "").text_at("token")
    expect_repeated(inspect(keyed("a", team.with_token("ann", token)), "K2", "pass"), first)
  })
}
