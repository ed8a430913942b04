// Writes that are sent again under their Idempotency-Key.
import keys
import tasks
import server/scenarios { Call, Reply, day, kill, start, wait }
import server/test_db
import ./team { add_car, add_part, chief, fit, hire, inspection_body, keyed, with_server, writes }

with scenarios
with keys.Keys, KeyChecks = team.test_keys()

fn expect_repeated(reply: Reply, first: Reply) {
  expect (reply.status(), reply.body) == (first.status(), first.body)
}

fn inspection_count(serial: Str) -> Int {
  chief().get("/parts/{serial}/inspections").int_at("items.size")
}

fn with_car(scene: fn()) {
  with_server(() => {
    add_car("red")
    for (serial, kind) in [("K1", "wheel"), ("K2", "disc"), ("K3", "pad")] {
      add_part(serial, kind)
    }

    _ = [fit("K1", :car("red")), fit("K2", :car("red"))]
    scene()
  })
}

test "a pass that's retried late doesn't release a part that has failed since" {
  with_car(() => {
    pass = keyed("a").new_request("POST", "/inspections", inspection_body("K1", "pass", none))
    first = pass.send()
    expect first.status() == 201
    _ = team.inspect("K1", "fail", none)

    wait(25h)
    expect_repeated(pass.send(), first)
    wait(day * 400)
    kill()
    start([])
    expect_repeated(pass.send(), first)

    expect inspection_count("K1") == 2 and team.is_quarantined("K1")
    expect team.plan_for("car=red").text_at("unresolved.0.serial") == "K1"
  })
}

test "a late retry doesn't take a refitted part off, or give a scrapped part its life back" {
  with_car(() => {
    removal = keyed("b").new_request("POST", "/removals", `{"part":"K2"}`)
    amendment = keyed("c").new_request("PATCH", "/parts/K3", `{"life_metres":900000}`)
    (removed, amended) = (removal.send(), amendment.send())
    expect removed.status() == 200 and amended.status() == 200
    expect fit("K2", :car("red"), none).status() == 201
    team.amend("K3", `{"life_metres":0}`)

    wait(25h)
    expect_repeated(removal.send(), removed)
    expect_repeated(amendment.send(), amended)
    expect chief().get("/parts/K2").text_at("part.car") == "red"
    expect chief().get("/parts/K3").int_at("part.life_metres") == 0
  })
}

test "a key is one account's, outlasts its record, and needs a working token" {
  with_car(() => {
    _ = team.inspect("K1", "pass", none, by: keyed("a"))
    wait(25h)
    reused = keyed("a").post("/inspections", inspection_body("K2", "fail", none))
    expect reused.status() == 409 and reused.text_at("code") == "key_reused"

    (ann, pass) = (keyed("a", hire("ann", "mechanic")), inspection_body("K2", "pass", none))
    first = ann.post("/inspections", pass)
    expect first.status() == 201
    expect chief().delete("/inspections/{first.int_at("id")}").status() == 204
    wait(25h)
    expect_repeated(ann.post("/inspections", pass), first)
    expect inspection_count("K2") == 0

    expect chief().delete("/accounts/2/token").status() == 204
    expect ann.post("/inspections", pass).status() == 401

    expect_repeated(keyed("a", team.give_token(2)).post("/inspections", pass), first)
  })
}

// ## Every write

fn fits(pattern: Str, path: Str) -> Bool {
  (wanted, given) = (pattern.split('/').list(), path.split('/').list())
  if wanted.size != given.size { return false }
  for at, segment in wanted {
    if not segment.starts_with(":") and segment != given[at] { return false }
  }

  true
}

test "the list of writes has every route that isn't a GET, so a new one is tried below" {
  with_server(() => {
    routes = scenarios.served_routes().filter(((method, _)) => method != "GET")
    expect routes.size == writes().size
    for (method, pattern) in routes {
      expect writes().any(write => write.1 == method and fits(pattern, write.2))
    }
  })
}

fn all_rows() -> List<List<Text?>> {
  test_db.rows("""
    select account::text from account union all select car::text from car
    union all select part::text from part union all select fitting::text from fitting
    union all select run::text from run union all select inspection::text from inspection
    order by 1
    """)
}

// Gives the scene each write that honours a key, with a key of its own.
fn with_keyed_writes(scene: fn(List<Call>)) {
  with_server(() => {
    add_car("red")
    add_part("H-1", "hub")
    _ = [hire("ann", "mechanic"), hire("bo", "pit_wall")]
    scene(
      writes()
        .filter(((_, method, path, _)) => not (method == "POST" and path.ends_with("/token")))
        .map(((_, method, path, body)) => keyed("{method} {path}").new_request(method, path, body))
    )
  })
}

test "a repeat of any write gets the first reply and changes nothing, however late it comes" {
  set_time_limit(2m)
  with_keyed_writes(calls => {
    firsts = calls.map(call => call.send())
    expect firsts.all(first => first.status() is 200 | 201 | 204)

    // Without these, doing the amendment or ending the token again would change nothing.
    team.amend("H-1", `{"life_metres":0}`)
    expect chief().post("/accounts/4/token", "").status() == 201
    before = all_rows()

    for delay in [1s, 25h, day * 400, day * 40_000] {
      wait(delay)
      for at, call in calls {
        expect_repeated(call.send(), firsts[at])
        expect all_rows() == before
      }

      kill()
      start([])
    }
  })
}

test "any write that's sent three times at once is done once" {
  with_keyed_writes(calls => {
    for call in calls {
      replies = tasks.map_index(3, _ => call.send())
      expect replies[0].status() is 200 | 201 | 204
      for reply in replies { expect_repeated(reply, replies[0]) }
    }
  })
}

test "a used key is refused for a request that differs in any way, however late it comes" {
  with_car(() => {
    body = `{"life_metres":5}`
    expect keyed("a").patch("/parts/K3", body).status() == 200
    wait(each(1s, day * 400))
    before = all_rows()
    for (method, path, other_body) in [
      ("PATCH", "/parts/K2", body),
      ("PATCH", "/parts/K3?again", body),
      ("PATCH", "/parts/K3", `{"life_metres":6}`),
      ("PATCH", "/parts/K3", `{"life_metres": 5}`),
      ("PATCH", "/parts/K3", "not JSON"),
      ("POST", "/cars", `{"name":"blue"}`),
      ("DELETE", "/fittings/1", ""),
    ] {
      reply = keyed("a").call(method, path, other_body)
      expect reply.status() == 409 and reply.text_at("code") == "key_reused"
    }

    expect all_rows() == before
  })
}

test "in every job, different people may use the same key" {
  with_server(() => {
    add_car("red")
    add_part("H-1", "hub")
    for (job, method, path, body) in writes() {
      expect keyed("a", hire("ann", job)).call(method, path, body).status() is 200 | 201 | 204
    }
  })
}

test "a refusal doesn't use up a key, and a blank key is refused" {
  with_car(() => {
    expect keyed("a").post("/removals", `{"part":"K3"}`).text_at("code") == "not_fitted"
    expect keyed("a").post("/removals", `{}`).status() == 400
    expect keyed("a").delete("/runs/1").status() == 404
    expect keyed("a").post("/accounts/1/token", "").text_at("code") == "admin_account"
    expect keyed("a").post("/removals", `{"part":"K2"}`).status() == 200
    expect keyed(" ").post("/removals", `{"part":"K1"}`).text_at("code") == "odd_key"
  })
}

test "issuing a token ignores the key, so a repeat issues another and ends the first" {
  with_server(() => {
    _ = hire("ann", "mechanic")
    holders = List.filled_by(2, _ => team.give_token(2, by: keyed("a")))
    expect holders.map(holder => holder.get("/cars").status()) == [401, 200]
  })
}
