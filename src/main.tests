// These tests run the real server beside an empty database, on a simulated network and clock.
import tasks
import server/access_test { Customer }
import server/scenarios { Reply, TestClient, anonymous, wait }
import server/test_db
import ./team { add_car, chief, hire, minute, with_server, writes }

with scenarios
with Keys, KeyChecks = team.test_keys()

test "only a chief hands out tokens, and a new token ends the last one" {
  with_server(() => {
    ann = hire("ann", "mechanic")
    expect ann.get("/cars").status() == 200 and anonymous().get("/cars").status() == 401
    expect ann.post("/accounts/2/token", "").status() == 403
    expect chief().post("/accounts/2/token", "").status() == 201
    expect ann.get("/cars").status() == 401
  })
}

// The two ways to end a token: by giving its account another, and outright.
table Dismissal | method: Str | status: Int {
  replaced      | "POST"      | 201
  ended         | "DELETE"    | 204
}

// Sends a write whose body is still on its way when the token of the sender's account ends.
fn send_while_dismissed(
  sender: TestClient,
  account: Int,
  dismissal: Dismissal,
  method: Str,
  path: Str,
  body: Str,
) -> Reply {
  (reply, _) = tasks.all(
    () => sender.with_slow_body(1s).call(method, path, body),
    () => {
      wait(500ms)
      expect chief().call(dismissal.method, "/accounts/{account}/token", "").status()
        == dismissal.status
    },
  )

  reply
}

test "a chief whose token has ended can't use it to get another" {
  dismissal = each(Dismissal.all)
  with_server(() => {
    eve = hire("eve", "chief")
    expect send_while_dismissed(eve, 2, dismissal, "POST", "/accounts/2/token", `{}`).status()
      == 401
  })
}

test "a car isn't added if its sender's token is ended before its body comes" {
  with_server(() => {
    eve = hire("eve", "chief")
    expect send_while_dismissed(eve, 2, :ended, "POST", "/cars", `{"name":"late"}`).status() == 401
    expect chief().get("/cars").json_at("items") == "[]"
  })
}

test "a car has a name of its own" {
  with_server(() => {
    add_car("red")
    expect chief().post("/cars", `{"name":"red"}`).status() == 409
    expect chief().post("/cars", `{"name":"a/b"}`).status() == 400
    expect chief().get("/cars").json_at("items") == `[{"id":1,"name":"red"}]`
  })
}

test "each person changes only the records of their job" {
  with_server(() => {
    add_car("red")
    team.add_part("H-1", "hub")
    (mechanic, pit_wall) = (hire("ann", "mechanic"), hire("bo", "pit_wall"))
    for (job, method, path, body) in writes() {
      expect anonymous().call(method, path, body).status() == 401
      for (role, person) in [("mechanic", mechanic), ("pit_wall", pit_wall), ("chief", chief())] {
        if role == job {
          expect person.call(method, path, body).status() is 200 | 201 | 204
        } else if role != "chief" {
          expect person.call(method, path, body).status() == 403
        }
      }
    }
  })
}

test "no write is done if its token ends while it's on its way" {
  dismissal = each(Dismissal.all)
  with_server(() => {
    add_car("red")
    team.add_part("H-1", "hub")
    for (job, method, path, body) in writes() {
      leaver = hire("eve", job)
      account = test_db.rows("select id from account").size
      expect send_while_dismissed(leaver, account, dismissal, method, path, "{body}  ").status()
        == 401

      // Most of these would be refused if the leaver's had been done.
      expect hire("ann", job).with_slow_body(1s).call(method, path, "{body}  ").status() is 200
        | 201 | 204
    }
  })
}

fn set_up_team(name: Str) -> Customer {
  (mechanic, pit_wall) = (hire("{name}-mechanic", "mechanic"), hire("{name}-pit-wall", "pit_wall"))
  add_car(name)
  (hub, bearing) = ("{name}-hub", "{name}-bearing")
  for serial in [hub, bearing] { team.add_part(serial, "any") }
  for serial in [hub, bearing] { _ = team.fit(serial, :car(name), none, by: mechanic) }
  _ = team.fit(bearing, :part(hub), minute(0), minute(1))
  _ = team.remove(bearing, none, by: mechanic)
  _ = team.inspect(hub, "fail", none, by: mechanic)
  _ = team.drive(name, minute(0), minute(1), 5000, by: pit_wall)
  _ = team.plan_for("car={name}&prefer={bearing}", laps: 60, by: pit_wall)
  Customer {
    people: [chief(), mechanic, pit_wall],
    never_changes: [
      ([mechanic], "select * from run"),
      ([pit_wall], "select * from fitting"),
      ([pit_wall], "select * from inspection"),
      ([mechanic, pit_wall], "select * from part"),
      ([mechanic, pit_wall], "select * from car"),
      (
        [mechanic, pit_wall],
        "select id, name, role, token_hash::text, token_issued_by from account",
      ),
    ],
  }
}

// This finds each route by itself, so it covers those that are added later.
test "no route lets in a stranger, or changes another job's records" {
  set_time_limit(5m)
  access_test.run(
    with_server,
    set_up_team,
    [:shared("/*"), :untested("/accounts/*")],
    read_rows: test_db.rows,
  )
}
