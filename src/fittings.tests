import keys
import tasks
import server/scenarios { Reply, wait }
import ./team { chief, fit, minute, remove }

with scenarios
with keys.Keys, KeyChecks = team.test_keys()

fn with_cars_and_hubs(scene: fn()) {
  team.with_server(() => {
    for car in ["red", "blue"] { team.add_car(car) }
    for serial in ["A", "B", "C"] { team.add_part(serial, "hub") }
    scene()
  })
}

test "a part has to be removed before it's fitted elsewhere" {
  with_cars_and_hubs(() => {
    expect fit("A", :car("red"), minute(10)).status() == 201
    expect fit("A", :car("blue"), minute(20)).text_at("code") == "already_fitted"
    expect remove("A", minute(10)).text_at("code") == "not_fitted"
    expect remove("A", minute(20)).status() == 200
    expect remove("A", minute(30)).text_at("code") == "not_fitted"
    expect fit("A", :part("B"), minute(19)).text_at("code") == "already_fitted"
    expect fit("A", :part("B"), minute(20)).status() == 201

    listed = chief().get("/parts/A/fittings")
    expect listed.text_at("items.0.into_car") == "red"
      and listed.text_at("items.1.into_part") == "B"
    expect listed.text_at("items.0.removed_at") == "2027-02-28T00:20:00.000Z"
  })
}

test "a forgotten fitting goes in a gap, and a wrong one can be erased" {
  with_cars_and_hubs(() => {
    id = fit("A", :car("red"), minute(20)).int_at("id")
    expect fit("A", :car("blue"), minute(10)).status() == 409
      and fit("A", :car("blue"), minute(10), minute(21)).status() == 409
    expect fit("A", :car("blue"), minute(10), minute(20)).status() == 201
    expect chief().delete("/fittings/{id}").status() == 204
    expect chief().delete("/fittings/{id}").status() == 404
    expect fit("A", :part("B"), minute(20)).status() == 201
  })
}

test "a part is never inside itself, even in the past" {
  with_cars_and_hubs(() => {
    expect fit("A", :part("A")).text_at("code") == "inside_itself"
    expect fit("A", :part("B"), minute(10), minute(30)).status() == 201
      and fit("B", :part("C"), minute(20), minute(40)).status() == 201
    expect fit("C", :part("A"), minute(0)).text_at("code") == "inside_itself"
    expect fit("C", :part("A"), minute(30)).status() == 201
  })
}

test "a time that's left out is now, and a wrong time or name is refused" {
  with_cars_and_hubs(() => {
    expect fit("A", :car("red"), minute(5), minute(5)).text_at("field") == "removed_at"
    expect fit("A", :car("red"), minute(9999)).text_at("code") == "future"
    expect fit("A", :car("red"), minute(0), minute(9999)).text_at("code") == "future"
    expect fit("Z", :car("red")).status() == 404 and fit("A", :part("Z")).status() == 404

    expect fit("A", :car("red"), none).status() == 201
    wait(1m)
    expect remove("A", minute(9999)).text_at("code") == "future"
    expect remove("A", none).status() == 200
    expect chief()
      .get("/parts/A/fittings")
      .text_at("items.0.removed_at")
      .starts_with("2027-03-01T09:01")

    ancient = `{"part":"B","into":{"car":"red"},"fitted_at":"0000-01-01T00:00:00+23:00"}`
    expect chief().post("/fittings", ancient).status() == 400
  })
}

test "of two mechanics who fit one part at once, only one does" {
  with_cars_and_hubs(() => {
    statuses = tasks.map_index(2, i => fit("A", :car(["red", "blue"][i]), minute(i)).status())
    expect statuses.sorted() == [201, 409]
  })
}

test "the mechanic who loses a race for a part is told what's in the way" {
  with_cars_and_hubs(() => {
    replies = simulate(
      only: [],
      () => tasks.map_index(2, i => fit("A", :car(["red", "blue"][i]), minute(i))),
    )
    refusals = replies.filter(reply => reply.status() != 201)
    expect refusals.map(reply => reply.text_at("code")) == ["already_fitted"]
  })
}

test "three fittings at once can't close a loop" {
  with_cars_and_hubs(() => {
    ring = ["A", "B", "C"]
    statuses = tasks.map_index(3, i => fit(ring[i], :part(ring[(i + 1) % 3])).status())
    expect statuses.sorted() == [201, 201, 409]
  })
}

test "the database itself refuses a second place" {
  with_cars_and_hubs(() => {
    expect fit("A", :car("red"), minute(10)).status() == 201
    expect team.execute_sql(
      "insert into fitting (part_id, car_id, fitted_at) values (1, 2, now())"
    ) fails error.Error { status: 409, .. }
  })
}

fn objection_to(statement: sql.Statement) -> Text? {
  team.execute_sql(statement) catch e { return "{e}" }
  none
}

// A, B and C have the ids 1, 2 and 3.
fn insertion(part: Int, outer: Int, from: Int) -> sql.Statement {
  "insert into fitting (part_id, outer_id, fitted_at) values ({part}, {outer}, {minute(from)})"
}

fn is_refused_as_a_loop(statement: sql.Statement) -> Bool {
  objection_to(statement) is some(why) and why.contains("closes_no_loop")
}

test "the database itself refuses a new fitting that closes a loop" {
  with_cars_and_hubs(() => {
    expect fit("A", :part("B"), minute(10), minute(30)).status() == 201
      and fit("B", :part("C"), minute(20), minute(40)).status() == 201
    expect is_refused_as_a_loop(insertion(3, 3, 0))
    expect is_refused_as_a_loop(insertion(3, 2, 39))
    expect is_refused_as_a_loop(insertion(3, 1, 29))
    expect objection_to(insertion(3, 1, 30)) is none
  })
}

test "the database itself refuses a change to a fitting that closes a loop" {
  with_cars_and_hubs(() => {
    _ = [
      fit("A", :part("B"), minute(10), minute(30)),
      fit("B", :part("C"), minute(20), minute(40)),
      fit("C", :part("A"), minute(30)),
    ]
    expect is_refused_as_a_loop("update fitting set removed_at = null where part_id = 1")
    expect is_refused_as_a_loop("update fitting set fitted_at = {minute(29)} where part_id = 3")
    expect is_refused_as_a_loop("update fitting set outer_id = 2 where part_id = 3")
    expect objection_to("update fitting set removed_at = null where part_id = 2") is none
  })
}

test "the database itself refuses a loop that's written in one statement, or by three at once" {
  with_cars_and_hubs(() => {
    expect is_refused_as_a_loop(
      "insert into fitting (part_id, outer_id, fitted_at) values (1, 2, now()), (2, 1, now())"
    )
    refused = tasks.map_index(3, i => is_refused_as_a_loop(insertion(i + 1, (i + 1) % 3 + 1, 0)))
    expect refused.sorted() == [false, false, true]
  })
}

// ## Fittings and removals that give no time

data FittingsPage is Json { items: List<Fitting> }

fn fittings_of(part: Str) -> List<Fitting> {
  json.decode<FittingsPage>(chief().get("/parts/{part}/fittings").body).items
}

fn expect_swap(car: Str, worn: Str, spare: Str) {
  plan = team.plan_for("car={car}")
  expect plan.text_at("swaps.0.remove.serial") == worn and plan.text_at("swaps.0.fit") == spare
}

test "a plan's spare can be fitted at once, though its removal is dated ahead of the clock" {
  with_cars_and_hubs(() => {
    team.add_part("B1", "bearing", 10_000)
    team.add_part("G1", "bearing")
    _ = [fit("B1", :car("blue")), fit("G1", :car("red"))]
    began = Clock.now()
    expect remove("G1", began + 50s).status() == 200
    expect_swap("blue", "B1", "G1")

    expect remove("B1", none).status() == 200 and fit("G1", :car("blue"), none).status() == 201
    expect fittings_of("B1")[0].removed_at is some(end) and began <= end <= Clock.now()
    expect fittings_of("G1")[1].fitted_at == began + 50s
    expect team.plan_for("car=blue").int_at("expiring.size") == 0

    // Until then it gets red's laps, and not blue's.
    for (car, from, lap_metres) in [("red", 40s, 1), ("blue", 40s, 20), ("blue", 50s, 300)] {
      expect team.drive(car, began + from, began + from + 10s, lap_metres).status() == 201
    }

    expect chief().get("/parts/G1").int_at("part.metres") == 301
  })
}

test "a plan's worn part can be removed at once, though its fitting is dated ahead of the clock" {
  with_cars_and_hubs(() => {
    team.add_part("F1", "clutch", 10_000)
    team.add_part("F2", "clutch")
    began = Clock.now()
    expect fit("A", :car("red")).status() == 201
      and fit("F1", :car("red"), began + 50s).status() == 201
    expect_swap("red", "F1", "F2")

    expect remove("F1", none).status() == 200 and fit("F2", :car("red"), none).status() == 201
    expect fittings_of("F1")[0].removed_at == began + 50s + 1ms
    expect began <= fittings_of("F2")[0].fitted_at <= Clock.now()

    expect fit("F1", :car("blue"), Clock.now()).text_at("code") == "already_fitted"
    expect fit("A", :car("blue"), none).text_at("code") == "already_fitted"
    expect remove("F1", none).text_at("code") == "not_fitted"
  })
}

test "a time that's given is refused as ever, even beside one that's worked out" {
  with_cars_and_hubs(() => {
    ahead = Clock.now() + 50s
    expect fit("A", :car("red"), ahead).status() == 201
    expect remove("A", each(Clock.now(), ahead)).text_at("code") == "not_fitted"
    expect remove("A", ahead + 1s).status() == 200

    expect fit("A", :car("blue"), none, until: ahead + 1s).text_at("field") == "removed_at"
    expect fit("A", :car("blue"), none, until: ahead + 1m).text_at("code") == "future"
    expect fit("A", :car("blue"), none, until: ahead + 2s).status() == 201
    expect fittings_of("A")[1].fitted_at == ahead + 1s
  })
}

test "of several mechanics who remove a part, or fit it, at once and with no time, one does" {
  with_cars_and_hubs(() => {
    ahead = Clock.now() + 50s
    expect fit("A", :car("red"), ahead).status() == 201
    expect tasks.map_index(3, _ => remove("A", none).status()).sorted() == [200, 409, 409]
    expect tasks.map_index(3, _ => fit("A", :car("blue"), none).status()).sorted()
      == [201, 409, 409]
    expect fittings_of("A").map(each => each.fitted_at) == [ahead, ahead + 1ms]
  })
}

test "two parts can't trade places as inner and outer until a removal that's ahead has passed" {
  with_cars_and_hubs(() => {
    expect fit("A", :part("B")).status() == 201 and remove("A", Clock.now() + 50s).status() == 200
    expect fit("B", :part("A"), none).text_at("code") == "inside_itself"
    wait(50s)
    expect fit("B", :part("A"), none).status() == 201
  })
}

// How far ahead of the server's clock a time is, up to the most that's allowed.
table Lead | length: Duration {
  behind   | -30s
  slight   | 500us
  ahead    | 50s
  most     | 1m
}

type Step =
  | fit(Lead?)
  | remove(Lead?)
  | fit_between(Lead, Lead)
  | erase_latest
  | pause
  | set_clock_back

fn fit_with_no_time(part: Str) {
  (before, began) = (fittings_of(part), Clock.now())
  reply = fit(part, :car("red"), none)
  if before.any(each => each.removed_at is none) {
    expect reply.text_at("code") == "already_fitted" and fittings_of(part) == before
    return
  }

  expect reply.status() == 201
  after = fittings_of(part)
  expect after[..before.size] == before
  free_from = before.filter_map(each => each.removed_at).max() else began
  expect max(began, free_from) <= after[before.size].fitted_at <= max(Clock.now(), free_from)
}

fn remove_with_no_time(part: Str) {
  (before, began) = (fittings_of(part), Clock.now())
  reply = remove(part, none)
  open = before.find_where(each => each.removed_at is none) else {
    expect reply.text_at("code") == "not_fitted" and fittings_of(part) == before
    return
  }

  expect reply.status() == 200
  earliest = before[open].fitted_at + 1ms
  expect fittings_of(part)[open].removed_at is some(end)
    and max(began, earliest) <= end <= max(Clock.now(), earliest)
}

// A step that gives a time may be refused. src/model.tests says when.
fn take_step(part: Str, step: Step) {
  now = Clock.now()
  match step {
    :fit(none) => fit_with_no_time(part)
    :remove(none) => remove_with_no_time(part)
    :fit(some(lead)) => _ = fit(part, :car("blue"), now + lead.length)
    :remove(some(lead)) => _ = remove(part, now + lead.length)
    :fit_between(from, until) => _ = fit(part, :car("blue"), now + from.length, now + until.length)
    :erase_latest => if fittings_of(part).last() is some(latest) {
      expect chief().delete("/fittings/{latest.id}").status() == 204
    }
    :pause => wait(20s)
    :set_clock_back => scenarios.move_clock(-10m)
  }
}

test "after any history, a fitted part can be removed and a loose one fitted, with no times" (
  histories: [[Step; 4]; 8],
) {
  set_time_limit(5m)
  with_cars_and_hubs(() => {
    for number, history in histories {
      part = "P{number}"
      team.add_part(part, "hub")
      for step in history { take_step(part, step) }
      fit_with_no_time(part)
      remove_with_no_time(part)
      fit_with_no_time(part)
    }
  })
}
