import keys
import tasks
import server/scenarios
import ./team { chief, drive, minute }

with scenarios
with keys.Keys, KeyChecks = team.test_keys()

fn with_cars(scene: fn()) {
  team.with_server(() => {
    for car in ["red", "blue"] { team.add_car(car) }
    scene()
  })
}

test "a car's runs may touch, but not overlap" {
  with_cars(() => {
    id = drive("red", minute(10), minute(20), 5000).int_at("id")
    for (from, until) in [(10, 20), (5, 11), (19, 25), (12, 13), (0, 30)] {
      expect drive("red", minute(from), minute(until), 5000).text_at("code") == "already_logged"
    }

    expect drive("red", minute(20), minute(30), 5000).status() == 201
      and drive("red", minute(0), minute(10), 5000).status() == 201
    expect drive("blue", minute(10), minute(20), 5000).status() == 201
    expect chief().get("/cars/red/runs").int_at("items.size") == 3
    expect chief().get("/cars/red/runs").int_at("items.1.id") == id

    expect chief().delete("/runs/{id}").status() == 204
    expect drive("red", minute(10), minute(20), 4000).status() == 201
  })
}

test "a run that can't have happened is refused" {
  with_cars(() => {
    expect drive("red", minute(10), minute(10), 5000).text_at("field") == "ended_at"
    expect drive("red", minute(10), minute(9999), 5000).text_at("code") == "future"
    expect drive("red", minute(10), minute(20), 0).text_at("field") == "lap_metres"
    expect drive("red", minute(10), minute(20), 5000, laps: 0).text_at("field") == "laps"
    expect drive("red", minute(10), minute(20), 5000, curb_strikes: -1).text_at("field")
      == "curb_strikes"
    expect drive("green", minute(10), minute(20), 5000).status() == 404
  })
}

test "when two people log the same laps at once, they count once" {
  with_cars(() => {
    expect tasks.map_index(2, i => drive("red", minute(10 + i), minute(20), 5000).status()).sorted()
      == [201, 409]
  })
}

test "the person who loses a race to log some laps is told what's in the way" {
  with_cars(() => {
    replies = simulate(
      only: [],
      () => tasks.map_index(2, i => drive("red", minute(10 + i), minute(20), 5000)),
    )
    refusals = replies.filter(reply => reply.status() != 201)
    expect refusals.map(reply => reply.text_at("code")) == ["already_logged"]
  })
}

test "a retry logs a run exactly once, whatever failed" {
  set_time_limit(5m)
  with_cars(() => {
    (sender, body) = (team.keyed("k"), team.run_body(minute(10), minute(20), 5000))
    _ = simulate(() => sender.post("/cars/red/runs", body))
    expect sender.post("/cars/red/runs", body).status() == 201
    expect chief().get("/cars/red/runs").int_at("items.size") == 1
  })
}

test "the database itself refuses a run that overlaps another" {
  with_cars(() => {
    expect drive("red", minute(10), minute(20), 5000).status() == 201
    expect team.execute_sql("""
      insert into run (car_id, started_at, ended_at, laps, lap_metres, curb_strikes)
      values (1, {minute(19)}, {minute(30)}, 1, 1, 0)
      """) fails error.Error { status: 409, .. }
  })
}
