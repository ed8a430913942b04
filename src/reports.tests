import keys
import server/scenarios { kill, start }
import ./team { chief, drive, fit, inspect, minute, remove, since }

with scenarios
with keys.Keys, KeyChecks = team.test_keys()

fn with_hubs(scene: fn()) {
  team.with_server(() => {
    for car in ["red", "blue"] { team.add_car(car) }
    team.add_part("C-1", "corner")
    for serial in ["H-1", "H-2"] { team.add_part(serial, "hub", 900_000) }
    team.add_part("B-1", "bearing", 50_000)
    scene()
  })
}

fn metres(serial: Str) -> Int { chief().get("/parts/{serial}").int_at("part.metres") }

test "a bearing keeps its distance as it moves between hubs that move between cars" {
  with_hubs(() => {
    _ = [
      fit("C-1", :car("red")),
      fit("H-1", :part("C-1")),
      fit("B-1", :part("H-1")),
      fit("H-2", :car("blue")),
    ]
    _ = [
      drive("red", minute(10), minute(20), 5000, laps: 2, curb_strikes: 3),
      drive("blue", minute(10), minute(20), 100),
    ]
    _ = [remove("B-1", minute(30)), fit("B-1", :part("H-2"), minute(30))]
    _ = [
      drive("red", minute(40), minute(50), 7),
      drive("blue", minute(40), minute(50), 2000, curb_strikes: 1),
    ]
    _ = [remove("H-1", minute(60)), remove("H-2", minute(60)), fit("H-2", :part("C-1"), minute(60))]
    _ = [drive("red", minute(70), minute(80), 30), drive("blue", minute(70), minute(80), 400)]
    kill()
    start([])

    expect ["C-1", "H-1", "H-2", "B-1"].map(serial => metres(serial))
      == [10_037, 10_007, 2130, 12_030]
    bearing = `{"serial":"B-1","kind":"bearing","car":"red","within":["C-1","H-2"],`
      + `"life_metres":50000,"metres":12030,"metres_left":37970,"laps":4,"curb_strikes":4,`
      + `"metres_since_inspection":12030,"strikes_since_inspection":4,"quarantined":false}`
    expect chief().get("/cars/red").json_at("parts.0") == bearing
    expect chief().get("/cars/red").int_at("parts.size") == 3
    expect chief().get("/cars/blue").json_at("parts") == "[]"
    expect chief().get("/parts/B-1").body == "\{\"part\":{bearing},\"contents\":[]}"
    expect chief().get("/parts/H-2").json_at("contents") == "[{bearing}]"
    expect not chief().get("/parts/H-1").contains(`"car"`)
  })
}

test "late and erased records change the distance of all that was inside" {
  with_hubs(() => {
    _ = fit("B-1", :part("H-1"))
    run = drive("red", minute(10), minute(20), 5000).int_at("id")
    expect metres("B-1") == 0

    fitting = fit("H-1", :car("red"), minute(5), minute(45)).int_at("id")
    expect metres("B-1") == 5000
    _ = [drive("red", minute(50), minute(60), 7), drive("red", minute(30), minute(40), 60_000)]
    expect chief().get("/parts/B-1").int_at("part.metres_left") == -15_000

    _ = chief().delete("/runs/{run}")
    expect metres("B-1") == 60_000
    _ = chief().delete("/fittings/{fitting}")
    expect metres("B-1") == 0
    expect chief().get("/parts/Z").status() == 404 and chief().get("/cars/Z").status() == 404
  })
}

test "a part keeps the pass that it had in a hub, and gets none from before or after its stay" {
  with_hubs(() => {
    for at in [20, 50] { _ = inspect("H-1", "pass", minute(at), with_contents: true) }
    _ = [
      inspect("H-2", "pass", minute(45), with_contents: true),
      inspect("H-2", "pass", minute(80)),
    ]
    _ = [
      fit("H-1", :car("red")),
      fit("H-2", :car("red")),
      fit("B-1", :part("H-1"), minute(0), minute(50)),
      fit("B-1", :part("H-2"), minute(50)),
    ]
    for (from, length) in [(10, 1), (30, 20), (60, 300)] {
      _ = drive("red", minute(from), minute(from + 10), length, curb_strikes: 2 * length)
    }

    expect since("B-1") == (320, 640) and metres("B-1") == 321
    expect since("H-1") == (300, 600) and since("H-2") == (0, 0)
  })
}

test "only a strictly later pass that names a part releases it" {
  with_hubs(() => {
    _ = [fit("H-1", :part("C-1")), fit("B-1", :part("H-1"))]
    _ = [inspect("H-1", "fail", minute(20)), inspect("H-1", "fail", minute(5))]
    _ = [inspect("H-1", "pass", minute(10)), inspect("H-1", "pass", minute(20))]
    _ = inspect("C-1", "pass", minute(30), with_contents: true)
    expect ["C-1", "H-1", "B-1"].map(serial => team.is_quarantined(serial)) == [false, true, false]

    _ = inspect("H-1", "pass", minute(21), with_contents: each(false, true))
    expect not team.is_quarantined("H-1")
  })
}
