import keys
import server/scenarios { Reply }
import ./team { add_part, chief, drive, fit, remove }

with scenarios
with keys.Keys, KeyChecks = team.test_keys()

// A hub with two bearings, each of which lasts 1,000 km.
fn add_hub(number: Int) {
  add_part("H-{number}", "hub", 9_000_000)
  for bearing in ["B-{number}a", "B-{number}b"] {
    add_part(bearing, "bearing")
    _ = fit(bearing, "H-{number}")
  }
}

// Each car has a hub that has run 800 km.
fn with_worn_cars(scene: fn()) {
  team.with_server(() => {
    for number, car in ["red", "blue"] {
      team.add_car(car)
      add_hub(number)
      _ = [fit("H-{number}", car), drive(car, 10, 20, 5000, laps: 160)]
    }

    scene()
  })
}

fn plan_for(cars: Str, laps: Int = 60) -> Reply {
  chief().get("/race-plan?{cars}&laps={laps}&lap_metres=5000")
}

test "a plan names the buried parts, and once it's carried out there are none" {
  with_worn_cars(() => {
    add_hub(2)
    for serial in ["B-8", "B-9"] { add_part(serial, "bearing") }
    expect plan_for("car=red", laps: 40).body
      == `{"race_metres":200000,"expiring":[],"swaps":[],"unresolved":[],"is_fewest":true}`

    reply = plan_for("car=red")
    expect reply.int_at("expiring.size") == 2 and reply.text_at("expiring.0.serial") == "B-0a"
    expect reply.json_at("expiring.0.within") == `["H-0"]`
      and reply.int_at("expiring.0.metres_left") == 200_000
    expect reply.int_at("swaps.size") == 1 and reply.int_at("unresolved.size") == 0
    expect reply.text_at("swaps.0.remove.serial") == "H-0" and reply.text_at("swaps.0.fit") == "H-2"
    expect reply.int_at("swaps.0.spare_metres_left") == 1_000_000

    _ = [remove("H-0", 30), fit("H-2", "red", 30)]
    expect plan_for("car=red").int_at("expiring.size") == 0

    // The hub that came off is on the shelf now, but its bearings are still worn.
    expect plan_for("car=blue").text_at("swaps.0.fit") == "B-8"
    expect plan_for("car=blue").text_at("swaps.1.fit") == "B-9"
  })
}

test "two cars aren't promised the same spare" {
  with_worn_cars(() => {
    add_hub(2)
    reply = plan_for("car=red&car=blue&car=red")
    expect reply.int_at("expiring.size") == 4
    expect reply.int_at("swaps.size") == 1 and reply.int_at("unresolved.size") == 2
    expect reply.text_at("swaps.0.remove.car") != reply.text_at("unresolved.0.car")
  })
}

test "a spare isn't taken from another car, or proposed with a scrapped part in it" {
  with_worn_cars(() => {
    add_hub(2)
    _ = fit("H-2", "blue", 30)
    expect plan_for("car=red").int_at("swaps.size") == 0
    _ = remove("H-2", 40)
    expect plan_for("car=red").int_at("swaps.size") == 1
    _ = chief().patch("/parts/B-2b", `{"life_metres":0}`)
    expect plan_for("car=red").int_at("swaps.size") == 0
  })
}

test "a spare is found if it has just the race's life, and its kind is buried in one of the cars" {
  with_worn_cars(() => {
    for (serial, life_metres) in [("S-1", 0), ("S-2", 299_999), ("S-3", 300_000)] {
      add_part(serial, "seal", life_metres)
    }

    _ = fit("S-1", each("B-0a", "B-1a"))
    reply = plan_for("car=red&car=blue")
    expect reply.text_at("swaps.0.remove.serial") == "S-1" and reply.text_at("swaps.0.fit") == "S-3"
  })
}

test "a plan needs a car and a distance" {
  with_worn_cars(() => {
    expect plan_for("").status() == 400 and plan_for("car=").status() == 400
    expect plan_for("car=red", laps: 0).status() == 400
    expect chief().get("/race-plan?car=red").status() == 400
    expect plan_for("car=red&car=green").status() == 404
  })
}
