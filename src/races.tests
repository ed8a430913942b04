import keys
import server/scenarios { Reply, TestClient }
import ./team { add_part, amend, chief, drive, fit, minute, plan_for, remove }

with scenarios
with keys.Keys, KeyChecks = team.test_keys()

// A hub with two bearings, each of which lasts 1,000 km.
fn add_hub(number: Int) {
  add_part("H-{number}", "hub", 9_000_000)
  for bearing in ["B-{number}a", "B-{number}b"] {
    add_part(bearing, "bearing")
    _ = fit(bearing, :part("H-{number}"))
  }
}

// Each car has a hub that has run 800 km.
fn with_worn_cars(scene: fn()) {
  team.with_server(() => {
    for number, car in ["red", "blue"] {
      team.add_car(car)
      add_hub(number)
      _ = [fit("H-{number}", :car(car)), drive(car, minute(10), minute(20), 5000, laps: 160)]
    }

    scene()
  })
}

test "a plan names the buried parts, and once it's carried out there are none" {
  with_worn_cars(() => {
    add_hub(2)
    for serial in ["B-8", "B-9"] { add_part(serial, "bearing") }
    expect plan_for("car=red", laps: 40).body
      == `{"race_metres":200000,"expiring":[],"swaps":[],"unresolved":[],"is_fewest":true,`
        + `"not_used":[]}`

    reply = plan_for("car=red", laps: 60)
    expect reply.int_at("expiring.size") == 2 and reply.text_at("expiring.0.serial") == "B-0a"
    expect reply.json_at("expiring.0.within") == `["H-0"]`
      and reply.int_at("expiring.0.metres_left") == 200_000
    expect reply.int_at("swaps.size") == 1 and reply.int_at("unresolved.size") == 0
    expect reply.text_at("swaps.0.remove.serial") == "H-0" and reply.text_at("swaps.0.fit") == "H-2"
    expect reply.int_at("swaps.0.spare_metres_left") == 1_000_000

    _ = [remove("H-0", minute(30)), fit("H-2", :car("red"), minute(30))]
    expect plan_for("car=red", laps: 60).int_at("expiring.size") == 0

    // The hub that came off is on the shelf now, but its bearings are still worn.
    expect plan_for("car=blue", laps: 60).text_at("swaps.0.fit") == "B-8"
    expect plan_for("car=blue", laps: 60).text_at("swaps.1.fit") == "B-9"
  })
}

test "two cars aren't promised the same spare" {
  with_worn_cars(() => {
    add_hub(2)
    reply = plan_for("car=red&car=blue&car=red", laps: 60)
    expect reply.int_at("expiring.size") == 4
    expect reply.int_at("swaps.size") == 1 and reply.int_at("unresolved.size") == 2
    expect reply.text_at("swaps.0.remove.car") != reply.text_at("unresolved.0.car")
  })
}

test "a spare isn't taken from another car, or proposed with a scrapped part in it" {
  with_worn_cars(() => {
    add_hub(2)
    _ = fit("H-2", :car("blue"), minute(30))
    expect plan_for("car=red", laps: 60).int_at("swaps.size") == 0
    _ = remove("H-2", minute(40))
    expect plan_for("car=red", laps: 60).int_at("swaps.size") == 1
    amend("B-2b", `{"life_metres":0}`)
    expect plan_for("car=red", laps: 60).int_at("swaps.size") == 0
  })
}

test "a spare is found if it has just the race's life, and its kind is buried in one of the cars" {
  with_worn_cars(() => {
    for (serial, life_metres) in [("S-1", 0), ("S-2", 299_999), ("S-3", 300_000)] {
      add_part(serial, "seal", life_metres)
    }

    _ = fit("S-1", :part(each("B-0a", "B-1a")))
    reply = plan_for("car=red&car=blue", laps: 60)
    expect reply.text_at("swaps.0.remove.serial") == "S-1" and reply.text_at("swaps.0.fit") == "S-3"
  })
}

test "a plan needs a car and a distance" {
  with_worn_cars(() => {
    expect plan_for("", laps: 60).status() == 400 and plan_for("car=", laps: 60).status() == 400
    expect plan_for("car=red", laps: 0).status() == 400
    expect chief().get("/race-plan?car=red").status() == 400
    expect plan_for("car=red&car=green", laps: 60).status() == 404
  })
}

// ## The names in a query

// Blue's bearing won't last a race of 100 km, and there's no spare.
fn with_worn_blue(scene: fn()) {
  team.with_server(() => {
    for car in ["red", "blue"] { team.add_car(car) }
    add_part("R1", "hub")
    add_part("B1", "bearing", 10_000)
    _ = [fit("R1", :car("red")), fit("B1", :car("blue"))]
    scene()
  })
}

fn expect_unknown(reply: Reply, name: Str) {
  expect reply.status() == 400 and reply.text_at("code") == "unknown_name"
  expect reply.text_at("field") == name
}

test "a mistyped name is refused, and doesn't leave a car out of the plan" {
  with_worn_blue(() => {
    for cars in ["car=red&car=blue", "car=red&%63ar=blue", "car=red&&car=blue"] {
      expect plan_for(cars).text_at("unresolved.0.serial") == "B1"
    }

    for (cars, name) in [
      ("car=red&cars=blue", "cars"),
      ("car=red&Car=blue", "Car"),
      ("car=red&blue", "blue"),
      ("car=red&prefers=R1", "prefers"),
      ("car=nope&y=1&x=2", "y"),
    ] {
      expect_unknown(plan_for(cars), name)
    }

    expect chief().get("/parts?kinds=hub").status() == 200
  })
}

// Returns every way to drop, add, change or capitalize one character, and to add a space.
fn slips_of(name: Str) -> List<Text> {
  var slips: List<Text> = [name + "s", name + " ", " " + name]
  for at in 0..name.size {
    (before, letter, after) = (name[..at], name[at..at + 1], name[at + 1..])
    for typed in ["", letter.repeat(2), letter.upper_ascii(), "-", "é"] {
      if typed != letter { slips.push(before + typed + after) }
    }
  }

  slips
}

// Returns the name with each of its characters in turn percent-encoded.
fn spellings_of(name: Str) -> List<Text> {
  List.filled_by(name.size, at => "{name[..at]}%{name[at].hex(2)}{name[at + 1..]}")
}

test "a plan answers to every name in its query, or else gives the first that it doesn't know" {
  with_worn_blue(() => {
    query = "car=red&laps=20&lap_metres=5000&car=blue&prefer=R1"
    whole = chief().get("/race-plan?{query}")
    expect whole.text_at("unresolved.0.serial") == "B1" and whole.text_at("not_used.0") == "R1"

    for term in query.split('&') {
      (name, _) = term.cut('=')
      for spelling in spellings_of(name) {
        respelled = query.replace(term, "&{spelling}{term[name.size..]}&")
        expect chief().get("/race-plan?{respelled}").body == whole.body
      }

      for slip in slips_of(name) {
        sent = slip.percent_encode()
        for mistyped in ["{query}&{sent}=blue", "{sent}&{query}", "car=nope&{sent}=&{query}&x"] {
          expect_unknown(chief().get("/race-plan?{mistyped}"), slip)
        }
      }
    }
  })
}

test "a name that's empty, badly encoded or encoded twice is unknown too" {
  with_worn_blue(() => {
    for (term, name) in [
      ("=blue", ""),
      ("?car=blue", "?car"),
      ("car[]=blue", "car[]"),
      ("car%3Dblue", "car=blue"),
      ("%2563ar=blue", "%63ar"),
      ("c%zzar=blue", "c%zzar"),
      ("%ff=blue", "\u{fffd}"),
    ] {
      expect_unknown(plan_for("{term}&car=red", laps: 60), name)
    }
  })
}

// ## Naming the spares to use up first

// Returns the swaps of a plan that leaves nothing unresolved, and the serials that weren't used.
fn choices(query: Str, caller: TestClient = chief()) -> (List<Text>, List<Text>) {
  plan = team.outline(plan_for(query, by: caller))
  expect plan.unresolved.is_empty()
  (plan.swaps, plan.not_used)
}

fn add_small_hub(number: Int, bearing_life: Int = 1_000_000) {
  add_part("H{number}", "hub")
  add_part("B{number}", "bearing", bearing_life)
  _ = fit("B{number}", :part("H{number}"))
}

// Each car has a bearing that won't last, and three are on the shelf.
fn with_loose_bearings(scene: fn()) {
  team.with_server(() => {
    for (number, car) in [(1, "red"), (2, "blue")] {
      team.add_car(car)
      add_small_hub(number, 10_000)
      _ = fit("H{number}", :car(car))
    }

    for (serial, life_metres) in [("S1", 900_000), ("S2", 600_000), ("S3", 300_000)] {
      add_part(serial, "bearing", life_metres)
    }

    scene()
  })
}

test "each swap in turn gets the first-named spare that's left, and nothing is reserved" {
  with_loose_bearings(() => {
    expect choices("car=red") == (["B1>S1 900000"], [])
    expect choices("car=red&prefer=S3") == (["B1>S3 300000"], [])
    expect choices("car=red") == (["B1>S1 900000"], [])

    expect choices("car=red&prefer=S2&prefer=S3&prefer=S1") == (["B1>S2 600000"], ["S3", "S1"])
    expect choices("car=red&prefer=S3&prefer=S2&prefer=S3&prefer=S2") == (["B1>S3 300000"], ["S2"])

    expect choices("car=red&car=blue&prefer=S3") == (["B1>S3 300000", "B2>S1 900000"], [])
    expect choices("car=blue&car=red&prefer=S3") == (["B2>S3 300000", "B1>S1 900000"], [])
    expect choices("car=red&car=blue&prefer=S3&prefer=S2") == (["B1>S3 300000", "B2>S2 600000"], [])
  })
}

test "a named spare only replaces its like, and doesn't change what comes off" {
  with_loose_bearings(() => {
    add_small_hub(3)
    add_part("W1", "wheel")
    expect choices("car=red&prefer=W1&prefer=H3") == (["B1>S1 900000"], ["W1", "H3"])

    add_small_hub(4, 200_000)
    amend("H1", `{"life_metres":10000}`)
    for caller in [chief(), team.hire("bo", "pit_wall"), team.hire("ann", "mechanic")] {
      expect choices("car=red&car=blue", caller) == (["H1>H3 1000000", "B2>S1 900000"], [])
      expect choices("car=red&car=blue&prefer=S2&prefer=H4", caller)
        == (["H1>H4 200000", "B2>S2 600000"], [])
    }

    // A part that's fitted isn't a spare, and doesn't stand for the assembly around it.
    expect choices("car=red&car=blue&prefer=B4&prefer=H2&prefer=B1")
      == (["H1>H3 1000000", "B2>S1 900000"], ["B4", "H2", "B1"])
  })
}

test "a named spare isn't used if anything in it is unfit" {
  with_loose_bearings(() => {
    for (serial, life_metres) in [("S4", 0), ("S5", 99_999), ("S6", 100_000)] {
      add_part(serial, "bearing", life_metres)
    }

    _ = team.inspect("S2", "fail", minute(10))
    amend("S3", `{"inspect_every_metres":99999}`)
    expect choices("car=red&prefer=S2&prefer=S3&prefer=S4&prefer=S5&prefer=S6")
      == (["B1>S6 100000"], ["S2", "S3", "S4", "S5"])

    add_small_hub(3)
    add_small_hub(4, 99_999)
    amend("H1", `{"life_metres":0}`)
    expect choices("car=red&prefer=H4") == (["H1>H3 1000000"], ["H4"])
  })
}

test "a named serial has to be well formed, and a part's" {
  with_loose_bearings(() => {
    add_small_hub(4)
    for named in ["prefer=H4&prefer=nope", "prefer=h4", "prefer=NULL"] {
      expect plan_for("car=red&{named}", laps: 60).status() == 404
    }

    for named in ["prefer=", "prefer", "prefer=.x", "prefer=H4&prefer=", "prefer=S1,S2"] {
      expect plan_for("car=red&{named}", laps: 60).status() == 400
    }
  })
}
