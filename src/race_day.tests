// Follows a bearing through a day of runs, inspections and plans. Every lap is 5,000 metres.
import json { Json }
import keys
import sql
import server/db { Schema }
import server/scenarios
import server/test_db
import ./database
import ./main
import ./team {
  Outline, add_part, amend, chief, drive, fit, inspect, is_quarantined, minute, outline, plan_for,
  remove, since,
}

with scenarios
with keys.Keys, KeyChecks = team.test_keys()

const hour = 60

fn unresolved(parts: List<Text>) -> Outline { Outline { expiring: parts, unresolved: parts } }

data Inspection { part: Text, inspected_at: Moment }
data Inspections is Json { items: List<Inspection> }

// Returns the part that each names, and its minute.
fn inspections_of(serial: Str) -> List<(Text, Int)> {
  listed = json.decode<Inspections>(chief().get("/parts/{serial}/inspections").body)
  listed.items.map(item => (copy item.part, (item.inspected_at - minute(0)).seconds() / 60))
}

fn shown(serial: Str, field: Str) -> Int { chief().get("/parts/{serial}").int_at("part.{field}") }

fn erase(inspection: Int) {
  expect chief().delete("/inspections/{inspection}").status() == 204
}

fn reach_the_limits() {
  team.add_car("red")
  add_part("B1", "bearing")
  add_part("H1", "hub")
  amend("B1", `{"inspect_every_metres":300000,"inspect_after_strikes":10}`)
  _ = [fit("B1", :part("H1"), minute(8 * hour)), fit("H1", :car("red"), minute(8 * hour))]
  _ = drive("red", minute(10 * hour), minute(11 * hour), 5000, laps: 40, curb_strikes: 9)
  expect since("B1") == (200_000, 9) and not is_quarantined("B1")
  expect outline(plan_for("car=red", 20)) == Outline {}
  for laps in [21, 60] {
    expect outline(plan_for("car=red", laps)) == unresolved(["inspect B1: metres"])
  }

  expect outline(plan_for("car=red", 61)) == unresolved(["replace B1: metres"])

  _ = drive("red", minute(12 * hour), minute(13 * hour), 5000, laps: 10, curb_strikes: 1)
  expect outline(plan_for("car=red", 10)) == unresolved(["inspect B1: strikes"])
  expect outline(plan_for("car=red", 151))
    == unresolved(["replace H1: life", "replace B1: life, metres, strikes"])
}

fn pass_single_parts() {
  _ = inspect("H1", "pass", minute(13 * hour))
  expect since("B1") == (250_000, 10)
  _ = inspect("B1", "pass", minute(12 * hour + 30))
  expect since("B1") == (50_000, 1)
  latest = inspect("B1", "pass", minute(13 * hour))
  expect since("B1") == (0, 0)
  expect shown("B1", "metres") == 250_000 and shown("B1", "curb_strikes") == 10
  _ = inspect("B1", "pass", minute(9 * hour))
  expect since("B1") == (0, 0)
  erase(latest)
  expect since("B1") == (50_000, 1)
}

fn pass_an_assembly() {
  _ = inspect("H1", "pass", minute(14 * hour), with_contents: true)
  expect since("B1") == (0, 0)

  add_part("R1", "roller")
  _ = fit("R1", :part("B1"), minute(8 * hour))
  expect shown("R1", "metres") == 250_000 and since("R1") == (0, 0)
  expect inspections_of("R1") == [("H1", 14 * hour)]
  _ = remove("R1", minute(14 * hour))
  expect since("R1") == (250_000, 10) and inspections_of("R1").is_empty()
  expect inspections_of("B1") == [("B1", 9 * hour), ("B1", 12 * hour + 30), ("H1", 14 * hour)]
}

fn find_a_crack() {
  _ = inspect("B1", "fail", minute(15 * hour))
  expect is_quarantined("B1") and not is_quarantined("H1")
  expect outline(plan_for("car=red", 1)) == unresolved(["replace B1: quarantine"])
  _ = [
    inspect("B1", "pass", minute(15 * hour)),
    inspect("H1", "pass", minute(16 * hour), with_contents: true),
  ]
  expect is_quarantined("B1")

  release = inspect("B1", "pass", minute(17 * hour))
  expect not is_quarantined("B1") and outline(plan_for("car=red", 1)) == Outline {}
  erase(release)
  expect is_quarantined("B1")
}

fn hub_swap(spare_metres_left: Int) -> Outline {
  Outline { expiring: ["replace B1: quarantine"], swaps: ["H1>H2 {spare_metres_left}"] }
}

fn look_for_a_spare() {
  add_part("H2", "hub")
  add_part("B2", "bearing")
  _ = fit("B2", :part("H2"), minute(8 * hour))
  expect outline(plan_for("car=red", 1)) == hub_swap(1_000_000)
  failure = inspect("B2", "fail", minute(15 * hour))
  no_swap = unresolved(["replace B1: quarantine"])
  expect outline(plan_for("car=red", 1)) == no_swap

  erase(failure)
  amend("B2", `{"inspect_every_metres":5000}`)
  expect outline(plan_for("car=red", 1)) == hub_swap(1_000_000)
    and outline(plan_for("car=red", 2)) == no_swap
  amend("B2", `{"life_metres":900000}`)
  expect shown("B2", "inspect_every_metres") == 5000 and outline(plan_for("car=red", 2)) == no_swap
  amend("B2", `{"inspect_every_metres":null}`)
  expect outline(plan_for("car=red", 2)) == hub_swap(900_000)
}

fn share_one_spare() {
  team.add_car("blue")
  for upright in ["U1", "U2", "U3"] {
    add_part(upright, "upright")
    for stud in ["{upright}a", "{upright}b"] {
      add_part(stud, "stud")
      _ = fit(stud, :part(upright), minute(8 * hour))
    }
  }

  for stud in ["U1a", "U1b"] { amend(stud, `{"inspect_after_strikes":1}`) }
  amend("U2a", `{"life_metres":5000}`)
  _ = [fit("U1", :car("blue"), minute(8 * hour)), fit("U2", :car("blue"), minute(8 * hour))]
  _ = drive("blue", minute(10 * hour), minute(11 * hour), 5000, curb_strikes: 1)
  cleared = Outline { expiring: ["replace U2a: life"], swaps: ["U2>U3 1000000"] }
  due: List<Text> = ["inspect U1a: strikes", "inspect U1b: strikes"]
  expect outline(plan_for("car=blue", 1))
    == Outline { ..cleared, expiring: cleared.expiring + due, unresolved: due }

  _ = inspect("U1", "pass", none, with_contents: true)
  expect outline(plan_for("car=blue", 1)) == cleared
}

test "cracked and uninspected parts are kept out of a race" {
  team.with_server(() => {
    reach_the_limits()
    pass_single_parts()
    pass_an_assembly()
    find_a_crack()
    look_for_a_spare()
    share_one_spare()
  })
}

// The migrations that had shipped before there were inspections.
const old_steps = 12

test "records from before there were inspections give the same plan" {
  inserts: List<Sql> = [
    "insert into car (name) values ('red')",
    """
      insert into part (serial, kind, life_metres)
      values ('H-1', 'hub', 8000000), ('B-1', 'bearing', 500000), ('B-2', 'bearing', 500000)
      """,
    """
      insert into fitting (part_id, car_id, outer_id, fitted_at)
      values (2, null, 1, '2026-07-04T08:00:00Z'), (1, 1, null, '2026-07-04T09:00:00Z')
      """,
    """
      insert into run (car_id, started_at, ended_at, laps, lap_metres, curb_strikes)
      values (1, '2026-07-05T14:00:00Z', '2026-07-05T15:30:00Z', 52, 5891, 7)
      """,
  ]

  test_db.run(main.main, database.Migrations.steps[..old_steps], inserts: inserts, () => {
    expect not chief().get("/parts/B-1").contains("inspect_")
    expect since("B-1") == (306_332, 7) and not is_quarantined("B-1")
    expect outline(plan_for("car=red", 44, 7004))
      == Outline { expiring: ["replace B-1: life"], swaps: ["B-1>B-2 500000"] }
  })
}
