// One team's day, which pins the answers that are easy to change by accident: ties, orders, time
// zones, and which of several faults a request is refused for.
import json
import keys
import server/scenarios { Reply }
import ./team { Outline, add_part, chief, drive, fit, outline, plan_for, remove }

with scenarios
with keys.Keys, KeyChecks = team.test_keys()

fn at(clock: Str) -> Moment { json.decode<Moment>("\"2026-07-04T{clock}:00Z\"") }
fn future() -> Moment { json.decode<Moment>(`"2999-01-01T00:00:00Z"`) }

// Returns one field of each item in a list.
fn column(reply: Reply, list: Str, field: Str) -> List<Text> {
  List.filled_by(reply.int_at("{list}.size"), index => reply.text_at("{list}.{index}.{field}"))
}

// Returns the part's metres, laps and curb strikes.
fn wear(serial: Str) -> (Int, Int, Int) {
  reply = chief().get("/parts/{serial}")
  (reply.int_at("part.metres"), reply.int_at("part.laps"), reply.int_at("part.curb_strikes"))
}

fn expect_code(reply: Reply, status: Int, code: Str) {
  expect reply.status() == status and reply.text_at("code") == code
}

fn expect_bad_field(reply: Reply, field: Str) {
  expect reply.status() == 400 and reply.text_at("field") == field
}

fn expect_missing(reply: Reply, message: Str) {
  expect reply.status() == 404 and reply.text_at("error") == message
}

fn list_cars_by_name() {
  for car in ["red", "blue", "green"] { team.add_car(car) }
  first = chief().get("/cars?limit=2")
  expect column(first, "items", "name") == ["blue", "green"]
  last = chief().get("/cars?limit=2&after={first.text_at("next")}")
  expect column(last, "items", "name") == ["red"]
  expect json.parse(last.body).at("next").opt_text() is none
  expect outline(plan_for("car=green")) == Outline {}
}

fn change_pads_during_a_run() {
  for pad in ["P1", "P2"] { add_part(pad, "pad") }
  _ = fit("P1", :car("red"), at("08:00"))
  _ = [remove("P1", at("10:01")), fit("P2", :car("red"), at("10:01"))]
  _ = drive("red", at("10:00"), at("11:00"), 5000, laps: 10, curb_strikes: 3)
  expect wear("P1") == (50_000, 10, 3) and wear("P2") == (50_000, 10, 3)
}

fn drive_two_hours_east(from_hour: Int) -> Reply {
  run = json.object()
    .put("started_at", "2026-07-04T{from_hour}:00:00+02:00")
    .put("ended_at", "2026-07-04T{from_hour + 1}:00:00+02:00")
    .put("laps", 10)
    .put("lap_metres", 5000)
    .put("curb_strikes", 3)
  chief().post("/cars/red/runs", run.finish())
}

fn log_runs_in_another_time_zone() {
  expect_code(drive_two_hours_east(12), 409, "already_logged")
  later = drive_two_hours_east(14)
  expect later.status() == 201 and later.text_at("started_at") == "2026-07-04T12:00:00.000Z"
  expect chief().get("/cars/red/runs").int_at("items.0.id") == later.int_at("id")
  expect wear("P1").0 == 50_000 and wear("P2").0 == 100_000
}

fn free_a_spare_from_a_scrapped_hub() {
  add_part("B1", "bearing", 10_000)
  add_part("B2", "bearing")
  add_part("H1", "hub", 0)
  _ = [fit("B1", :car("blue"), at("08:00")), fit("B2", :part("H1"), at("08:00"))]
  expiring: List<Text> = ["replace B1: life"]
  expect outline(plan_for("car=blue")) == Outline { expiring, unresolved: expiring }
  _ = remove("B2", at("09:00"))
  expect outline(plan_for("car=blue")) == Outline { expiring, swaps: ["B1>B2 1000000"] }
}

fn break_ties() {
  add_part("A9", "bearing")
  expect outline(plan_for("car=blue")).swaps == ["B1>B2 1000000"]
  expect outline(plan_for("car=blue&prefer=A9")).swaps == ["B1>A9 1000000"]

  add_part("A1", "nut", 10_000)
  _ = fit("A1", :car("blue"), at("07:00"))
  expect column(chief().get("/cars/blue"), "parts", "serial") == ["B1", "A1"]
  expect column(plan_for("car=blue"), "expiring", "serial") == ["B1", "A1"]
}

fn refuse_fittings() {
  expect_code(fit("nope", :car("red"), future()), 400, "future")
  expect_bad_field(fit("nope", :car("red"), none, until: at("09:00")), "removed_at")
  expect fit("nope", :car("red"), none).status() == 404
  expect fit("P2", :car("nope"), none).status() == 404
  expect_code(fit("P2", :part("P2"), none), 409, "already_fitted")
  expect_code(fit("P1", :part("P1"), none), 409, "inside_itself")
}

fn refuse_removals_and_inspections() {
  for part in ["nope", "P1"] { expect_code(remove(part, future()), 400, "future") }
  for (time, field) in [(some(future()), "inspected_at"), (none, "with_contents")] {
    failure = team.inspection_body("nope", "fail", time, with_contents: true)
    expect_bad_field(chief().post("/inspections", failure), field)
  }
}

fn refuse_plans() {
  expect_bad_field(plan_for(""), "car")
  expect plan_for("cars=red").body
    == `{"error":"cars: A plan takes only car, laps, lap_metres and prefer.",`
      + `"code":"unknown_name","field":"cars"}`
  expect_bad_field(plan_for("car=red&laps=20"), "laps")
  expect_missing(plan_for("car=nope&prefer=nope"), "There's no car with that name.")
  expect_missing(plan_for("car=red&prefer=nope"), "There's no part with that serial.")
  expect team.with_token("stranger", "a wrong token").get("/race-plan?cars=red").status() == 401
}

test "ties, orders and refusals are the ones that clients have been given" {
  team.with_server(() => {
    list_cars_by_name()
    change_pads_during_a_run()
    log_runs_in_another_time_zone()
    free_a_spare_from_a_scrapped_hub()
    break_ties()
    refuse_fittings()
    refuse_removals_and_inspections()
    refuse_plans()
  })
}
