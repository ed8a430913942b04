// What the scenes share: the real server beside an empty database, the people who call it, and one
// helper for each request that they often make. The admin sends it, unless `by` says who does.
import json { Json }
import keys { FakeKeys }
import sql
import server/db { Schema }
import server/scenarios { Reply, TestClient, as_user }
import server/test_db
import ./database
import ./main

const admin_token: Str = "the admin's token for tests"

// The test database accepts any client, so its password is empty.
pub fn test_keys() -> FakeKeys {
  FakeKeys.with_keys([("DATABASE_URL", "".bytes), ("ADMIN_TOKEN", admin_token.bytes)])
}

pub fn with_server(scene: fn()) { test_db.run(main.main, database.Migrations.steps, scene) }

// Sends a statement past the handlers, as a route that forgot its check would. It fails with the
// database's objection, if there is one.
pub fn execute_sql(statement: sql.Statement) {
  with db.Pool = db.new_pool(), db.Db = test_db.of_scene() {
    db.transaction(tx => { _ = tx.execute(statement) })
  }
}

// ## People

pub fn with_token(name: Str, token: Str) -> TestClient {
  as_user(name).with_header("authorization", "Bearer {token}")
}

pub fn chief() -> TestClient { with_token("chief", admin_token) }

// Returns a sender whose requests all have this Idempotency-Key.
pub fn keyed(key: Str, sender: TestClient = chief()) -> TestClient {
  sender.with_header("idempotency-key", key)
}

// Returns the id of the account, which has no token yet.
pub fn add_account(name: Str, role: Str, by: TestClient = chief()) -> Int {
  by.post("/accounts", json.object().put("name", name).put("role", role).finish()).int_at("id")
}

// Returns the holder of the new token.
pub fn give_token(account: Int, by: TestClient = chief()) -> TestClient {
  with_token("account {account}", by.post("/accounts/{account}/token", "").text_at("token"))
}

pub fn hire(name: Str, role: Str, by: TestClient = chief()) -> TestClient {
  give_token(add_account(name, role, by), by)
}

// ## Cars and parts

pub fn add_car(name: Str) {
  expect chief().post("/cars", json.object().put("name", name).finish()).status() == 201
}

pub fn add_part(serial: Str, kind: Str, life_metres: Int = 1_000_000) {
  body = json.object().put("serial", serial).put("kind", kind).put("life_metres", life_metres)
  expect chief().post("/parts", body.finish()).status() == 201
}

pub fn amend(serial: Str, patch: Str) {
  expect chief().patch("/parts/{serial}", patch).status() == 200
}

// ## Records
// A time that's none is left out of the request.

// A time on 2027-02-28, the day before the scene begins, so that it's in the past.
pub fn minute(count: Int) -> Moment { Moment.from_seconds(1_803_772_800) + 1m * count }

// What a part is fitted to.
pub type Into = car(Text) | part(Text)

data FittingBody is Json { part: Text, into: Into, fitted_at: Moment?, removed_at: Moment? }

pub fn fit(
  part: Str,
  into: Into,
  from: Moment? = minute(0),
  until: Moment? = none,
  by: TestClient = chief(),
) -> Reply {
  by.post("/fittings", json.encode(FittingBody { part, into, fitted_at: from, removed_at: until }))
}

data RemovalBody is Json { part: Text, removed_at: Moment? }

pub fn remove(part: Str, at: Moment?, by: TestClient = chief()) -> Reply {
  by.post("/removals", json.encode(RemovalBody { part, removed_at: at }))
}

pub fn run_body(
  from: Moment,
  until: Moment,
  lap_metres: Int,
  laps: Int = 1,
  curb_strikes: Int = 0,
) -> Text {
  json.object()
    .put("started_at", from)
    .put("ended_at", until)
    .put("laps", laps)
    .put("lap_metres", lap_metres)
    .put("curb_strikes", curb_strikes)
    .finish()
}

pub fn drive(
  car: Str,
  from: Moment,
  until: Moment,
  lap_metres: Int,
  laps: Int = 1,
  curb_strikes: Int = 0,
  by: TestClient = chief(),
) -> Reply {
  by.post("/cars/{car}/runs", run_body(from, until, lap_metres, laps, curb_strikes))
}

data InspectionBody is Json { part: Text, result: Text, inspected_at: Moment?, with_contents: Bool }

pub fn inspection_body(part: Str, verdict: Str, at: Moment?, with_contents: Bool = false) -> Text {
  json.encode(InspectionBody { part, result: verdict, inspected_at: at, with_contents })
}

// Expects it to be accepted, and returns its id.
pub fn inspect(
  part: Str,
  verdict: Str,
  at: Moment?,
  with_contents: Bool = false,
  by: TestClient = chief(),
) -> Int {
  reply = by.post("/inspections", inspection_body(part, verdict, at, with_contents))
  expect reply.status() == 201
  reply.int_at("id")
}

// Returns the part's metres and strikes since inspection.
pub fn since(serial: Str) -> (Int, Int) {
  reply = chief().get("/parts/{serial}")
  (reply.int_at("part.metres_since_inspection"), reply.int_at("part.strikes_since_inspection"))
}

pub fn is_quarantined(serial: Str) -> Bool {
  json.decode<Bool>(chief().get("/parts/{serial}").json_at("part.quarantined"))
}

// ## Plans

// `query` has the rest of the request, as in "car=red&prefer=B1". The usual race is 100 km.
pub fn plan_for(
  query: Str,
  laps: Int = 20,
  lap_metres: Int = 5000,
  by: TestClient = chief(),
) -> Reply {
  by.get("/race-plan?{query}&laps={laps}&lap_metres={lap_metres}")
}

data ListedPart { serial: Text }
data ListedUnfit { serial: Text, reasons: List<Text>, must_replace: Bool }
data ListedSwap { remove: ListedPart, fit: Text, spare_metres_left: Int }

data ListedPlan is Json {
  expiring: List<ListedUnfit>,
  swaps: List<ListedSwap>,
  unresolved: List<ListedUnfit>,
  is_fewest: Bool,
  not_used: List<Text>,
}

// A plan in brief. An unfit part is written as "replace B1: life, metres" or "inspect B1: strikes",
// and a swap as "B1>B2 900000", where the number is the spare's metres left.
pub data Outline {
  expiring: List<Text> = [],
  swaps: List<Text> = [],
  unresolved: List<Text> = [],
  not_used: List<Text> = [],
}

// Expects the plan to be the best.
pub fn outline(reply: Reply) -> Outline {
  plan = json.decode<ListedPlan>(reply.body)
  expect plan.is_fewest
  Outline {
    expiring: plan.expiring.map(part => part.summary()),
    swaps: plan.swaps.map(swap => "{swap.remove.serial}>{swap.fit} {swap.spare_metres_left}"),
    unresolved: plan.unresolved.map(part => part.summary()),
    not_used: plan.not_used,
  }
}

fn ListedUnfit.summary(self) -> Text {
  "{if @must_replace { "replace" } else { "inspect" }} {@serial}: {@reasons.join(", ")}"
}

// ## Every write

// Returns the job, method, path and body of each kind of write. They succeed in this order, given
// the car red, the part H-1 and three accounts.
pub fn writes() -> List<(Text, Text, Text, Text)> {
  [
    ("mechanic", "POST", "/fittings", `{"part":"H-1","into":{"car":"red"}}`),
    ("mechanic", "POST", "/removals", `{"part":"H-1"}`),
    ("mechanic", "DELETE", "/fittings/1", ""),
    ("mechanic", "POST", "/inspections", `{"part":"H-1","result":"pass"}`),
    ("mechanic", "DELETE", "/inspections/1", ""),
    ("pit_wall", "POST", "/cars/red/runs", run_body(minute(0), minute(1), 5000)),
    ("pit_wall", "DELETE", "/runs/1", ""),
    ("chief", "POST", "/cars", `{"name":"blue"}`),
    ("chief", "POST", "/parts", `{"serial":"H-2","kind":"hub","life_metres":9}`),
    ("chief", "PATCH", "/parts/H-1", `{"life_metres":9}`),
    ("chief", "POST", "/accounts", `{"name":"cy","role":"chief"}`),
    ("chief", "POST", "/accounts/4/token", ""),
    ("chief", "DELETE", "/accounts/4/token", ""),
  ]
}
