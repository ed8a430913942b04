// Compares the server with a plain model, which looks at each minute in turn.
import json { Json }
import keys
import server/scenarios
import ./team { chief }

with scenarios
with keys.Keys, KeyChecks = team.test_keys()

type Car = red | blue
type Part = corner | hub | bearing | seal | spare_hub | spare_bearing | spare_seal
type Kind = housing | insert
type Holder = car(Car) | part(Part)
type Minute = Int where 0 <= it <= 5
type Length = Int where 1 <= it <= 3
type Entrants = only(Car) | both
type MetresLeft = Int where 0 <= it <= 7

data Race { entrants: Entrants, laps: Length }

// So a race is 2, 4 or 6 metres, and a drawn life often ends just at the finish or just short of
// it.
const race_lap_metres = 2

// Nothing starts or ends after this, so it stands for the present.
const last_minute = 9

type Action =
  | fit(Part, Holder, Minute, Length?)
  | remove(Part, Minute)
  | erase_fitting(u8)
  | drive(Car, Minute, Length)
  | erase_run(u8)
  | set_life(Part, MetresLeft)
  | set_kind(Part, Kind)
  | plan(Race)

type Actions = List<Action> where it.size <= 16

data Fitting { id: Int, part: Part, holder: Holder, from: Int, until: Int? }
data Run { id: Int, car: Car, from: Int, until: Int, metres: Int, laps: Int, curb_strikes: Int }
data Rating { kind: Kind, life_metres: Int }

data Model {
  ratings: Map<Part, Rating> = Map(),
  fittings: List<Fitting> = [],
  runs: List<Run> = [],
  runs_tried: Int = 0,
}

// The replies, as a client reads them.
data Piece {
  serial: Part,
  kind: Kind,
  car: Car?,
  within: List<Part>,
  life_metres: Int,
  metres: Int,
  metres_left: Int,
  laps: Int,
  curb_strikes: Int,
}

data PartReply is Json { part: Piece, contents: List<Piece> }
data CarReply is Json { parts: List<Piece> }
data Swap { remove: Piece, fit: Part, spare_metres_left: Int }

data PlanReply is Json {
  race_metres: Int,
  expiring: List<Piece>,
  swaps: List<Swap>,
  unresolved: List<Piece>,
  is_fewest: Bool,
}

fn Model.holders(self, part: Part, minute: Int) -> List<Holder> {
  @fittings
    .filter(each => each.part == part and each.from <= minute < (each.until else last_minute + 1))
    .map(each => each.holder)
}

// Innermost first. If the part is in a loop, this is longer than there are parts.
fn Model.enclosing(self, part: Part, minute: Int) -> List<Holder> {
  var chain = List<Holder>(), inner = part
  while chain.size <= Part.all.size {
    holder = @holders(inner, minute).first() else break
    chain.push(holder)
    :part(outer) = holder else break
    inner = outer
  }

  chain
}

fn minutes(from: Int, until: Int) -> List<Int> { List.filled_by(until - from, i => from + i) }

fn Model.is_possible(self) -> Bool {
  minutes(0, last_minute + 1).all(minute => {
    Part.all.all(part => {
      @holders(part, minute).size <= 1 and not @enclosing(part, minute).has(:part(part))
    })
      and Car.all.all(
        car => @runs.count(run => run.car == car and run.from <= minute < run.until) <= 1
      )
  })
}

fn Model.piece(self, part: Part) -> Piece {
  runs = @runs.filter(
    run => minutes(run.from, run.until).any(minute => @enclosing(part, minute).has(:car(run.car)))
  )
  around = @enclosing(part, last_minute).reversed()
  Rating { kind, life_metres } = @ratings[part]
  metres = runs.sum(run => run.metres)
  Piece {
    serial: part,
    kind,
    car: if around.first() is some(:car(car)) { car } else { none },
    within: around.filter_map(holder => if holder is :part(outer) { some(outer) } else { none }),
    life_metres,
    metres,
    metres_left: life_metres - metres,
    laps: runs.sum(run => run.laps),
    curb_strikes: runs.sum(run => run.curb_strikes),
  }
}

// Returns what's inside the holder now, at any depth.
fn Model.contents(self, holder: Holder) -> List<Piece> {
  Part.all.filter(part => @enclosing(part, last_minute).has(holder)).map(part => @piece(part))
}

fn Model.with_contents(self, part: Part) -> List<Piece> { @contents(:part(part)) + [@piece(part)] }

fn Holder.name(self) -> Str {
  match self {
    :car(car) => car.name
    :part(part) => part.name
  }
}

// This and `remove` return whether the server accepted the record.
fn Model.fit(edit self, part: Part, holder: Holder, from: Int, until: Int?) -> Bool {
  reply = team.fit(part.name, holder.name(), from, until)
  id = if reply.status() == 201 { reply.int_at("id") } else { 0 }
  @fittings.push(Fitting { id, part, holder, from, until })
  expect reply.status() == if @is_possible() { 201 } else { 409 }
  if reply.status() == 409 { _ = @fittings.pop() }
  reply.status() == 201
}

fn Model.remove(edit self, part: Part, minute: Int) -> Bool {
  open =
    @fittings.find_where(each => each.part == part and each.until is none and each.from < minute)
  expect team.remove(part.name, minute).status() == if open is none { 409 } else { 200 }
  if open is some(at) { @fittings[at].until = minute }
  open is not none
}

// Takes the action on both, and expects the server to refuse just what's impossible.
fn Model.act(edit self, action: Action) {
  match action {
    :fit(part, holder, from, length) =>
      _ = @fit(part, holder, from, length.map(count => from + count))
    :remove(part, minute) => _ = @remove(part, minute)
    :erase_fitting(pick) => if not @fittings.is_empty() {
      erased = @fittings.remove(pick % @fittings.size)
      expect chief().delete("/fittings/{erased.id}").status() == 204
    }
    :drive(car, from, length) => {
      // Each run has a bit of its own, so no two sets of runs have the same sum.
      @runs_tried += 1
      (metres, laps, curb_strikes) = (1 << @runs_tried, 1 << (@runs_tried / 2), 3 * @runs_tried)
      reply = team.drive(car.name, from, from + length, metres / laps, laps, curb_strikes)
      id = if reply.status() == 201 { reply.int_at("id") } else { 0 }
      @runs.push(Run { id, car, from, until: from + length, metres, laps, curb_strikes })
      expect reply.status() == if @is_possible() { 201 } else { 409 }
      if reply.status() == 409 { _ = @runs.pop() }
    }
    :erase_run(pick) => if not @runs.is_empty() {
      erased = @runs.remove(pick % @runs.size)
      expect chief().delete("/runs/{erased.id}").status() == 204
    }
    :set_life(part, metres_left) => {
      life_metres = @piece(part).metres + metres_left
      @ratings[part].life_metres = life_metres
      amend(part, json.object().put("life_metres", life_metres).finish())
    }
    :set_kind(part, kind) => {
      @ratings[part].kind = kind
      amend(part, json.object().put("kind", kind.name).finish())
    }
    :plan(race) => _ = @checked_plan(race)
  }
}

fn amend(part: Part, body: Str) {
  expect chief().patch("/parts/{part.name}", body).status() == 200
}

// Parts with the same life left may come in any order.
fn expect_listed(listed: [Piece], pieces: [Piece]) {
  expect listed.map(piece => piece.metres_left).is_sorted()
  expect listed.sorted_by(piece => Int(piece.serial))
    == pieces.sorted_by(piece => Int(piece.serial))
}

fn Model.compare(self) {
  for part in Part.all {
    reply = json.decode<PartReply>(chief().get("/parts/{part.name}").body)
    expect reply.part == @piece(part)
    expect_listed(reply.contents, @contents(:part(part)))
  }

  for car in Car.all {
    reply = json.decode<CarReply>(chief().get("/cars/{car.name}").body)
    expect_listed(reply.parts, @contents(:car(car)))
  }
}

// ## Race plans

fn Race.metres(self) -> Int { @laps * race_lap_metres }

fn Race.cars(self) -> List<Car> {
  Car.all.filter(car => @entrants is :both or @entrants == :only(car))
}

fn Model.shape(self, part: Part) -> Text {
  inside = Part.all.filter(inner => @holders(inner, last_minute).has(:part(part)))
  "{@ratings[part].kind}({inside.map(inner => @shape(inner)).sorted().join(",")})"
}

// The parts that are on the shelf, with nothing in them that would expire.
fn Model.spares(self, race: Race) -> List<Part> {
  Part.all.filter(
    part => @holders(part, last_minute).is_empty()
      and @with_contents(part).all(piece => piece.metres_left >= race.metres())
  )
}

// Returns (minus the parts saved, swaps, parts replaced), so that less is better, or none if these
// parts can't all be swapped.
fn Model.cost(self, race: Race, swapped: [Part]) -> (Int, Int, Int)? {
  var shapes = @spares(race).map(spare => @shape(spare))
  for part in swapped { shapes.remove(try shapes.find(@shape(part))) }

  replaced = swapped.flat_map(part => @with_contents(part))
  if Set.of(replaced.map(piece => piece.serial)).size < replaced.size { return none }
  (-replaced.count(piece => piece.metres_left < race.metres()), swapped.size, replaced.size)
}

fn subsets(parts: [Part]) -> List<List<Part>> {
  first = parts.first() else return [[]]
  subsets(parts[1..]).flat_map(rest => [copy rest, rest + [first]])
}

// Any of several plans may be as good, so this judges the server's and doesn't make its own.
fn Model.checked_plan(self, race: Race) -> PlanReply {
  cars = race.cars().map(car => "car={car.name}").join("&")
  reply = chief().get("/race-plan?{cars}&laps={race.laps}&lap_metres={race_lap_metres}")
  plan = json.decode<PlanReply>(reply.body)

  aboard = race.cars().flat_map(car => @contents(:car(car)))
  expiring = aboard.filter(piece => piece.metres_left < race.metres())
  replaced = plan.swaps.flat_map(swap => @with_contents(swap.remove.serial))
  expect plan.race_metres == race.metres()
  expect_listed(plan.expiring, expiring)
  expect_listed(plan.unresolved, expiring.filter(piece => not replaced.has(piece)))

  for swap in plan.swaps {
    expect aboard.has(swap.remove) and @spares(race).has(swap.fit)
    expect plan.swaps.count(other => other.fit == swap.fit) == 1
    expect @shape(swap.fit) == @shape(swap.remove.serial)
    expect @with_contents(swap.fit).map(piece => piece.metres_left).min() == swap.spare_metres_left
  }

  costs = subsets(aboard.map(piece => piece.serial)).filter_map(swapped => @cost(race, swapped))
  expect @cost(race, plan.swaps.map(swap => swap.remove.serial)) == costs.min() and plan.is_fewest
  plan
}

// The mechanics make each swap, after which only the unresolved parts should be expiring.
fn Model.carry_out_plan(edit self, race: Race) {
  plan = @checked_plan(race)
  for swap in plan.swaps {
    holder = @holders(swap.remove.serial, last_minute)[0]
    expect @remove(swap.remove.serial, last_minute) and @fit(swap.fit, holder, last_minute, none)
  }

  expect_listed(@checked_plan(race).expiring, plan.unresolved)
}

// ## Drawn histories

// Random actions seldom build anything deep, or leave a spare that fits, so they follow these.
const opening: List<Action> = [
  :fit(:corner, :car(:red), 0, 3),
  :fit(:corner, :car(:blue), 4, none),
  :fit(:hub, :part(:corner), 1, none),
  :fit(:bearing, :part(:hub), 2, 3),
  :drive(:red, 2, 1),
  :drive(:blue, 3, 2),
  :fit(:seal, :part(:hub), 5, none),
  :fit(:spare_seal, :part(:spare_hub), 5, none),
  :set_life(:seal, 3),
  :set_life(:hub, 5),
]

fn play(actions: [Action], race: Race) {
  team.with_server(() => {
    var model = Model {}
    for car in Car.all { team.add_car(car.name) }
    for part in Part.all {
      kind: Kind = if part is :corner | :hub | :spare_hub { :housing } else { :insert }
      model.ratings[part] = Rating { kind, life_metres: 20 }
      team.add_part(part.name, kind.name, 20)
    }

    for action in opening + actions { model.act(action) }
    model.compare()
    _ = model.checked_plan(race)
    model.carry_out_plan(Race { entrants: :both, laps: 3 })
  })
}

test "the server agrees with a model that looks at every minute" (actions: Actions, race: Race) {
  set_time_limit(5m)
  play(actions, race)
}

test "the server agrees with the model as a new life or kind changes which spare fits" {
  race = Race { entrants: :only(:blue), laps: 2 }
  changes: List<Action> = [
    :set_life(:spare_bearing, 4),
    :set_kind(:bearing, :housing),
    :set_life(:spare_bearing, 3),
    :set_kind(:spare_seal, :housing),
    :set_kind(:seal, :housing),
    :set_life(:seal, 4),
  ]
  play(changes.flat_map(change => [change, Action.plan(race)]), race)
}

test "the server agrees with the model as every part is scrapped in turn" {
  race = Race { entrants: :both, laps: 1 }
  scrapping = Part.all.flat_map(part => [Action.set_life(part, 0), Action.plan(race)])
  play([Action.fit(:bearing, :car(:red), 5, none)] + scrapping, race)
}
