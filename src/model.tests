// Compares the server with a plain model, which looks at each minute in turn.
import format { Flat }
import json { Json }
import keys
import server/scenarios
import ./team { chief }

with scenarios
with keys.Keys, KeyChecks = team.test_keys()

type Car = red | blue
type Part = corner | hub | bearing | seal | spare_hub | spare_bearing | spare_seal
type Kind = housing | insert
type Holder = car(Car) | part(Part)
type Minute = Int where 0 <= it <= 5
type Length = Int where 1 <= it <= 3
type Entrants = only(Car) | both
type MetresLeft = Int where 0 <= it <= 7
type Limit = Int where 1 <= it <= 12
type Finding = fail | pass | pass_with_contents
type Named = List<Part> where it.size <= 5

data Race { entrants: Entrants, laps: Length, prefer: Named = [] }

// So a race is 2, 4 or 6 metres, and a drawn life often ends just at the finish or just short of
// it.
const race_lap_metres = 2

// Nothing starts or ends after this, so it stands for the present.
const last_minute = 9

type Action =
  | fit(Part, Holder, Minute, Length?)
  | remove(Part, Minute)
  | erase_fitting(u8)
  | drive(Car, Minute, Length)
  | erase_run(u8)
  | inspect(Part, Finding, Minute)
  | erase_inspection(u8)
  | set_limits(Part, Limit?, Limit?)
  | set_life(Part, MetresLeft)
  | set_kind(Part, Kind)
  | plan(Race)

type Actions = List<Action> where it.size <= 22

data Fitting { id: Int, part: Part, holder: Holder, from: Int, until: Int? }
data Run { id: Int, car: Car, from: Int, until: Int, metres: Int, laps: Int, curb_strikes: Int }
data Inspection { id: Int, part: Part, finding: Finding, minute: Int }
data Rating { kind: Kind, life_metres: Int, metres_limit: Int? = none, strikes_limit: Int? = none }

data Model {
  ratings: Map<Part, Rating> = Map(),
  fittings: List<Fitting> = [],
  runs: List<Run> = [],
  runs_tried: Int = 0,
  inspections: List<Inspection> = [],
}

// The replies, as a client reads them.
data Piece {
  serial: Part,
  kind: Kind,
  car: Car?,
  within: List<Part>,
  life_metres: Int,
  metres: Int,
  metres_left: Int,
  laps: Int,
  curb_strikes: Int,
  inspect_every_metres: Int?,
  inspect_after_strikes: Int?,
  metres_since_inspection: Int,
  strikes_since_inspection: Int,
  quarantined: Bool,
}

data Unfit { piece: Flat<Piece>, reasons: List<Text>, must_replace: Bool }
data Listed { id: Int, part: Part }
data InspectionsReply is Json { items: List<Listed> }
data PartReply is Json { part: Piece, contents: List<Piece> }
data CarReply is Json { parts: List<Piece> }
data Swap { remove: Piece, fit: Part, spare_metres_left: Int }

data PlanReply is Json {
  race_metres: Int,
  expiring: List<Unfit>,
  swaps: List<Swap>,
  unresolved: List<Unfit>,
  is_fewest: Bool,
  not_used: List<Part>,
}

fn Model.holders(self, part: Part, minute: Int) -> List<Holder> {
  @fittings
    .filter(each => each.part == part and each.from <= minute < (each.until else last_minute + 1))
    .map(each => each.holder)
}

// Innermost first. If the part is in a loop, this is longer than there are parts.
fn Model.enclosing(self, part: Part, minute: Int) -> List<Holder> {
  var chain = List<Holder>(), inner = part
  while chain.size <= Part.all.size {
    holder = @holders(inner, minute).first() else break
    chain.push(holder)
    :part(outer) = holder else break
    inner = outer
  }

  chain
}

fn minutes(from: Int, until: Int) -> List<Int> { List.filled_by(until - from, i => from + i) }

fn Model.is_possible(self) -> Bool {
  minutes(0, last_minute + 1).all(minute => {
    Part.all.all(part => {
      @holders(part, minute).size <= 1 and not @enclosing(part, minute).has(:part(part))
    })
      and Car.all.all(
        car => @runs.count(run => run.car == car and run.from <= minute < run.until) <= 1
      )
  })
}

fn Model.covering(self, part: Part) -> List<Inspection> {
  @inspections.filter(
    each => each.part == part
      or (each.finding is :pass_with_contents
        and @enclosing(part, each.minute).has(:part(each.part)))
  )
}

fn Model.is_quarantined(self, part: Part) -> Bool {
  var is_held = false
  for minute in 0..=last_minute {
    made = @inspections.filter(each => each.part == part and each.minute == minute)
    if not made.is_empty() { is_held = made.any(each => each.finding is :fail) }
  }

  is_held
}

fn Model.piece(self, part: Part) -> Piece {
  runs = @runs.filter(
    run => minutes(run.from, run.until).any(minute => @enclosing(part, minute).has(:car(run.car)))
  )
  around = @enclosing(part, last_minute).reversed()
  passes = @covering(part).filter(each => each.finding is not :fail)
  runs_since = runs.filter(run => passes.all(pass => run.until > pass.minute))
  Rating { kind, life_metres, metres_limit, strikes_limit } = @ratings[part]
  metres = runs.sum(run => run.metres)
  Piece {
    serial: part,
    kind,
    car: if around.first() is some(:car(car)) { car } else { none },
    within: around.filter_map(holder => if holder is :part(outer) { some(outer) } else { none }),
    life_metres,
    metres,
    metres_left: life_metres - metres,
    laps: runs.sum(run => run.laps),
    curb_strikes: runs.sum(run => run.curb_strikes),
    inspect_every_metres: metres_limit,
    inspect_after_strikes: strikes_limit,
    metres_since_inspection: runs_since.sum(run => run.metres),
    strikes_since_inspection: runs_since.sum(run => run.curb_strikes),
    quarantined: @is_quarantined(part),
  }
}

// Returns what's inside the holder now, at any depth.
fn Model.contents(self, holder: Holder) -> List<Piece> {
  Part.all.filter(part => @enclosing(part, last_minute).has(holder)).map(part => @piece(part))
}

fn Model.pieces_of(self, part: Part) -> List<Piece> { @contents(:part(part)) + [@piece(part)] }

fn Holder.named(self) -> team.Into {
  match self {
    :car(car) => :car(car.name)
    :part(part) => :part(part.name)
  }
}

// This and `remove` return whether the server accepted the record.
fn Model.fit(edit self, part: Part, holder: Holder, from: Int, until: Int?) -> Bool {
  reply = team.fit(part.name, holder.named(), team.minute(from), until.map(team.minute))
  id = if reply.status() == 201 { reply.int_at("id") } else { 0 }
  @fittings.push(Fitting { id, part, holder, from, until })
  expect reply.status() == if @is_possible() { 201 } else { 409 }
  if reply.status() == 409 { _ = @fittings.pop() }
  reply.status() == 201
}

fn Model.remove(edit self, part: Part, minute: Int) -> Bool {
  open =
    @fittings.find_where(each => each.part == part and each.until is none and each.from < minute)
  expect team.remove(part.name, team.minute(minute)).status()
    == if open is none { 409 } else { 200 }
  if open is some(at) { @fittings[at].until = minute }
  open is not none
}

// Takes the action on both, and expects the server to refuse just what's impossible.
fn Model.act(edit self, action: Action) {
  match action {
    :fit(part, holder, from, length) =>
      _ = @fit(part, holder, from, length.map(count => from + count))
    :remove(part, minute) => _ = @remove(part, minute)
    :erase_fitting(pick) => if not @fittings.is_empty() {
      erased = @fittings.remove(pick % @fittings.size)
      expect chief().delete("/fittings/{erased.id}").status() == 204
    }
    :drive(car, from, length) => {
      // Each run has a bit of its own, so no two sets of runs have the same sum.
      @runs_tried += 1
      (metres, laps, curb_strikes) = (1 << @runs_tried, 1 << (@runs_tried / 2), 3 * @runs_tried)
      reply = team.drive(
        car.name,
        team.minute(from),
        team.minute(from + length),
        metres / laps,
        laps,
        curb_strikes,
      )
      id = if reply.status() == 201 { reply.int_at("id") } else { 0 }
      @runs.push(Run { id, car, from, until: from + length, metres, laps, curb_strikes })
      expect reply.status() == if @is_possible() { 201 } else { 409 }
      if reply.status() == 409 { _ = @runs.pop() }
    }
    :erase_run(pick) => if not @runs.is_empty() {
      erased = @runs.remove(pick % @runs.size)
      expect chief().delete("/runs/{erased.id}").status() == 204
    }
    :inspect(part, finding, minute) => {
      verdict = if finding is :fail { "fail" } else { "pass" }
      id = team.inspect(part.name, verdict, team.minute(minute), finding is :pass_with_contents)
      @inspections.push(Inspection { id, part, finding, minute })
    }
    :erase_inspection(pick) => if not @inspections.is_empty() {
      erased = @inspections.remove(pick % @inspections.size)
      expect chief().delete("/inspections/{erased.id}").status() == 204
    }
    :set_limits(part, metres, strikes) => {
      @ratings[part].metres_limit = metres
      @ratings[part].strikes_limit = strikes
      limits =
        json.object().put("inspect_every_metres", metres).put("inspect_after_strikes", strikes)
      team.amend(part.name, limits.finish())
    }
    :set_life(part, metres_left) => {
      life_metres = @piece(part).metres + metres_left
      @ratings[part].life_metres = life_metres
      team.amend(part.name, json.object().put("life_metres", life_metres).finish())
    }
    :set_kind(part, kind) => {
      @ratings[part].kind = kind
      team.amend(part.name, json.object().put("kind", kind.name).finish())
    }
    :plan(race) => _ = @checked_plan(race)
  }
}

// Parts with the same life left may come in any order.
fn expect_listed(listed: [Piece], pieces: [Piece]) {
  expect listed.map(piece => piece.metres_left).is_sorted()
  expect listed.sorted_by(piece => Int(piece.serial))
    == pieces.sorted_by(piece => Int(piece.serial))
}

fn Model.compare(self) {
  for part in Part.all {
    reply = json.decode<PartReply>(chief().get("/parts/{part.name}").body)
    expect reply.part == @piece(part)
    expect_listed(reply.contents, @contents(:part(part)))

    listed = json.decode<InspectionsReply>(chief().get("/parts/{part.name}/inspections").body)
    covering = @covering(part).sorted_by(each => (each.minute, each.id))
    expect listed.items == covering.map(each => Listed { id: each.id, part: each.part })
  }

  for car in Car.all {
    reply = json.decode<CarReply>(chief().get("/cars/{car.name}").body)
    expect_listed(reply.parts, @contents(:car(car)))
  }
}

// ## Race plans

fn Race.metres(self) -> Int { @laps * race_lap_metres }

fn Race.cars(self) -> List<Car> {
  Car.all.filter(car => @entrants is :both or @entrants == :only(car))
}

fn Race.reasons(self, piece: Piece) -> List<Text> {
  var reasons = List<Text>()
  if piece.metres_left < @metres() { reasons.push("life") }
  if piece.quarantined { reasons.push("quarantine") }
  if piece.inspect_every_metres is some(limit)
      and piece.metres_since_inspection + @metres() > limit {
    reasons.push("metres")
  }

  if piece.inspect_after_strikes is some(limit) and piece.strikes_since_inspection >= limit {
    reasons.push("strikes")
  }

  reasons
}

fn Race.rules_out(self, piece: Piece) -> Bool { not @reasons(piece).is_empty() }

// Whether it would still be unfit after a routine inspection.
fn Race.must_replace(self, piece: Piece) -> Bool {
  @rules_out(Piece { ..piece, metres_since_inspection: 0, strikes_since_inspection: 0 })
}

fn Race.expect_unfit(self, listed: [Unfit], pieces: [Piece]) {
  expect_listed(listed.map(each => copy each.piece.value), pieces)
  for each in listed {
    expect each.reasons == @reasons(each.piece.value)
    expect each.must_replace == @must_replace(each.piece.value)
  }
}

fn Model.shape(self, part: Part) -> Text {
  inside = Part.all.filter(inner => @holders(inner, last_minute).has(:part(part)))
  "{@ratings[part].kind}({inside.map(inner => @shape(inner)).sorted().join(",")})"
}

// The parts that are on the shelf, with nothing unfit in them.
fn Model.spares(self, race: Race) -> List<Part> {
  Part.all.filter(
    part => @holders(part, last_minute).is_empty()
      and @pieces_of(part).all(piece => not race.rules_out(piece))
  )
}

// Returns (minus the parts saved that must be replaced, minus all those saved, swaps, parts
// replaced), so that less is better, or none if these parts can't all be swapped.
fn Model.cost(self, race: Race, swapped: [Part]) -> (Int, Int, Int, Int)? {
  var shapes = @spares(race).map(spare => @shape(spare))
  for part in swapped { shapes.remove(try shapes.find(@shape(part))) }

  replaced = swapped.flat_map(part => @pieces_of(part))
  if Set.of(replaced.map(piece => piece.serial)).size < replaced.size { return none }
  (
    -replaced.count(piece => race.must_replace(piece)),
    -replaced.count(piece => race.rules_out(piece)),
    swapped.size,
    replaced.size,
  )
}

fn subsets(parts: [Part]) -> List<List<Part>> {
  first = parts.first() else return [[]]
  subsets(parts[1..]).flat_map(rest => [copy rest, rest + [first]])
}

fn Race.ask(self) -> PlanReply {
  names = @cars().map(car => "car={car.name}") + @prefer.map(part => "prefer={part.name}")
  reply = team.plan_for(names.join("&"), @laps, race_lap_metres)
  json.decode<PlanReply>(reply.body)
}

fn Model.check_choice_of_spares(self, race: Race, plan: PlanReply) {
  var free = @spares(race), not_used = List<Part>()
  for part in race.prefer { _ = not_used.push_unique(part) }
  for swap in plan.swaps {
    alike = free.filter(spare => @shape(spare) == @shape(swap.remove.serial))
    if race.prefer.first_where(part => alike.has(part)) is some(named) {
      expect swap.fit == named
    } else {
      expect alike.all(
        spare => @pieces_of(spare).any(piece => piece.metres_left <= swap.spare_metres_left)
      )
    }

    free.retain(part => part != swap.fit)
    not_used.retain(part => part != swap.fit)
  }

  expect plan.not_used == not_used

  unnamed = Race { ..race, prefer: [] }.ask()
  expect plan.swaps.map(swap => copy swap.remove) == unnamed.swaps.map(swap => copy swap.remove)
  expect PlanReply { ..plan, swaps: unnamed.swaps, not_used: [] } == unnamed
}

// Any of several plans may be as good, so this judges the server's and doesn't make its own.
fn Model.checked_plan(self, race: Race) -> PlanReply {
  plan = race.ask()
  @check_choice_of_spares(race, plan)

  aboard = race.cars().flat_map(car => @contents(:car(car)))
  expiring = aboard.filter(piece => race.rules_out(piece))
  replaced = plan.swaps.flat_map(swap => @pieces_of(swap.remove.serial))
  expect plan.race_metres == race.metres()
  race.expect_unfit(plan.expiring, expiring)
  race.expect_unfit(plan.unresolved, expiring.filter(piece => not replaced.has(piece)))

  for swap in plan.swaps {
    expect aboard.has(swap.remove) and @spares(race).has(swap.fit)
    expect plan.swaps.count(other => other.fit == swap.fit) == 1
    expect @shape(swap.fit) == @shape(swap.remove.serial)
    expect @pieces_of(swap.fit).map(piece => piece.metres_left).min() == swap.spare_metres_left
  }

  costs = subsets(aboard.map(piece => piece.serial)).filter_map(swapped => @cost(race, swapped))
  expect @cost(race, plan.swaps.map(swap => swap.remove.serial)) == costs.min() and plan.is_fewest
  plan
}

// The mechanics make each swap, after which only the unresolved parts should be expiring.
fn Model.carry_out_plan(edit self, race: Race) {
  plan = @checked_plan(race)
  for swap in plan.swaps {
    holder = @holders(swap.remove.serial, last_minute)[0]
    expect @remove(swap.remove.serial, last_minute) and @fit(swap.fit, holder, last_minute, none)
  }

  race.expect_unfit(
    @checked_plan(race).expiring,
    plan.unresolved.map(each => copy each.piece.value),
  )
}

// ## Drawn histories

// Random actions seldom build anything deep, or leave a spare that fits, so they follow these.
const opening: List<Action> = [
  :fit(:corner, :car(:red), 0, 3),
  :fit(:corner, :car(:blue), 4, none),
  :fit(:hub, :part(:corner), 1, none),
  :fit(:bearing, :part(:hub), 2, 3),
  :drive(:red, 2, 1),
  :drive(:blue, 3, 2),
  :fit(:seal, :part(:hub), 5, none),
  :fit(:spare_seal, :part(:spare_hub), 5, none),
  :set_life(:seal, 3),
  :set_life(:hub, 5),
]

fn play(actions: [Action], race: Race) {
  team.with_server(() => {
    var model = Model {}
    for car in Car.all { team.add_car(car.name) }
    for part in Part.all {
      kind: Kind = if part is :corner | :hub | :spare_hub { :housing } else { :insert }
      model.ratings[part] = Rating { kind, life_metres: 20 }
      team.add_part(part.name, kind.name, 20)
    }

    for action in opening + actions { model.act(action) }
    model.compare()
    _ = model.checked_plan(race)
    model.carry_out_plan(Race { entrants: :both, laps: 3 })
  })
}

test "the server agrees with a model that looks at every minute" (actions: Actions, race: Race) {
  set_time_limit(5m)
  play(actions, race)
}

test "the server agrees with the model as a new life or kind changes which spare fits" {
  race = Race { entrants: :only(:blue), laps: 2 }
  changes: List<Action> = [
    :set_life(:spare_bearing, 4),
    :set_kind(:bearing, :housing),
    :set_life(:spare_bearing, 3),
    :set_kind(:spare_seal, :housing),
    :set_kind(:seal, :housing),
    :set_life(:seal, 4),
  ]
  play(changes.flat_map(change => [change, Action.plan(race)]), race)
}

test "the server agrees with the model as every part is scrapped in turn" {
  race = Race { entrants: :both, laps: 1 }
  scrapping = Part.all.flat_map(part => [Action.set_life(part, 0), Action.plan(race)])
  play([Action.fit(:bearing, :car(:red), 5, none)] + scrapping, race)
}

test "the server agrees with the model whichever two parts are named, for one swap or for two" {
  var races = List<Race>()
  for first in Part.all {
    for second in Part.all {
      races.push(Race { entrants: :both, laps: 2, prefer: [first, second] })
    }
  }

  plans = races.map(race => Action.plan(race))
  free_a_seal: List<Action> = [:erase_fitting(5), :set_life(:spare_seal, 4)]
  fit_a_bearing: List<Action> = [:fit(:bearing, :car(:red), 5, none), :set_life(:bearing, 3)]
  play(free_a_seal + plans + fit_a_bearing + plans, races[0])
}

// Random actions seldom inspect a part that has run, or the same part twice.
type Opened = Part where it is :corner | :hub | :bearing | :seal | :spare_seal
type Inspections = List<(Opened, Finding, Minute)> where it.size <= 8

test "the server agrees with the model however inspections fall among the fittings and runs" (
  inspections: Inspections,
  limits: [(Limit?, Limit?); 3],
  race: Race,
) {
  set_time_limit(5m)
  var actions = inspections.map(((part, finding, minute)) => Action.inspect(part, finding, minute))
  for at, part in [Part.corner, Part.bearing, Part.spare_seal] {
    actions.push(:set_limits(part, limits[at].0, limits[at].1))
  }

  play(actions + [Action.fit(:bearing, :part(:corner), 5, none), Action.drive(:red, 1, 1)], race)
}
