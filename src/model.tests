// Compares the server with a plain model, which looks at each minute in turn.
import keys
import server/scenarios
import ./team { chief }

with scenarios
with keys.Keys, KeyChecks = team.test_keys()

type Car = red | blue
type Part = corner | hub | bearing | seal
type Holder = car(Car) | part(Part)
type Minute = Int where 0 <= it <= 5
type Length = Int where 1 <= it <= 3

// Nothing starts or ends after this, so it stands for the present.
const last_minute = 9

type Action =
  | fit(Part, Holder, Minute, Length?)
  | remove(Part, Minute)
  | erase_fitting(u8)
  | drive(Car, Minute, Length)
  | erase_run(u8)

type Actions = List<Action> where it.size <= 16

data Fitting { id: Int, part: Part, holder: Holder, from: Int, until: Int? }
data Run { id: Int, car: Car, from: Int, until: Int, metres: Int }
data Model { fittings: List<Fitting> = [], runs: List<Run> = [], runs_tried: Int = 0 }

fn Model.holders(self, part: Part, minute: Int) -> List<Holder> {
  @fittings
    .filter(each => each.part == part and each.from <= minute < (each.until else last_minute + 1))
    .map(each => each.holder)
}

// Innermost first. If the part is in a loop, this is longer than there are parts.
fn Model.enclosing(self, part: Part, minute: Int) -> List<Holder> {
  var chain = List<Holder>(), inner = part
  while chain.size <= Part.all.size {
    holder = @holders(inner, minute).first() else break
    chain.push(holder)
    :part(outer) = holder else break
    inner = outer
  }

  chain
}

fn minutes(from: Int, until: Int) -> List<Int> { List.filled_by(until - from, i => from + i) }

fn Model.is_possible(self) -> Bool {
  minutes(0, last_minute + 1).all(minute => {
    Part.all.all(part => {
      @holders(part, minute).size <= 1 and not @enclosing(part, minute).has(:part(part))
    })
      and Car.all.all(
        car => @runs.count(run => run.car == car and run.from <= minute < run.until) <= 1
      )
  })
}

fn Model.metres(self, part: Part) -> Int {
  @runs
    .filter(
      run => minutes(run.from, run.until).any(minute => @enclosing(part, minute).has(:car(run.car)))
    )
    .sum(run => run.metres)
}

fn Holder.name(self) -> Str {
  match self {
    :car(car) => car.name
    :part(part) => part.name
  }
}

// Takes the action on both, and expects the server to refuse just what's impossible.
fn Model.act(edit self, action: Action) {
  match action {
    :fit(part, holder, from, length) => {
      until: Int? = length.map(count => from + count)
      reply = team.fit(part.name, holder.name(), from, until)
      id = if reply.status() == 201 { reply.int_at("id") } else { 0 }
      @fittings.push(Fitting { id, part, holder, from, until })
      expect reply.status() == if @is_possible() { 201 } else { 409 }
      if reply.status() == 409 { _ = @fittings.pop() }
    }
    :remove(part, minute) => {
      open = @fittings.find_where(
        each => each.part == part and each.until is none and each.from < minute
      )
      expect team.remove(part.name, minute).status() == if open is none { 409 } else { 200 }
      if open is some(at) { @fittings[at].until = minute }
    }
    :erase_fitting(pick) => if not @fittings.is_empty() {
      erased = @fittings.remove(pick % @fittings.size)
      expect chief().delete("/fittings/{erased.id}").status() == 204
    }
    :drive(car, from, length) => {
      // Each run has a bit of its own, so no two sets of runs have the same sum.
      metres = 1 << @runs_tried
      @runs_tried += 1
      reply = team.drive(car.name, from, from + length, metres)
      id = if reply.status() == 201 { reply.int_at("id") } else { 0 }
      @runs.push(Run { id, car, from, until: from + length, metres })
      expect reply.status() == if @is_possible() { 201 } else { 409 }
      if reply.status() == 409 { _ = @runs.pop() }
    }
    :erase_run(pick) => if not @runs.is_empty() {
      erased = @runs.remove(pick % @runs.size)
      expect chief().delete("/runs/{erased.id}").status() == 204
    }
  }
}

fn Model.compare(self) {
  for part in Part.all {
    reply = chief().get("/parts/{part.name}")
    expect reply.int_at("part.metres") == @metres(part)
    expect reply.int_at("part.within.size")
      == @enclosing(part, last_minute).count(holder => holder is :part(_))
  }

  for car in Car.all {
    reply = chief().get("/cars/{car.name}")
    aboard = Part.all
      .filter(part => @enclosing(part, last_minute).has(:car(car)))
      .sorted_by(part => -@metres(part))
    expect reply.int_at("parts.size") == aboard.size
    for at, part in aboard { expect reply.int_at("parts.{at}.metres") == @metres(part) }
  }
}

// Random actions seldom build anything deep, so they follow these.
const opening: List<Action> = [
  :fit(:corner, :car(:red), 0, 3),
  :fit(:corner, :car(:blue), 4, none),
  :fit(:hub, :part(:corner), 1, none),
  :fit(:bearing, :part(:hub), 2, 3),
  :drive(:red, 2, 1),
  :drive(:blue, 3, 2),
]

test "the server agrees with a model that looks at every minute" (actions: Actions) {
  set_time_limit(5m)
  team.with_server(() => {
    for car in Car.all { team.add_car(car.name) }
    for part in Part.all { team.add_part(part.name, "any") }

    var model = Model {}
    for action in opening + actions { model.act(action) }
    model.compare()
  })
}
