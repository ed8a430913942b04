// The check before a race. It only proposes: the mechanics record the swaps that they make.
import error
import json { Json }
import server/db
import server/http { SignedIn }
import server/verbs { Verbs }
import ./assembly { Car, Piece }
import ./names { Name }
import ./plan { Plan, Swap }
import ./records
import ./reports { PieceView, view }
import ./runs { LapMetres, Laps }

pub fn add_routes(edit router: http.Router<Text>) { router.read("GET /race-plan", show_plan) }

data Race is http.Query { car: List<Name> = [], laps: Laps, lap_metres: LapMetres }

// `spare_metres_left` is that of the piece in the spare that will run out first.
data SwapView { remove: PieceView, fit: Text, spare_metres_left: Int }

data PlanView is Json {
  race_metres: Int,
  expiring: List<PieceView>,
  swaps: List<SwapView>,
  unresolved: List<PieceView>,
  is_fewest: Bool,
}

fn show_plan(_: SignedIn<Text>, request: http.Request, race: Race) -> PlanView {
  if race.car.is_empty() {
    fail error.with_field(error.bad_request("Name at least one car."), "car")
  }

  (entrants, loose, workshop) = db.snapshot(tx => {
    on_cars = Set.of(race.car).map(name => {
      car = records.car_id(edit tx, name)
      (copy name, records.parts_on(edit tx, car))
    })

    on_shelf = records.loose_parts(edit tx)
    outermost = on_cars.flat_map(((_, ids)) => copy ids) + on_shelf
    (on_cars, on_shelf, records.workshop_of(edit tx, outermost))
  })

  race_metres = race.laps * race.lap_metres
  request.compute(() => {
    cars = entrants.map(((name, ids)) => Car { name, fitted: workshop.assemblies(ids) })
    view_plan(plan.for_race(cars, workshop.assemblies(loose), race_metres), race_metres)
  })
}

fn view_plan(proposed: Plan, race_metres: Int) -> PlanView {
  PlanView {
    race_metres,
    expiring: proposed.expiring.map(view),
    swaps: proposed.swaps.map(view_swap),
    unresolved: proposed.unresolved.map(view),
    is_fewest: proposed.is_fewest,
  }
}

fn view_swap(swap: Swap) -> SwapView {
  SwapView {
    remove: view(Piece { part: swap.worn.assembly.part, place: swap.worn.place }),
    fit: swap.spare.part.serial,
    spare_metres_left: plan.range_metres(swap.spare),
  }
}
