// The check before a race. It only proposes: the mechanics record the swaps that they make.
import error
import format { Flat }
import json { Json }
import server/db
import server/http { SignedIn }
import server/verbs { Verbs }
import ./access { Person }
import ./assembly { Piece }
import ./history { CarId }
import ./names { Name }
import ./plan { Plan, Swap }
import ./race_check
import ./records
import ./reports { PieceView, view }
import ./runs { LapMetres, Laps }
import ./strict_query
import ./unfit { Reason }

pub fn add_routes(edit router: http.Router<Person>) {
  router.with_errors(strict_query.show_refusal, group => group.read("GET /race-plan", show_plan))
}

data Race is http.Query {
  car: List<Name> = [],
  laps: Laps,
  lap_metres: LapMetres,
  prefer: List<Name> = [],
}

// `spare_metres_left` is that of the piece in the spare that will run out first.
data SwapView { remove: PieceView, fit: Text, spare_metres_left: Int }

data UnfitView { piece: Flat<PieceView>, reasons: List<Reason>, must_replace: Bool }

data PlanView is Json {
  race_metres: Int,
  expiring: List<UnfitView>,
  swaps: List<SwapView>,
  unresolved: List<UnfitView>,
  is_fewest: Bool,
  not_used: List<Text>,
}

fn show_plan(_: SignedIn<Person>, request: http.Request, race: Race) -> PlanView {
  // A name that was ignored, as `cars=blue` would be, could leave out a car.
  strict_query.check_names<Race>(request, "A plan")
  if race.car.is_empty() {
    fail error.with_field(error.bad_request("Name at least one car."), "car")
  }

  race_metres = race.laps * race.lap_metres
  preferred = Set<Text>.of(race.prefer)
  (entrants, workshop) = db.snapshot(tx => {
    var names = Map<CarId, Text>()
    for name in Set.of(race.car) { names[records.car_id(edit tx, name)] = name }
    records.require_parts(edit tx, preferred)
    (names, records.workshop_for_race(edit tx, names.keys(), race_metres))
  })

  request.compute(() => {
    proposed = race_check.plan_for(workshop, entrants, race_metres, preferred)
    view_plan(proposed, race_metres, preferred)
  })
}

fn view_plan(proposed: Plan, race_metres: Int, preferred: Set<Text>) -> PlanView {
  PlanView {
    race_metres,
    expiring: proposed.expiring.map(piece => view_unfit(piece, race_metres)),
    swaps: proposed.swaps.map(view_swap),
    unresolved: proposed.unresolved.map(piece => view_unfit(piece, race_metres)),
    is_fewest: proposed.is_fewest,
    not_used: proposed.not_used(preferred),
  }
}

fn view_unfit(piece: Piece, race_metres: Int) -> UnfitView {
  UnfitView {
    piece: Flat(view(piece)),
    reasons: unfit.reasons(piece.part, race_metres),
    must_replace: unfit.must_replace(piece.part, race_metres),
  }
}

fn view_swap(swap: Swap) -> SwapView {
  SwapView {
    remove: view(Piece { part: swap.outgoing.assembly.part, place: swap.outgoing.place }),
    fit: swap.spare.part.serial,
    spare_metres_left: plan.range_metres(swap.spare),
  }
}
