// From the records to the plan. The claims here are about the records alone, so they don't
// depend on how the cars are put together in between.

part proofs/race_check

import ./assembly { Assembly, Car, Part, is_within, lists, times_on }
import ./build { are_alike }
import ./history { CarId, PartId, on_one_car, present }
import ./plan { Plan, Swap, times_removed }
import ./unfit { is_unfit }
import ./workshop { Workshop }

spec fn is_aboard(workshop: Workshop, cars: [CarId], id: PartId) -> Bool {
  any car in cars { workshop.history.is_inside(id, :car(car), present) }
}

// Whether the part is on the entrant that has this name.
spec fn is_on(workshop: Workshop, entrants: Map<CarId, Text>, id: PartId, name: Text?) -> Bool {
  any car in entrants.keys() {
    entrants.get(car) == name and workshop.history.is_inside(id, :car(car), present)
  }
}

spec fn takes_off(workshop: Workshop, swap: Swap, id: PartId) -> Bool {
  workshop.history.is_part_of(id, swap.outgoing.assembly.part.id, present)
}

// `entrants` has the cars that are to race, with their names.
pub fn plan_for(
  workshop: Workshop,
  entrants: Map<CarId, Text>,
  race_metres: Int,
  preferred: Set<Text>,
) -> Plan {
  // It names exactly the parts on these cars that their records make unfit for this race.
  claim every part: Part {
    lists(result.expiring, part)
      == (workshop.describes(part)
        and is_unfit(part, race_metres)
        and is_aboard(workshop, entrants.keys(), part.id))
  }

  // Exactly those of them that no swap takes off are unresolved.
  claim if workshop.history.is_possible(present) {
    every part: Part {
      lists(result.unresolved, part)
        == (lists(result.expiring, part)
          and not any swap in result.swaps { takes_off(workshop, swap, part.id) })
    }
  }

  // Each is blamed on the car that it's on.
  claim every piece in result.unresolved {
    is_on(workshop, entrants, piece.part.id, piece.place.car)
  }

  // Each swap exchanges something on these cars for something like it that's fitted to nothing.
  claim every swap in result.swaps {
    is_on(workshop, entrants, swap.outgoing.assembly.part.id, swap.outgoing.place.car)
  }

  claim every swap in result.swaps { workshop.history.is_loose(swap.spare.part.id) }
  claim every swap in result.swaps {
    workshop.depicts(swap.outgoing.assembly)
      and workshop.depicts(swap.spare)
      and are_alike(swap.outgoing.assembly, swap.spare)
  }

  // Nothing that the records put in a spare is unfit.
  claim every swap in result.swaps, part: Part {
    if workshop.describes(part)
        and workshop.history.is_part_of(part.id, swap.spare.part.id, present) {
      not is_unfit(part, race_metres)
    }
  }

  // No spare is proposed twice, and no swap is repeated or lies inside another.
  claim every swap in result.swaps {
    result.swaps.count(other => other.spare.part.id == swap.spare.part.id) == 1
  }

  claim if workshop.history.is_possible(present) {
    every swap in result.swaps {
      result.swaps.count(other => takes_off(workshop, other, swap.outgoing.assembly.part.id)) == 1
    }
  }

  (cars, shelf) = (cars_of(workshop, entrants), workshop.shelf())
  proposed = plan.for_race(cars, shelf, race_metres, preferred)

  prove every swap in proposed.swaps { shelf.has(swap.spare) } by {
    prove proposed.swaps.count(other => other.spare == swap.spare) > 0
  }

  prove every swap in proposed.swaps, car in cars {
    if swap.outgoing.is_from(car) {
      workshop.depicts(swap.outgoing.assembly) and car.includes(swap.outgoing.assembly.part)
    }
  } by {
    depicts_within(workshop, car.fitted, swap.outgoing.place.within, swap.outgoing.assembly)
  }

  prove every swap in proposed.swaps, part: Part {
    swap.outgoing.assembly.includes(part)
      == (workshop.describes(part) and takes_off(workshop, swap, part.id))
  }

  prove every part: Part {
    (times_removed(proposed.swaps, part) > 0)
      == (workshop.describes(part)
        and any swap in proposed.swaps { takes_off(workshop, swap, part.id) })
  }

  prove every part: Part {
    (times_on(cars, part) > 0) == any car in cars { car.includes(part) }
  }

  prove every part: Part {
    if is_unfit(part, race_metres) { proposed.swaps.sum(swap => swap.spare.count(part)) == 0 }
  }

  prove every swap in proposed.swaps {
    proposed.swaps.count(other => takes_off(workshop, other, swap.outgoing.assembly.part.id))
      <= times_removed(proposed.swaps, swap.outgoing.assembly.part)
  }

  prove every swap in proposed.swaps {
    proposed.swaps.count(other => other.spare.part.id == swap.spare.part.id) == 1
  } by {
    prove shelf.count(each => each == swap.spare) <= 1
    prove every other in proposed.swaps {
      (other.spare.part.id == swap.spare.part.id) == (other.spare == swap.spare)
    }
  }

  proposed
}

fn cars_of(workshop: Workshop, entrants: Map<CarId, Text>) -> List<Car> {
  claim every car in result, fitted in car.fitted { workshop.depicts(fitted) }
  claim every car in result, part: Part {
    if car.includes(part) { is_on(workshop, entrants, part.id, car.name) }
  }

  claim every part: Part {
    (any car in result { car.includes(part) })
      == (workshop.describes(part) and is_aboard(workshop, entrants.keys(), part.id))
  }

  claim if workshop.history.is_possible(present) {
    every part: Part { times_on(result, part) <= 1 }
  }

  ids = entrants.keys()
  var cars = List<Car>()
  for done, id in ids {
    invariant every part: Part {
      (any car in cars { car.includes(part) })
        == (workshop.describes(part) and is_aboard(workshop, ids[..done], part.id))
    }

    invariant if workshop.history.is_possible(present) {
      every part: Part { times_on(cars, part) <= 1 }
    }

    next = Car { name: entrants[id], fitted: workshop.assemblies_in(:car(id)) }
    prove every earlier in ids[..done], part: Part {
      if workshop.history.is_possible(present) and next.includes(part) {
        not workshop.history.is_inside(part.id, :car(earlier), present)
      }
    } by {
      on_one_car(workshop.history, part.id, id, earlier, present)
    }

    prove every part: Part {
      (times_on(cars, part) > 0) == any car in cars { car.includes(part) }
    }

    prove every part: Part {
      (next.fitted.sum(each => each.count(part)) > 0) == next.includes(part)
    }

    cars.push(next)
  }

  cars
}
