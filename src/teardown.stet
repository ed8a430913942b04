// Takes some assemblies off the cars, on paper, and accounts for every part.
import ./assembly { Assembly, Car, Part, Piece, Place, is_within, times_listed, times_on }
import ./history { PartId }

// An assembly that's to come off, and where it is now.
pub data Outgoing { assembly: Assembly, place: Place }

pub spec fn Outgoing.is_from(self, car: Car) -> Bool {
  @place.car == some(car.name) and is_within(car.fitted, @place.within, @assembly)
}

// The same, for the assemblies that are in some place on a car.
spec fn Outgoing.is_among(self, assemblies: [Assembly], outer: Place) -> Bool {
  @place.car == outer.car
    and outer.within.is_prefix_of(@place.within)
    and is_within(assemblies, @place.within[outer.within.size..], @assembly)
}

// `kept` has the parts that stay on the cars.
pub data Teardown { outgoing: List<Outgoing> = [], kept: List<Piece> = [] }

pub spec fn Teardown.count(self, part: Part) -> Int {
  times_listed(@kept, part) + @outgoing.sum(each => each.assembly.count(part))
}

// Removes each chosen part, with all that's inside it.
pub fn of(cars: [Car], chosen: Set<PartId>) -> Teardown {
  claim every each in result.outgoing {
    any car in cars { each.is_from(car) }
  }

  claim every piece in result.kept {
    any car in cars { piece.is_on(car) }
  }

  claim every part: Part { result.count(part) == times_on(cars, part) }

  var teardown = Teardown {}
  for car in cars {
    teardown.append(take_apart(car.fitted, Place { car: car.name }, chosen))
  }

  teardown
}

fn take_apart(assemblies: [Assembly], place: Place, chosen: Set<PartId>) -> Teardown {
  claim every each in result.outgoing { each.is_among(assemblies, place) }
  claim every piece in result.kept {
    piece.place.car == place.car and any assembly in assemblies { assembly.includes(piece.part) }
  }

  claim every part: Part {
    result.count(part) == assemblies.sum(assembly => assembly.count(part))
  }

  var teardown = Teardown {}
  for assembly in assemblies {
    if chosen.has(assembly.part.id) {
      teardown.outgoing.push(Outgoing { assembly, place })
    } else {
      teardown.kept.push(Piece { part: assembly.part, place })
      teardown.append(take_apart(assembly.inside, place.inside(assembly.part), chosen))
    }
  }

  teardown
}

fn Teardown.append(edit self, take more: Teardown) {
  @outgoing.append(more.outgoing)
  @kept.append(more.kept)
}
