// The plan for a race: which parts won't last it, and which spares to swap in.
import ./assembly { Assembly, Part, Piece, Place, by_life_left, lists, pieces_of }
import ./history { PartId }
import ./search { Candidate }

pub data Car { name: Text, fitted: List<Assembly> }
pub data Swap { worn: Piece, spare: Assembly }

// `unresolved` has those of `expiring` that would still be on a car after the swaps. `is_fewest` is
// false if the search was cut short, so that a better plan may exist.
pub data Plan { expiring: List<Piece>, swaps: List<Swap>, unresolved: List<Piece>, is_fewest: Bool }

// A part that reaches its life just as it crosses the line has lasted.
spec fn expires(part: Part, race_metres: Int) -> Bool {
  part.wear.metres + race_metres > part.life_metres
}

spec fn is_sound(assembly: Assembly, race_metres: Int) -> Bool {
  every part: Part {
    if assembly.includes(part) { not expires(part, race_metres) }
  }
}

spec fn Car.includes(self, part: Part) -> Bool {
  any assembly in @fitted { assembly.includes(part) }
}

// The cars are planned together, so that no spare is promised to two of them. `shelf` has the
// assemblies that are fitted to nothing.
pub fn for_race(cars: [Car], shelf: [Assembly], race_metres: Int) -> Plan {
  // Exactly the parts that won't last are named.
  claim every part: Part {
    lists(result.expiring, part)
      == (expires(part, race_metres) and any car in cars { car.includes(part) })
  }

  // No spare contains anything that would expire.
  claim every swap in result.swaps { is_sound(swap.spare, race_metres) }

  // Each spare is from the shelf, and is proposed no more often than it's there.
  claim every spare: Assembly {
    result.swaps.count(swap => swap.spare == spare) <= shelf.count(each => each == spare)
  }

  pieces = pieces_on(cars)
  expiring = by_life_left(pieces.filter(piece => piece.part.metres_left() < race_metres))

  var builds = Builds {}
  spares = usable_spares(shelf, race_metres, edit builds)
  var survey = Survey { race_metres, builds }
  for car in cars {
    for assembly in car.fitted { _ = survey.add(assembly) }
  }

  var stock = List<Size>.filled(survey.builds.numbers.size, 0)
  for spare in spares { stock[spare.build] += 1 }

  choice = search.choose(survey.candidates, stock)
  wanted = Map.of(choice.positions, at => (survey.ids[at], survey.candidates[at].build))
  swaps = assign(pieces, wanted, spares)
  Plan { unresolved: left_after(swaps, expiring), expiring, swaps, is_fewest: choice.is_best }
}

fn pieces_on(cars: [Car]) -> List<Piece> {
  claim every part: Part {
    lists(result, part) == any car in cars { car.includes(part) }
  }

  var pieces = List<Piece>()
  for car in cars {
    pieces.append(pieces_of(car.fitted, Place { car: car.name }))
  }

  pieces
}

// Two assemblies have the same build if they're of one kind and hold the same builds, in any order.
// Kind alone isn't enough: a bare hub holds nothing that expires, but leaves the car no bearing.
data Builds { numbers: Map<(Text, List<Size>), Size> = Map() }

fn Builds.number(edit self, kind: Text, inside: [Size]) -> Size {
  @numbers.get_or_insert((kind, inside.sorted()), @numbers.size)
}

fn Builds.number_of(edit self, assembly: Assembly) -> Size {
  inside = assembly.inside.map(inner => @number_of(inner))
  @number(assembly.part.kind, inside)
}

// Returns how far the assembly can go before something in it runs out.
pub fn range_metres(assembly: Assembly) -> Int {
  claim every part: Part {
    if assembly.includes(part) { result <= part.life_metres - part.wear.metres }
  }

  var least = assembly.part.metres_left()
  for inner in assembly.inside { least = min(least, range_metres(inner)) }
  least
}

data Spare { assembly: Assembly, build: Size, range_metres: Int }

// The one that can go furthest comes first.
fn usable_spares(shelf: [Assembly], race_metres: Int, edit builds: Builds) -> List<Spare> {
  claim every spare in result { is_sound(spare.assembly, race_metres) }
  claim every assembly: Assembly {
    result.count(spare => spare.assembly == assembly) <= shelf.count(each => each == assembly)
  }

  var spares = List<Spare>()
  for assembly in shelf {
    range = range_metres(assembly)
    if range >= race_metres {
      spares.push(Spare { assembly, build: builds.number_of(assembly), range_metres: range })
    }
  }

  spares.sort_by(spare => -spare.range_metres)
  spares
}

// The assemblies on the cars that a swap could help. `ids` has each one's outermost part.
data Survey {
  race_metres: Int,
  builds: Builds,
  candidates: List<Candidate> = [],
  ids: List<PartId> = [],
}

data Outline { build: Size, part_count: Size }

fn Survey.add(edit self, assembly: Assembly) -> Outline {
  position = @candidates.size
  inside = assembly.inside.map(inner => @add(inner))
  outline = Outline {
    build: @builds.number(assembly.part.kind, inside.map(inner => inner.build)),
    part_count: 1 + inside.sum(inner => inner.part_count),
  }

  is_worn = assembly.part.metres_left() < @race_metres
  inner_candidates = @candidates.size - position
  if is_worn or inner_candidates > 0 {
    @candidates.insert(position, Candidate {
      build: outline.build,
      inner_candidates,
      part_count: outline.part_count,
      expires: is_worn,
    })

    @ids.insert(position, assembly.part.id)
  }

  outline
}

// Gives each part in `wanted` the first spare that's left of the build that it needs.
fn assign(pieces: [Piece], wanted: Map<PartId, Size>, spares: [Spare]) -> List<Swap> {
  claim every swap in result {
    any spare in spares { spare.assembly == swap.spare }
  }

  claim every assembly: Assembly {
    result.count(swap => swap.spare == assembly)
      <= spares.count(spare => spare.assembly == assembly)
  }

  var swaps = List<Swap>(), left = copy spares
  for worn in pieces {
    invariant every assembly: Assembly {
      swaps.count(swap => swap.spare == assembly) + left.count(spare => spare.assembly == assembly)
        == spares.count(spare => spare.assembly == assembly)
    }

    build = wanted.get(worn.part.id) else continue
    at = left.find_where(spare => spare.build == build) else panic("the search keeps to the stock")
    swaps.push(Swap { worn, spare: left.remove(at).assembly })
  }

  swaps
}

fn left_after(swaps: [Swap], pieces: [Piece]) -> List<Piece> {
  removed = Set.of(swaps.map(swap => copy swap.worn.part.serial))
  pieces.filter(
    piece => not removed.has(piece.part.serial)
      and not piece.place.within.any(outer => removed.has(outer))
  )
}
