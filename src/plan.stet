// The plan for a race: which parts are unfit for it, and which spares to swap in.
import ./assembly {
  Assembly, Car, Part, Piece, Place, by_life_left, lists, pieces_of, times_listed, times_on,
}
import ./build { Build, are_alike, build_of, is_built_as }
import ./history { PartId }
import ./search { Candidate, Need }
import ./teardown { Outgoing }
import ./unfit { can_all_race, can_race, is_unfit }

pub data Swap { outgoing: Outgoing, spare: Assembly }

// `expiring` has every unfit part on the cars, and `unresolved` those that no swap takes off.
// `is_fewest` is false if the search was cut short, so that a better plan may exist.
pub data Plan { expiring: List<Piece>, swaps: List<Swap>, unresolved: List<Piece>, is_fewest: Bool }

spec fn is_sound(assembly: Assembly, race_metres: Int) -> Bool {
  every part: Part {
    if assembly.includes(part) { not is_unfit(part, race_metres) }
  }
}

pub spec fn times_removed(swaps: [Swap], part: Part) -> Int {
  swaps.sum(swap => swap.outgoing.assembly.count(part))
}

// How many times the part is on the cars once the swaps are made.
spec fn times_on_after(cars: [Car], swaps: [Swap], part: Part) -> Int {
  times_on(cars, part) - times_removed(swaps, part) + swaps.sum(swap => swap.spare.count(part))
}

// Whether `one` is named, and `other` is named after it or not at all.
spec fn is_named_before(one: Assembly, other: Assembly, preferred: Set<Text>) -> Bool {
  serials = preferred.keys()
  any at in 0..serials.size {
    serials[at] == one.part.serial
      and every sooner in 0..=at { serials[sooner] != other.part.serial }
  }
}

spec fn passes_over(swap: Swap, other: Assembly, preferred: Set<Text>) -> Bool {
  build_of(other) == build_of(swap.outgoing.assembly)
    and is_named_before(other, swap.spare, preferred)
}

// The cars are planned together, so that no spare is promised to two of them. `shelf` has the
// assemblies that are fitted to nothing, and `preferred` the serials of those to use up first.
pub fn for_race(cars: [Car], shelf: [Assembly], race_metres: Int, preferred: Set<Text>) -> Plan {
  // Exactly the unfit parts are named.
  claim every part: Part {
    lists(result.expiring, part)
      == (is_unfit(part, race_metres) and any car in cars { car.includes(part) })
  }

  // No spare contains an unfit part.
  claim every swap in result.swaps { is_sound(swap.spare, race_metres) }

  // Each spare is from the shelf, and is proposed no more often than it's there.
  claim every spare: Assembly {
    result.swaps.count(swap => swap.spare == spare) <= shelf.count(each => each == spare)
  }

  // Each swap removes something that's on one of these cars, just where it says.
  claim every swap in result.swaps {
    any car in cars { swap.outgoing.is_from(car) }
  }

  // No part comes off more often than it's on, so no swap is repeated or lies inside another.
  claim every part: Part { times_removed(result.swaps, part) <= times_on(cars, part) }

  // Each spare has the pieces of what it replaces, in the same nesting.
  claim every swap in result.swaps { are_alike(swap.outgoing.assembly, swap.spare) }

  // Exactly the unfit parts that are on a car after the swaps are unresolved.
  claim every part: Part {
    lists(result.unresolved, part)
      == (is_unfit(part, race_metres) and times_on_after(cars, result.swaps, part) > 0)
  }

  // An unresolved part is blamed on the car that it's on, so that car isn't taken to be fit.
  claim every piece in result.unresolved {
    any car in cars { piece.is_on(car) }
  }

  // A swap passes over a sound spare that was named sooner only if an earlier swap got it.
  claim every at, swap in result.swaps, other in shelf {
    if is_sound(other, race_metres) and passes_over(swap, other, preferred) {
      any earlier in result.swaps[..at] { earlier.spare == other }
    }
  }

  spares = usable_spares(shelf, race_metres)
  (chosen, is_fewest) = choose_outgoing(cars, spares, race_metres)
  stripped = teardown.of(cars, chosen)
  swaps = assign(stripped.outgoing, spares, preferred)
  prove every part: Part {
    times_removed(swaps, part) == stripped.outgoing.sum(each => each.assembly.count(part))
  }

  // The spares bring nothing unfit, so only the parts that were kept can be unresolved.
  prove every part: Part {
    if is_unfit(part, race_metres) { swaps.sum(swap => swap.spare.count(part)) == 0 }
  }

  Plan {
    expiring: unfit_among(pieces_on(cars), race_metres),
    swaps,
    unresolved: unfit_among(stripped.kept, race_metres),
    is_fewest,
  }
}

// Nothing calls this. It's here for its claim, which compares two plans.
pub fn naming_changes_only_the_spares(
  cars: [Car],
  shelf: [Assembly],
  race_metres: Int,
  preferred: Set<Text>,
) -> ProofOnly<Bool> {
  claim result

  named = for_race(cars, shelf, race_metres, preferred)
  unnamed = for_race(cars, shelf, race_metres, Set())
  proof_only(
    named.swaps.map(swap => swap.outgoing) == unnamed.swaps.map(swap => swap.outgoing)
      and named.expiring == unnamed.expiring
      and named.unresolved == unnamed.unresolved
      and named.is_fewest == unnamed.is_fewest
  )
}

// Returns those of the serials that no swap fits, in their order.
pub fn Plan.not_used(self, serials: Set<Text>) -> List<Text> {
  claim every serial: Text {
    result.has(serial)
      == (serials.has(serial) and not any swap in @swaps { swap.spare.part.serial == serial })
  }

  used = Set.of(@swaps.map(swap => copy swap.spare.part.serial))
  serials.keys().filter(serial => not used.has(serial))
}

fn unfit_among(pieces: [Piece], race_metres: Int) -> List<Piece> {
  claim every piece in result { pieces.has(piece) }
  claim every part: Part {
    lists(result, part) == (is_unfit(part, race_metres) and lists(pieces, part))
  }

  by_life_left(pieces.filter(piece => not can_race(piece.part, race_metres)))
}

fn pieces_on(cars: [Car]) -> List<Piece> {
  claim every part: Part {
    lists(result, part) == any car in cars { car.includes(part) }
  }

  var pieces = List<Piece>()
  for car in cars {
    pieces.append(pieces_of(car.fitted, Place { car: car.name }))
  }

  pieces
}

// Returns how far the assembly can go before something in it runs out of life.
pub fn range_metres(assembly: Assembly) -> Int {
  claim every part: Part {
    if assembly.includes(part) { result <= part.life_metres - part.wear.metres }
  }

  claim any part: Part {
    assembly.includes(part) and result == part.life_metres - part.wear.metres
  }

  var least = assembly.part.metres_left()
  for inner in assembly.inside { least = min(least, range_metres(inner)) }
  least
}

data Spare { assembly: Assembly, build: Build, range_metres: Int }

// The one that can go furthest comes first.
fn usable_spares(shelf: [Assembly], race_metres: Int) -> List<Spare> {
  claim every spare in result { is_sound(spare.assembly, race_metres) }
  claim every spare in result { is_built_as(spare.assembly, spare.build) }
  claim every spare in result { spare.build == build_of(spare.assembly) }

  // No sound spare is overlooked.
  claim every assembly in shelf {
    if is_sound(assembly, race_metres) {
      any spare in result { spare.assembly == assembly }
    }
  }

  claim every assembly: Assembly {
    result.count(spare => spare.assembly == assembly) <= shelf.count(each => each == assembly)
  }

  var spares = List<Spare>()
  for assembly in shelf {
    if can_all_race(assembly, race_metres) {
      range = range_metres(assembly)
      spares.push(Spare { assembly, build: build_of(assembly), range_metres: range })
    }
  }

  spares.sort_by(spare => -spare.range_metres)
  spares
}

// Returns the outermost part of each assembly to swap, and whether no choice is better. The claims
// of `for_race` hold whatever this returns, so only the number of swaps depends on the search.
fn choose_outgoing(cars: [Car], spares: [Spare], race_metres: Int) -> (Set<PartId>, Bool) {
  var survey = Survey { race_metres }
  for car in cars {
    for assembly in car.fitted { _ = survey.add(assembly) }
  }

  var stock = List<Size>.filled(survey.builds.size, 0)
  for spare in spares {
    if survey.builds.get(spare.build) is some(number) { stock[number] += 1 }
  }

  choice = search.choose(survey.candidates, stock)
  (Set.of(choice.positions.map(at => survey.ids[at])), choice.is_best)
}

// The assemblies on the cars that a swap could help. `ids` has each one's outermost part, and
// `builds` has the number by which the search knows each build.
data Survey {
  race_metres: Int,
  builds: Map<Build, Size> = Map(),
  candidates: List<Candidate> = [],
  ids: List<PartId> = [],
}

// Returns how many parts the assembly has.
fn Survey.add(edit self, assembly: Assembly) -> Size {
  position = @candidates.size
  part_count = 1 + assembly.inside.map(inner => @add(inner)).sum()
  need = need_of(assembly.part, @race_metres)
  inner_candidates = @candidates.size - position
  if need is not :nothing or inner_candidates > 0 {
    number = @builds.get_or_insert(build_of(assembly), @builds.size)
    @candidates.insert(position, Candidate { build: number, inner_candidates, part_count, need })
    @ids.insert(position, assembly.part.id)
  }

  part_count
}

fn need_of(part: Part, race_metres: Int) -> Need {
  if can_race(part, race_metres) { return :nothing }
  if unfit.must_replace(part, race_metres) { :replacement } else { :inspection }
}

// Gives each outgoing assembly the first spare that's left of the build that it needs. The named
// ones come first, and the sort is stable, so the others keep their order.
fn assign(outgoing: [Outgoing], spares: [Spare], preferred: Set<Text>) -> List<Swap> {
  proved require every spare in spares { is_built_as(spare.assembly, spare.build) }
  claim result.map(swap => swap.outgoing) == outgoing
  claim every swap in result { are_alike(swap.outgoing.assembly, swap.spare) }
  claim every swap in result {
    any spare in spares { spare.assembly == swap.spare }
  }

  claim every assembly: Assembly {
    result.count(swap => swap.spare == assembly)
      <= spares.count(spare => spare.assembly == assembly)
  }

  claim every at, swap in result, other in spares {
    if other.build == build_of(swap.outgoing.assembly)
        and is_named_before(other.assembly, swap.spare, preferred) {
      any earlier in result[..at] { earlier.spare == other.assembly }
    }
  }

  var swaps = List<Swap>(), left = copy spares
  left.sort_by(spare => preferred.position(spare.assembly.part.serial) else preferred.size)
  for next in outgoing {
    invariant every assembly: Assembly {
      swaps.count(swap => swap.spare == assembly) + left.count(spare => spare.assembly == assembly)
        == spares.count(spare => spare.assembly == assembly)
    }

    invariant every i in 0..left.size, j in i..left.size {
      not is_named_before(left[j].assembly, left[i].assembly, preferred)
    }

    invariant every spare in spares {
      left.has(spare) or any swap in swaps { swap.spare == spare.assembly }
    }

    invariant every spare in left { spares.has(spare) }
    invariant every swap in swaps { are_alike(swap.outgoing.assembly, swap.spare) }

    needed = build_of(next.assembly)
    at = left.find_where(spare => spare.build == needed) else panic("the search keeps to the stock")
    swaps.push(Swap { outgoing: next, spare: left.remove(at).assembly })
  }

  swaps
}
