import ./logbook { Wear }

const race = 300

// The kind is the serial's first letter. A part has 1,000 metres of life.
fn part(serial: Str, metres_left: Int, inside: List<Assembly> = []) -> Assembly {
  id = PartId(
    Int(serial[0]) * 1000 + (serial[1..].to_int() else panic("a serial ends in a number"))
  )
  wear = Wear { metres: 1000 - metres_left }
  Assembly {
    part: Part {
      id,
      serial,
      kind: serial[..1],
      life_metres: 1000,
      wear,
      wear_since_inspection: wear,
    },
    inside,
  }
}

fn swaps_for(fitted: List<Assembly>, shelf: List<Assembly>) -> List<Text> {
  plan = for_race([Car { name: "red", fitted }], shelf, race, Set())
  plan.swaps.map(swap => "{swap.outgoing.assembly.part.serial}>{swap.spare.part.serial}")
}

test "a part lasts if it has exactly the race left, and not with a metre less" {
  fitted: List<Assembly> = [part("H1", 900, [part("B1", 300), part("B2", 299)])]
  expect swaps_for(fitted, [part("B3", 300)]) == ["B2>B3"]
  expect swaps_for(fitted, [part("B3", 299)]).is_empty()
}

test "a spare that hides a worn part, or lacks one, isn't proposed" {
  fitted: List<Assembly> = [part("C1", 900, [part("H1", 900, [part("B1", 0)])])]
  expect swaps_for(fitted, [part("C2", 999, [part("H2", 999, [part("B2", 299)])])]).is_empty()
  expect swaps_for(fitted, [part("C2", 999, [part("H2", 999)]), part("H3", 999)]).is_empty()
  expect swaps_for(fitted, [part("C2", 300, [part("H2", 300, [part("B2", 300)])])]) == ["C1>C2"]
}

test "the spare that can go furthest is chosen, whatever order its pieces are in" {
  fitted: List<Assembly> = [part("H1", 0, [part("B1", 900), part("N1", 900)])]
  shelf: List<Assembly> = [
    part("H2", 999, [part("B2", 400), part("N2", 999)]),
    part("H3", 500, [part("N3", 500), part("B3", 500)]),
  ]
  expect swaps_for(fitted, shelf) == ["H1>H3"]
}

test "a spare that hides an unfit part isn't proposed" {
  var bearing = part("B2", 900)
  bearing.part.wear_since_inspection = Wear { metres: 50, curb_strikes: 4 }
  bearing.part.inspect_every_metres = 350
  bearing.part.inspect_after_strikes = 5
  fitted: List<Assembly> = [part("C1", 900, [part("H1", 900, [part("B1", 0)])])]
  expect swaps_for(fitted, [part("C2", 999, [part("H2", 999, [bearing])])]) == ["C1>C2"]

  match each(unfit.Reason.all) {
    :life => bearing.part.life_metres = 399
    :quarantine => bearing.part.is_quarantined = true
    :metres => bearing.part.inspect_every_metres = 349
    :strikes => bearing.part.inspect_after_strikes = 4
  }

  expect swaps_for(fitted, [part("C2", 999, [part("H2", 999, [bearing])])]).is_empty()
}

test "the spare with the most life is chosen, even if it's due for inspection sooner" {
  var due_soon = part("B3", 1000)
  due_soon.part.inspect_every_metres = race
  expect swaps_for([part("B1", 0)], [part("B2", 900), due_soon]) == ["B1>B3"]
}

test "a spare with the same pieces in another nesting isn't proposed" {
  (one, two) = (part("H1", 900, [part("B1", 900)]), part("H2", 900, [part("B2", 900)]))
  lopsided = part("C2", 900, [part("H3", 900, [part("B3", 900), part("B4", 900)]), part("H4", 900)])
  expect swaps_for([part("C1", 0, [one, two])], [lopsided]).is_empty()
}

// With so few lives, many spares tie. The least of them won't last.
type Life = Int where race - 1 <= it <= race + 2
type Number = Int where 0 <= it < 40

test "named spares go first, and the others as they would have, ties included" (
  lives: [Life; 40],
  named: List<Number>,
  worn_count: Number,
) {
  shelf = List.filled_by(lives.size, at => part("B{at}", lives[at]))
  cars = [Car { name: "red", fitted: List.filled_by(worn_count, at => part("B{100 + at}", 0)) }]
  plan = for_race(cars, shelf, race, Set.of(named.map(at => "B{at}")))

  var expected = List<Text>()
  for at in named {
    if lives[at] >= race { _ = expected.push_unique("B{at}") }
  }

  for life in reverse race..=race + 2 {
    for at in 0..lives.size {
      if lives[at] == life { _ = expected.push_unique("B{at}") }
    }
  }

  expect plan.swaps.map(swap => copy swap.spare.part.serial) == expected.first_items(worn_count)
}

// ## Generated workshops, against trying every set of swaps

// With so few kinds, spares often fit, and are often scarce.
type Pin = sound | worn
type Pins = List<Pin> where it.size <= 2
type Hub = pin(Pin) | hub(Pin, Pins)
type Hubs = List<Hub> where it.size <= 2
type Sample = small(Hub) | corner(Pin, Hubs)
type Fitted = List<Sample> where it.size <= 4
type Shelf = List<Sample> where it.size <= 12

data Maker { count: Int = 0 }

fn Maker.make(edit self, kind: Str, state: Pin, inside: List<Assembly>) -> Assembly {
  @count += 1
  var made = part("{kind}{@count}", if state is :worn { race - 1 } else { race }, inside)
  made.part.id = PartId(@count)
  made
}

fn Maker.hub(edit self, hub: Hub) -> Assembly {
  match hub {
    :pin(state) => @make("P", state, [])
    :hub(state, pins) => {
      inside = pins.map(pin => @make("P", pin, []))
      @make("H", state, inside)
    }
  }
}

fn Maker.sample(edit self, sample: Sample) -> Assembly {
  match sample {
    :small(hub) => @hub(hub)
    :corner(state, hubs) => {
      inside = hubs.map(hub => @hub(hub))
      @make("C", state, inside)
    }
  }
}

fn all_in(assemblies: [Assembly]) -> List<Assembly> {
  assemblies.flat_map(assembly => [copy assembly] + all_in(assembly.inside))
}

fn shape(assembly: Assembly) -> Text {
  "{assembly.part.kind}({assembly.inside.map(inner => shape(inner)).sorted().join(",")})"
}

fn is_worn(assembly: Assembly) -> Bool { assembly.part.wear.metres + race > 1000 }

// Returns the least (parts left worn, swaps, parts replaced) over every way to use the spares.
fn best_by_trying_all(to_do: [Assembly], spares: [Text]) -> (Int, Int, Int) {
  first = to_do.first() else return (0, 0, 0)
  var best = best_by_trying_all(first.inside + to_do[1..], spares)
  if is_worn(first) { best.0 += 1 }
  if spares.find(shape(first)) is some(at) {
    rest = best_by_trying_all(to_do[1..], spares[..at] + spares[at + 1..])
    best = min(best, (rest.0, rest.1 + 1, rest.2 + all_in([first]).size))
  }

  best
}

fn renewed(assembly: Assembly) -> Assembly {
  var fresh = Assembly { part: assembly.part, inside: assembly.inside.map(inner => renewed(inner)) }
  fresh.part.wear = Wear {}
  fresh
}

fn after_swaps(assembly: Assembly, swaps: [Swap]) -> Assembly {
  if swaps.first_where(swap => swap.outgoing.assembly.part == assembly.part) is some(swap) {
    return swap.spare
  }

  Assembly { part: assembly.part, inside: assembly.inside.map(inner => after_swaps(inner, swaps)) }
}

test "a plan can be carried out, and no other is better" (
  red: Fitted,
  blue: Fitted,
  samples: Shelf,
  twins: List<u8>,
) {
  var maker = Maker {}
  cars = [
    Car { name: "red", fitted: red.map(sample => maker.sample(sample)) },
    Car { name: "blue", fitted: blue.map(sample => maker.sample(sample)) },
  ]
  fitted = cars[0].fitted + cars[1].fitted
  on_cars = all_in(fitted)

  // Few random spares would fit a large assembly, so some are new copies of what's on the cars.
  var shelf = samples.map(sample => maker.sample(sample))
  if not on_cars.is_empty() {
    for twin in twins.first_items(4) { shelf.push(renewed(on_cars[twin % on_cars.size])) }
  }

  plan = for_race(cars, shelf, race, Set())
  rebuilt = fitted.map(assembly => after_swaps(assembly, plan.swaps))
  expect rebuilt.map(assembly => shape(assembly)) == fitted.map(assembly => shape(assembly))
  expect plan.unresolved.map(piece => copy piece.part.serial)
    == all_in(rebuilt).filter(each => is_worn(each)).map(each => copy each.part.serial)

  usable = shelf.filter(spare => not all_in([spare]).any(each => is_worn(each)))
  replaced = all_in(plan.swaps.map(swap => copy swap.spare)).size
  expect plan.is_fewest
  expect (plan.unresolved.size, plan.swaps.size, replaced)
    == best_by_trying_all(fitted, usable.map(spare => shape(spare)))
}
