import random

const hub = 0
const bearing = 1

// A row of sound hubs, each with that many worn bearings in it.
fn hubs_with(worn_bearings: [Size]) -> List<Candidate> {
  var candidates = List<Candidate>()
  for count in worn_bearings {
    candidates.push(Candidate {
      build: hub,
      inner_candidates: count,
      part_count: 4,
      need: :nothing,
    })

    for _ in 0..count {
      candidates.push(Candidate {
        build: bearing,
        inner_candidates: 0,
        part_count: 1,
        need: :replacement,
      })
    }
  }

  candidates
}

test "one hub is fewer than two bearings, but one bearing is less to change than a hub" {
  expect choose(hubs_with([2, 1]), [9, 9]) == Choice { positions: [0, 4], is_best: true }
}

test "the only spare hub is kept for where it saves most" {
  expect choose(hubs_with([2, 3]), [1, 9]).positions == [1, 2, 3]
  expect choose(hubs_with([1, 3]), [1, 0]).positions == [2]
}

test "with nothing worn or nothing spare, nothing is swapped" {
  expect choose([], []) == Choice { positions: [], is_best: true }
  expect choose(hubs_with([2]), [0, 0]) == Choice { positions: [], is_best: true }
}

test "a search that's cut short says so, and still keeps the hub for where it saves most" {
  expect choose(hubs_with([1, 3]), [1, 0], effort: 0) == Choice { positions: [2], is_best: false }
}

test "a scarce spare goes to a part that must be replaced, however many others it could save" {
  effort: Size = each(0, default_effort)
  var candidates = hubs_with([3, 1])
  for at in 1..=3 { candidates[at].need = :inspection }
  expect choose(candidates, [1, 0], effort).positions == [4]
  expect choose(candidates, [0, 1], effort).positions == [5]
  expect choose(candidates, [1, 1], effort).positions == [0, 5]
}

type WornBearings = Size where 1 <= it <= 3
type SpareCount = Size where it <= 5

test "a search that's cut short keeps to the stock" (
  worn: List<WornBearings>,
  hubs: SpareCount,
  bearings: SpareCount,
) {
  (candidates, spares) = (hubs_with(worn.map(count => Size(count))), [Size(hubs), Size(bearings)])
  positions = choose(candidates, spares, effort: 0).positions
  for build, count in spares {
    expect positions.count(at => candidates[at].build == build) <= count
  }

  for i in 1..positions.size {
    expect positions[i] >= candidates[positions[i - 1]].end(positions[i - 1])
  }
}

// ## Drawn cars, whose assemblies are of many builds and share their pieces

// For each build, the builds that are directly inside it.
data Garage { designs: List<List<Size>>, candidates: List<Candidate> = [], spares: List<Size> = [] }

// How many builds there are at one depth, and how many pieces each holds.
data Level { builds: Size, pieces: Size }

fn Garage.part_count(self, build: Size) -> Size {
  1 + @designs[build].sum(inner => @part_count(inner))
}

// `needs` has that of each part in turn.
fn Garage.survey(self, build: Size, edit needs: List<Need>) -> List<Candidate> {
  inside = @designs[build].flat_map(inner => @survey(inner, edit needs))
  need = needs.pop() else panic("there's one for each part")
  if inside.is_empty() and need is :nothing { return [] }
  [Candidate { build, inner_candidates: inside.size, part_count: @part_count(build), need }]
    + inside
}

// `levels` begins with the innermost. The cars have `fitted` assemblies of the last level in all.
// `expiring` of their parts must be replaced, and `due` others only need inspecting.
fn draw_garage(seed: u64, levels: [Level], fitted: Size, expiring: Size, due: Size = 0) -> Garage {
  var rng = random.new(seed), garage = Garage { designs: [] }, below = List<Size>()
  for level in levels {
    designs = List.filled_by(
      level.builds,
      _ => List.filled_by(level.pieces, _ => below[rng.below(below.size)]),
    )
    below = List.filled_by(level.builds, at => Size(garage.designs.size + at))
    garage.designs.append(designs)

    (fewest, spread) = (rng.below(2), 2 + rng.below(2))
    for _ in 0..level.builds { garage.spares.push(fewest + rng.below(spread)) }
  }

  var needs = List.filled(expiring, Need.replacement) + List.filled(due, Need.inspection)
  needs.grow_to(fitted * garage.part_count(below[0]), :nothing)
  rng.shuffle(edit needs)
  for at in 0..fitted {
    garage.candidates.append(garage.survey(below[at % below.size], edit needs))
  }

  garage
}

// Makes the swaps, and expects each to have a spare and not to be inside another.
fn Garage.cost_of_making(self, choice: Choice) -> Cost {
  var cost = Cost {}, spares = @spares, next = 0
  while @candidates.get(next) is some(candidate) {
    if choice.positions.has(next) {
      expect spares[candidate.build] > 0
      spares[candidate.build] -= 1
      cost.swaps += 1
      cost.parts_replaced += candidate.part_count
      next += candidate.inner_candidates
    } else if candidate.need is not :nothing {
      cost.unresolved += 1
      if candidate.need is :replacement { cost.unreplaced += 1 }
    }

    next += 1
  }

  expect cost.swaps == choice.positions.size
  cost
}

fn least_by_trying_all(candidates: [Candidate], edit spares: List<Size>) -> Cost {
  first = candidates.first() else return Cost {}
  var kept = least_by_trying_all(candidates[1..], edit spares)
  if first.need is :replacement { kept.unreplaced += 1 }
  if first.need is not :nothing { kept.unresolved += 1 }
  if spares[first.build] == 0 { return kept }

  spares[first.build] -= 1
  var swapped = least_by_trying_all(candidates[1 + first.inner_candidates..], edit spares)
  spares[first.build] += 1
  swapped.swaps += 1
  swapped.parts_replaced += first.part_count
  min(kept, swapped)
}

// 28 parts of 9 builds, three levels deep.
fn small_garage(seed: u64, due: Size = 0) -> Garage {
  levels = [
    Level { builds: 4, pieces: 0 },
    Level { builds: 3, pieces: 2 },
    Level { builds: 2, pieces: 2 },
  ]
  draw_garage(seed, levels, fitted: 4, expiring: 10 - due, due)
}

test "with any effort, a choice can be made, and is called the best only if it is" (seed: u64) {
  set_time_limit(5m)
  due: Size = each(0, 3, 7, 10)
  garage = small_garage(seed, due)
  var spares = copy garage.spares
  least = least_by_trying_all(garage.candidates, edit spares)
  tactics = tactics_for(garage.candidates)
  for effort in [0, 2000, 4000, 16_000, default_effort] {
    packed = pack(garage.candidates, spares, tactics, packing_speed * effort)
    swept = sweep_twice(garage.candidates, spares, tactics, effort)
    chosen = choose(garage.candidates, spares, effort)
    for choice in [packed, swept, chosen] {
      expect garage.cost_of_making(choice) == least or not choice.is_best
      expect choice.is_best or effort < default_effort
    }

    var tried: List<Choice> = [packed, swept]
    if due > 0 {
      tried.push(replacements_first(garage.candidates, spares, effort))
    }

    expect garage.cost_of_making(chosen) == tried.map(choice => garage.cost_of_making(choice)).min()
  }
}

// Each car has 10 assemblies, of 4 smaller ones, of 6 parts.
fn two_cars_of_290_parts(seed: u64, expiring: Size = 49, due: Size = 0) -> Garage {
  (small, middling, large) = [(6, 6, 3), (20, 12, 5), (12, 20, 10), (240, 40, 10)][Int(seed % 4)]
  levels = [
    Level { builds: small, pieces: 0 },
    Level { builds: middling, pieces: 6 },
    Level { builds: large, pieces: 4 },
  ]
  draw_garage(seed, levels, fitted: 20, expiring, due)
}

test "the search finishes for two cars of 290 parts, of which 49 expire" {
  set_time_limit(5m)
  for seed in 0..500 {
    garage = two_cars_of_290_parts(u64(seed))
    chosen = choose(garage.candidates, garage.spares)
    expect chosen.is_best and garage.cost_of_making(chosen) == chosen.cost(garage.candidates)
  }
}

test "the search finishes for two cars of 290 parts, even if most are due for inspection" {
  set_time_limit(5m)
  (expiring, due) = each((0, 49), (25, 24), (49, 49), (49, 150), (49, 300))
  for seed in 0..500 {
    garage = two_cars_of_290_parts(u64(seed), expiring, due)
    chosen = choose(garage.candidates, garage.spares)
    expect chosen.is_best and garage.cost_of_making(chosen) == chosen.cost(garage.candidates)
  }
}

// Several choices are often as good as each other. This digest was taken before there were
// inspections, so it notices if a team that doesn't use them is given another.
test "if no inspection would clear a part, the choice is the one that it has always been" {
  set_time_limit(5m)
  var digest = 0
  for seed in 0..100 {
    for garage in [small_garage(u64(seed)), two_cars_of_290_parts(u64(seed))] {
      for effort in [0, 30_000, default_effort] {
        for byte in "{choose(garage.candidates, garage.spares, effort)}".bytes {
          digest = (digest * 257 + byte) % 1_000_000_007
        }
      }
    }
  }

  expect digest == 732_300_659
}

// The same for a search that has routine inspections.
test "if an inspection would clear some part, the choice is the one that it has always been" {
  set_time_limit(5m)
  var digest = 0
  for seed in 0..100 {
    for garage in [small_garage(u64(seed), due: 2), two_cars_of_290_parts(u64(seed), due: 150)] {
      for effort in [0, 4000, 300_000, default_effort] {
        for byte in "{choose(garage.candidates, garage.spares, effort)}".bytes {
          digest = (digest * 257 + byte) % 1_000_000_007
        }
      }
    }
  }

  expect digest == 500_484_596
}

// This isn't promised for every garage. It notices a change that makes the sweep worse, and the two
// searches share no reasoning, so each also checks the other at a size that can't be tried in full.
test "a sweep that's cut short saves as many parts as the best plan, in as few swaps" {
  set_time_limit(5m)
  var cut_short = 0
  for seed in 0..100 {
    garage = two_cars_of_290_parts(u64(seed))
    best = garage.cost_of_making(choose(garage.candidates, garage.spares))
    tactics = tactics_for(garage.candidates)
    swept = sweep_twice(garage.candidates, garage.spares, tactics, default_effort / 100)
    cost = garage.cost_of_making(swept)
    expect cost >= best and (cost.unresolved, cost.swaps) == (best.unresolved, best.swaps)
    if not swept.is_best { cut_short += 1 }
  }

  expect cut_short >= 90
}

// One seed draws the same cars and the same expiring parts, however many others are due.
test "parts that are due for inspection never cost another its spare, however short the search" {
  set_time_limit(5m)
  for seed in 0..200 {
    (plain, mixed) = (two_cars_of_290_parts(u64(seed)), two_cars_of_290_parts(u64(seed), due: 150))
    for effort in [0, 30_000] {
      before = plain.cost_of_making(choose(plain.candidates, plain.spares, effort))
      after = mixed.cost_of_making(choose(mixed.candidates, mixed.spares, effort))
      expect after.unreplaced <= before.unreplaced
    }
  }
}

// ## Spares that are left over

// Returns the candidates for which a spare is left, and which it would be better to swap too, in
// place of any swaps inside them.
fn Garage.missed_swaps(self, choice: Choice) -> List<Size> {
  cost = @cost_of_making(choice)
  var missed = List<Size>()
  for at, candidate in @candidates {
    used = choice.positions.count(each => @candidates[each].build == candidate.build)
    is_off = choice.positions.any(outer => outer <= at < @candidates[outer].end(outer))
    if is_off or used == @spares[candidate.build] { continue }

    positions = choice.positions.filter(each => not (at < each < candidate.end(at))) + [at]
    with_it = Choice { positions, is_best: false }
    if with_it.cost(@candidates) < cost { missed.push(at) }
  }

  missed
}

test "two cars of 4,930 parts aren't left with a worn part whose spare is on the shelf" {
  set_time_limit(5m)
  levels = [
    Level { builds: 2000, pieces: 0 },
    Level { builds: 600, pieces: 6 },
    Level { builds: 170, pieces: 4 },
  ]
  garage = draw_garage(6, levels, fitted: 340, expiring: 1500, due: each(0, 5000))
  expect garage.missed_swaps(choose(garage.candidates, garage.spares)) == []
}

test "however short a search is cut, no spare that's left over could improve it" {
  set_time_limit(5m)
  due: Size = each(0, 6)
  for seed in 0..300 {
    for garage in [small_garage(u64(seed), due), two_cars_of_290_parts(u64(seed), due: 10 * due)] {
      for effort in [0, 2000, 30_000] {
        expect garage.missed_swaps(choose(garage.candidates, garage.spares, effort)) == []
      }
    }
  }
}

test "a leftover hub frees the spares of its bearings, but isn't used if one bearing would do" {
  nothing = Choice { positions: [], is_best: false }
  expect nothing.using_leftovers(hubs_with([1]), [1, 1]).positions == [1]

  two_bearings = Choice { positions: [1, 2], is_best: false }
  hub_and_bearing = hubs_with([2]) + hubs_with([1])[1..]
  expect two_bearings.using_leftovers(hub_and_bearing, [1, 2]).positions == [0, 3]
}
