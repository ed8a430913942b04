// States the choice of swaps as a packing problem.
//
// Each assembly that has a spare is an item. Parts that hold nothing are most of the candidates,
// and it makes no difference which of one build and need are swapped, so those are a single item.
part of search

type Item = assembly(position: Size) | bare_parts(build: Size, need: Need)

fn Candidate.item(self, position: Size) -> Item {
  if @part_count == 1 { :bare_parts(@build, @need) } else { :assembly(position) }
}

fn pack(candidates: [Candidate], spares: [Size], tactics: Tactics, effort: Size) -> Choice {
  // An item's number is its place in `positions`, which has the first candidate that it stands for.
  var numbers = Map<Item, Size>(), positions = List<Size>()
  for position, candidate in candidates {
    if spares[candidate.build] > 0 and not numbers.has(candidate.item(position)) {
      numbers[candidate.item(position)] = positions.size
      positions.push(position)
    }
  }

  problem = Problem {
    available: positions.map(at => if candidates[at].part_count == 1 {
      spares[candidates[at].build]
    } else {
      1
    }),
    limits: stock_limits(candidates, positions, spares) + overlap_limits(candidates, numbers),
    goals: goals(candidates, positions),
    ranks: positions.map(at => if tactics.splits_largest { candidates[at].part_count } else { 0 }),
  }

  // A bare part is swapped only if nothing around it is, and the limits leave enough of those.
  var packed = problem.solve(effort), chosen = List<Size>(), next = 0
  while candidates.get(next) is some(candidate) {
    if numbers.get(candidate.item(next)) is some(item) and packed.counts[item] > 0 {
      packed.counts[item] -= 1
      chosen.push(next)
      next = candidate.end(next)
    } else {
      next += 1
    }
  }

  Choice { positions: chosen, is_best: packed.is_best }.using_leftovers(candidates, spares)
}

// These are the fields of Cost, turned so that more is better.
fn goals(candidates: [Candidate], positions: [Size]) -> List<List<Term>> {
  saving = saving_goals(
    goal(positions, at => subtree(candidates, at).count(Candidate.must_replace)),
    goal(positions, at => subtree(candidates, at).count(Candidate.is_unfit)),
  )
  saving + [goal(positions, _ => -1), goal(positions, at => -candidates[at].part_count)]
}

// `gain` gives what it's worth to swap the candidate at a position.
fn goal(positions: [Size], gain: fn(Size) -> Int) -> List<Term> {
  List.filled_by(positions.size, item => Term { item, weight: gain(positions[item]) })
}

// No more assemblies of a build are swapped than it has spares.
fn stock_limits(candidates: [Candidate], positions: [Size], spares: [Size]) -> List<Limit> {
  var limits = Map<Size, Limit>()
  for item, at in positions {
    build = candidates[at].build
    edit limit = limits.get_or_insert(build, Limit { sum: [], most: spares[build] })
    limit.sum.push(Term { item, weight: 1 })
  }

  // If a build's bare parts are all one item, what's available of it is limit enough.
  limits.values()
    .filter(limit => limit.sum.size > 1 or candidates[positions[limit.sum[0].item]].part_count > 1)
}

// Each candidate comes off at most once, by itself or in an assembly around it.
fn overlap_limits(candidates: [Candidate], numbers: Map<Item, Size>) -> List<Limit> {
  var limits =
    List.filled_by(numbers.size, item => Limit { sum: [Term { item, weight: 1 }], most: 0 })
  for position, candidate in candidates {
    item = numbers.get(candidate.item(position)) else continue
    limits[item].most += 1
    for at in position + 1..candidate.end(position) {
      inner = numbers.get(candidates[at].item(at)) else continue
      limits[inner].sum.push(Term { item, weight: 1 })
    }
  }

  limits
}
