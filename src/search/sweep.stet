// A sweep goes through the candidates in order, and keeps the best attempt for each stock of spares
// that could be left by then. That's exact, unless there are too many to keep. Then it keeps the
// most promising, so it gives a good answer at any size.
part of search

// The swaps of all the attempts are kept in one list, where each points to the one before it.
data Step { position: Size, previous: Size? }

// `stock` has the spares that are left of each scarce build.
data Attempt { stock: List<Size>, cost: Cost = Cost {}, last_step: Size? = none }

fn sweep_twice(candidates: [Candidate], spares: [Size], tactics: Tactics, effort: Size) -> Choice {
  eager = sweep(candidates, spares, List.filled(spares.size, 0.0), tactics.premium, effort)
  if eager.is_best { return eager }

  // Keeping only the cheapest attempts favours those that have spent their spares early. So try
  // again, giving each attempt credit for the spares that it has left.
  prices = estimate_prices(candidates, spares, tactics.premium)
  better_of(candidates, sweep(candidates, spares, prices, tactics.premium, effort), eager)
}

// `prices` has what a spare of each build is worth. They only decide which attempts are dropped.
fn sweep(
  candidates: [Candidate],
  spares: [Size],
  prices: [F64],
  premium: F64,
  effort: Size,
) -> Choice {
  var demand = List<Size>.filled(spares.size, 0)
  var last_to_replace = List<Size>.filled(spares.size, 0)
  for position, candidate in candidates {
    demand[candidate.build] += 1
    if candidate.must_replace() { last_to_replace[candidate.build] = position }
  }

  // A build with no spares, or enough for every candidate, needs no counting.
  var scarce = List<Size>()
  for build, count in spares {
    if 0 < count < demand[build] { scarce.push(build) }
  }

  scarce_prices = scarce.map(build => prices[build])
  width = max(1, effort / ((candidates.size + 1) * (scarce.size + 30)))
  var arrivals = List.filled(candidates.size + 1, List<Attempt>())
  arrivals[0].push(Attempt { stock: scarce.map(build => spares[build]) })
  var steps = List<Step>(), is_best = true

  for position, candidate in candidates {
    var attempts =
      best_for_each_stock(replace(edit arrivals[position], []), scarce.map(build => demand[build]))
    if attempts.size > width {
      attempts.sort_by(attempt => attempt.score(scarce_prices, premium))
      attempts.truncate(width)
      is_best = false
    }

    slot = scarce.find(candidate.build)
    for attempt in attempts {
      has_spare = (if slot is some(at) { attempt.stock[at] } else { spares[candidate.build] }) > 0
      if has_spare {
        arrivals[candidate.end(position)].push(attempt.swapping(candidate, slot, steps.size))
        steps.push(Step { position, previous: attempt.last_step })
      }

      // A spare that holds nothing can save only one part, so it's only worth keeping back from a
      // part that could be inspected, for one that must be replaced.
      is_needed_later = slot is not none
        and not candidate.must_replace()
        and position < last_to_replace[candidate.build]
      if not has_spare or candidate.part_count > 1 or is_needed_later {
        arrivals[position + 1].push(attempt.keeping(candidate))
      }
    }

    demand[candidate.build] -= 1
  }

  best = arrivals[candidates.size].min_by(attempt => attempt.cost)
    else panic("each attempt leads to another")
  positions = positions_up_to(steps, best.last_step)
  Choice { positions, is_best }.using_leftovers(candidates, spares)
}

// Scores and prices are counted in swaps, and this is what an unresolved part adds.
const unresolved_score = 8.0

fn Attempt.score(self, prices: [F64], premium: F64) -> F64 {
  var score =
    premium * F64(@cost.unreplaced) + unresolved_score * F64(@cost.unresolved) + F64(@cost.swaps)
  for slot, price in prices { score -= price * F64(@stock[slot]) }
  score
}

// Looks for prices at which the cars would buy about as many spares of each build as there are, by
// raising those that are oversold and lowering the rest. This is a Lagrangian relaxation.
fn estimate_prices(candidates: [Candidate], spares: [Size], premium: F64) -> List<F64> {
  var prices = List.filled(spares.size, 0.0)
  for round in 1..=400 {
    // The first steps are large enough to reach the premium, and the last fine enough to count
    // swaps.
    step = (unresolved_score + premium * F64(0.97).powi(round)) / F64(round).sqrt()
    for build, bought in purchases(candidates, spares, prices, premium) {
      if spares[build] == 0 { continue }
      excess = F64(bought - spares[build]) / F64(max(bought, spares[build]))
      prices[build] = max(0.0, prices[build] + step * excess)
    }
  }

  prices
}

// Returns how many of each build the best choice would use, if any that's in stock could be bought
// without limit at these prices.
fn purchases(candidates: [Candidate], spares: [Size], prices: [F64], premium: F64) -> List<Size> {
  var score_from = List.filled(candidates.size + 1, 0.0)
  var swaps = List.filled(candidates.size, false)
  for position, candidate in reverse candidates {
    kept = score_from[position + 1] + match candidate.need {
      :nothing => 0.0
      :inspection => unresolved_score
      :replacement => unresolved_score + premium
    }

    swapped = score_from[candidate.end(position)] + 1.0 + prices[candidate.build]
    swaps[position] = spares[candidate.build] > 0 and swapped < kept
    score_from[position] = if swaps[position] { swapped } else { kept }
  }

  var bought = List<Size>.filled(spares.size, 0), next = 0
  while candidates.get(next) is some(candidate) {
    if swaps[next] { bought[candidate.build] += 1 }
    next = if swaps[next] { candidate.end(next) } else { next + 1 }
  }

  bought
}

// Returns the cheapest first. Spares beyond the demand that's left make no difference, so they're
// dropped from each stock, which lets more attempts be compared.
fn best_for_each_stock(take attempts: List<Attempt>, demand: [Size]) -> List<Attempt> {
  for edit attempt in attempts {
    for slot, wanted in demand { attempt.stock[slot] = min(attempt.stock[slot], wanted) }
  }

  attempts.sort_by(attempt => attempt.cost)
  var seen = Set<List<Size>>()
  attempts.retain(attempt => seen.add(attempt.stock))
  attempts
}

fn Attempt.swapping(self, candidate: Candidate, slot: Size?, step: Size) -> Attempt {
  var next = Attempt { ..self, last_step: step }
  if slot is some(at) { next.stock[at] -= 1 }
  next.cost.swaps += 1
  next.cost.parts_replaced += candidate.part_count
  next
}

fn Attempt.keeping(self, candidate: Candidate) -> Attempt {
  var next = self
  if candidate.must_replace() { next.cost.unreplaced += 1 }
  if candidate.is_unfit() { next.cost.unresolved += 1 }
  next
}

fn positions_up_to(steps: [Step], last_step: Size?) -> List<Size> {
  var positions = List<Size>(), next = last_step
  while next is some(at) {
    positions.push(steps[at].position)
    next = steps[at].previous
  }

  positions.reversed()
}
