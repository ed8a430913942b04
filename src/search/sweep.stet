// A sweep goes through the candidates in order, and keeps the best attempt for each stock of spares
// that could be left by then. That's exact, unless there are too many to keep. Then it keeps the
// most promising, so it gives a good answer at any size.
part of search

// The swaps of all the attempts are kept in one list, where each points to the one before it.
data Step { position: Size, previous: Size? }

// `stock` has the spares that are left of each scarce build.
data Attempt { stock: List<Size>, cost: Cost = Cost {}, last_step: Size? = none }

fn sweep_twice(candidates: [Candidate], spares: [Size], tactics: Tactics, effort: Size) -> Choice {
  eager = sweep(candidates, spares, List.filled(spares.size, 0.0), tactics.premium, effort)
  if eager.is_best { return eager }

  // Keeping only the cheapest attempts favours those that have spent their spares early. So try
  // again, giving each attempt credit for the spares that it has left.
  prices = estimate_prices(candidates, spares, tactics.premium)
  better_of(candidates, sweep(candidates, spares, prices, tactics.premium, effort), eager)
}

// `prices` has what a spare of each build is worth. They and `premium` only decide which attempts
// are dropped.
fn sweep(
  candidates: [Candidate],
  spares: [Size],
  prices: [F64],
  premium: F64,
  effort: Size,
) -> Choice {
  var state = Sweep(candidates, spares, effort)
  scarce_prices = state.scarce.map(build => prices[build])
  for position, candidate in candidates {
    attempts = state.take_survivors(position, scarce_prices, premium)
    state.advance(attempts, position, candidate, spares[candidate.build])
  }

  state.best_choice().using_leftovers(candidates, spares)
}

// A sweep that's under way.
data Sweep {
  scarce: List<Size>,           // The builds whose spares have to be counted.
  last_to_replace: List<Size>,  // For each build, the last candidate that must be replaced.
  width: Size,                  // How many attempts may go on from one position.
  demand: List<Size>,           // For each build, how many candidates are still to come.
  // For each position and the end, the attempts that have got there.
  arrivals: List<List<Attempt>>,
  steps: List<Step> = [],
  is_best: Bool = true,
}

// An attempt takes one unit of effort for each number in its stock. This is a rough allowance for
// the rest of its work, such as being allocated, sorted and hashed, so that a sweep with few scarce
// builds still keeps to its time. Changing it changes the choices of searches that are cut short.
const attempt_overhead = 30

fn Sweep.new(candidates: [Candidate], spares: [Size], effort: Size) -> Sweep {
  var demand = List<Size>.filled(spares.size, 0)
  var last_to_replace = List<Size>.filled(spares.size, 0)
  for position, candidate in candidates {
    demand[candidate.build] += 1
    if candidate.must_replace() { last_to_replace[candidate.build] = position }
  }

  // A build with no spares, or enough for every candidate, needs no counting.
  var scarce = List<Size>()
  for build, count in spares {
    if 0 < count < demand[build] { scarce.push(build) }
  }

  width = max(1, effort / ((candidates.size + 1) * (scarce.size + attempt_overhead)))
  var arrivals = List.filled(candidates.size + 1, List<Attempt>())
  arrivals[0].push(Attempt { stock: scarce.map(build => spares[build]) })
  Sweep { scarce, last_to_replace, width, demand, arrivals }
}

// Takes the attempts that have got to this position, and returns those that are to go on. Without
// `inline`, the scoring compiles to a longer loop.
inline fn Sweep.take_survivors(
  edit self,
  position: Size,
  scarce_prices: [F64],
  premium: F64,
) -> List<Attempt> {
  arrived = replace(edit @arrivals[position], [])
  var attempts = best_for_each_stock(arrived, @scarce.map(build => @demand[build]))
  if attempts.size > @width {
    attempts.sort_by(attempt => attempt.score(scarce_prices, premium))
    attempts.truncate(@width)
    @is_best = false
  }

  attempts
}

// Takes each attempt past the candidate, by swapping it, by keeping it, or both. `spare_count` is
// how many spares its build had at the start.
fn Sweep.advance(
  edit self,
  attempts: [Attempt],
  position: Size,
  candidate: Candidate,
  spare_count: Size,
) {
  slot = @scarce.find(candidate.build)

  // A spare that holds nothing can save only one part, so it's only worth keeping back from a part
  // that could be inspected, for one that must be replaced.
  is_needed_later = slot is not none
    and not candidate.must_replace()
    and position < @last_to_replace[candidate.build]

  for attempt in attempts {
    has_spare = (if slot is some(at) { attempt.stock[at] } else { spare_count }) > 0
    if has_spare {
      @arrivals[candidate.end(position)].push(attempt.swapping(candidate, slot, @steps.size))
      @steps.push(Step { position, previous: attempt.last_step })
    }

    if not has_spare or candidate.part_count > 1 or is_needed_later {
      @arrivals[position + 1].push(attempt.keeping(candidate))
    }
  }

  @demand[candidate.build] -= 1
}

fn Sweep.best_choice(self) -> Choice {
  best = @arrivals[@arrivals.size - 1].min_by(attempt => attempt.cost)
    else panic("each attempt leads to another")
  Choice { positions: positions_up_to(@steps, best.last_step), is_best: @is_best }
}

// Scores and prices are counted in swaps, and this is what an unresolved part adds.
const unresolved_score = 8.0

fn Attempt.score(self, prices: [F64], premium: F64) -> F64 {
  var score =
    premium * F64(@cost.unreplaced) + unresolved_score * F64(@cost.unresolved) + F64(@cost.swaps)
  for slot, price in prices { score -= price * F64(@stock[slot]) }
  score
}

// The steps by which prices move shrink with each round. After this many, the premium has died out
// of them, and they're under half a swap, which is fine enough to count swaps.
const pricing_rounds = 400

// Looks for prices at which the cars would buy about as many spares of each build as there are, by
// raising those that are oversold and lowering the rest. This is a Lagrangian relaxation.
fn estimate_prices(candidates: [Candidate], spares: [Size], premium: F64) -> List<F64> {
  var prices = List.filled(spares.size, 0.0)
  for round in 1..=pricing_rounds {
    // The first steps are large enough to reach the premium.
    step = (unresolved_score + premium * F64(0.97).powi(round)) / F64(round).sqrt()
    for build, bought in purchases(candidates, spares, prices, premium) {
      if spares[build] == 0 { continue }
      excess = F64(bought - spares[build]) / F64(max(bought, spares[build]))
      prices[build] = max(0.0, prices[build] + step * excess)
    }
  }

  prices
}

// Returns how many of each build the best choice would use, if any that's in stock could be bought
// without limit at these prices.
fn purchases(candidates: [Candidate], spares: [Size], prices: [F64], premium: F64) -> List<Size> {
  var score_from = List.filled(candidates.size + 1, 0.0)
  var swaps = List.filled(candidates.size, false)
  for position, candidate in reverse candidates {
    kept = score_from[position + 1] + match candidate.need {
      :nothing => 0.0
      :inspection => unresolved_score
      :replacement => unresolved_score + premium
    }

    swapped = score_from[candidate.end(position)] + 1.0 + prices[candidate.build]
    swaps[position] = spares[candidate.build] > 0 and swapped < kept
    score_from[position] = if swaps[position] { swapped } else { kept }
  }

  var bought = List<Size>.filled(spares.size, 0), next = 0
  while candidates.get(next) is some(candidate) {
    if swaps[next] { bought[candidate.build] += 1 }
    next = if swaps[next] { candidate.end(next) } else { next + 1 }
  }

  bought
}

// Returns the cheapest first. Spares beyond the demand that's left make no difference, so they're
// dropped from each stock, which lets more attempts be compared.
fn best_for_each_stock(take attempts: List<Attempt>, demand: [Size]) -> List<Attempt> {
  for edit attempt in attempts {
    for slot, wanted in demand { attempt.stock[slot] = min(attempt.stock[slot], wanted) }
  }

  attempts.sort_by(attempt => attempt.cost)
  var seen = Set<List<Size>>()
  attempts.retain(attempt => seen.add(attempt.stock))
  attempts
}

fn Attempt.swapping(self, candidate: Candidate, slot: Size?, step: Size) -> Attempt {
  var next = Attempt { ..self, last_step: step }
  if slot is some(at) { next.stock[at] -= 1 }
  next.cost.swaps += 1
  next.cost.parts_replaced += candidate.part_count
  next
}

fn Attempt.keeping(self, candidate: Candidate) -> Attempt {
  var next = self
  if candidate.must_replace() { next.cost.unreplaced += 1 }
  if candidate.is_unfit() { next.cost.unresolved += 1 }
  next
}

fn positions_up_to(steps: [Step], last_step: Size?) -> List<Size> {
  var positions = List<Size>(), next = last_step
  while next is some(at) {
    positions.push(steps[at].position)
    next = steps[at].previous
  }

  positions.reversed()
}
