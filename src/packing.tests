fn sum_of(weights: [Int]) -> List<Term> {
  List.filled_by(weights.size, item => Term { item, weight: weights[item] })
}

// Any two of the three items clash, so the best fractions are a half of each.
fn triangle(goals: [[Int; 3]]) -> Problem {
  Problem {
    available: [1, 1, 1],
    limits: [[1, 1, 0], [0, 1, 1], [1, 0, 1]].map(weights => Limit {
      sum: sum_of(weights),
      most: 1,
    }),
    goals: goals.map(weights => sum_of(weights)),
    ranks: [0, 0, 0],
  }
}

const plenty = 1_000_000

test "it takes whole items, and a later goal only breaks a tie" {
  expect triangle([[2, 3, 3], [9, -2, -1]]).solve(plenty)
    == Packing { counts: [0, 0, 1], is_best: true }
  expect triangle([[1, 1, 1]]).solve(0) == Packing { counts: [0, 0, 0], is_best: false }
}

test "a tie on any number of goals is broken by the next" {
  (ties, tied_gain, winner) = (each(0..3), each(0, 1), each(0..3))
  var last = [2, 2, 2]
  last[winner] = 3  // Half of each would gain more, so the winner is only found by branching.
  found = triangle(List.filled(ties, [tied_gain; 3]) + [last]).solve(plenty)
  expect found.is_best and found.counts[winner] == 1 and found.counts.sum() == 1
}

// ## Drawn problems, against trying every packing

type Available = Int where 0 <= it <= 3
type Rank = Int where 0 <= it <= 2
type Weight = Int where 0 <= it <= 5
type Room = Int where 0 <= it <= 12
type Gain = Int where -4 <= it <= 4
type Limits = List<([Weight; 4], Room)> where it.size <= 4
data Drawn { available: [Available; 4], limits: Limits, goals: [[Gain; 4]; 3], ranks: [Rank; 4] }

fn Drawn.problem(self) -> Problem {
  Problem {
    available: @available.map(count => Size(count)),
    limits: @limits.map(((weights, most)) => Limit {
      sum: sum_of(weights.map(each => Int(each))),
      most,
    }),
    goals: @goals.map(gains => sum_of(gains.map(each => Int(each)))),
    ranks: @ranks.map(rank => Size(rank)),
  }
}

fn every_packing(problem: Problem) -> List<List<Size>> {
  var packings: List<List<Size>> = [[]]
  for most in problem.available {
    packings = packings.flat_map(start => List.filled_by(most + 1, count => start + [Size(count)]))
  }

  packings.filter(counts => problem.allows(counts))
}

test "a packing keeps to the limits, and is called the best only if it is" (drawn: Drawn) {
  problem = drawn.problem()
  allowed = every_packing(problem)
  for effort in [0, 700, 1000, 1500, 2500, plenty] {
    found = problem.solve(effort)
    expect allowed.has(found.counts)
    expect found.is_best or effort < plenty
    if found.is_best {
      expect allowed.all(counts => problem.gains(counts) <= problem.gains(found.counts))
    }
  }
}

test "no packing passes the ceiling, however wrong the prices are" (
  drawn: Drawn,
  prices: [F64; 4],
) {
  problem = drawn.problem()
  for goal in problem.goals {
    most = most_of(goal, problem.limits, problem.available, prices)
    expect every_packing(problem).all(counts => total(goal, counts) <= most)
  }
}
