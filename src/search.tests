const hub = 0
const bearing = 1

// A row of sound hubs, each with that many worn bearings in it.
fn hubs_with(worn_bearings: [Size]) -> List<Candidate> {
  var candidates = List<Candidate>()
  for count in worn_bearings {
    candidates.push(Candidate {
      build: hub,
      inner_candidates: count,
      part_count: 4,
      expires: false,
    })

    for _ in 0..count {
      candidates.push(Candidate {
        build: bearing,
        inner_candidates: 0,
        part_count: 1,
        expires: true,
      })
    }
  }

  candidates
}

test "one hub is fewer than two bearings, but one bearing is less to change than a hub" {
  expect choose(hubs_with([2, 1]), [9, 9]) == Choice { positions: [0, 4], is_best: true }
}

test "the only spare hub is kept for where it saves most" {
  expect choose(hubs_with([2, 3]), [1, 9]).positions == [1, 2, 3]
  expect choose(hubs_with([1, 3]), [1, 0]).positions == [2]
}

test "with nothing worn or nothing spare, nothing is swapped" {
  expect choose([], []) == Choice { positions: [], is_best: true }
  expect choose(hubs_with([2]), [0, 0]) == Choice { positions: [], is_best: true }
}

test "a search that's cut short says so, and still keeps the hub for where it saves most" {
  expect choose(hubs_with([1, 3]), [1, 0], effort: 0) == Choice { positions: [2], is_best: false }
}

type WornBearings = Size where 1 <= it <= 3
type SpareCount = Size where it <= 5

test "a search that's cut short keeps to the stock" (
  worn: List<WornBearings>,
  hubs: SpareCount,
  bearings: SpareCount,
) {
  (candidates, spares) = (hubs_with(worn.map(count => Size(count))), [Size(hubs), Size(bearings)])
  positions = choose(candidates, spares, effort: 0).positions
  for build, count in spares {
    expect positions.count(at => candidates[at].build == build) <= count
  }

  for i in 1..positions.size {
    expect positions[i] >= candidates[positions[i - 1]].end(positions[i - 1])
  }
}
