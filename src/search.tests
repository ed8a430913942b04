const hub = 0
const bearing = 1

// A row of sound hubs, each with that many worn bearings in it.
fn hubs_with(worn_bearings: [Size]) -> List<Candidate> {
  var candidates = List<Candidate>()
  for count in worn_bearings {
    candidates.push(Candidate {
      build: hub,
      inner_candidates: count,
      part_count: 4,
      expires: false,
    })

    for _ in 0..count {
      candidates.push(Candidate {
        build: bearing,
        inner_candidates: 0,
        part_count: 1,
        expires: true,
      })
    }
  }

  candidates
}

test "one hub is fewer than two bearings, but one bearing is less to change than a hub" {
  expect choose(hubs_with([2, 1]), [9, 9]) == Choice { positions: [0, 4], is_best: true }
}

test "the only spare hub is kept for where it saves most" {
  expect choose(hubs_with([2, 3]), [1, 9]).positions == [1, 2, 3]
  expect choose(hubs_with([1, 3]), [1, 0]).positions == [2]
}

test "with nothing worn or nothing spare, nothing is swapped" {
  expect choose([], []) == Choice { positions: [], is_best: true }
  expect choose(hubs_with([2]), [0, 0]) == Choice { positions: [], is_best: true }
}

test "a search that's cut short still answers, and says that it may not be the best" {
  expect choose(hubs_with([1, 3]), [1, 0], effort: 0) == Choice { positions: [0], is_best: false }
}
