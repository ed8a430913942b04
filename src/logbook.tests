import ./history { Holder }

const red = CarId(1)
const blue = CarId(2)
const hub = PartId(1)
const bearing = PartId(2)

fn span(from: Int, until: Int) -> Span {
  Span { from: Moment.from_seconds(from), until: Moment.from_seconds(until) }
}

// Each run's distance is a digit of its own, so a sum shows which runs are in it.
fn four_runs() -> Logbook {
  var logbook = Logbook()
  for (car, from, metres) in [(red, 0, 1), (red, 10, 10), (red, 20, 100), (blue, 20, 1000)] {
    logbook.add(Run {
      car,
      span: span(from, from + 10),
      wear: Wear { metres, laps: 1, curb_strikes: 2 },
    })
  }

  logbook
}

// The wear of a bearing that's always in a hub with these fittings.
fn bearing_wear(fittings: [(Holder, Int, Int)]) -> Wear {
  var history = History {}
  history.add(bearing, Stay { holder: :part(hub), span: all_time })
  for (holder, from, until) in fittings {
    history.add(hub, Stay { holder, span: span(from, until) })
  }

  four_runs().wear_of(history, bearing)
}

test "a bearing gets the runs of each car that its hub was on" {
  expect bearing_wear([(:car(red), 0, 20), (:car(blue), 20, 99)])
    == Wear { metres: 1011, laps: 3, curb_strikes: 6 }
  expect bearing_wear([]) == Wear {}
}

test "a run that ends as a part is fitted, or starts as it's removed, doesn't count" {
  expect bearing_wear([(:car(red), 10, 20)]).metres == 10
}

test "a run that a part joins or leaves counts once, and in full" {
  expect bearing_wear([(:car(red), 9, 21)]).metres == 111
  expect bearing_wear([(:car(red), 14, 16), (:car(red), 11, 12), (:car(red), 19, 21)]).metres == 110
}

test "a run counts in full since any moment before its end, even if the part had come off" {
  var history = History {}
  history.add(hub, Stay { holder: :car(red), span: span(0, 12) })
  expect [9, 10, 12, 19, 20].map(
    at => four_runs().wear_since(history, hub, Moment.from_seconds(at)).metres
  ) == [11, 10, 10, 10, 0]
}
