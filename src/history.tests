const red = Holder.car(CarId(1))
const blue = Holder.car(CarId(2))
const corner = PartId(1)
const hub = PartId(2)
const bearing = PartId(3)

fn stay(holder: Holder, from: Int, until: Int) -> Stay {
  Stay { holder, span: Span { from: Moment.from_seconds(from), until: Moment.from_seconds(until) } }
}

fn travelling_hub() -> History {
  var history = History {}
  history.add(corner, stay(red, 0, 100))
  history.add(hub, stay(:part(corner), 10, 20))
  history.add(hub, stay(blue, 20, 40))
  history.add(bearing, stay(:part(hub), 15, 30))
  history
}

test "a bearing goes wherever its hub does, for as long as it's in it" {
  expect travelling_hub().stays(bearing, all_time) == [
    stay(:part(hub), 15, 30),
    stay(:part(corner), 15, 20),
    stay(red, 15, 20),
    stay(blue, 20, 30),
  ]
}

test "a fitting loops only if it does so at one moment" {
  history = travelling_hub()
  expect history.would_loop(hub, stay(:part(hub), 50, 60))
  expect history.would_loop(corner, stay(:part(bearing), 0, 16))
  expect not history.would_loop(corner, stay(:part(bearing), 0, 15))
  expect not history.would_loop(corner, stay(:part(bearing), 20, 60))
}
