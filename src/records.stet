// Reads the database into the values that the rules work on.
import error
import sql { Row }
import server/db { Tx }
import ./access
import ./history { CarId, History, Holder, PartId, Span, Stay, end_of_time }

pub fn car_id(edit tx: Tx, name: Str) -> CarId {
  tx.one<CarId>("select id from {access.cars()} where name = {name}")
    else fail error.not_found("There's no car with that name.")
}

pub fn part_id(edit tx: Tx, serial: Str) -> PartId {
  tx.one<PartId>("select id from {access.parts()} where serial = {serial}")
    else fail error.not_found("There's no part with that serial.")
}

data FittingRow is Row {
  part_id: PartId,
  car_id: CarId?,
  outer_id: PartId?,
  fitted_at: Moment,
  removed_at: Moment?,
}

fn FittingRow.stay(self) -> Stay {
  holder: Holder = match (@car_id, @outer_id) {
    (some(car), none) => :car(car)
    (none, some(outer)) => :part(outer)
    else => panic("the constraint has_one_holder rules this out")
  }

  Stay { holder, span: Span { from: @fitted_at, until: @removed_at else end_of_time } }
}

// Returns every fitting of these parts, of whatever they've ever been inside, and so on outward.
pub fn history_of(edit tx: Tx, parts: [PartId]) -> History {
  fittings = access.fittings()
  rows = tx.all<FittingRow>("""
    with recursive enclosing (id) as (
      select unnest({parts}::bigint[])
      union
      select f.outer_id from enclosing join {fittings} f on f.part_id = enclosing.id
      where f.outer_id is not null)
    select f.part_id, f.car_id, f.outer_id, f.fitted_at, f.removed_at
    from enclosing join {fittings} f on f.part_id = enclosing.id
    order by f.fitted_at
    """)

  var history = History {}
  for row in rows { history.add(row.part_id, row.stay()) }
  history
}
