// Reads the database into the values that the rules work on.
import error
import sql { Row }
import server/db { Tx }
import ./access
import ./assembly { Place }
import ./history { CarId, History, Holder, PartId, Span, Stay, end_of_time }
import ./ledger { Inspection, Ledger }
import ./logbook { Logbook, Run, Wear }
import ./workshop { Entry, Workshop }

pub fn car_id(edit tx: Tx, name: Str) -> CarId {
  tx.one<CarId>("select id from {access.cars()} where name = {name}")
    else fail error.not_found("There's no car with that name.")
}

pub fn part_id(edit tx: Tx, serial: Str) -> PartId {
  tx.one<PartId>("select id from {access.parts()} where serial = {serial}")
    else fail error.not_found("There's no part with that serial.")
}

pub fn require_parts(edit tx: Tx, serials: Set<Text>) {
  if serials.is_empty() { return }
  found = tx.all<PartId>("select id from {access.parts()} where serial = any({serials})")
  if found.size < serials.size { fail error.not_found("There's no part with that serial.") }
}

data FittingRow is Row {
  part_id: PartId,
  car_id: CarId?,
  outer_id: PartId?,
  fitted_at: Moment,
  removed_at: Moment?,
}

fn FittingRow.stay(self) -> Stay {
  holder: Holder = match (@car_id, @outer_id) {
    (some(car), none) => :car(car)
    (none, some(outer)) => :part(outer)
    else => panic("the constraint has_one_holder rules this out")
  }

  Stay { holder, span: Span { from: @fitted_at, until: @removed_at else end_of_time } }
}

// Returns every fitting of these parts, of whatever they've ever been inside, and so on outward.
// `offset 0` keeps Postgres to the index. Without it, it may scan every fitting at each level.
pub fn history_of(edit tx: Tx, parts: [PartId]) -> History {
  fittings = access.fittings()
  rows = tx.all<FittingRow>("""
    with recursive enclosing (id) as (
      select unnest({parts}::bigint[])
      union
      select f.outer_id
      from enclosing, lateral (
        select outer_id from {fittings} where part_id = enclosing.id offset 0) f
      where f.outer_id is not null)
    select f.part_id, f.car_id, f.outer_id, f.fitted_at, f.removed_at
    from enclosing join {fittings} f on f.part_id = enclosing.id
    order by f.part_id, f.fitted_at
    """)

  var history = History {}
  for row in rows { history.add(row.part_id, row.stay()) }
  history
}

data RunRow is Row {
  car_id: CarId,
  started_at: Moment,
  ended_at: Moment,
  laps: Int,
  lap_metres: Int,
  curb_strikes: Int,
}

fn logbook_of(edit tx: Tx, cars: [CarId]) -> Logbook {
  rows = tx.all<RunRow>("""
    select car_id, started_at, ended_at, laps, lap_metres, curb_strikes from {access.runs()}
    where car_id = any({cars}) order by car_id, started_at
    """)

  var logbook = Logbook()
  for row in rows {
    logbook.add(Run {
      car: row.car_id,
      span: Span { from: row.started_at, until: row.ended_at },
      wear: Wear {
        metres: row.laps * row.lap_metres,
        laps: row.laps,
        curb_strikes: row.curb_strikes,
      },
    })
  }

  logbook
}

// Of the inspections that name a part, only its latest pass and its latest failure matter to it.
// But any pass of an outer part may be the last to cover something that has since been taken out.
pub fn ledger_of(edit tx: Tx, parts: [PartId], outer_parts: [PartId]) -> Ledger {
  inspections = access.inspections()
  Ledger(tx.all<Inspection>("""
    select part_id as part, result as finding, max(inspected_at) as at from {inspections}
    where part_id = any({parts}) group by part_id, result
    union all
    select part_id, 'pass_with_contents', inspected_at from {inspections}
    where part_id = any({outer_parts}) and with_contents
    """))
}

// Returns the parts that are fitted straight to the car now.
pub fn parts_on(edit tx: Tx, car: CarId) -> List<PartId> {
  tx.all<PartId>("""
    select part_id from {access.fittings()} where car_id = {car} and removed_at is null
    order by part_id
    """)
}

// Loads these parts and everything that's in them now. None of them may be inside another.
pub fn workshop_of(edit tx: Tx, outermost: [PartId]) -> Workshop {
  entries = entries_down_from(edit tx, outermost)
  workshop_with(edit tx, entries)
}

// Loads what's on these cars now, and every assembly that might be a spare for them.
pub fn workshop_for_race(edit tx: Tx, cars: [CarId], race_metres: Int) -> Workshop {
  fitted = cars.flat_map(car => parts_on(edit tx, car))
  aboard = entries_down_from(edit tx, fitted)
  kinds = Set.of(aboard.map(entry => copy entry.kind)).keys()
  loose = possible_spares(edit tx, kinds, race_metres)
  shelved = entries_down_from(edit tx, loose)
  workshop_with(edit tx, aboard + shelved)
}

// Parts are never deleted, so in time most of those that are fitted to nothing are scrapped or out
// of date. This leaves out the ones that the register alone rules out.
fn possible_spares(edit tx: Tx, kinds: [Text], race_metres: Int) -> List<PartId> {
  tx.all<PartId>("""
    select p.id from {access.parts()} p
    where p.kind = any({kinds}) and p.life_metres >= {race_metres}
      and not exists (
        select 1 from {access.fittings()} f where f.part_id = p.id and f.removed_at is null)
    """)
}

// Returns the entries of these parts, and of all that's in them now.
fn entries_down_from(edit tx: Tx, outermost: [PartId]) -> List<Entry> {
  tx.all<Entry>("""
    with recursive inner_part (id) as (
      select unnest({outermost}::bigint[])
      union all
      select f.part_id from inner_part join {access.fittings()} f on f.outer_id = inner_part.id
      where f.removed_at is null)
    select p.id, p.serial, p.kind, p.life_metres, p.inspect_every_metres, p.inspect_after_strikes
    from inner_part join {access.parts()} p on p.id = inner_part.id
    order by p.id
    """)
}

fn workshop_with(edit tx: Tx, entries: [Entry]) -> Workshop {
  ids = entries.map(entry => entry.id)
  history = history_of(edit tx, ids)
  logbook = logbook_of(edit tx, history.cars())
  ledger = ledger_of(edit tx, ids, history.outer_parts())
  Workshop(entries, history, logbook, ledger)
}

data HolderRow is Row { car: Text?, serial: Text? }

pub fn place_of(edit tx: Tx, part: PartId) -> Place {
  holders = tx.all<HolderRow>("""
    with recursive holder (car_id, part_id, level) as (
      select null::bigint, {part}::bigint, 0
      union all
      select f.car_id, f.outer_id, holder.level + 1
      from holder join {access.fittings()} f on f.part_id = holder.part_id
      where f.removed_at is null)
    select c.name as car, p.serial from holder
    left join {access.cars()} c on c.id = holder.car_id
    left join {access.parts()} p on p.id = holder.part_id
    where holder.level > 0 order by holder.level desc
    """)

  Place { car: holders.first()?.car, within: holders.filter_map(holder => holder.serial) }
}
