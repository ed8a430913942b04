// Mechanics record what they fit and remove. They may do it late, but each record has to be
// possible given those before it. So a removal is recorded after the fitting that it ends, and
// before any fitting that needs the part to have come off.
import error
import json { Json }
import sql { Row }
import server/db { Page, Tx }
import server/http { Created, SignedIn }
import server/owned
import server/row
import server/verbs { Verbs }
import ./access { Mechanic, Person }
import ./history { CarId, Holder, PartId, Span, Stay, end_of_time }
import ./names { Name }
import ./records
import ./replies { SavedId }
import ./retries
import ./times

pub fn add_routes(edit router: http.Router<Person>) {
  retries.change(edit router, "POST /fittings", add_fitting)
  retries.change(edit router, "POST /removals", add_removal)
  retries.change(edit router, "DELETE /fittings/:id", erase_fitting)
  router.query("GET /parts/:serial/fittings", list_fittings)
}

type Target = car(Name) | part(Name)

fn Target.holder(self, edit tx: Tx) -> Holder {
  match self {
    :car(name) => :car(records.car_id(edit tx, name))
    :part(serial) => :part(records.part_id(edit tx, serial))
  }
}

// `removed_at` is for a fitting that was already over when it was written down.
data NewFitting is Json {
  part: Name,
  into: Target,
  fitted_at: Moment? = none,
  removed_at: Moment? = none,
}

// With no time given, it's the later of now and the part's latest removal. That may be dated ahead
// of the clock, and the part is a spare as soon as it's recorded.
fn NewFitting.time(self, edit tx: Tx, part: PartId, now: Moment) -> Moment {
  @fitted_at else max(now, latest_removal(edit tx, part) else now)
}

// This comes before any name is looked up, so it only knows that the time won't be before now.
fn NewFitting.check_times(self, now: Moment) {
  times.check_is_plausible("fitted_at", @fitted_at, now)
  times.check_is_plausible("removed_at", @removed_at, now)
  _ = @span_from(@fitted_at else now)
}

fn NewFitting.span_from(self, start: Moment) -> Span {
  times.span(start, @removed_at else end_of_time, "removed_at")
}

fn add_fitting(mechanic: Mechanic, edit tx: Tx, new: NewFitting) -> Created<SavedId> {
  now = Clock.now()
  new.check_times(now)
  part = records.part_id(edit tx, new.part)
  holder = new.into.holder(edit tx)
  span = new.span_from(new.time(edit tx, part, now))
  check_is_free(edit tx, part, span)
  check_closes_no_loop(edit tx, part, Stay { holder, span })

  car_id: CarId? = if holder is :car(id) { id } else { none }
  outer_id: PartId? = if holder is :part(id) { id } else { none }

  // With `on conflict`, a clash with a write that began at the same time runs this transaction
  // again, and `check_is_free` then sees it. Plain inserts can deadlock on an exclusion constraint.
  Created(row.required(tx.execute_one<SavedId>("""
    insert into {access.fittings_for(mechanic)} (part_id, car_id, outer_id, fitted_at, removed_at)
    values ({part}, {car_id}, {outer_id}, {span.from}, {new.removed_at})
    on conflict do nothing returning id
    """)))
}

// A part's fittings don't overlap, so they end in the order that they begin.
fn latest_removal(edit tx: Tx, part: PartId) -> Moment? {
  tx.one<Moment>("""
    select removed_at from {access.fittings()} where part_id = {part} and removed_at is not null
    order by fitted_at desc limit 1
    """)
}

// The constraint one_place_at_a_time would refuse the row too, but this says what's in the way.
fn check_is_free(edit tx: Tx, part: PartId, span: Span) {
  clash = tx.one<Int>("""
    select id from {access.fittings()}
    where part_id = {part} and fitted_at < {span.until}
      and (removed_at is null or removed_at > {span.from})
    order by fitted_at limit 1
    """)

  if clash is some(id) {
    fail error.conflict(
      "The part is in another place then, by fitting {id}.",
      code: "already_fitted",
    )
  }
}

// The rule new_fitting_closes_no_loop would refuse the row too, but as a fault of the server's.
fn check_closes_no_loop(edit tx: Tx, part: PartId, fitting: Stay) {
  if fitting.holder is :part(outer)
      and records.history_of(edit tx, [outer]).would_loop(part, fitting) {
    fail error.conflict("That would put the part inside itself.", code: "inside_itself")
  }
}

data NewRemoval is Json { part: Name, removed_at: Moment? = none }
data OpenFitting is Row { id: Int, fitted_at: Moment }

// With no time given, it's the later of now and a millisecond into the fitting that it ends, since
// that may be dated ahead of the clock.
fn NewRemoval.time(self, open: OpenFitting, now: Moment) -> Moment {
  @removed_at else max(now, open.fitted_at + 1ms)
}

// Whatever is inside the part stays inside it. The reply names the fitting that has ended.
fn add_removal(mechanic: Mechanic, edit tx: Tx, new: NewRemoval) -> SavedId {
  now = Clock.now()
  times.check_is_plausible("removed_at", new.removed_at, now)

  fittings = access.fittings_for(mechanic)
  part = records.part_id(edit tx, new.part)
  open = tx.one<OpenFitting>(
    "select * from {fittings} where part_id = {part} and removed_at is null"
  ) else fail error.conflict("The part isn't fitted to anything.", code: "not_fitted")

  removed_at = new.time(open, now)
  if removed_at <= open.fitted_at {
    fail error.conflict("The part wasn't fitted until {open.fitted_at}.", code: "not_fitted")
  }

  tx.must_change("update {fittings} set removed_at = {removed_at} where id = {open.id}")
  SavedId { id: open.id }
}

// For a fitting that was recorded by mistake. It's then as if it had never happened.
fn erase_fitting(mechanic: Mechanic, edit tx: Tx, id: Int) {
  tx.must_change("delete from {access.fittings_for(mechanic)} where id = {id}")
}

data Fitting is Json, Row {
  id: Int,
  into_car: Text?,
  into_part: Text?,
  fitted_at: Moment,
  removed_at: Moment?,
}

fn list_fittings(
  _: SignedIn<Person>,
  edit tx: Tx,
  serial: Name,
  paging: owned.Wanted<500>,
) -> Page<Fitting> {
  part = records.part_id(edit tx, serial)
  rows: sql.Rows<Fitting> = """
    select f.id, c.name as into_car, p.serial as into_part, f.fitted_at, f.removed_at
    from {access.fittings()} f
    left join {access.cars()} c on c.id = f.car_id
    left join {access.parts()} p on p.id = f.outer_id
    where f.part_id = {part}
    """
  tx.page<Fitting>(rows, "fitted_at", paging.page())
}
