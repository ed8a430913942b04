// Mechanics record the crack tests that parts pass and fail. They may do it late, and in any order.
import error
import json { Json }
import sql { Row }
import server/db { Page, Tx }
import server/http { Created, SignedIn }
import server/owned
import server/row
import server/verbs { Verbs }
import ./access { Mechanic, Person }
import ./history { PartId }
import ./names { Name }
import ./records
import ./replies { SavedId }
import ./retries
import ./times

pub fn add_routes(edit router: http.Router<Person>) {
  retries.change(edit router, "POST /inspections", add_inspection)
  retries.change(edit router, "DELETE /inspections/:id", erase_inspection)
  router.query("GET /parts/:serial/inspections", list_inspections)
}

type Verdict = pass | fail
Verdict is Row

data NewInspection is Json {
  part: Name,
  result: Verdict,
  inspected_at: Moment? = none,
  with_contents: Bool = false,
}

// With no time given, a pass is of now. A failure is of the later of now and the part's latest
// pass, since that may be dated ahead of the clock, and mustn't release it.
fn NewInspection.time(self, edit tx: Tx, part: PartId, now: Moment) -> Moment {
  @inspected_at else match @result {
    :pass => now
    :fail => records.ledger_of(edit tx, [part], outer_parts: []).failure_time(part, now)
  }
}

fn add_inspection(mechanic: Mechanic, edit tx: Tx, new: NewInspection) -> Created<SavedId> {
  now = Clock.now()
  times.check_is_plausible("inspected_at", new.inspected_at, now)
  if new.result is :fail and new.with_contents {
    fail error.with_field(error.bad_request("A failure is of one part alone."), "with_contents")
  }

  part = records.part_id(edit tx, new.part)
  inspected_at = new.time(edit tx, part, now)
  Created(row.required(tx.execute_one<SavedId>("""
    insert into {access.inspections_for(mechanic)} (part_id, result, inspected_at, with_contents)
    values ({part}, {new.result}, {inspected_at}, {new.with_contents}) returning id
    """)))
}

// For an inspection that was recorded by mistake. It's then as if it had never happened.
fn erase_inspection(mechanic: Mechanic, edit tx: Tx, id: Int) {
  tx.must_change("delete from {access.inspections_for(mechanic)} where id = {id}")
}

// `part` is the one that was named, which may be an assembly around the one that's asked about.
data InspectionView is Json, Row {
  id: Int,
  part: Text,
  result: Verdict,
  inspected_at: Moment,
  with_contents: Bool,
}

fn list_inspections(
  _: SignedIn<Person>,
  edit tx: Tx,
  serial: Name,
  paging: owned.Wanted<500>,
) -> Page<InspectionView> {
  part = records.part_id(edit tx, serial)

  // `enclosing` has the part itself, and each of its stays inside another. It's never in two
  // places, so no inspection is found twice. `offset 0` keeps Postgres to the indexes.
  rows: sql.Rows<InspectionView> = """
    with recursive enclosing (id, since, until) as (
      select {part}::bigint, timestamptz '-infinity', timestamptz 'infinity'
      union all
      select f.outer_id, greatest(since, f.fitted_at), least(until, f.removed_at)
      from enclosing, lateral (
        select * from {access.fittings()}
        where part_id = enclosing.id and outer_id is not null and fitted_at < enclosing.until
          and (removed_at is null or removed_at > enclosing.since) offset 0) f)
    select i.id, p.serial as part, i.result, i.inspected_at, i.with_contents
    from enclosing, lateral (
      select * from {access.inspections()}
      where part_id = enclosing.id and (with_contents or part_id = {part})
        and inspected_at >= enclosing.since and inspected_at < enclosing.until offset 0) i
    join {access.parts()} p on p.id = i.part_id
    """
  tx.page<InspectionView>(rows, "inspected_at, id", paging.page())
}
