// The pit wall logs runs. A run is one lap or several, with the curb strikes during them.
import error
import json { Json }
import sql { Row }
import server/db { Page, Tx }
import server/http { Created, SignedIn }
import server/owned
import server/row
import server/verbs { Verbs }
import ./access { Person, PitWall }
import ./history { CarId, Span }
import ./names { Name }
import ./records
import ./retries
import ./times

pub fn add_routes(edit router: http.Router<Person>) {
  retries.change(edit router, "POST /cars/:car/runs", add_run)
  router.query("GET /cars/:car/runs", list_runs)
  retries.change(edit router, "DELETE /runs/:id", erase_run)
}

pub type Laps = Int where 1 <= it <= 100_000
pub type LapMetres = Int where 1 <= it <= 10_000_000
type CurbStrikes = Int where 0 <= it <= 1_000_000

data NewRun is Json {
  started_at: Moment,
  ended_at: Moment,
  laps: Laps,
  lap_metres: LapMetres,
  curb_strikes: CurbStrikes = 0,
}

data LoggedRun is Json, Row {
  id: Int,
  started_at: Moment,
  ended_at: Moment,
  laps: Int,
  lap_metres: Int,
  curb_strikes: Int,
}

fn add_run(pit_wall: PitWall, edit tx: Tx, car: Name, new: NewRun) -> Created<LoggedRun> {
  now = Clock.now()
  times.check_is_plausible("started_at", new.started_at, now)
  times.check_is_plausible("ended_at", new.ended_at, now)
  span = times.span(new.started_at, new.ended_at, "ended_at")
  car_id = records.car_id(edit tx, car)
  check_is_unlogged(edit tx, car_id, span)

  // As for a fitting, `on conflict` has the loser of a race run again, and not deadlock.
  Created(row.required(tx.execute_one<LoggedRun>("""
    insert into {access.runs_for(pit_wall)}
      (car_id, started_at, ended_at, laps, lap_metres, curb_strikes)
    values ({car_id}, {span.from}, {span.until}, {new.laps}, {new.lap_metres}, {new.curb_strikes})
    on conflict do nothing returning *
    """)))
}

// The constraint one_run_at_a_time would refuse the row too, but this says what's in the way. A
// car's runs don't overlap, so only the last that starts before this one ends needs looking at.
fn check_is_unlogged(edit tx: Tx, car: CarId, span: Span) {
  previous = tx.one<LoggedRun>("""
    select * from {access.runs()} where car_id = {car} and started_at < {span.until}
    order by started_at desc limit 1
    """)

  if previous is some(run) and run.ended_at > span.from {
    fail error.conflict("The car was already on run {run.id} then.", code: "already_logged")
  }
}

fn list_runs(
  _: SignedIn<Person>,
  edit tx: Tx,
  car: Name,
  paging: owned.Wanted<500>,
) -> Page<LoggedRun> {
  car_id = records.car_id(edit tx, car)
  tx.page<LoggedRun>(access.runs().where("car_id = {car_id}"), "started_at desc", paging.page())
}

// For a run that was logged by mistake. Every part that was credited with it gets its life back.
fn erase_run(pit_wall: PitWall, edit tx: Tx, id: Int) {
  tx.must_change("delete from {access.runs_for(pit_wall)} where id = {id}")
}
