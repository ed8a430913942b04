// The tables.
import server/db
import server/db_rules
import server/idempotency_sql

// Goes outward from the row that was written, keeping the time that all the fittings on the way
// share. A new loop has to pass through that row. Two steps below have this text, so never edit it.
// `offset 0` keeps Postgres to the index. Without it, it may scan every fitting at each level.
const closes_no_loop: Literal = """
  new.outer_id is null or not exists (
    with recursive enclosing (id, span) as (
      select new.outer_id, tstzrange(new.fitted_at, new.removed_at)
      union
      select f.outer_id, enclosing.span * tstzrange(f.fitted_at, f.removed_at)
      from enclosing, lateral (
        select outer_id, fitted_at, removed_at from fitting where part_id = enclosing.id offset 0) f
      where enclosing.span && tstzrange(f.fitted_at, f.removed_at))
    select 1 from enclosing where enclosing.id = new.part_id)
  """

pub type Migrations {}

// At startup the server runs any of these that it hasn't run before. To change a table, add a step
// at the end, and never edit one that has run.
pub Migrations is db.Schema {
  steps = [
    // Another app has another id, so neither starts on the other's database. Only change it if you
    // copy this project to begin a new app.
    db.app_id("4f6607071405c770"),
    idempotency_sql.create_table,
    db.step(
      "create_account",
      """
        create table account (
          id bigserial primary key,
          name text not null,
          role text not null,
          token_hash bytea unique);
        insert into account (name, role) values ('admin', 'chief')
        """,
    ),
    db.step("create_car", "create table car (id bigserial primary key, name text not null unique)"),
    db.step(
      "create_part",
      """
        create table part (
          id bigserial primary key,
          serial text not null unique,
          kind text not null,
          life_metres bigint not null check (life_metres >= 0));
        create index part_by_kind on part (kind, serial)
        """,
    ),
    // A range of one id stands for `part_id with =`, which would need an extension.
    db.step(
      "create_fitting",
      """
        create table fitting (
          id bigserial primary key,
          part_id bigint not null references part,
          car_id bigint references car,
          outer_id bigint references part,
          fitted_at timestamptz not null,
          removed_at timestamptz,
          constraint has_one_holder check ((car_id is null) <> (outer_id is null)),
          constraint removed_after_fitted check (removed_at > fitted_at),
          constraint one_place_at_a_time exclude using gist (
            int8range(part_id, part_id, '[]') with &&,
            tstzrange(fitted_at, removed_at) with &&));
        create unique index fitting_by_part on fitting (part_id, fitted_at)
        """,
    ),
    db.step(
      "create_run",
      """
        create table run (
          id bigserial primary key,
          car_id bigint not null references car,
          started_at timestamptz not null,
          ended_at timestamptz not null,
          laps bigint not null check (laps > 0),
          lap_metres bigint not null check (lap_metres > 0),
          curb_strikes bigint not null check (curb_strikes >= 0),
          constraint ended_after_started check (ended_at > started_at),
          constraint one_run_at_a_time exclude using gist (
            int8range(car_id, car_id, '[]') with &&,
            tstzrange(started_at, ended_at) with &&));
        create unique index run_by_car on run (car_id, started_at)
        """,
    ),
    db.step(
      "index_present_fittings",
      """
        create index now_on_car on fitting (car_id) where removed_at is null;
        create index now_in_part on fitting (outer_id) where removed_at is null
        """,
    ),
    db_rules.on_insert("new_fitting_closes_no_loop", "fitting", closes_no_loop),
    db_rules.on_update("changed_fitting_closes_no_loop", "fitting", closes_no_loop),
    // The lock keeps a copy that's still serving from issuing one before the check is in place.
    db.step(
      "admin_has_no_token",
      """
        lock table account;
        update account set token_hash = null where id = 1;
        alter table account add constraint admin_has_no_token check (id <> 1 or token_hash is null)
        """,
    ),
    // An older build would replace a token and leave the last one's issuer, so it must not start.
    // Accounts are never deleted, and a foreign key's lock on the issuer would deadlock two chiefs
    // who replace each other's tokens.
    db.step("add_token_issuer", "alter table account add column token_issued_by bigint")
      .block_rollback(),
    // An older build would give a clean plan for a part that's past a limit, so it must not start.
    db.step(
      "add_inspection_limits",
      """
        alter table part
          add column inspect_every_metres bigint check (inspect_every_metres > 0),
          add column inspect_after_strikes bigint check (inspect_after_strikes > 0)
        """,
    ).block_rollback(),
    // It would also propose a quarantined part as a spare.
    db.step(
      "create_inspection",
      """
        create table inspection (
          id bigserial primary key,
          part_id bigint not null references part,
          result text not null check (result in ('pass', 'fail')),
          inspected_at timestamptz not null,
          with_contents boolean not null,
          constraint failure_is_of_one_part check (result = 'pass' or not with_contents));
        create index inspection_by_part on inspection (part_id, inspected_at)
        """,
    ).block_rollback(),
  ]
}
