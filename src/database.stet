// The tables.
import server/db
import server/idempotency_sql

pub type Migrations {}

// At startup the server runs any of these that it hasn't run before. To change a table, add a step
// at the end, and never edit one that has run.
pub Migrations is db.Schema {
  steps = [
    // Another app has another id, so neither starts on the other's database. Only change it if you
    // copy this project to begin a new app.
    db.app_id("4f6607071405c770"),
    idempotency_sql.create_table,
    db.step(
      "create_account",
      """
        create table account (
          id bigserial primary key,
          name text not null,
          role text not null,
          token_hash bytea unique);
        insert into account (name, role) values ('admin', 'chief')
        """,
    ),
    db.step("create_car", "create table car (id bigserial primary key, name text not null unique)"),
    db.step(
      "create_part",
      """
        create table part (
          id bigserial primary key,
          serial text not null unique,
          kind text not null,
          life_metres bigint not null check (life_metres >= 0));
        create index part_by_kind on part (kind, serial)
        """,
    ),
  ]
}
