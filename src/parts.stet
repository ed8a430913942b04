// The register of parts. An assembly, such as a hub, is just a part that has others fitted into it.
import error
import json { Json }
import sql { Row }
import server/db { Page, Tx }
import server/http { Created, SignedIn }
import server/owned
import server/row
import server/row_ids { Id }
import server/verbs { Verbs }
import ./access { Chief, Parts, Person }
import ./names { Name }
import ./retries

pub fn add_routes(edit router: http.Router<Person>) {
  retries.change(edit router, "POST /parts", add_part)
  router.read("GET /parts", list_parts)
  retries.change(edit router, "PATCH /parts/:serial", amend_part)
}

// Up to a million kilometres.
type Life = Int where 0 <= it <= 1_000_000_000

// How much a part may be used between inspections.
type MetresLimit = Int where 1 <= it <= 1_000_000_000
type StrikesLimit = Int where 1 <= it <= 1_000_000

data NewPart is Json {
  serial: Name,
  kind: Name,
  life_metres: Life,
  inspect_every_metres: MetresLimit? = none,
  inspect_after_strikes: StrikesLimit? = none,
}

data Part is Json, Row {
  id: Id<Parts>,
  serial: Text,
  kind: Text,
  life_metres: Int,
  inspect_every_metres: Int?,
  inspect_after_strikes: Int?,
}

fn add_part(chief: Chief, edit tx: Tx, new: NewPart) -> Created<Part> {
  Created(
    tx.execute_one<Part>("""
      insert into {access.parts_for(chief)}
        (serial, kind, life_metres, inspect_every_metres, inspect_after_strikes)
      values ({new.serial}, {new.kind}, {new.life_metres},
        {new.inspect_every_metres}, {new.inspect_after_strikes})
      on conflict (serial) do nothing returning *
      """)
      else fail error.conflict("There's already a part with that serial.", code: "serial_taken")
  )
}

data Filter is http.Query { kind: Name? = none }

fn list_parts(_: SignedIn<Person>, filter: Filter, paging: owned.Wanted<500>) -> Page<Part> {
  var rows = access.parts()
  if filter.kind is some(kind) { rows = rows.where("kind = {kind}") }
  db.page<Part>(rows, "serial", paging.page())
}

data Rating is Json, Row {
  kind: Name,
  life_metres: Life,
  inspect_every_metres: MetresLimit?,
  inspect_after_strikes: StrikesLimit?,
}

// A life of 0 scraps a part, since it then can't last any race.
fn amend_part(chief: Chief, edit tx: Tx, serial: Name, patch: http.Patch<Rating>) -> Part {
  parts = access.parts_for(chief)
  current = error.found(tx.one<Rating>("select * from {parts} where serial = {serial}"))
  amended = patch.applied_to(current)
  row.required(tx.execute_one<Part>("""
    update {parts} set kind = {amended.kind}, life_metres = {amended.life_metres},
      inspect_every_metres = {amended.inspect_every_metres},
      inspect_after_strikes = {amended.inspect_after_strikes}
    where serial = {serial} returning *
    """))
}
