// Who is calling, and what they may change. The server belongs to one team, whose members can all
// read everything but the accounts. A statement takes each table from one of these functions, so it
// can only write to a table with a caller whose job that is.

import error
import json { Json }
import keys
import sql { Row }
import server/auth
import server/db { Tx }
import server/http { SignedIn, Staff }
import server/row_ids
import server/tables
import server/verbs

// ## Callers

// The library knows a role by its number, and only the last is staff.
pub type Role = mechanic | pit_wall | chief
pub Role is Json
pub Role is Row

// Who has signed in, and with which stored token. ADMIN_TOKEN isn't one.
pub type Person { pub readonly account: Int, token_hash: [u8; 32]? }

// The library knows a person by this, whichever token they have. It's saved with their
// Idempotency-Keys, so if it changed, those would be forgotten.
pub fn Person.id_text(self) -> Text { "{@account}" }

pub check Chief { pub readonly staff: Staff<Person> }

pub Chief is verbs.Caller<Person> {
  checks = ["not mechanic", "not pit_wall", "token not ended"]

  fn admit(take by: Staff<Person>, _given: (), edit tx: Tx) -> Chief {
    require_token(edit tx, http.caller_of_staff(by))
    Chief { staff: by }
  }
}

// Someone who has the job, or a chief standing in for them.
pub check Crew<J: Job> {}
pub type Mechanic = Crew<MechanicJob>
pub type PitWall = Crew<PitWallJob>

pub Crew<J: Job> is verbs.Caller<Person> {
  checks = [J.shuts_out, "token not ended"]

  fn admit(take by: SignedIn<Person>, _given: (), edit tx: Tx) -> Crew<J> {
    require_token(edit tx, by)
    if by.role != Int(J.role) and by.role != Int(Role.chief) { fail error.forbidden() }
    Crew {}
  }
}

// `shuts_out` names the role that's refused, so that `stet review` notices if a route lets it in.
pub trait Job {
  const role: Role
  const shuts_out: Str
}

pub type MechanicJob {}

MechanicJob is Job {
  role = :mechanic
  shuts_out = "not pit_wall"
}

pub type PitWallJob {}

PitWallJob is Job {
  role = :pit_wall
  shuts_out = "not mechanic"
}

// A caller who changes something. `retries.change` has to know who that is before they're admitted.
// The library's Staff and SignedIn have no trait that says, so there's a line for each.
pub trait Writer: verbs.Caller<Person> { person(by: Self.By) -> Person }

pub Chief is Writer {
  fn person(by: Staff<Person>) -> Person { by.id }
}

pub Crew<J: Job> is Writer {
  fn person(by: SignedIn<Person>) -> Person { by.id }
}

// `sign_in` runs before a request's body has arrived, and the token may end in between. So a
// write looks again, in its own transaction.
fn require_token(edit tx: Tx, caller: SignedIn<Person>) {
  hash = caller.id.token_hash else return
  found =
    tx.one<Int>("select id from {Accounts.readable(caller.owner())} where token_hash = {hash}")
  if found is none { fail error.new(401, "That token has ended.") }
}

// The first migration adds this account, which is a chief's.
pub const admin_account = 1
const admin = Person { account: admin_account, token_hash: none }

data TokenOwner is Row { id: Int, role: Role }

// The admin's token is a setting. Every other is stored, as its hash.
pub fn sign_in(request: http.SignInRequest, admin_token: keys.Key) -> auth.SignIn<Person> {
  proof = auth.verify_key("ADMIN_TOKEN", request.bearer(), admin_token) catch e {
    return auth.key_unavailable(e)
  }

  if proof is not none {
    return auth.by_proof_lookup_with_id(proof, _ => :found(admin, Int(Role.chief)), Person.id_text)
  }

  auth.by_hash_with_id(request.bearer(), hash => owner_of(hash), Person.id_text)
}

fn owner_of(token_hash: [u8; 32]) -> auth.LookupResult<Person> {
  owner = Accounts.whole().find_by_token<TokenOwner>("token_hash", token_hash) else return :unknown
  :found(Person { account: owner.id, token_hash }, Int(owner.role))
}

// ## Tables

pub type Accounts {}

Accounts is tables.OfMember {
  name = "account"
  member_column = "id"
}

pub fn accounts_for(chief: Chief) -> sql.Writable<Accounts, sql.Everyone> {
  Accounts.whole().for_staff(chief.staff)
}

pub type Cars {}
Cars is tables.Shared { name = "car" }

pub Cars is row_ids.Table {
  Key = Int
  fn column() -> row_ids.Column { Cars.whole().ids_in("id") }
}

pub fn cars() -> sql.Rows<Cars> { Cars.rows().read_only() }
pub fn cars_for(_: Chief) -> sql.Writable<Cars, sql.Everyone> { Cars.rows() }

pub type Parts {}
Parts is tables.Shared { name = "part" }

pub Parts is row_ids.Table {
  Key = Int
  fn column() -> row_ids.Column { Parts.whole().ids_in("id") }
}

pub fn parts() -> sql.Rows<Parts> { Parts.rows().read_only() }
pub fn parts_for(_: Chief) -> sql.Writable<Parts, sql.Everyone> { Parts.rows() }

pub type Fittings {}
Fittings is tables.Shared { name = "fitting" }

pub fn fittings() -> sql.Rows<Fittings> { Fittings.rows().read_only() }
pub fn fittings_for(_: Mechanic) -> sql.Writable<Fittings, sql.Everyone> { Fittings.rows() }

pub type Runs {}
Runs is tables.Shared { name = "run" }

pub fn runs() -> sql.Rows<Runs> { Runs.rows().read_only() }
pub fn runs_for(_: PitWall) -> sql.Writable<Runs, sql.Everyone> { Runs.rows() }

pub type Inspections {}
Inspections is tables.Shared { name = "inspection" }

pub fn inspections() -> sql.Rows<Inspections> { Inspections.rows().read_only() }

pub fn inspections_for(_: Mechanic) -> sql.Writable<Inspections, sql.Everyone> {
  Inspections.rows()
}
