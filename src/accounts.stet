// A chief adds and lists accounts, and hands out and ends their tokens.
import error
import json { Json }
import sql { Row }
import server/auth
import server/db { Page, Tx }
import server/http { Created }
import server/owned
import server/row
import server/verbs { Verbs }
import ./access { Chief, Person, Role }
import ./replies { SavedId }
import ./retries

pub fn add_routes(edit router: http.Router<Person>) {
  retries.change(edit router, "POST /accounts", add_account)
  router.query("GET /accounts", list_accounts)

  // A token is never stored, so a retry can't be sent the same one. It gets a new one.
  router.change("POST /accounts/:id/token", replace_token, key: :ignored)
  retries.change(edit router, "DELETE /accounts/:id/token", end_token)
}

type PersonName = Text where 1 <= it.char_count() <= 100

data NewAccount is Json { name: PersonName, role: Role }

fn add_account(chief: Chief, edit tx: Tx, new: NewAccount) -> Created<SavedId> {
  Created(row.required(tx.execute_one<SavedId>("""
    insert into {access.accounts_for(chief)} (name, role) values ({new.name}, {new.role})
    returning *
    """)))
}

data Account is Row { id: Int, name: Text, role: Role, has_token: Bool, token_issued_by: Int? }
Account is Json { writes_null = true }

fn list_accounts(chief: Chief, edit tx: Tx, paging: owned.Wanted<500>) -> Page<Account> {
  rows: sql.Rows<Account> = """
    select id, name, role, token_hash is not null as has_token, token_issued_by
    from {access.accounts_for(chief)}
    """
  tx.page<Account>(rows, "id", paging.page())
}

// The account's last token stops working. `must_change` fails with 404 if no row matches.
fn replace_token(chief: Chief, edit tx: Tx, id: Int) -> http.Response {
  check_is_not_admin(id)
  token = auth.new_token()
  tx.must_change("""
    update {access.accounts_for(chief)}
    set token_hash = {token.hash}, token_issued_by = {chief.staff.id.account} where id = {id}
    """)
  http.json_with_token(201, "token", token)
}

// Tokens that the account has issued go on working, so that the crew isn't locked out in mid-race.
fn end_token(chief: Chief, edit tx: Tx, id: Int) {
  check_is_not_admin(id)
  tx.must_change("""
    update {access.accounts_for(chief)} set token_hash = null, token_issued_by = null where id = {id}
    """)
}

// ADMIN_TOKEN is a setting, so no request can replace it or end it.
fn check_is_not_admin(account: Int) {
  if account == access.admin_account {
    fail error.conflict("That account's only token is ADMIN_TOKEN.", code: "admin_account")
  }
}
