// Giving and ending tokens, as the people who hold them see it.
import error
import keys { Keys }
import server/db { Schema }
import server/scenarios { TestClient, kill, start }
import server/test_db
import ./database
import ./main
import ./team { chief, hire, with_server, with_token }

with scenarios
with Keys, KeyChecks = team.test_keys()

fn restart_with(admin_token: Str) {
  kill()
  Keys.put("ADMIN_TOKEN", admin_token.bytes)
  start([])
}

test "whoever knew the last ADMIN_TOKEN is shut out once it's changed" {
  with_server(() => {
    refusal = chief().post("/accounts/1/token", "")
    expect refusal.status() == 409 and refusal.text_at("code") == "admin_account"
    expect chief().get("/cars").status() == 200

    restart_with("the admin's second token")
    expect with_token("admin", "the admin's second token").get("/cars").status() == 200
    expect chief().get("/cars").status() == 401
  })
}

// The migrations that had shipped while the admin's account could still be given a token.
const old_steps = 10

test "an upgrade ends a token that was issued for the admin, and keeps everyone else's" {
  inserts: List<Sql> = [
    "update account set token_hash = sha256('the token that eve kept') where id = 1",
    """
      insert into account (name, role, token_hash)
      values ('ann', 'mechanic', sha256('the token that ann was given'))
      """,
  ]

  test_db.run(main.main, database.Migrations.steps[..old_steps], inserts: inserts, () => {
    expect with_token("eve", "the token that eve kept").get("/cars").status() == 401
    expect with_token("ann", "the token that ann was given").get("/cars").status() == 200
    expect chief().get("/cars").status() == 200
  })
}

// Goes past the handlers, as a route that forgot its check would.
fn store_token(account: Int) {
  with db.Pool = db.new_pool(), db.Db = test_db.of_scene() {
    db.transaction(tx => {
      tx.execute("update account set token_hash = sha256('any') where id = {account}")
    })
  }
}

test "the database itself refuses a token for the admin" {
  with_server(() => {
    _ = hire("eve", "chief")
    expect store_token(1) fails error.Error { status: 400, .. }
    store_token(2)
  })
}

// ## A plain model of who holds which token

// In the order of their ids, which begin at 1. Eve and Fay are chiefs.
type Account = admin | eve | fay | mechanic

// The first account of an action sends it, with the last token that it had, which may have ended.
type Action = give(Account, Account) | change_admin_token
type Actions = List<Action> where it.size <= 12

data Token { account: Account, holder: TestClient, works: Bool }
type Model { tokens: List<Token> }

fn Account.id(self) -> Int { Int(self) + 1 }

fn Model.last_token(self, account: Account) -> Token {
  @tokens.last_where(token => token.account == account) else panic("everyone begins with a token")
}

fn Model.end_token(edit self, account: Account) {
  for edit token in @tokens {
    if token.account == account { token.works = false }
  }
}

fn Model.add_token(edit self, account: Account, text: Str) {
  @end_token(account)
  @tokens.push(Token { account, holder: with_token(account.name, text), works: true })
}

// The status with which the sender is refused a change to the account's token, if they are.
fn Model.refusal(self, sender: Account, account: Account) -> Int? {
  if not @last_token(sender).works { return 401 }
  if sender == :mechanic { return 403 }
  if account == :admin { return 409 }
  none
}

fn Model.act(edit self, action: Action) {
  match action {
    :give(sender, account) => {
      reply = @last_token(sender).holder.post("/accounts/{account.id()}/token", "")
      expect reply.status() == (@refusal(sender, account) else 201)
      if reply.status() == 201 { @add_token(account, reply.text_at("token")) }
    }
    :change_admin_token => {
      text = "the admin's token number {@tokens.size}"
      restart_with(text)
      @add_token(:admin, text)
    }
  }
}

// Tries every token that there has ever been.
fn Model.compare(self) {
  for token in @tokens {
    expect token.holder.get("/cars").status() == if token.works { 200 } else { 401 }
  }
}

test "a token works just while it's its account's present one" (actions: Actions) {
  set_time_limit(5m)
  with_server(() => {
    var model = Model {
      tokens: [
        Token { account: :admin, holder: chief(), works: true },
        Token { account: :eve, holder: hire("eve", "chief"), works: true },
        Token { account: :fay, holder: hire("fay", "chief"), works: true },
        Token { account: :mechanic, holder: hire("mechanic", "mechanic"), works: true },
      ],
    }

    for action in actions {
      model.act(action)
      model.compare()
    }
  })
}
