// Giving and ending tokens, as the people who hold them see it.
import error
import keys { Keys }
import tasks
import server/db { Schema }
import server/scenarios { Reply, TestClient, anonymous, kill, start }
import server/test_db
import ./database
import ./main
import ./team { chief, give_token, hire, with_server, with_token }

with scenarios
with Keys, KeyChecks = team.test_keys()

fn restart_with(admin_token: Str) {
  kill()
  Keys.put("ADMIN_TOKEN", admin_token.bytes)
  start([])
}

// An account as the list shows it.
fn item(id: Int, name: Str, role: Str, has_token: Bool = false, issuer: Int? = none) -> Text {
  issued_by = issuer.map(account => "{account}") else "null"
  "\{\"id\":{id},\"name\":\"{name}\",\"role\":\"{role}\",\"has_token\":{has_token},"
    + "\"token_issued_by\":{issued_by}}"
}

fn expect_page(page: Reply, items: [Text]) {
  expect page.json_at("items") == "[" + items.join(",") + "]"
}

fn expect_listed(items: [Text]) { expect_page(chief().get("/accounts"), items) }

test "the list shows every account, and who issued its token" {
  with_server(() => {
    admin = item(1, "admin", "chief")
    expect_listed([admin])
    expect team.add_account("eve", "chief") == 2
    expect_listed([admin, item(2, "eve", "chief")])

    eve = give_token(2)
    _ = hire("fay", "chief", by: eve)
    _ = hire("ann", "mechanic", by: eve)
    all = [
      admin,
      item(2, "eve", "chief", true, 1),
      item(3, "fay", "chief", true, 2),
      item(4, "ann", "mechanic", true, 2),
    ]
    expect_listed(all)

    first = eve.get("/accounts?limit=3")
    expect_page(first, all[..3])
    expect_page(eve.get("/accounts?limit=3&after={first.text_at("next")}"), all[3..])
  })
}

test "only a chief lists accounts, or ends a token" {
  with_server(() => {
    eve = hire("eve", "chief")
    (mechanic, pit_wall) = (hire("ann", "mechanic"), hire("bo", "pit_wall"))
    for (sender, status) in [(anonymous(), 401), (mechanic, 403), (pit_wall, 403)] {
      expect sender.get("/accounts").status() == status
      for account in 1..=4 {
        expect sender.delete("/accounts/{account}/token").status() == status
      }
    }

    expect [eve, mechanic, pit_wall].all(holder => holder.get("/cars").status() == 200)
  })
}

test "a token ends alone, and its account can be given another" {
  with_server(() => {
    eve = hire("eve", "chief")
    fay = hire("fay", "chief", by: eve)
    ann = hire("ann", "mechanic", by: eve)
    for _ in 0..2 { expect chief().delete("/accounts/2/token").status() == 204 }
    expect chief().delete("/accounts/999999/token").status() == 404
    expect [eve, fay, ann].map(holder => holder.get("/cars").status()) == [401, 200, 200]
    expect_listed([
      item(1, "admin", "chief"),
      item(2, "eve", "chief"),
      item(3, "fay", "chief", true, 2),
      item(4, "ann", "mechanic", true, 2),
    ])

    new_ann = give_token(4, by: fay)
    expect fay.delete("/accounts/3/token").status() == 204
    new_eve = give_token(2)
    expect [eve, fay, ann].all(holder => holder.get("/cars").status() == 401)
    expect [new_eve, new_ann].all(holder => holder.get("/cars").status() == 200)
    expect_listed([
      item(1, "admin", "chief"),
      item(2, "eve", "chief", true, 1),
      item(3, "fay", "chief"),
      item(4, "ann", "mechanic", true, 3),
    ])
  })
}

test "a repeat of a request to end a token leaves a later token alone" {
  with_server(() => {
    _ = hire("ann", "mechanic")
    sender = team.keyed("end ann's first token")
    expect sender.delete("/accounts/2/token").status() == 204
    ann = give_token(2)
    expect sender.delete("/accounts/2/token").status() == 204 and ann.get("/cars").status() == 200
  })
}

test "of two chiefs who end each other's token at once, just one is left" {
  with_server(() => {
    chiefs = [hire("eve", "chief"), hire("fay", "chief")]
    statuses = simulate(only: [], () => {
      tasks.map_index(2, i => chiefs[i].delete("/accounts/{3 - i}/token").status())
    })

    expect statuses.sorted() == [204, 401]
    for i, holder in chiefs {
      expect holder.get("/cars").status() == if statuses[i] == 204 { 200 } else { 401 }
    }
  })
}

test "a chief can't keep a token by replacing it just as it's ended" {
  with_server(() => {
    eve = hire("eve", "chief")
    (renewal, ending) = simulate(only: [], () => {
      tasks.all(() => eve.post("/accounts/2/token", ""), () => chief().delete("/accounts/2/token"))
    })

    expect ending.status() == 204 and renewal.status() is 201 | 401
    last = if renewal.status() == 201 { with_token("eve", renewal.text_at("token")) } else { eve }
    expect last.get("/cars").status() == 401
    expect_listed([item(1, "admin", "chief"), item(2, "eve", "chief")])
  })
}

test "whoever knew the last ADMIN_TOKEN is shut out once it's changed" {
  with_server(() => {
    for method in ["POST", "DELETE"] {
      refusal = chief().call(method, "/accounts/1/token", "")
      expect refusal.status() == 409 and refusal.text_at("code") == "admin_account"
    }

    expect chief().get("/cars").status() == 200

    restart_with("the admin's second token")
    expect with_token("admin", "the admin's second token").get("/cars").status() == 200
    expect chief().get("/cars").status() == 401
  })
}

// The migrations that had shipped while the admin's account could still be given a token.
const old_steps = 10

test "an upgrade ends a token that was issued for the admin, and keeps everyone else's" {
  inserts: List<Sql> = [
    "update account set token_hash = sha256('the token that eve kept') where id = 1",
    """
      insert into account (name, role, token_hash)
      values ('ann', 'mechanic', sha256('the token that ann was given'))
      """,
  ]

  test_db.run(main.main, database.Migrations.steps[..old_steps], inserts: inserts, () => {
    expect with_token("eve", "the token that eve kept").get("/cars").status() == 401
    expect with_token("ann", "the token that ann was given").get("/cars").status() == 200
    expect_listed([item(1, "admin", "chief"), item(2, "ann", "mechanic", true)])
  })
}

fn store_token(account: Int) {
  team.execute_sql("update account set token_hash = sha256('any') where id = {account}")
}

test "the database itself refuses a token for the admin" {
  with_server(() => {
    _ = hire("eve", "chief")
    expect store_token(1) fails error.Error { status: 400, .. }
    store_token(2)
  })
}

// ## A plain model of who holds which token

// In the order of their ids, which begin at 1. Eve and Fay are chiefs.
type Member = admin | eve | fay | mechanic

// The first account of an action sends it, with the last token that it had, which may have ended.
type Action = give(Member, Member) | end(Member, Member) | change_admin_token
type Actions = List<Action> where it.size <= 12

data Token { account: Member, issuer: Member?, holder: TestClient, works: Bool = true }
type Model { tokens: List<Token> }

fn Member.id(self) -> Int { Int(self) + 1 }

fn Member.role(self) -> Str {
  if self == :mechanic { "mechanic" } else { "chief" }
}

fn Model.last_token(self, account: Member) -> Token {
  @tokens.last_where(token => token.account == account) else panic("everyone begins with a token")
}

fn Model.end_token(edit self, account: Member) {
  for edit token in @tokens {
    if token.account == account { token.works = false }
  }
}

fn Model.add_token(edit self, account: Member, issuer: Member?, text: Str) {
  @end_token(account)
  @tokens.push(Token { account, issuer, holder: with_token(account.name, text) })
}

// The status with which the sender is refused a change to the account's token, if they are.
fn Model.refusal(self, sender: Member, account: Member) -> Int? {
  if not @last_token(sender).works { return 401 }
  if sender == :mechanic { return 403 }
  if account == :admin { return 409 }
  none
}

fn Model.act(edit self, action: Action) {
  match action {
    :give(sender, account) => {
      reply = @last_token(sender).holder.post("/accounts/{account.id()}/token", "")
      expect reply.status() == (@refusal(sender, account) else 201)
      if reply.status() == 201 { @add_token(account, sender, reply.text_at("token")) }
    }
    :end(sender, account) => {
      reply = @last_token(sender).holder.delete("/accounts/{account.id()}/token")
      expect reply.status() == (@refusal(sender, account) else 204)
      if reply.status() == 204 { @end_token(account) }
    }
    :change_admin_token => {
      text = "the admin's token number {@tokens.size}"
      restart_with(text)
      @add_token(:admin, none, text)
    }
  }
}

// Tries every token that there has ever been, and expects the list to show those that work.
fn Model.compare(self) {
  for token in @tokens {
    expect token.holder.get("/cars").status() == if token.works { 200 } else { 401 }
  }

  expect_page(
    @last_token(:admin).holder.get("/accounts"),
    Member.all.map(account => {
      token = @last_token(account)
      issuer = if token.works { token.issuer?.id() } else { none }
      item(account.id(), account.name, account.role(), issuer is not none, issuer)
    }),
  )
}

test "a token works just while it's its account's present one" (actions: Actions) {
  set_time_limit(5m)
  with_server(() => {
    var model = Model { tokens: [Token { account: :admin, issuer: none, holder: chief() }] }
    for account in Member.all[1..] {
      model.tokens.push(Token {
        account,
        issuer: :admin,
        holder: hire(account.name, account.role()),
      })
    }

    for action in actions {
      model.act(action)
      model.compare()
    }
  })
}
