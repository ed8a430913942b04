// Giving and ending tokens, as the people who hold them see it.
import keys { Keys }
import server/scenarios { TestClient, kill, start }
import ./team { chief, hire, with_server, with_token }

with scenarios
with Keys, KeyChecks = team.test_keys()

fn restart_with(admin_token: Str) {
  kill()
  Keys.put("ADMIN_TOKEN", admin_token.bytes)
  start([])
}

test "whoever knew the last ADMIN_TOKEN is shut out once it's changed" {
  with_server(() => {
    issued = chief().post("/accounts/1/token", "")
    restart_with("the admin's second token")
    expect with_token("admin", "the admin's second token").get("/cars").status() == 200
    expect chief().get("/cars").status() == 401
    if issued.status() == 201 {
      expect with_token("eve", issued.text_at("token")).get("/cars").status() == 401
    }
  })
}

// ## A plain model of who holds which token

// In the order of their ids, which begin at 1. Eve and Fay are chiefs.
type Account = admin | eve | fay | mechanic

// The first account of an action sends it, with the last token that it had, which may have ended.
type Action = give(Account, Account) | change_admin_token
type Actions = List<Action> where it.size <= 12

data Token { account: Account, holder: TestClient, works: Bool }
type Model { tokens: List<Token> }

fn Account.id(self) -> Int { Int(self) + 1 }

fn Model.last_token(self, account: Account) -> Token {
  @tokens.last_where(token => token.account == account) else panic("everyone begins with a token")
}

fn Model.end_token(edit self, account: Account) {
  for edit token in @tokens {
    if token.account == account { token.works = false }
  }
}

fn Model.add_token(edit self, account: Account, text: Str) {
  @end_token(account)
  @tokens.push(Token { account, holder: with_token(account.name, text), works: true })
}

fn Model.act(edit self, action: Action) {
  match action {
    :give(sender, account) => {
      reply = @last_token(sender).holder.post("/accounts/{account.id()}/token", "")
      if reply.status() != 201 { return }
      if account == :admin {
        // Only ADMIN_TOKEN is the admin's.
        holder = with_token("impostor", reply.text_at("token"))
        @tokens.insert(0, Token { account, holder, works: false })
      } else {
        @add_token(account, reply.text_at("token"))
      }
    }
    :change_admin_token => {
      text = "the admin's token number {@tokens.size}"
      restart_with(text)
      @add_token(:admin, text)
    }
  }
}

// Tries every token that there has ever been.
fn Model.compare(self) {
  for token in @tokens {
    expect token.holder.get("/cars").status() == if token.works { 200 } else { 401 }
  }
}

test "a token works just while it's its account's present one" (actions: Actions) {
  set_time_limit(5m)
  with_server(() => {
    var model = Model {
      tokens: [
        Token { account: :admin, holder: chief(), works: true },
        Token { account: :eve, holder: hire("eve", "chief"), works: true },
        Token { account: :fay, holder: hire("fay", "chief"), works: true },
        Token { account: :mechanic, holder: hire("mechanic", "mechanic"), works: true },
      ],
    }

    for action in actions {
      model.act(action)
      model.compare()
    }
  })
}
