// Giving and ending tokens, as the people who hold them see it.
import keys { Keys }
import server/scenarios { kill, start }
import ./team { chief, with_server, with_token }

with scenarios
with Keys, KeyChecks = team.test_keys()

fn restart_with(admin_token: Str) {
  kill()
  Keys.put("ADMIN_TOKEN", admin_token.bytes)
  start([])
}

test "whoever knew the last ADMIN_TOKEN is shut out once it's changed" {
  with_server(() => {
    issued = chief().post("/accounts/1/token", "")
    restart_with("the admin's second token")
    expect with_token("admin", "the admin's second token").get("/cars").status() == 200
    expect chief().get("/cars").status() == 401
    if issued.status() == 201 {
      expect with_token("eve", issued.text_at("token")).get("/cars").status() == 401
    }
  })
}
