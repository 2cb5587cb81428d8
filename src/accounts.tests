import keys
import tasks
import server/scenarios { wait }
import ./mill { admin, with_server }

with scenarios
with Keys, keys.KeyChecks = mill.fake_keys()

test "only a manager hands out tokens" {
  with_server(() => {
    for client in [mill.clerk(), mill.workshop("Dyers").client] {
      expect client.post("/accounts", `{"name":"Eve","role":"manager"}`).status() == 403
      expect client.post("/accounts/2/token", "").status() == 403
      expect client.get("/accounts").status() == 403
    }

    expect admin().get("/accounts").int_at("items.size") == 3
  })
}

test "a token stops working once it's replaced or revoked" {
  with_server(() => {
    (clerk, dyer) = (mill.clerk(), mill.workshop("Dyers").client)
    expect clerk.get("/workshops").status() == 200 and dyer.get("/workshops").status() == 200
    expect admin().post("/accounts/2/token", "").status() == 201
    expect admin().delete("/accounts/3/token").status() == 204
    expect clerk.get("/workshops").status() == 401 and dyer.get("/workshops").status() == 401
    expect admin().delete("/accounts/1/token").text_at("code") == "admin_token"
  })
}

test "a dismissed manager can't get a new token by a request that was already under way" {
  with_server(() => {
    dismissed = mill.manager().with_slow_body(500ms)
    (renewed, revoked) = tasks.all(
      () => dismissed.post("/accounts/2/token", `{}`).status(),
      () => {
        wait(100ms)
        admin().delete("/accounts/2/token").status()
      },
    )

    expect (renewed, revoked) == (401, 204)
  })
}

test "an account names a workshop just when that's its role" {
  with_server(() => {
    for (body, status) in [
      (`{"name":"Bo","role":"workshop"}`, 400),
      (`{"name":"Bo","role":"clerk","workshop_id":1}`, 400),
      (`{"name":"Bo","role":"workshop","workshop_id":1}`, 404),
    ] {
      expect admin().post("/accounts", body).status() == status
    }
  })
}
