import json
import keys
import tasks
import server/scenarios { wait }
import server/test_db
import ./database
import ./main
import ./mill { Person, admin, conflict, hire, make_token, new_account, with_server }

with scenarios
with Keys, keys.KeyChecks = mill.fake_keys()

test "only a manager hands out tokens" {
  with_server(() => {
    for client in [mill.clerk(), mill.workshop("Dyers").client] {
      expect client.post("/accounts", `{"name":"Eve","role":"manager"}`).status() == 403
      expect client.post("/accounts/2/token", "").status() == 403
      expect client.get("/accounts").status() == 403
    }

    expect admin().get("/accounts").int_at("items.size") == 3
  })
}

test "a token stops working once it's replaced or revoked" {
  with_server(() => {
    (clerk, dyer) = (mill.clerk(), mill.workshop("Dyers").client)
    expect clerk.get("/workshops").status() == 200 and dyer.get("/workshops").status() == 200
    expect admin().post("/accounts/2/token", "").status() == 201
    expect admin().delete("/accounts/3/token").status() == 204
    expect clerk.get("/workshops").status() == 401 and dyer.get("/workshops").status() == 401
    expect conflict(admin().delete("/accounts/1/token")) == "admin_token"
  })
}

test "a dismissed manager can't get a new token by a request that was already under way" {
  with_server(() => {
    dismissed = mill.manager().with_slow_body(500ms)
    (renewed, revoked) = tasks.all(
      () => dismissed.post("/accounts/2/token", `{}`).status(),
      () => {
        wait(100ms)
        admin().delete("/accounts/2/token").status()
      },
    )

    expect (renewed, revoked) == (401, 204)
  })
}

test "an account names a workshop just when that's its role" {
  with_server(() => {
    for (body, status) in [
      (`{"name":"Bo","role":"workshop"}`, 400),
      (`{"name":"Bo","role":"clerk","workshop_id":1}`, 400),
      (`{"name":"Bo","role":"workshop","workshop_id":1}`, 404),
    ] {
      expect admin().post("/accounts", body).status() == status
    }
  })
}

// ## Managers

fn status_of(person: Person) -> Int { person.client.get("/workshops").status() }

fn revoke(person: Person) {
  expect admin().delete("/accounts/{person.id}/token").status() == 204
}

// Returns what `GET /accounts` shows of the person's token.
fn listed(person: Person) -> (Bool, Int?) {
  accounts = json.parse(admin().get("/accounts").body)
  account = accounts.at("items").item(person.id - 1)
  (account.at("has_token").bool(), account.get("token_made_by").map(maker => maker.int()))
}

test "only the admin adds a manager, or makes another manager's token" {
  with_server(() => {
    (manager, other) = (hire(admin(), "manager"), hire(admin(), "manager"))
    expect manager.client.post("/accounts", new_account("Eve", "manager")).status() == 403
    for id in [other.id, 1] {
      expect manager.client.post("/accounts/{id}/token", "").status() == 403
    }

    expect status_of(other) == 200
    expect conflict(admin().post("/accounts/1/token", "")) == "admin_token"

    added = manager.client.post("/accounts", new_account("Bo", "clerk"))
    expect added.status() == 201 and added.body == `{"id":4,"name":"Bo","role":"clerk"}`
    for (id, status) in [(4, 201), (5, 404), (manager.id, 201)] {
      expect manager.client.post("/accounts/{id}/token", "").status() == status
    }
  })
}

test "revoking a manager's token ends the current tokens that he made, and replacing it doesn't" {
  with_server(() => {
    _ = admin().post("/workshops", `{"name":"Dyers"}`)
    first = hire(admin(), "manager")
    (clerk, moved) = (hire(first.client, "clerk"), hire(first.client, "clerk"))
    dyer = hire(first.client, "workshop", 1)
    kept = make_token(admin(), moved.id)
    manager = make_token(first.client, first.id)
    expect [first, manager, clerk, dyer].map(status_of) == [401, 200, 200, 200]
    expect [manager, clerk, dyer].all(person => listed(person) == (true, some(manager.id)))
    expect listed(kept) == (true, some(1))

    revoke(manager)
    expect [manager, clerk, dyer, kept].map(status_of) == [401, 401, 401, 200]
    expect [manager, clerk, dyer].all(person => listed(person) == (false, none))

    rehired = make_token(admin(), manager.id)
    expect [rehired, clerk].map(status_of) == [200, 401]
  })
}

test "the list of accounts is paged, and the admin always has a token" {
  with_server(() => {
    _ = hire(admin(), "clerk")
    first = admin().get("/accounts?limit=1")
    expect first.json_at("items") == `[{"id":1,"name":"admin","role":"manager","has_token":true}]`
    expect admin().get("/accounts?after={first.text_at("next")}").json_at("items")
      == `[{"id":2,"name":"clerk","role":"clerk","has_token":true,"token_made_by":1}]`
  })
}

test "a token from before makers were recorded has none, and outlasts any manager's" {
  old_steps = database.Migrations.steps[..34]  // those before record_token_makers
  old_accounts: Sql = """
    insert into account (name, role, token_hash) values
      ('Al', 'manager', sha256('the token of an old manager')),
      ('Bo', 'clerk', sha256('the token of an old clerk'))
    """

  test_db.run(main.main, old_steps, inserts: [old_accounts], () => {
    manager = Person { id: 2, client: mill.with_token("Al", "the token of an old manager") }
    clerk = Person { id: 3, client: mill.with_token("Bo", "the token of an old clerk") }
    newcomer = hire(manager.client, "clerk")
    expect listed(manager) == (true, none) and listed(clerk) == (true, none)

    revoke(manager)
    revoke(hire(admin(), "manager"))
    expect [manager, newcomer, clerk].map(status_of) == [401, 401, 200]
    expect listed(clerk) == (true, none)
  })
}

test "the database refuses a token that would outlast its maker's, or let him in as another manager" {
  with_server(() => {
    manager = hire(admin(), "manager")
    _ = (hire(admin(), "manager"), hire(manager.client, "clerk"))
    wrong: List<(Sql, Str)> = [
      ("token_hash = null, token_made_by = null where id = 2", "token_ends_with_its_makers"),
      ("token_made_by = 2 where id = 3", "no_manager_makes_anothers_token"),
      ("token_hash = null where id = 4", "only_a_token_has_a_maker"),
    ]

    for (change, rule) in wrong {
      expect mill.database_refuses("update account set {change}", rule)
    }
  })
}
