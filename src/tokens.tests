// Whatever people do with the tokens that they've been shown, against a list of who has which.
import json
import keys
import random
import server/scenarios
import ./access { Role, admin_id }
import ./mill { Person, admin, with_server }

with scenarios
with Keys, keys.KeyChecks = mill.fake_keys()

// The numbers pick an account.
type Action = add_account(Role) | make_token(u8) | revoke(u8)

// Each step's number picks the token that it's sent with, from those that should work.
type Steps = List<(u8, Action)> where it.size <= 16

// `kept_by` is the account of the person who was shown it, whichever token they used to get it. The
// admin hands each token on to its own account's person, and nobody else hands any on.
data Token { owner: Person, made_by: Int?, kept_by: Int, works: Bool = true }

// An account's role is at its id less one.
data Office { roles: List<Role>, tokens: List<Token> }

fn Office.role_of(self, id: Int) -> Role { @roles[id - 1] }

fn Office.end_tokens(edit self, is_ended: fn(Token) -> Bool) {
  for edit token in @tokens {
    if is_ended(token) { token.works = false }
  }
}

fn Office.add_account(edit self, by: Token, role: Role) {
  workshop_id: Int? = if role is :workshop { 1 } else { none }
  reply = by.owner.client.post("/accounts", mill.new_account("Bo", role.name, workshop_id))
  may = by.owner.id == admin_id or (@role_of(by.owner.id) is :manager and role is not :manager)
  expect reply.status() == if may { 201 } else { 403 }
  if may { @roles.push(role) }
}

fn Office.make_token(edit self, by: Token, id: Int) {
  maker = by.owner.id
  reply = by.owner.client.post("/accounts/{id}/token", "")
  may = maker == admin_id
    or (@role_of(maker) is :manager and (id == maker or @role_of(id) is not :manager))
  expect reply.status() == if not may { 403 } else if id == admin_id { 409 } else { 201 }
  if reply.status() != 201 { return }

  @end_tokens(token => token.owner.id == id)
  kept_by = if maker == admin_id { id } else { by.kept_by }
  @tokens.push(Token { owner: mill.holder(id, reply), made_by: maker, kept_by })
}

fn works(token: Token) -> Bool {
  status = token.owner.client.get("/workshops").status()
  expect status is 200 | 401
  status == 200
}

fn Office.revoke(edit self, by: Token, id: Int) {
  status = by.owner.client.delete("/accounts/{id}/token").status()
  may = @role_of(by.owner.id) is :manager
  expect status == if not may { 403 } else if id == admin_id { 409 } else { 204 }
  if status != 204 { return }

  // Whatever the rules are, someone who's been dismissed has no way back in.
  expect not @tokens.any(token => token.kept_by == id and works(token))
  @end_tokens(token => token.owner.id == id or token.made_by == id)
}

fn Office.check(self) {
  for token in @tokens { expect works(token) == token.works }

  accounts = json.parse(admin().get("/accounts?limit=100").body)
  for id in 1..=@roles.size {
    listed = accounts.at("items").item(id - 1)
    current = @tokens.first_where(token => token.owner.id == id and token.works)
    expect listed.at("has_token").bool() == (current is not none)
    expect listed.at("token_made_by").opt_int() == current?.made_by
  }
}

fn play(steps: [(u8, Action)]) {
  with_server(() => {
    _ = admin().post("/workshops", `{"name":"Dyers"}`)
    admins = Token {
      owner: Person { id: admin_id, client: admin() },
      made_by: none,
      kept_by: admin_id,
    }

    var office = Office { roles: [Role.manager], tokens: [admins] }
    for role in [Role.manager, Role.manager, Role.clerk, Role.workshop] {
      office.add_account(admins, role)
      office.make_token(admins, office.roles.size)
    }

    for (which, action) in steps {
      working = office.tokens.filter(token => token.works)
      by = working[Int(which) % working.size]
      match action {
        :add_account(role) => office.add_account(by, role)
        :make_token(account) => office.make_token(by, 1 + Int(account) % office.roles.size)
        :revoke(account) => office.revoke(by, 1 + Int(account) % office.roles.size)
      }

      office.check()
    }

    for id in 2..=office.roles.size { office.revoke(admins, id) }
  })
}

test "just the right tokens work, and a dismissed person has kept none" (steps: Steps) {
  set_time_limit(5m)
  play(steps)
}

test "that's also so through a long run in which most steps make a token" {
  set_time_limit(5m)
  var rng = random.new(each(1, 2, 3))
  play(List.filled_by(80, _ => {
    action: Action = match rng.below(16) {
      0 => :add_account(Role.all[rng.below(3)])
      1..=3 => :revoke(u8(rng.below(256)))
      else => :make_token(u8(rng.below(256)))
    }

    (u8(rng.below(256)), action)
  }))
}
