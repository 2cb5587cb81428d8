// Managers add accounts, and hand out their tokens.
import error
import json { Json }
import sql { Row }
import server/auth
import server/db { Page, Tx }
import server/http { Created }
import server/row
import server/row_ids { Id }
import server/verbs { Verbs }
import ./access { Accounts, Manager, Role }
import ./inputs { Name, Paging }
import ./workshops { Workshop }

pub fn add_routes(edit router: http.Router<access.Bearer>) {
  router.query("GET /accounts", list_accounts)
  router.change("POST /accounts", add_account)

  // A token is never stored, so a retry can't be sent the same one. It gets a new one.
  router.change("POST /accounts/:id/token", replace_token, key: :ignored)
  router.change("DELETE /accounts/:id/token", revoke_token)
}

data Account is Json, Row { id: Id<Accounts>, name: Text, role: Role, workshop_id: Int? }
data NewAccount is Json { name: Name, role: Role, workshop_id: Int? = none }

fn list_accounts(manager: Manager, edit tx: Tx, paging: Paging) -> Page<Account> {
  tx.page<Account>(access.accounts_to_manage(manager), "id", paging.page())
}

fn add_account(manager: Manager, edit tx: Tx, new: NewAccount) -> Created<Account> {
  error.check(
    (new.role is :workshop) == (new.workshop_id is not none),
    "a workshop's account needs a workshop_id, and no other may have one",
  )
  if new.workshop_id is some(id) {
    _ = error.found(tx.find<Workshop>(access.workshops_to_manage(manager), id))
  }

  Created(row.required(tx.execute_one<Account>("""
    insert into {access.accounts_to_manage(manager)} (name, role, workshop_id)
    values ({new.name}, {new.role}, {new.workshop_id}) returning *
    """)))
}

// The account's last token stops working.
fn replace_token(manager: Manager, edit tx: Tx, id: Int) -> http.Response {
  refuse_admin(id)
  token = auth.new_token()
  tx.must_change(
    "update {access.accounts_to_manage(manager)} set token_hash = {token.hash} where id = {id}"
  )
  http.json_with_token(201, "token", token)
}

fn revoke_token(manager: Manager, edit tx: Tx, id: Int) {
  refuse_admin(id)
  tx.must_change(
    "update {access.accounts_to_manage(manager)} set token_hash = null where id = {id}"
  )
}

// No route can end the admin's token, so none may seem to.
fn refuse_admin(account_id: Int) {
  if account_id == access.admin_id {
    fail error.conflict("the admin's token is the setting ADMIN_TOKEN", code: "admin_token")
  }
}
