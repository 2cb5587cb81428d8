// Managers add accounts, and hand out their tokens.
import error
import format { Flat }
import json { Json }
import sql { Row }
import server/auth
import server/db { Page, Tx }
import server/http { Created }
import server/row
import server/row_ids { Id }
import server/verbs { Verbs }
import ./access { Accounts, Manager, Role }
import ./inputs { Name, Paging }
import ./workshops { Workshop }

pub fn add_routes(edit router: http.Router<access.Bearer>) {
  router.query("GET /accounts", list_accounts)
  router.change("POST /accounts", add_account)

  // A token is never stored, so a retry can't be sent the same one. It gets a new one.
  router.change("POST /accounts/:id/token", replace_token, key: :ignored)
  router.change("DELETE /accounts/:id/token", revoke_token)
}

data Account is Json, Row { id: Id<Accounts>, name: Text, role: Role, workshop_id: Int? }
data NewAccount is Json { name: Name, role: Role, workshop_id: Int? = none }

// A token from before makers were recorded has none.
data Listed is Json, Row { account: Flat<Account>, has_token: Bool, token_made_by: Int? }

fn list_accounts(manager: Manager, edit tx: Tx, paging: Paging) -> Page<Listed> {
  rows: sql.Rows<Listed> = """
    select id, name, role, workshop_id, token_made_by,
      (id = {access.admin_id} or token_hash is not null) as has_token
    from {access.accounts_to_manage(manager)}
    """
  tx.page<Listed>(rows, "id", paging.page())
}

fn add_account(manager: Manager, edit tx: Tx, new: NewAccount) -> Created<Account> {
  if new.role is :manager { require_admin(manager) }
  error.check(
    (new.role is :workshop) == (new.workshop_id is not none),
    "a workshop's account needs a workshop_id, and no other may have one",
  )
  if new.workshop_id is some(id) {
    _ = error.found(tx.find<Workshop>(access.workshops_to_manage(manager), id))
  }

  Created(row.required(tx.execute_one<Account>("""
    insert into {access.accounts_to_manage(manager)} (name, role, workshop_id)
    values ({new.name}, {new.role}, {new.workshop_id}) returning *
    """)))
}

// The account's last token stops working, and no other does.
fn replace_token(manager: Manager, edit tx: Tx, id: Int) -> http.Response {
  account = error.found(tx.find<Account>(access.accounts_to_manage(manager), id))
  if account.role is :manager and id != manager.account_id() { require_admin(manager) }
  refuse_admin(id)

  token = auth.new_token()
  tx.must_change("""
    update {access.accounts_to_manage(manager)}
    set token_hash = {token.hash}, token_made_by = {manager.account_id()} where id = {id}
    """)
  http.json_with_token(201, "token", token)
}

// The tokens that the account made end too, since it was shown them. Its own row is locked first,
// as it is when it makes one, so the two can't deadlock.
fn revoke_token(manager: Manager, edit tx: Tx, id: Int) {
  refuse_admin(id)
  accounts = access.accounts_to_manage(manager)
  tx.must_change("update {accounts} set token_hash = null, token_made_by = null where id = {id}")
  tx.execute(
    "update {accounts} set token_hash = null, token_made_by = null where token_made_by = {id}"
  )
}

// A manager who saw another manager's token could use it to get back in after his dismissal.
fn require_admin(manager: Manager) {
  if manager.account_id() != access.admin_id {
    fail error.forbidden("only the admin adds a manager, or makes another manager's token")
  }
}

// No route can end the admin's token, so none may seem to.
fn refuse_admin(account_id: Int) {
  if account_id == access.admin_id {
    fail error.conflict("the admin's token is the setting ADMIN_TOKEN", code: "admin_token")
  }
}
