// Who is calling, and which rows they may reach. A statement can only take a table from one of
// these functions, so a handler can't forget to keep workshops apart.

import error
import json { Json }
import keys
import sql { Row }
import server/auth
import server/db { Tx }
import server/http { SignedIn }
import server/row_ids
import server/tables
import server/verbs

// ## Callers

// In order of rank, since the library knows a role by its number.
pub type Role = workshop | clerk | manager
pub Role is Json
pub Role is Row

// The first migration of accounts adds this one, which is a manager's.
pub const admin_id = 1

data Identity is Row { id: Int, role: Role, workshop_id: Int? }

// Whose token a request came with.
pub type Bearer = admin | account(id: Int, token_hash: [u8; 32])

fn Bearer.account_id(self) -> Text {
  if self is :account(id, _) { "{id}" } else { "{admin_id}" }
}

// The admin's token is a setting. Every other is stored, as its hash.
pub fn sign_in(request: http.SignInRequest, admin_token: keys.Key) -> auth.SignIn<Bearer> {
  proof = auth.verify_key("ADMIN_TOKEN", request.bearer(), admin_token) catch e {
    return auth.key_unavailable(e)
  }

  if proof is not none {
    return auth.by_proof_lookup_with_id(
      proof,
      _ => :found(Bearer.admin, Int(Role.manager)),
      Bearer.account_id,
    )
  }

  auth.by_hash_with_id(request.bearer(), find_bearer, Bearer.account_id)
}

fn find_bearer(take token_hash: [u8; 32]) -> auth.LookupResult<Bearer> {
  owner = Accounts.whole().find_by_token<Identity>("token_hash", token_hash) else return :unknown
  :found(:account(owner.id, token_hash), Int(owner.role))
}

// Anyone who has signed in. `workshop_id` is none for the mill's own people, who see every
// workshop.
pub check User { pub readonly account_id: Int, role: Role, workshop_id: Int?, bearer: Bearer }

pub User is verbs.Caller<Bearer> {
  checks = ["workshop"]

  fn admit(take by: SignedIn<Bearer>, _given: (), edit tx: Tx) -> User {
    look_up_user(edit tx, by.id)
  }
}

// A clerk or a manager.
pub check Clerk { pub readonly user: User }

pub Clerk is verbs.Caller<Bearer> {
  checks = ["clerk"]
  role = Int(Role.clerk)

  fn admit(take by: SignedIn<Bearer>, _given: (), edit tx: Tx) -> Clerk {
    Clerk { user: look_up_user(edit tx, by.id) }
  }
}

// For a route that shows the mill's own people more than it shows a workshop.
pub fn User.as_clerk(self) -> Clerk? {
  if @role is :clerk | :manager { Clerk { user: self } } else { none }
}

pub check Manager { pub readonly clerk: Clerk }

pub Manager is verbs.Caller<Bearer> {
  checks = ["clerk", "manager"]
  role = Int(Role.manager)

  fn admit(take by: SignedIn<Bearer>, _given: (), edit tx: Tx) -> Manager {
    Manager { clerk: Clerk { user: look_up_user(edit tx, by.id) } }
  }
}

// For a clerk's route that has a part which only a manager may use.
pub fn Clerk.as_manager(self) -> Manager? {
  if @user.role is :manager { Manager { clerk: self } } else { none }
}

pub fn Manager.account_id(self) -> Int { @clerk.user.account_id }

// The token may have ended since `sign_in`, so it's looked up again. A transaction that may write
// also locks its row, so that a revocation waits for the commit. That lock isn't a shared one,
// because a stream of those could keep the revocation waiting for good.
fn look_up_user(edit tx: Tx, bearer: Bearer) -> User {
  :account(_, hash) = bearer
    else return User { account_id: admin_id, role: :manager, workshop_id: none, bearer }
  holder = Accounts.rows().where("token_hash = {hash}")
  found = if tx.one<Bool>("select current_setting('transaction_read_only')::boolean") == true {
    tx.one<Identity>("select * from {holder}")
  } else {
    tx.one<Identity>("select * from {holder} for no key update")
  }

  identity = found else fail error.new(401, code: "token_revoked")
  User { account_id: identity.id, role: identity.role, workshop_id: identity.workshop_id, bearer }
}

// Call this before a write in any transaction but the one that admitted the user.
pub fn User.confirm_token(self, edit tx: Tx) { _ = look_up_user(edit tx, @bearer) }

// ## Accounts

pub type Accounts {}
Accounts is tables.Shared { name = "account" }

pub Accounts is row_ids.Table {
  Key = Int
  fn column() -> row_ids.Column { Accounts.whole().ids_in("id") }
}

pub fn accounts_to_manage(_: Manager) -> sql.Writable<Accounts, sql.Everyone> { Accounts.rows() }

// ## Workshops

pub type Workshops {}
Workshops is tables.Shared { name = "workshop" }

pub Workshops is row_ids.Table {
  Key = Int
  fn column() -> row_ids.Column { Workshops.whole().ids_in("id") }
}

pub fn workshops_to_manage(_: Manager) -> sql.Writable<Workshops, sql.Everyone> { Workshops.rows() }

// Whoever reads a finished month's statement makes it final. The database lets nothing else about a
// workshop change.
pub fn workshops_to_make_final(user: User) -> sql.Writable<Workshops, sql.Everyone> {
  id = user.workshop_id else return Workshops.rows()
  Workshops.rows().where("id = {id}")
}

pub fn visible_workshops(user: User) -> sql.Rows<Workshops> {
  workshops_to_make_final(user).read_only()
}

// ## Allowances

pub type Allowances {}
Allowances is tables.Shared { name = "allowance" }

pub fn allowances() -> sql.Rows<Allowances> { Allowances.rows().read_only() }

pub fn allowances_to_manage(_: Manager) -> sql.Writable<Allowances, sql.Everyone> {
  Allowances.rows()
}

// ## Jobs

pub type Jobs {}
Jobs is tables.Shared { name = "job" }

pub Jobs is row_ids.Table {
  Key = Int
  fn column() -> row_ids.Column { Jobs.whole().ids_in("id") }
}

pub fn jobs_to_open(_: Clerk) -> sql.Writable<Jobs, sql.Everyone> { Jobs.rows() }

// These have the yarn and the price that they opened with. `jobs.current` has any corrections.
pub fn visible_jobs(user: User) -> sql.Rows<Jobs> {
  id = user.workshop_id else return Jobs.rows().read_only()
  Jobs.rows().where("workshop_id = {id}").read_only()
}

// ## What's booked on a job
// Whoever sees a job sees these, but only a clerk writes them.

pub type Weighings {}
Weighings is tables.Shared { name = "weighing" }

pub fn weighings_to_book(_: Clerk) -> sql.Writable<Weighings, sql.Everyone> { Weighings.rows() }

// Unlike `visible_weighings`, this doesn't look up each row's job, which matters over a million.
pub fn all_weighings(_: Clerk) -> sql.Rows<Weighings> { Weighings.rows().read_only() }

pub fn visible_weighings(user: User) -> sql.Rows<Weighings> {
  Weighings.rows().where("job_id in (select job.id from {visible_jobs(user)})").read_only()
}

pub type Closings {}
Closings is tables.Shared { name = "closing" }

pub fn closings_to_book(_: Clerk) -> sql.Writable<Closings, sql.Everyone> { Closings.rows() }

pub fn visible_closings(user: User) -> sql.Rows<Closings> {
  Closings.rows().where("job_id in (select job.id from {visible_jobs(user)})").read_only()
}

// ## Corrections of a job's yarn or price

pub type Corrections {}
Corrections is tables.Shared { name = "correction" }

pub fn corrections_to_book(_: Manager) -> sql.Writable<Corrections, sql.Everyone> {
  Corrections.rows()
}

pub fn visible_corrections(user: User) -> sql.Rows<Corrections> {
  Corrections.rows().where("job_id in (select job.id from {visible_jobs(user)})").read_only()
}

// ## Hand-overs
// A workshop is never told which job its yarn came from or went to, so even reading takes a Clerk.

pub type HandOvers {}
HandOvers is tables.Shared { name = "hand_over" }

pub fn hand_overs(_: Clerk) -> sql.Writable<HandOvers, sql.Everyone> { HandOvers.rows() }

// ## Reports

pub type Reports {}

Reports is tables.Shared {
  name = "report"
  fixed = ["job_id", "kind"]
}

pub Reports is row_ids.Table {
  Key = Int
  fn column() -> row_ids.Column { Reports.whole().ids_in("id") }
}

pub fn reports_to_decide(_: Clerk) -> sql.Writable<Reports, sql.Everyone> { Reports.rows() }

pub fn reports_to_file(user: User) -> sql.Writable<Reports, sql.Everyone> {
  Reports.rows().restrict_to("job_id in (select job.id from {visible_jobs(user)})")
}

pub fn visible_reports(user: User) -> sql.Rows<Reports> { reports_to_file(user).read_only() }
