// Who is calling, and which rows they may reach. A statement can only take a table from one of
// these functions, so a handler can't forget to keep workshops apart.

import json { Json }
import keys
import sql { Row }
import server/auth
import server/http
import server/row_ids
import server/tables
import server/verbs

// ## Callers

// In order of rank, since the library knows a role by its number.
pub type Role = workshop | clerk | manager
pub Role is Json
pub Role is Row

const manager_rank = 2  // A type needs the number itself.
expect manager_rank == Int(Role.manager)

pub type Manager = verbs.HasRole<Text, manager_rank>

const admin_id: Str = "1"

pub fn sign_in(request: http.SignInRequest, admin_token: keys.Key) -> auth.SignIn<Text> {
  proof = auth.verify_key("ADMIN_TOKEN", request.bearer(), admin_token) catch e {
    return auth.key_unavailable(e)
  }

  auth.by_proof_lookup(proof, _ => :found(copy admin_id, manager_rank))
}

// ## Workshops

pub type Workshops {}
Workshops is tables.Shared { name = "workshop" }

pub Workshops is row_ids.Table {
  Key = Int
  fn column() -> row_ids.Column { Workshops.whole().ids_in("id") }
}

pub fn workshops_to_manage(_: Manager) -> sql.Writable<Workshops, sql.Everyone> { Workshops.rows() }
