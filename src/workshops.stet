// The outside dyers, winders and knitters.
import error
import json { Json }
import sql { Row }
import time { Date }
import server/db { Page, Tx }
import server/http { Created }
import server/row_ids { Id }
import server/verbs { Verbs }
import ./access { Manager, User, Workshops }
import ./inputs { Name, Paging }

pub fn add_routes(edit router: http.Router<access.Bearer>) {
  router.query("GET /workshops", list_workshops)
  router.change("POST /workshops", add_workshop)
}

pub data Workshop is Json, Row { id: Id<Workshops>, name: Text }
data NewWorkshop is Json { name: Name }

fn list_workshops(user: User, edit tx: Tx, paging: Paging) -> Page<Workshop> {
  tx.page<Workshop>(access.visible_workshops(user), "id", paging.page())
}

fn add_workshop(manager: Manager, edit tx: Tx, new: NewWorkshop) -> Created<Workshop> {
  added = tx.execute_one<Workshop>("""
    insert into {access.workshops_to_manage(manager)} (name) values ({new.name})
    on conflict (name) do nothing returning *
    """)

  Created(added else fail error.conflict("a workshop already has that name", code: "name_taken"))
}

// ## Final statements

// The last day of the latest statement that was given out as final. Nothing is booked on the
// workshop's jobs up to that day, whatever the clock says later.
data Finality is Row { id: Int, final_through: Date? }

pub fn final_through(edit tx: Tx, user: User, id: Int) -> Date? {
  error.found(tx.find<Finality>(access.visible_workshops(user), id)).final_through
}

pub fn make_final(edit tx: Tx, user: User, id: Int, through: Date) {
  user.confirm_token(edit tx)
  tx.execute("""
    update {access.workshops_to_make_final(user)} set final_through = {through}
    where id = {id} and (final_through is null or final_through < {through})
    """)
}
