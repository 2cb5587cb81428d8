// The outside dyers, winders and knitters.
import error
import json { Json }
import sql { Row }
import server/db { Page, Tx }
import server/http { Created }
import server/row_ids { Id }
import server/verbs { Verbs }
import ./access { Manager, User, Workshops }
import ./inputs { Name, Paging }

pub fn add_routes(edit router: http.Router<Text>) {
  router.query("GET /workshops", list_workshops)
  router.change("POST /workshops", add_workshop)
}

pub data Workshop is Json, Row { id: Id<Workshops>, name: Text }
data NewWorkshop is Json { name: Name }

fn list_workshops(user: User, edit tx: Tx, paging: Paging) -> Page<Workshop> {
  tx.page<Workshop>(access.visible_workshops(user), "id", paging.page())
}

fn add_workshop(manager: Manager, edit tx: Tx, new: NewWorkshop) -> Created<Workshop> {
  added = tx.execute_one<Workshop>("""
    insert into {access.workshops_to_manage(manager)} (name) values ({new.name})
    on conflict (name) do nothing returning *
    """)

  Created(added else fail error.conflict("a workshop already has that name", code: "name_taken"))
}
