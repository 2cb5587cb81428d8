// The work that's sent out, and how much fiber each kind may lose.
import json { Json }
import sql { Row }
import server/db { Tx }
import server/http { SignedIn }
import server/verbs { Verbs }
import ./access { Manager }
import ./settlement { Allowance }

pub fn add_routes(edit router: http.Router<access.Bearer>) {
  router.read("GET /processes", list_processes)
  router.change("PUT /processes/:process", set_allowance)
}

pub type Process = dyeing | winding | knitting
pub Process is Json
pub Process is Row

data ProcessAllowance is Json, Row { process: Process, allowance_percent: Allowance }
data Listed is Json { items: List<ProcessAllowance> }
data NewAllowance is Json { allowance_percent: Allowance }

fn list_processes(_: SignedIn<access.Bearer>) -> Listed {
  Listed { items: db.all<ProcessAllowance>("select * from {access.allowances()} order by process") }
}

fn set_allowance(
  manager: Manager,
  edit tx: Tx,
  process: Process,
  new: NewAllowance,
) -> ProcessAllowance {
  tx.execute("""
    insert into {access.allowances_to_manage(manager)} (process, allowance_percent)
    values ({process}, {new.allowance_percent})
    on conflict (process) do update set allowance_percent = excluded.allowance_percent
    """)
  ProcessAllowance { process, allowance_percent: new.allowance_percent }
}

// Returns none until a manager has set one.
pub fn allowance_for(edit tx: Tx, process: Process) -> Allowance? {
  tx.one<ProcessAllowance>(
    "select * from {access.allowances()} where process = {process}"
  )?.allowance_percent
}
