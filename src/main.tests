// Tests of the whole service, across its routes.
import json
import server/access_test { Customer }
import server/scenarios { day, kill, move_clock, start }
import server/test_db
import ./mill { admin, reading, with_server }

with scenarios
with Keys, keys.KeyChecks = mill.fake_keys()

// ## Access

fn set_up_workshop(name: Str) -> Customer {
  job = mill.knitting_job(name)
  _ = job.dispatch(reading(5000, "15"))
  _ = job.bring_back("panels", mill.accepting_surplus(reading(1000, "10")))
  _ = job.bring_back("waste", mill.accepting_surplus(reading(10), false))
  _ = job.close()
  _ = admin().post("/jobs/{job.id}/reopen", "")
  _ = job.report("waste")
  _ = job.statement("2027-03")

  _ = admin().put("/processes/winding", `{"allowance_percent":1}`)
  knitter = job.workshop.client
  for kind in ["processed_yarn", "leftover_yarn"] {
    body = json.object().put("kind", kind).put("reported_grams", 900).put("note", "from {name}")
    _ = knitter.post("/jobs/{job.id}/reports", body.finish())
  }

  _ = knitter.get("/reports?after={knitter.get("/reports?limit=1").text_at("next")}")
  Customer {
    people: [knitter],
    staff: [admin(), job.clerk],
    staff_only: [
      "/accounts/*",
      "POST /workshops",
      "PUT /processes/:process",
      "POST /jobs",
      "POST /jobs/:id/dispatches",
      "POST /jobs/:id/close",
      "POST /jobs/:id/reopen",
      "/reports/:id/*",
      "/weighings/*",
    ],
    never_changes: [([knitter], "select * from weighing"), ([knitter], "select * from closing")],
  }
}

// This finds each route by itself, including any that's added later.
test "each route keeps workshops apart, and none lets one book anything" {
  set_time_limit(5m)
  access_test.run(
    with_server,
    set_up_workshop,
    [:shared("GET /processes")],
    read_rows: test_db.rows,
  )
}
