// Tests of the whole service, across its routes.
import json
import server/access_test { Customer }
import server/request_search
import server/scenarios { Reply, anonymous }
import server/test_db
import server/two_worlds
import ./mill { admin, reading, with_server }

with scenarios
with Keys, keys.KeyChecks = mill.fake_keys()

test "the health check needs no token, and a list of jobs does" {
  with_server(() => {
    health = anonymous().get("/healthz")
    expect health.status() == 200 and health.body == "ok"
    expect anonymous().get("/jobs").status() == 401
  })
}

fn set_up_workshop(name: Str) -> Customer {
  first = mill.knitting_job(name)
  job = first.another()
  _ = first.dispatch(reading(5000, "15"))
  _ = first.hand_to(job, reading(500), "leftover_yarn")
  _ = job.dispatch(reading(5000, "15"))
  _ = job.bring_back("panels", mill.accepting_surplus(reading(1000, "10")))
  _ = job.bring_back("waste", mill.accepting_surplus(reading(10), false))
  _ = job.close()
  _ = job.reopen()
  _ = job.correct(json.object().put("yarn", "navy for {name}").put("price_per_dry_kg", 15).finish())
  _ = job.report("waste")
  _ = job.statement("2027-03")

  _ = admin().put("/processes/winding", `{"allowance_percent":1}`)
  knitter = job.workshop.client
  for kind in ["processed_yarn", "leftover_yarn"] {
    body = json.object().put("kind", kind).put("reported_grams", 900).put("note", "from {name}")
    _ = knitter.post("/jobs/{job.id}/reports", body.finish())
  }

  _ = knitter.get("/reports?after={knitter.get("/reports?limit=1").text_at("next")}")
  Customer {
    people: [knitter],
    staff: [admin(), job.clerk],
    staff_only: [
      "/accounts/*",
      "POST /workshops",
      "PUT /processes/:process",
      "POST /jobs",
      "POST /jobs/:id/dispatches",
      "POST /jobs/:id/close",
      "POST /jobs/:id/reopen",
      "POST /jobs/:id/correct",
      "GET /jobs/:id/trail",
      "/reports/:id/*",
      "/weighings/*",
    ],
    never_changes: [
      ([knitter], "select * from weighing"),
      ([knitter], "select * from closing"),
      ([knitter], "select * from correction"),
    ],
  }
}

// This finds each route by itself, including any that's added later.
test "each route keeps workshops apart, and none lets one book anything" {
  set_time_limit(5m)
  access_test.run(
    with_server,
    set_up_workshop,
    [:shared("GET /processes")],
    read_rows: test_db.rows,
  )
}

// Plays `secret` on another workshop's job in one world and not in the other, and compares all that
// a workshop is sent in each.
fn expect_hidden(except: [Str] = [], secret: concurrent fn(mill.OpenJob) -> Reply) {
  two_worlds.run(with_server, except: except, worlds => {
    (rival, own) = (mill.knitting_job("Rivals"), mill.knitting_job())
    for job in [rival, own] {
      _ = job.dispatch(reading(5000, "15"))
      _ = job.bring_back("panels", reading(1000, "10"))
    }

    _ = worlds.secretly(
      owner: rival.workshop.client,
      outsiders: [own.workshop.client],
      () => secret(rival),
    )
    worlds.also_get([
      "/workshops/1/statements/2027-03",
      "/workshops/2/statements/2027-03",
      "/workshops/1/statements/2027-04",
      "/jobs?status=closed",
      "/jobs?status=open&limit=1",
      "/reports?status=pending",
      "/reports?limit=1",
    ])
  })
}

test "a workshop can't tell that another was sent yarn, had a weighing voided or was charged" {
  set_time_limit(5m)
  expect_hidden(rival => {
    _ = rival.dispatch(reading(7000))
    _ = rival.void(1)
    rival.close()
  })
}

test "a workshop can't tell that another's job was corrected" {
  set_time_limit(5m)
  expect_hidden(rival => rival.correct(`{"yarn":"navy","price_per_dry_kg":10}`))
}

// Ids are shared by the whole mill, so a new report's id tells how many others there are. NOTES.md
// allows that.
test "a workshop can't tell what another has reported" {
  set_time_limit(5m)
  expect_hidden(except: ["POST /jobs/:id/reports"], rival => {
    _ = rival.bring_back("waste", reading(30))
    rival.report("leftover_yarn")
  })
}

test "a workshop can't tell which job its yarn came from or went to" {
  set_time_limit(5m)
  two_worlds.run(with_server, worlds => {
    (dyer, winder, knitter) = mill.three_jobs()
    _ = knitter.dispatch(reading(5000))
    _ = worlds.secretly_either(
      owner: dyer.workshop.client,
      outsiders: [winder.workshop.client],
      () => pass_through(dyer, winder, knitter),
      () => pass_through(knitter, winder, dyer),
    )
    worlds.also_get(["/workshops/2/statements/2027-03"])
  })
}

// One clerk weighs both, since a workshop does see who booked its weighings.
fn pass_through(from: mill.OpenJob, through: mill.OpenJob, to: mill.OpenJob) -> Reply {
  _ = from.with_clerk(through.clerk).hand_to(through, reading(1000))
  through.hand_to(to, reading(900))
}

// Each seed takes some ten seconds, so this has three. All 128 passed when it was written.
test "no request breaks one of the database's rules, or gets a 500" {
  set_time_limit(5m)
  request_search.run(with_server, each(1, 2, 3), set_up_workshop, requests: 250)
}
