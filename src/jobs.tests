import keys
import server/scenarios
import ./mill { admin, conflict, with_server }

with scenarios
with Keys, keys.KeyChecks = mill.fake_keys()

test "a job needs an allowance, which only a manager sets" {
  with_server(() => {
    (clerk, _) = (mill.clerk(), mill.workshop("Dyers"))
    job = `{"workshop_id":1,"process":"dyeing","yarn":"2/28 ecru","price_per_dry_kg":150}`
    expect conflict(clerk.post("/jobs", job)) == "no_allowance"
    expect clerk.put("/processes/dyeing", `{"allowance_percent":1.5}`).status() == 403
    expect admin().put("/processes/dyeing", `{"allowance_percent":100.01}`).status() == 400
    expect admin().put("/processes/felting", `{"allowance_percent":1.5}`).status() == 404
    expect admin().put("/processes/dyeing", `{"allowance_percent":1.5}`).status() == 200
    expect clerk.get("/processes").body
      == `{"items":[{"process":"dyeing","allowance_percent":1.50}]}`

    expect clerk.post("/jobs", job.replace("150", "-1")).status() == 400
    expect clerk.post("/jobs", job.replace(":1,", ":2,")).status() == 404
    expect clerk.post("/jobs", job).json_at("terms")
      == `{"allowance_percent":1.50,"price_per_dry_kg":150.00}`
  })
}

test "a job keeps its workshop and the terms that it was opened on" {
  with_server(() => {
    job = mill.knitting_job()
    expect admin().put("/processes/knitting", `{"allowance_percent":0}`).status() == 200
    expect job.clerk.get("/jobs").json_at("items.0.terms.allowance_percent") == "2.00"

    _ = mill.workshop("Others")
    expect mill.database_refuses("update job set workshop_id = 2", "job_is_final")
  })
}

test "a workshop lists only its own jobs" {
  with_server(() => {
    (job, other) = (mill.knitting_job(), mill.knitting_job("Others"))
    expect job.clerk.get("/jobs").int_at("items.size") == 2
    expect job.clerk.get("/jobs?workshop_id={other.workshop.id}").int_at("items.0.id") == other.id
    expect job.workshop.client.get("/jobs").int_at("items.size") == 1
    expect job.workshop.client.get("/jobs?workshop_id={other.workshop.id}").int_at("items.size")
      == 0
  })
}
