import keys
import sql
import server/scenarios
import ./mill { admin, reading, with_server }

with scenarios
with Keys, keys.KeyChecks = mill.fake_keys()

test "when a dispatch is voided, its returns move to the next oldest" {
  with_server(() => {
    job = mill.knitting_job()
    _ = job.dispatch(reading(9000))
    _ = job.dispatch(reading(900))
    _ = job.bring_back("panels", reading(300))
    expect job.workshop.client.post("/weighings/1/void", "").status() == 403
    expect job.clerk.post("/weighings/1/void", "").text_at("voided_on") == "2027-03-01"
    expect job.clerk.post("/weighings/1/void", "").text_at("code") == "already_voided"

    shown = job.show()
    expect shown.int_at("balance.sent") == 900 and shown.int_at("dispatches.0.held") == 600
    expect shown.int_at("dispatches.size") == 1 and shown.int_at("weighings.size") == 3
  })
}

test "a voided return has to be weighed again before the job closes" {
  with_server(() => {
    job = mill.knitting_job()
    _ = job.dispatch(reading(1000))
    _ = job.bring_back("panels", reading(99))
    _ = job.clerk.post("/weighings/2/void", "")
    expect job.close().text_at("code") == "reports_pending"
    expect job.clerk.post("/reports/1/weigh", reading(990)).status() == 201
    expect job.close().int_at("lost_grams") == 10
    expect job.clerk.post("/weighings/3/void", "").text_at("code") == "job_closed"
  })
}

test "a manager reopens a job for yarn that turns up late" {
  with_server(() => {
    job = mill.knitting_job()
    _ = job.dispatch(reading(1000))
    expect admin().post("/jobs/1/reopen", "").text_at("code") == "job_open"
    expect job.close().json_at("charge") == "147.00"

    expect job.clerk.post("/jobs/1/reopen", "").status() == 403
    expect admin().post("/jobs/1/reopen", "").status() == 200
    expect job.show().int_at("balance.held") == 1000
    expect job.clerk.get("/jobs?status=open").int_at("items.size") == 1

    _ = job.bring_back("leftover_yarn", reading(970))
    expect job.close().json_at("charge") == "1.50"
  })
}

test "the database won't let what was booked be rewritten" {
  with_server(() => {
    job = mill.knitting_job()
    _ = job.dispatch(reading(1000))
    expect mill.database_refuses(
      "update weighing set gross_grams = 5000",
      "weighing_is_only_voided",
    )
    _ = job.close()
    expect mill.database_refuses(
      "update weighing set voided_on = now(), voided_by = 1",
      "voided_on_open_job",
    )
    expect mill.database_refuses("update closing set charge = 0", "closing_is_only_reopened")
    expect mill.database_refuses("delete from weighing", "weighing_is_kept")
    expect mill.database_refuses("delete from closing", "closing_is_kept")
  })
}

test "the database refuses whatever is booked in a workshop's name" {
  with_server(() => {
    job = mill.knitting_job()
    _ = job.dispatch(reading(1000))
    knitter: Sql = "(select id from account where role = 'workshop')"
    expect mill.database_refuses(
      "{mill.add_dispatch} '2027-03-01', {knitter}",
      "weighed_by_the_mill",
    )
    expect mill.database_refuses(
      "update weighing set voided_on = now(), voided_by = {knitter}",
      "voided_by_the_mill",
    )
    expect mill.database_refuses(
      "{mill.add_closing} 1000, 20, 980, 147, '2027-03-01', {knitter}",
      "closed_by_the_mill",
    )
    _ = job.close()
    expect mill.database_refuses(
      "update closing set reopened_on = now(), reopened_by = {knitter}",
      "reopened_by_the_mill",
    )
  })
}
