import keys
import server/scenarios { day, move_clock }
import ./mill { admin, reading, with_server }

with scenarios
with Keys, keys.KeyChecks = mill.fake_keys()

test "a loss is charged in the month when its job closes, and only to that job's workshop" {
  with_server(() => {
    (job, other) = (mill.knitting_job(), mill.knitting_job("Others"))
    _ = other.dispatch(reading(700))
    _ = job.dispatch(reading(10_000, "15"))
    _ = job.bring_back("panels", reading(8000))
    move_clock(day * 31)
    _ = job.close()

    expect job.statement("2027-03").json_at("amount_due") == "0.00"
    april = job.statement("2027-04")
    expect april.json_at("amount_due") == "49.50" and april.int_at("jobs.size") == 1
    expect april.int_at("dry_grams.opening_held") == 500 and april.int_at("dry_grams.lost") == 500

    others = job.clerk.get("/workshops/{other.workshop.id}/statements/2027-04")
    expect others.json_at("amount_due") == "0.00" and others.int_at("dry_grams.closing_held") == 700
    expect other.workshop.client.get("/workshops/1/statements/2027-04").status() == 404
  })
}

test "late entries and corrections leave a finished month as it was" {
  with_server(() => {
    job = mill.knitting_job()
    _ = job.dispatch(reading(1000))
    _ = job.close()
    expect job.statement("2027-03").json_at("is_final") == "false"
    move_clock(day * 31)
    march = job.statement("2027-03")
    expect march.json_at("is_final") == "true" and march.json_at("amount_due") == "147.00"
    expect job.statement("2027-04").int_at("jobs.size") == 0

    _ = admin().post("/jobs/1/reopen", "")
    _ = job.clerk.post("/weighings/1/void", "")
    _ = job.dispatch(reading(100, on: "2027-03-01"))
    expect job.statement("2027-03").body == march.body
    april = job.statement("2027-04")
    expect april.json_at("amount_due") == "-147.00" and april.int_at("dry_grams.sent") == -900
  })
}

test "a statement is for a month that has begun" {
  with_server(() => {
    job = mill.knitting_job()
    expect job.statement("1999-12").int_at("jobs.size") == 0
    for month in ["2027-04", "9999-12", "2027-13", "march"] {
      expect job.statement(month).status() == 404
    }
  })
}
