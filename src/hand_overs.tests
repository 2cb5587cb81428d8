import keys
import server/scenarios { day, move_clock }
import server/test_db
import ./mill { admin, conflict, handing_to, reading, with_server }

with scenarios
with Keys, keys.KeyChecks = mill.fake_keys()

// ## Handing over

test "one reading is booked as a return and as a dispatch, and each is rounded as usual" {
  with_server(() => {
    (dyer, winder, _) = mill.three_jobs()
    back =
      dyer.hand_to(winder, `{"gross_grams":102001,"packaging_grams":500,"moisture_percent":16}`)
    expect back.status() == 201 and back.int_at("id") == 2 and back.int_at("dry_grams") == 85_261
    expect back.json_at("hand_over") == `{"job_id":2,"weighing_id":3}`
    expect mill.report_statuses() == ["weighed"]

    page = winder.show()
    expect page.int_at("weighings.0.id") == 3 and page.text_at("weighings.0.kind") == "dispatch"
    expect page.int_at("weighings.0.dry_grams") == 85_260
    expect dyer.show().int_at("balance.held") == 739 and page.int_at("balance.held") == 85_260
  })
}

test "a null to_job_id hands nothing over" {
  with_server(() => {
    (dyer, _, _) = mill.three_jobs()
    for kind in ["processed_yarn", "panels"] {
      back = dyer.bring_back(kind, handing_to(reading(1000), none))
      expect back.status() == 201 and not back.contains("hand_over")
    }
  })
}

test "only yarn is handed over, only to another open job, and a refusal books nothing" {
  with_server(() => {
    (dyer, winder, knitter) = mill.three_jobs()
    _ = knitter.dispatch(reading(1000))
    _ = knitter.close()
    report = dyer.report("processed_yarn").int_at("id")
    expect dyer.weigh(report, handing_to(reading(1000), 1)).status() == 400
    expect dyer.weigh(report, handing_to(reading(1000), 99)).status() == 404
    expect conflict(dyer.weigh(report, handing_to(reading(1000), 3))) == "job_closed"
    for impossible in [reading(0), reading(1000, on: "2027-03-02")] {
      expect dyer.weigh(report, handing_to(impossible, 2)).status() == 400
    }

    for kind in ["waste", "panels"] {
      expect conflict(dyer.hand_to(winder, reading(1000), kind)) == "not_yarn"
    }

    expect mill.report_statuses() == ["pending", "pending", "pending"]
    expect dyer.show().int_at("balance.held") == 86_000
    expect winder.show().int_at("weighings.size") == 0
  })
}

test "a hand-over with several faults is refused for the first" {
  with_server(() => {
    job = mill.knitting_job()
    _ = (job.dispatch(reading(1000)), job.another(), job.another().close())
    waste = job.report("waste").int_at("id")
    yarn = job.report("leftover_yarn").int_at("id")
    rejected = job.report("leftover_yarn").int_at("id")
    _ = job.reject(rejected)

    no_yarn = `{"gross_grams":5000,"packaging_grams":5000,"moisture_percent":0}`
    expect conflict(job.weigh(rejected, handing_to(no_yarn, 1))) == "not_pending"
    to_itself = job.weigh(waste, handing_to(no_yarn, 1))
    expect to_itself.status() == 400
    expect to_itself.text_at("error") == "to_job_id can't be the report's own job"
    expect job.weigh(waste, handing_to(no_yarn, 99)).status() == 404
    expect conflict(job.weigh(waste, handing_to(no_yarn, 3))) == "job_closed"
    expect conflict(job.weigh(waste, handing_to(no_yarn, 2))) == "not_yarn"

    too_late = reading(5000, on: "2027-03-02")
    expect job.weigh(yarn, handing_to(too_late, 2)).status() == 400
    expect conflict(job.weigh(yarn, handing_to(reading(5000), 2))) == "more_than_held"
  })
}

test "a workshop can't weigh its own report, or hand its yarn over" {
  with_server(() => {
    (dyer, _, _) = mill.three_jobs()
    _ = dyer.report("processed_yarn")
    weighings = test_db.rows("select * from weighing")
    for body in [reading(1000), handing_to(reading(1000), 2), handing_to(reading(1000), 99)] {
      expect dyer.with_clerk(dyer.workshop.client).weigh(1, body).status() == 403
    }

    expect test_db.rows("select * from weighing") == weighings
    expect test_db.rows("select * from closing").is_empty()
  })
}

test "a clerk has to confirm a hand-over of more than is held" {
  with_server(() => {
    (dyer, winder, _) = mill.three_jobs()
    expect conflict(dyer.hand_to(winder, reading(88_000))) == "more_than_held"
    expect winder.show().int_at("weighings.size") == 0

    confirmed = mill.accepting_surplus(handing_to(reading(88_000), 2))
    expect dyer.weigh(1, confirmed).status() == 201
    expect dyer.show().int_at("balance.surplus") == 2000
    expect winder.show().int_at("balance.held") == 88_000
  })
}

test "a retry doesn't hand yarn over twice, even if a reply is lost" {
  with_server(() => {
    (dyer, winder, _) = mill.three_jobs()
    _ = dyer.report("leftover_yarn")
    retrying = dyer.with_clerk(dyer.clerk.with_header("idempotency-key", "k"))
    body = handing_to(reading(1000), 2)
    _ = simulate(only: [:lost_reply], () => retrying.weigh(1, body))
    expect retrying.weigh(1, body).int_at("hand_over.job_id") == 2
    expect dyer.show().int_at("balance.returned") == 1000
    expect winder.show().int_at("balance.sent") == 1000
  })
}

test "both halves are booked after a final statement, whichever workshop's it is" {
  with_server(() => {
    move_clock(day * 9)
    (dyer, winder, _) = mill.three_jobs()
    move_clock(day * 15)
    expect winder.dispatch(reading(1000)).text_at("booked_on") == "2027-03-25"
    move_clock(day * 7)
    expect [winder, dyer][each(0, 1)].statement("2027-03").json_at("is_final") == "true"
    move_clock(day * -1)

    _ = dyer.hand_to(winder, reading(80_000, on: "2027-03-20"))
    for page in [dyer.show(), winder.show()] {
      expect page.text_at("weighings.1.weighed_on") == "2027-03-20"
      expect page.text_at("weighings.1.booked_on") == "2027-04-01"
    }

    expect winder.show().int_at("dispatches.0.weighing_id") == 4
    expect dyer.statement("2027-03").int_at("dry_grams.closing_held") == 86_000
    expect winder.statement("2027-03").int_at("dry_grams.closing_held") == 1000
  })
}

// ## Voiding one

test "voiding either half voids both, and the report can then go anywhere or be rejected" {
  with_server(() => {
    (dyer, winder, knitter) = mill.three_jobs()
    _ = dyer.hand_to(winder, reading(1000))
    (named, other) = each((2, 3), (3, 2))
    voided = dyer.void(named)
    expect voided.int_at("id") == named and voided.text_at("voided_on") == "2027-03-01"
    expect voided.int_at("hand_over.weighing_id") == other
    for id in [named, other] { expect conflict(dyer.void(id)) == "already_voided" }
    expect mill.report_statuses() == ["pending"]

    (action, body, held) = each(
      ("weigh", handing_to(reading(900), 3), [85_100, 0, 900]),
      ("weigh", reading(900), [85_100, 0, 0]),
      ("reject", copy `{"reason":"a slip"}`, [86_000, 0, 0]),
    )
    expect dyer.clerk.post("/reports/1/{action}", body).status()
      == if action == "weigh" { 201 } else { 200 }
    expect [dyer, winder, knitter].map(job => job.show().int_at("balance.held")) == held
  })
}

test "neither half is voided while either job is closed" {
  with_server(() => {
    (dyer, winder, _) = mill.three_jobs()
    _ = dyer.hand_to(winder, reading(1000))
    expect [dyer, winder][each(0, 1)].close().status() == 200
    for id in [2, 3] { expect conflict(dyer.void(id)) == "job_closed" }
    for job in [dyer, winder] { expect not job.show().contains("voided_on") }
    expect mill.report_statuses() == ["weighed"]
  })
}

test "a clerk has to confirm a void of either half that leaves the next job a surplus" {
  with_server(() => {
    first = mill.knitting_job()
    next = first.another()
    _ = first.dispatch(reading(1000))
    _ = first.hand_to(next, reading(1000))
    _ = next.bring_back("panels", reading(900))
    _ = first.close()
    for id in [2, 3] { expect conflict(first.void(id)) == "job_closed" }

    _ = first.reopen()
    for id in [2, 3] { expect conflict(first.void(id)) == "more_than_held" }
    expect [first, next].map(job => job.show().int_at("balance.held")) == [0, 100]
    expect mill.report_statuses() == ["weighed", "weighed"]

    expect first.void(each(2, 3), mill.confirmed).status() == 200
    expect first.show().int_at("balance.held") == 1000
    expect next.show().int_at("balance.sent") == 0 and next.show().int_at("balance.surplus") == 900
  })
}

test "a hand-over that's weighed anew reaches both jobs, so a knitter who lost nothing pays nothing" {
  with_server(() => {
    (dyer, _, knitter) = mill.three_jobs()
    _ = dyer.hand_to(knitter, reading(95_000, "10"))
    _ = dyer.close()
    _ = knitter.bring_back("panels", reading(95_000, "16"))
    expect conflict(knitter.void(3)) == "job_closed"

    _ = dyer.reopen()
    expect knitter.void(3, mill.confirmed).status() == 200
    expect dyer.show().int_at("balance.held") == 86_000
    expect knitter.show().int_at("balance.sent") == 0
    expect knitter.show().int_at("balance.surplus") == 79_800
    expect conflict(dyer.void(2)) == "already_voided"
    expect conflict(dyer.close_rejecting(admin())) == "reports_pending"

    expect dyer.weigh(1, handing_to(reading(95_000, "16"), 3)).status() == 201
    expect dyer.close().json_at("charge") == "801.00"
    expect knitter.close().json_at("charge") == "0.00"
  })
}

test "a hand-over's void is on both workshops' statements for the month when it's made" {
  with_server(() => {
    (dyer, winder, _) = mill.three_jobs()
    _ = dyer.hand_to(winder, reading(80_000))
    move_clock(day * 31)
    march = [dyer, winder].map(job => job.statement("2027-03"))
    _ = dyer.void(2)

    for at, job in [dyer, winder] { expect job.statement("2027-03").body == march[at].body }
    expect march[0].int_at("dry_grams.returned") == 80_000
    expect march[1].int_at("dry_grams.sent") == 80_000
    expect march.map(one => one.int_at("dry_grams.closing_held")) == [6000, 80_000]

    april = [dyer, winder].map(job => job.statement("2027-04"))
    expect april[0].int_at("dry_grams.returned") == -80_000
    expect april[1].int_at("dry_grams.sent") == -80_000
    expect april.map(one => one.int_at("dry_grams.closing_held")) == [86_000, 0]
  })
}

test "a void or a hand-over follows the last weighing of either job, if the clock has gone back" {
  with_server(() => {
    (dyer, winder, knitter) = mill.three_jobs()
    _ = dyer.hand_to(winder, reading(1000))
    move_clock(day * 31)
    _ = [dyer, winder][each(0, 1)].dispatch(reading(10))
    move_clock(day * -31)

    _ = dyer.void(each(2, 3))
    expect dyer.show().text_at("weighings.1.voided_on") == "2027-04-01"
    expect winder.show().text_at("weighings.0.voided_on") == "2027-04-01"

    _ = dyer.hand_to(knitter, reading(1000))
    for name in ["weighed_on", "booked_on"] {
      expect knitter.show().text_at("weighings.0.{name}") == "2027-04-01"
    }
  })
}

// ## Who sees one

test "the mill's own people see each half's other on a job's page, even once it's voided" {
  with_server(() => {
    (dyer, winder, _) = mill.three_jobs()
    _ = dyer.hand_to(winder, reading(1000))
    if each(false, true) { _ = dyer.void(2) }

    for reader in [dyer.clerk, mill.manager(), admin()] {
      (from, to) = (reader.get("/jobs/1"), reader.get("/jobs/2"))
      expect from.json_at("weighings.1.hand_over") == `{"job_id":2,"weighing_id":3}`
      expect to.json_at("weighings.0.hand_over") == `{"job_id":1,"weighing_id":2}`
      expect not from.json_at("weighings.0").contains("hand_over")
    }

    expect not dyer.void(1).contains("hand_over")
  })
}

test "a workshop never sees a hand-over, even between its own jobs, and no statement has one" {
  with_server(() => {
    (dyer, winder, _) = mill.three_jobs()
    next = [winder, dyer.another()][each(0, 1)]
    expect dyer.hand_to(next, reading(1000)).status() == 201
    if each(false, true) { _ = dyer.void(2) }

    for job in [dyer, next] {
      statement = job.statement("2027-03")
      expect not job.show().contains("hand_over") and not statement.contains("hand_over")
      expect job.clerk.get("/workshops/{job.workshop.id}/statements/2027-03").body == statement.body
    }

    expect not next.show().contains("report_id")
  })
}

// ## The database's rules

test "the database only ties a return of yarn to another job's dispatch of the same reading" {
  with_server(() => {
    (dyer, winder, _) = mill.three_jobs()
    same = reading(1000, on: "2027-03-01")
    (yarn, sent) =
      (dyer.bring_back("processed_yarn", same).int_at("id"), winder.dispatch(same).int_at("id"))
    expect (yarn, sent) == (2, 3)

    // Each of these would be half of a hand-over, but for one thing.
    _ = dyer.bring_back("waste", same)
    _ = winder.bring_back("processed_yarn", same)
    _ = winder.dispatch(reading(1001))
    _ = winder.dispatch(`{"gross_grams":1400,"packaging_grams":0,"moisture_percent":0}`)
    _ = winder.dispatch(reading(1000, "1"))
    _ = winder.dispatch(reading(1000, on: "2027-02-28"))
    _ = dyer.dispatch(same)
    move_clock(day)
    expect winder.dispatch(same).int_at("id") == 11

    tie: Sql = "insert into hand_over (return_id, dispatch_id, from_job_id, to_job_id) values"
    mismatches: List<Sql> = [
      "(4, 3, 1, 2)",   // waste
      "(2, 5, 1, 2)",   // two returns
      "(2, 6, 1, 2)",   // gross_grams
      "(2, 7, 1, 2)",   // packaging_grams
      "(2, 8, 1, 2)",   // moisture_percent
      "(2, 9, 1, 2)",   // weighed_on
      "(2, 11, 1, 2)",  // booked_on
      "(2, 3, 3, 2)",   // from_job_id
      "(2, 3, 1, 3)",   // to_job_id
    ]
    for ids in mismatches { expect mill.database_refuses("{tie} {ids}", "halves_agree") }
    expect mill.database_refuses("{tie} (2, 10, 1, 1)", "handed_to_another_job")
  })
}

test "the database won't void half of a hand-over, or untie the halves" {
  with_server(() => {
    (dyer, winder, _) = mill.three_jobs()
    _ = dyer.hand_to(winder, reading(1000))
    voids: List<Sql> = ["booked_on where id = 2", "booked_on where id = 3", "booked_on + id::int"]
    for when in voids {
      expect mill.database_refuses(
        "update weighing set voided_by = 1, voided_on = {when}",
        "halves_agree",
      )
    }

    expect mill.database_refuses("update hand_over set to_job_id = 2", "hand_over_is_final")
    expect mill.database_refuses("delete from hand_over", "hand_over_is_kept")
  })
}
