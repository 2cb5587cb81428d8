import keys
import server/scenarios { day, kill, move_clock, start }
import ./mill { reading, with_server }

with scenarios
with Keys, keys.KeyChecks = mill.fake_keys()

test "a loss is charged in the month when its job closes, and only to that job's workshop" {
  with_server(() => {
    (job, other) = (mill.knitting_job(), mill.knitting_job("Others"))
    _ = other.dispatch(reading(700))
    _ = job.dispatch(reading(10_000, "15"))
    _ = job.bring_back("panels", reading(8000))
    move_clock(day * 31)
    _ = job.close()

    expect job.statement("2027-03").json_at("amount_due") == "0.00"
    april = job.statement("2027-04")
    expect april.json_at("amount_due") == "49.50" and april.int_at("jobs.size") == 1
    expect april.int_at("dry_grams.opening_held") == 500 and april.int_at("dry_grams.lost") == 500

    others = job.clerk.get("/workshops/{other.workshop.id}/statements/2027-04")
    expect others.json_at("amount_due") == "0.00" and others.int_at("dry_grams.closing_held") == 700
    expect other.workshop.client.get("/workshops/1/statements/2027-04").status() == 404
  })
}

test "a reopening, a void and a late entry leave a finished month as it was" {
  with_server(() => {
    job = mill.knitting_job()
    _ = job.dispatch(reading(1000))
    _ = job.close()
    expect job.statement("2027-03").json_at("is_final") == "false"
    move_clock(day * 31)
    march = job.statement("2027-03")
    expect march.json_at("is_final") == "true" and march.json_at("amount_due") == "147.00"
    expect job.statement("2027-04").int_at("jobs.size") == 0

    _ = job.reopen()
    _ = job.void(1)
    _ = job.dispatch(reading(100, on: "2027-03-01"))
    expect job.statement("2027-03").body == march.body
    april = job.statement("2027-04")
    expect april.json_at("amount_due") == "-147.00" and april.int_at("dry_grams.sent") == -900
  })
}

test "a statement is for a month that has begun" {
  with_server(() => {
    job = mill.knitting_job()
    expect job.statement("1999-12").int_at("jobs.size") == 0
    for month in ["2027-04", "9999-12", "2027-13", "march"] {
      expect job.statement(month).status() == 404
    }
  })
}

test "a statement adds up its jobs, and one job's surplus doesn't cover another's loss" {
  with_server(() => {
    first = mill.knitting_job()
    for net_grams in [1100, 900] {
      job = first.another(price: "100")
      _ = job.dispatch(reading(1000))
      _ = job.bring_back("waste", reading(10))
      _ = job.bring_back("panels", mill.accepting_surplus(reading(net_grams)))
      _ = job.close()
    }

    _ = first.dispatch(reading(100))
    _ = first.close()
    march = first.statement("2027-03")
    expect march.json_at("amount_due") == "21.70" and march.int_at("jobs.size") == 3
    expect march.json_at("dry_grams")
      == `{"opening_held":0,"sent":2100,"returned":1890,"waste":20,`
        + `"lost":190,"closing_held":0,"surplus":110}`
  })
}

test "a closing alone puts a job on a statement, and a correction alone doesn't" {
  with_server(() => {
    corrected = mill.knitting_job()
    closed = corrected.another()
    expect corrected.correct(`{"price_per_dry_kg":10}`).status() == 200
    _ = closed.close()

    march = closed.statement("2027-03")
    expect march.int_at("jobs.size") == 1 and march.int_at("jobs.0.id") == closed.id
    expect march.int_at("jobs.0.closings.size") == 1 and march.int_at("jobs.0.weighings.size") == 0
    expect march.json_at("jobs.0.dry_grams")
      == `{"opening_held":0,"sent":0,"returned":0,"waste":0,"lost":0,"closing_held":0,"surplus":0}`
    expect march.json_at("amount_due") == "0.00"
  })
}

test "a statement is final five minutes after the mill's own midnight" {
  with_server(() => {
    job = mill.knitting_job()
    kill()
    move_clock(day * 30 + 7h + 1m)  // It's now 00:01 on 1 April at the mill.
    start(["MILL_TIME_ZONE=Asia/Ulaanbaatar"])
    expect job.statement("2027-04").status() == 200
    expect job.statement("2027-03").json_at("is_final") == "false"
    move_clock(5m)
    expect job.statement("2027-03").json_at("is_final") == "true"
  })
}

// The claims leave this rule of NOTES.md open.
test "a surplus comes out of whatever was weighed last" {
  with_server(() => {
    job = mill.knitting_job()
    _ = job.dispatch(reading(1000, on: "2027-02-01"))
    _ = job.bring_back("waste", reading(50))
    move_clock(day * 31)
    (weighed_on, returned, waste) = each(("2027-04-01", 950, 0), ("2027-02-28", 1000, -50))
    _ = job.bring_back("panels", mill.accepting_surplus(reading(1000, on: weighed_on)))

    april = job.statement("2027-04")
    expect april.int_at("dry_grams.returned") == returned
    expect april.int_at("dry_grams.waste") == waste and april.int_at("dry_grams.surplus") == 50
  })
}

test "a line lists just the closings that were booked or reopened in its month" {
  with_server(() => {
    job = mill.knitting_job()
    _ = job.dispatch(reading(1000))
    for _ in 0..2 {
      _ = job.close()
      move_clock(day * 31)
      _ = job.reopen()
    }

    listed = ["2027-03", "2027-04", "2027-05"].map(month => {
      shown = job.statement(month)
      List.filled_by(
        shown.int_at("jobs.0.closings.size"),
        at => shown.int_at("jobs.0.closings.{at}.id"),
      )
    })

    expect listed == [[1], [1, 2], [2]]
  })
}
