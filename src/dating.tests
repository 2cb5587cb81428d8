// Scenes in which the server's date goes back.
import keys
import sql
import server/scenarios { day, kill, move_clock, start }
import ./mill { admin, reading, with_server }

with scenarios
with Keys, keys.KeyChecks = mill.fake_keys()

// Runs `step` on 1 April, and then sets the clock back to where it was in March.
fn with_fast_clock(step: fn()) {
  move_clock(day * 31)
  step()
  move_clock(day * -31)
}

test "a reopening is credited, even if the clock has gone back since the closing" {
  with_server(() => {
    job = mill.knitting_job()
    _ = job.dispatch(reading(1000))
    with_fast_clock(() => { _ = job.close() })
    reopened = job.reopen()

    move_clock(day * 31)
    for month in ["2027-03", "2027-04"] {
      expect job.statement(month).json_at("amount_due") == "0.00"
    }

    expect reopened.text_at("reopened_on") == "2027-04-01"
  })
}

test "a job isn't closed before its last weighing, even if the clock has gone back" {
  with_server(() => {
    job = mill.knitting_job()
    with_fast_clock(() => { _ = job.dispatch(reading(1000)) })
    _ = job.close()

    move_clock(day * 31)
    april = job.statement("2027-04")
    expect april.int_at("dry_grams.lost") == 1000 and april.json_at("amount_due") == "147.00"
    expect job.statement("2027-03").json_at("amount_due") == "0.00"
  })
}

test "nothing is dated while its job was closed, and no void before its weighing" {
  with_server(() => {
    (job, other) = (mill.knitting_job(), mill.knitting_job("Others"))
    _ = job.dispatch(reading(1000))
    _ = job.close()
    with_fast_clock(() => {
      _ = job.reopen()
      _ = other.dispatch(reading(10))
    })

    expect job.dispatch(reading(10)).text_at("booked_on") == "2027-04-01"
    expect job.void(1).text_at("voided_on") == "2027-04-01"
    expect other.void(2).text_at("voided_on") == "2027-04-01"

    // Once it's voided, a weighing from a fast clock doesn't hold the next one back.
    expect other.dispatch(reading(10)).text_at("booked_on") == "2027-03-01"
  })
}

test "a dispatch doesn't become the oldest because the clock has gone back" {
  with_server(() => {
    job = mill.knitting_job()
    with_fast_clock(() => { _ = job.dispatch(reading(1000)) })
    _ = job.dispatch(reading(2000))
    _ = job.bring_back("panels", reading(400))
    expect job.show().json_at("dispatches.0")
      == `{"weighing_id":1,"sent":1000,"held":600,"lost":0,"returns":[{"weighing_id":3,"dry_grams":400}]}`
  })
}

test "a report that's weighed again counts once on a statement, even if the clock has gone back" {
  with_server(() => {
    job = mill.knitting_job()
    _ = job.dispatch(reading(1000))
    _ = job.bring_back("panels", reading(400))
    with_fast_clock(() => { _ = job.void(2) })
    _ = job.weigh(1, reading(410))
    expect job.statement("2027-03").int_at("dry_grams.returned") == 400
  })
}

test "yarn doesn't come back in the month before it went out, even if the clock has gone back" {
  with_server(() => {
    job = mill.knitting_job()
    with_fast_clock(() => { _ = job.dispatch(reading(1000)) })
    _ = job.bring_back("panels", reading(400))
    expect job.statement("2027-03").int_at("dry_grams.surplus") == 0
  })
}

test "the last correction is the one that counts, even if the clock has gone back" {
  with_server(() => {
    job = mill.knitting_job()
    with_fast_clock(() => { _ = job.correct(`{"price_per_dry_kg":10}`) })
    _ = job.correct(`{"price_per_dry_kg":20}`)
    expect job.show().json_at("terms.price_per_dry_kg") == "20.00"

    // A weighing isn't held back.
    expect job.dispatch(reading(1000)).text_at("booked_on") == "2027-03-01"
  })
}

test "a closing's statement shows the price that it charged, even if the clock has gone back" {
  with_server(() => {
    job = mill.knitting_job()
    _ = job.dispatch(reading(1000))
    with_fast_clock(() => { _ = job.correct(`{"price_per_dry_kg":10}`) })
    _ = job.close()

    move_clock(day * 31)
    expect ["2027-03", "2027-04"].map(month => {
      shown = job.statement(month)
      "{shown.json_at("amount_due")} at {shown.json_at("jobs.0.terms.price_per_dry_kg")}"
    }) == ["0.00 at 150.00", "9.80 at 10.00"]
  })
}

test "a correction isn't dated while its job was closed, even if the clock has gone back" {
  with_server(() => {
    job = mill.knitting_job()
    _ = (job.dispatch(reading(1000)), job.close())
    march = job.statement("2027-03").body
    with_fast_clock(() => { _ = job.reopen() })
    expect job.correct(`{"price_per_dry_kg":10}`).status() == 200
    expect job.statement("2027-03").body == march
  })
}

test "a weighing that was voided on its own day holds back only a closing" {
  with_server(() => {
    job = mill.knitting_job()
    with_fast_clock(() => { _ = job.void(job.dispatch(reading(500)).int_at("id")) })
    expect job.dispatch(reading(1000)).text_at("booked_on") == "2027-03-01"
    _ = job.correct(`{"price_per_dry_kg":10}`)
    expect job.show().text_at("corrections.0.booked_on") == "2027-03-01"

    closing = job.close()
    expect closing.text_at("booked_on") == "2027-04-01" and closing.json_at("charge") == "9.80"
  })
}

test "a correction holds back a closing, but not a void or a hand-over" {
  with_server(() => {
    job = mill.knitting_job()
    next = job.another()
    _ = (job.dispatch(reading(1000)), job.dispatch(reading(500)))
    with_fast_clock(() => {
      for one in [job, next] {
        expect one.correct(`{"price_per_dry_kg":10}`).status() == 200
      }
    })

    expect job.void(2).text_at("voided_on") == "2027-03-01"
    expect job.hand_to(next, reading(900)).text_at("booked_on") == "2027-03-01"
    closing = job.close()
    expect closing.text_at("booked_on") == "2027-04-01" and closing.json_at("charge") == "0.80"
    expect closing.int_at("lost_grams") == 100 and closing.int_at("allowed_grams") == 20
  })
}

test "the database refuses a job's dates out of order" {
  with_server(() => {
    job = mill.knitting_job()
    _ = job.dispatch(reading(1000))
    early_closing: Sql = "{mill.add_closing} 1000, 20, 980, 147, '2027-02-28', 1"
    expect mill.database_refuses(early_closing, "closing_is_dated_in_order")
    expect mill.database_refuses(
      "update weighing set voided_on = '2027-02-28', voided_by = 1",
      "void_is_dated_in_order",
    )

    _ = job.close()
    expect mill.database_refuses(
      "update closing set reopened_on = '2027-02-28', reopened_by = 1",
      "reopening_is_dated_in_order",
    )

    with_fast_clock(() => { _ = job.reopen() })
    expect mill.database_refuses(
      "{mill.add_dispatch} '2027-03-31', 1",
      "weighing_is_dated_in_order",
    )
    expect mill.database_refuses(
      "update weighing set voided_on = '2027-03-31', voided_by = 1",
      "void_is_dated_in_order",
    )
    expect mill.database_refuses(
      "{mill.add_closing} 1000, 20, 980, 147, '2027-03-31', 1",
      "closing_is_dated_in_order",
    )
  })
}

test "the database refuses a correction's date out of order" {
  with_server(() => {
    job = mill.knitting_job()
    _ = (job.close(), job.reopen())
    expect mill.database_refuses(
      "{mill.add_correction} '2027-02-28', 1",
      "correction_is_dated_in_order",
    )

    with_fast_clock(() => { _ = job.correct(`{"yarn":"navy"}`) })
    expect mill.database_refuses(
      "{mill.add_correction} '2027-03-31', 1",
      "correction_is_dated_in_order",
    )
    expect mill.database_refuses(
      "{mill.add_closing} 0, 0, 0, 0, '2027-03-31', 1",
      "closing_follows_corrections",
    )
  })
}

// ## Final statements

test "a final statement stays as it was when the clock is set back into its month" {
  with_server(() => {
    (job, other) = (mill.knitting_job(), mill.knitting_job("Others"))
    _ = job.dispatch(reading(1000))
    is_closed = each(false, true)
    if is_closed { _ = job.close() }
    var march = ""
    with_fast_clock(() => { march = job.statement("2027-03").body })
    expect march.contains(`"is_final":true`)

    if is_closed {
      expect job.reopen().text_at("reopened_on") == "2027-04-01"
    } else {
      expect job.correct(`{"yarn":"grey"}`).text_at("yarn") == "grey"
      expect job.dispatch(reading(500)).text_at("booked_on") == "2027-04-01"
      expect job.bring_back("panels", reading(400)).text_at("booked_on") == "2027-04-01"
      expect job.void(1).text_at("voided_on") == "2027-04-01"
      expect job.close().text_at("booked_on") == "2027-04-01"
    }

    expect job.statement("2027-03").body == march
    expect job.statement("2027-04").json_at("amount_due")
      == if is_closed { "-147.00" } else { "13.50" }
    expect job.statement("2027-05").status() == 404

    // Nobody was told that the other workshop's March was final.
    expect other.dispatch(reading(10)).text_at("booked_on") == "2027-03-01"
  })
}

test "a final statement stays as it was when the mill's time zone changes" {
  with_server(() => {
    job = mill.knitting_job()
    kill()
    move_clock(day * 30 + 8h)  // It's 01:00 on 1 April at the mill, and still March in UTC.
    start(["MILL_TIME_ZONE=Asia/Ulaanbaatar"])
    march = job.statement("2027-03")
    expect march.json_at("is_final") == "true"

    start(["MILL_TIME_ZONE=UTC"])
    expect job.dispatch(reading(10)).text_at("booked_on") == "2027-04-01"
    expect job.statement("2027-03").body == march.body
  })
}

test "asking for a month that isn't over, or for another workshop's, makes nothing final" {
  with_server(() => {
    (job, other) = (mill.knitting_job(), mill.knitting_job("Others"))
    for month in ["2027-02", "2027-03", "2027-04", "2026-01"] { _ = job.statement(month) }
    with_fast_clock(() => {
      expect other.workshop.client.get("/workshops/1/statements/2027-03").status() == 404
    })

    expect job.dispatch(reading(10)).text_at("booked_on") == "2027-03-01"
  })
}

test "a statement has no HEAD, so that makes nothing final" {
  with_server(() => {
    job = mill.knitting_job()
    with_fast_clock(() => {
      expect admin().call("HEAD", "/workshops/1/statements/2027-03", "").status() == 405
    })

    expect job.dispatch(reading(10)).text_at("booked_on") == "2027-03-01"
  })
}

test "the database refuses any change to a final statement" {
  with_server(() => {
    job = mill.knitting_job()
    _ = job.dispatch(reading(1000))
    is_closed = each(false, true)
    if is_closed { _ = job.close() }
    with_fast_clock(() => { _ = job.statement("2027-03") })

    if is_closed {
      expect mill.database_refuses(
        "update closing set reopened_on = '2027-03-31', reopened_by = 1",
        "reopening_is_in_open_month",
      )
      return
    }

    expect mill.database_refuses("{mill.add_dispatch} '2027-03-31', 1", "weighing_is_in_open_month")
    expect mill.database_refuses(
      "update weighing set voided_on = '2027-03-31', voided_by = 1",
      "void_is_in_open_month",
    )
    expect mill.database_refuses(
      "{mill.add_closing} 1000, 20, 980, 147, '2027-03-31', 1",
      "closing_is_in_open_month",
    )
    expect mill.database_refuses(
      "{mill.add_correction} '2027-03-31', 1",
      "correction_is_in_open_month",
    )
    changes: List<Sql> = [
      "final_through = null",
      "final_through = '2027-02-28'",
      "name = 'Weavers'",
    ]
    for change in changes {
      expect mill.database_refuses("update workshop set {change}", "workshop_is_only_made_final")
    }
  })
}
