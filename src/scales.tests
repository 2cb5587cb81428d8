import keys
import tasks
import server/scenarios { kill, move_clock, start }
import ./mill { conflict, reading, with_server }

with scenarios
with Keys, keys.KeyChecks = mill.fake_keys()

test "a dispatch is held by the workshop, in dry grams" {
  with_server(() => {
    job = mill.knitting_job()
    expect job.dispatch(reading(10_000, "15")).int_at("dry_grams") == 8500
    expect job.show().json_at("balance")
      == `{"sent":8500,"returned":0,"held":8500,"waste":0,"lost":0,"surplus":0}`
    expect job.with_clerk(job.workshop.client).dispatch(reading(10)).status() == 403
    expect mill.workshop("Others").client.get("/jobs/{job.id}").status() == 404
  })
}

test "an impossible reading is refused" {
  with_server(() => {
    job = mill.knitting_job()
    for body in [
      reading(0),
      reading(10_000_000),
      reading(10, "100"),
      reading(10, "-1"),
      reading(10, "12.345"),
      reading(10, on: "2027-03-02"),
      reading(10, on: "0000-01-01"),
      `{"gross_grams":500,"packaging_grams":0}`,
    ] {
      expect job.dispatch(body).status() == 400
    }

    expect job.show().int_at("weighings.size") == 0
  })
}

test "the day is the mill's own" {
  with_server(() => {
    job = mill.knitting_job()
    kill()
    move_clock(8h)  // It's now 17:00 in UTC.
    start(["MILL_TIME_ZONE=Asia/Ulaanbaatar"])
    expect job.dispatch(reading(10)).text_at("booked_on") == "2027-03-02"
  })
}

test "a retry doesn't book a dispatch twice, even if a reply is lost" {
  with_server(() => {
    job = mill.knitting_job()
    retried = job.with_clerk(job.clerk.with_header("idempotency-key", "k"))
    _ = simulate(only: [:lost_reply], () => retried.dispatch(reading(1000)))
    expect retried.dispatch(reading(1000)).status() == 201
    expect job.show().int_at("balance.sent") == 1000
  })
}

test "a partial return goes to the oldest dispatch, even if that was entered last" {
  with_server(() => {
    job = mill.knitting_job()
    _ = job.dispatch(reading(2000))
    _ = job.dispatch(reading(500))
    _ = job.dispatch(reading(1000, on: "2027-02-20"))
    expect job.bring_back("panels", reading(1500, "20")).int_at("dry_grams") == 1200
    expect job.bring_back("waste", reading(50)).status() == 201

    shown = job.show()
    expect shown.json_at("balance")
      == `{"sent":3500,"returned":1200,"held":2250,"waste":50,"lost":0,"surplus":0}`
    expect shown.json_at("dispatches.0")
      == `{"weighing_id":3,"sent":1000,"held":0,"lost":0,"returns":[{"weighing_id":4,"dry_grams":1000}]}`
    expect shown.json_at("dispatches.1.returns")
      == `[{"weighing_id":4,"dry_grams":200},{"weighing_id":5,"dry_grams":50}]`
    expect shown.json_at("dispatches.2")
      == `{"weighing_id":2,"sent":500,"held":500,"lost":0,"returns":[]}`
  })
}

test "a clerk has to confirm a return of more than is held, unless rounding explains it" {
  with_server(() => {
    job = mill.knitting_job()
    _ = job.dispatch(reading(1001, "12.5"))
    expect job.bring_back("leftover_yarn", reading(1001, "12.5")).status() == 201
    expect conflict(job.bring_back("waste", reading(20))) == "more_than_held"
    expect job.show().int_at("balance.surplus") == 1

    confirmed = `{"gross_grams":20,"packaging_grams":0,"moisture_percent":0,"accept_surplus":true}`
    expect job.with_clerk(job.workshop.client).weigh(2, confirmed).status() == 403
    expect job.weigh(2, confirmed).status() == 201
    expect job.show().int_at("balance.surplus") == 21
  })
}

test "the room for rounding can't be used again by each return" {
  with_server(() => {
    job = mill.knitting_job()
    for _ in 0..20 { _ = job.dispatch(reading(100)) }
    _ = job.bring_back("panels", reading(2000))
    expect job.bring_back("waste", reading(20)).status() == 201
    expect job.bring_back("waste", reading(20)).status() == 409

    // With this one, there are 23 weighings.
    expect conflict(job.bring_back("waste", reading(4))) == "more_than_held"
    expect job.bring_back("waste", reading(3)).status() == 201
  })
}

test "a refusal for a surplus gives the grams, whether it's of a return or of a void" {
  with_server(() => {
    job = mill.knitting_job()
    _ = job.dispatch(reading(1000))
    too_much = job.bring_back("panels", reading(1003))
    expect conflict(too_much) == "more_than_held"
    expect too_much.text_at("error") == "that's 1003 dry grams, and only 1000 are held"

    null_for_a_return = reading(900).replace(`}`, `,"accept_surplus":null}`)
    expect job.weigh(1, null_for_a_return).status() == 400
    expect job.weigh(1, reading(1002)).status() == 201

    voided = job.void(1, `{"accept_surplus":null}`)
    expect conflict(voided) == "more_than_held"
    expect voided.text_at("error") == "that would leave job 1 with a surplus of 1002 dry grams"

    // A job with a surplus holds nothing.
    expect job.bring_back("waste", reading(2)).text_at("error")
      == "that's 2 dry grams, and only 0 are held"
  })
}

test "when two clerks weigh one report at once, it counts once" {
  with_server(() => {
    job = mill.knitting_job()
    _ = job.dispatch(reading(1000))
    (clerks, id) = ([job.clerk, mill.clerk()], job.report("panels").int_at("id"))
    statuses = tasks.map_index(2, i => job.with_clerk(clerks[i]).weigh(id, reading(300)).status())
    expect statuses.sorted() == [201, 409]
    expect job.show().int_at("balance.returned") == 300
  })
}
