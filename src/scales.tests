import keys
import server/scenarios { kill, move_clock, start }
import ./mill { reading, with_server }

with scenarios
with Keys, keys.KeyChecks = mill.fake_keys()

test "a dispatch is held by the workshop, in dry grams" {
  with_server(() => {
    job = mill.knitting_job()
    expect job.dispatch(reading(10_000, "15")).int_at("dry_grams") == 8500
    expect job.show().json_at("balance")
      == `{"sent":8500,"returned":0,"held":8500,"waste":0,"lost":0,"surplus":0}`
    expect job.workshop.client.post("/jobs/{job.id}/dispatches", reading(10)).status() == 403
    expect mill.workshop("Others").client.get("/jobs/{job.id}").status() == 404
  })
}

test "an impossible reading is refused" {
  with_server(() => {
    job = mill.knitting_job()
    for body in [
      reading(0),
      reading(10_000_000),
      reading(10, "100"),
      reading(10, "-1"),
      reading(10, "12.345"),
      reading(10, on: "2027-03-02"),
      reading(10, on: "0000-01-01"),
      `{"gross_grams":500,"packaging_grams":0}`,
    ] {
      expect job.dispatch(body).status() == 400
    }

    expect job.show().int_at("weighings.size") == 0
  })
}

test "the day is the mill's own" {
  with_server(() => {
    job = mill.knitting_job()
    kill()
    move_clock(8h)  // It's now 17:00 in UTC.
    start(["MILL_TIME_ZONE=Asia/Ulaanbaatar"])
    expect job.dispatch(reading(10)).text_at("booked_on") == "2027-03-02"
  })
}

test "a retry doesn't book a dispatch twice, even if a reply is lost" {
  with_server(() => {
    job = mill.knitting_job()
    retried = mill.OpenJob { ..job, clerk: job.clerk.with_header("idempotency-key", "k") }
    _ = simulate(only: [:lost_reply], () => retried.dispatch(reading(1000)))
    expect retried.dispatch(reading(1000)).status() == 201
    expect job.show().int_at("balance.sent") == 1000
  })
}
