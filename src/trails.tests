import keys
import server/scenarios { Reply }
import ./mill { admin, reading, with_server }

with scenarios
with Keys, keys.KeyChecks = mill.fake_keys()

// One figure of each of a trail's jobs.
fn column(shown: Reply, name: Str) -> List<Int> {
  List.filled_by(shown.int_at("jobs.size"), at => shown.int_at("jobs.{at}.{name}"))
}

test "each job from dyer to knitter has the same trail, which adds up the lot" {
  with_server(() => {
    (dyer, winder, knitter) = mill.three_jobs()
    _ = dyer.hand_to(winder, `{"gross_grams":102001,"packaging_grams":500,"moisture_percent":16}`)
    _ = winder.hand_to(knitter, reading(98_800, "14"))
    _ = knitter.bring_back("panels", reading(91_000, "12"))
    _ = knitter.bring_back("waste", reading(3000, "12"))
    expect dyer.close().json_at("charge") == "0.00"
    closing = knitter.close()
    expect closing.int_at("lost_grams") == 2248 and closing.int_at("allowed_grams") == 1700
    expect closing.json_at("charge") == "82.20"

    shown = dyer.trail()
    expect winder.trail().body == shown.body and knitter.trail().body == shown.body
    expect shown.json_at("dry_grams")
      == `{"from_mill":86000,"surplus":0,"to_mill":80080,"waste":2640,"held":292,"lost":2987,"rounding":1}`
    expect shown.json_at("charge") == "82.20" and shown.json_at("jobs.2.charge") == "82.20"
    expect shown.text_at("jobs.2.status") == "closed"
    expect shown.json_at("jobs.1")
      == [
        copy admin().get("/jobs").json_at("items.1").trim_suffix(`}`),
        `"status":"open"`,
        "\"balance\":{winder.show().json_at("balance")}",
        `"handed_in":85260,"handed_on":84968,"charge":0.00}`,
      ].join(",")
  })
}

test "a job with nothing booked is alone on its trail" {
  with_server(() => {
    (dyer, winder, _) = mill.three_jobs()
    expect dyer.hand_to(winder, reading(1000), "waste").status() == 409
    shown = winder.trail()
    expect column(shown, "id") == [2] and shown.json_at("charge") == "0.00"
    expect shown.json_at("dry_grams")
      == `{"from_mill":0,"surplus":0,"to_mill":0,"waste":0,"held":0,"lost":0,"rounding":0}`
  })
}

test "a trail is only for clerks and managers" {
  with_server(() => {
    (dyer, winder, _) = mill.three_jobs()
    _ = dyer.hand_to(winder, reading(1000))
    for id in [1, 2, 99] {
      expect dyer.workshop.client.get("/jobs/{id}/trail").status() == 403
    }

    expect mill.manager().get("/jobs/1/trail").status() == 200
    expect dyer.clerk.get("/jobs/99/trail").status() == 404
  })
}

test "a trail has waste and returns as they were weighed, with no surplus taken out" {
  with_server(() => {
    (dyer, winder, _) = mill.three_jobs()
    _ = dyer.hand_to(winder, mill.accepting_surplus(reading(88_000)))
    _ = dyer.bring_back("waste", mill.accepting_surplus(reading(50)))
    expect dyer.show().int_at("balance.waste") == 0
      and dyer.show().int_at("balance.surplus") == 2050
    expect dyer.trail().json_at("dry_grams")
      == `{"from_mill":86000,"surplus":2050,"to_mill":0,"waste":50,"held":88000,"lost":0,"rounding":0}`

    _ = dyer.bring_back("leftover_yarn", mill.accepting_surplus(reading(70)))
    expect dyer.trail().int_at("dry_grams.to_mill") == 70
  })
}

test "a trail splits a surplus as the job's page does, by weighed_on" {
  with_server(() => {
    job = mill.knitting_job()
    _ = job.dispatch(reading(1000))
    _ = job.bring_back("waste", reading(50))
    (weighed_on, waste) = each(("2027-03-01", 50), ("2027-02-28", 0))
    _ = job.bring_back("panels", mill.accepting_surplus(reading(1000, on: weighed_on)))
    expect job.trail().json_at("jobs.0.balance") == job.show().json_at("balance")
    expect column(job.trail(), "balance.waste") == [waste]
  })
}

test "a trail lists each job once, though yarn splits, joins and goes back" {
  with_server(() => {
    (dyer, winder, knitter) = mill.three_jobs()
    _ = dyer.hand_to(winder, reading(50_000))
    _ = dyer.hand_to(knitter, reading(30_000))
    _ = winder.hand_to(dyer, reading(10_000), "leftover_yarn")
    _ = winder.hand_to(knitter, reading(39_000))
    _ = knitter.dispatch(reading(5000))

    shown = knitter.trail()
    expect column(shown, "id") == [1, 2, 3]
    expect column(shown, "handed_in") == [10_000, 50_000, 69_000]
    expect column(shown, "handed_on") == [80_000, 49_000, 0]
    expect column(shown, "balance.held") == [16_000, 1000, 74_000]
    expect shown.int_at("dry_grams.from_mill") == 91_000
      and shown.int_at("dry_grams.held") == 91_000
  })
}

test "a voided hand-over joins nothing, and a reopened closing charges nothing" {
  with_server(() => {
    (dyer, _, knitter) = mill.three_jobs()
    _ = dyer.hand_to(knitter, reading(95_000, "10"))
    _ = knitter.bring_back("panels", reading(95_000, "16"))
    _ = knitter.close()
    expect column(dyer.trail(), "id") == [1, 3] and dyer.trail().json_at("charge") == "598.50"

    _ = knitter.reopen()
    expect dyer.trail().json_at("charge") == "0.00"
    _ = knitter.void(3, mill.confirmed)
    for job in [dyer, knitter] {
      shown = job.trail()
      expect column(shown, "id") == [job.id]
      expect column(shown, "handed_in") == [0] and column(shown, "handed_on") == [0]
    }
  })
}

test "a return and a dispatch that were entered separately stay separate" {
  with_server(() => {
    (dyer, winder, _) = mill.three_jobs()
    _ = dyer.bring_back("processed_yarn", reading(1000))
    _ = winder.dispatch(reading(1000))
    expect column(dyer.trail(), "id") == [1] and dyer.trail().int_at("dry_grams.to_mill") == 1000
    expect winder.trail().int_at("dry_grams.from_mill") == 1000
  })
}
