import keys
import server/scenarios
import ./mill { OpenJob, conflict, lost_allowed_charge, reading, with_server }

with scenarios
with Keys, keys.KeyChecks = mill.fake_keys()

test "when a dispatch is voided, its returns move to the next oldest" {
  with_server(() => {
    job = mill.knitting_job()
    _ = job.dispatch(reading(9000))
    _ = job.dispatch(reading(900))
    _ = job.bring_back("panels", reading(300))
    expect job.with_clerk(job.workshop.client).void(1).status() == 403
    expect job.void(1).text_at("voided_on") == "2027-03-01"
    expect conflict(job.void(1)) == "already_voided"

    shown = job.show()
    expect shown.int_at("balance.sent") == 900 and shown.int_at("dispatches.0.held") == 600
    expect shown.int_at("dispatches.size") == 1 and shown.int_at("weighings.size") == 3
  })
}

test "a voided return has to be weighed again before the job closes" {
  with_server(() => {
    job = mill.knitting_job()
    _ = job.dispatch(reading(1000))
    _ = job.bring_back("panels", reading(99))
    _ = job.void(2)
    expect conflict(job.close()) == "reports_pending"
    expect job.weigh(1, reading(990)).status() == 201
    expect job.close().int_at("lost_grams") == 10
    expect conflict(job.void(3)) == "job_closed"
  })
}

test "a void is refused for a closed job before it's refused as a repeat" {
  with_server(() => {
    job = mill.knitting_job()
    _ = (job.dispatch(reading(1000)), job.void(1))
    expect job.close().json_at("charge") == "0.00"
    expect conflict(job.void(1)) == "job_closed"
    _ = job.reopen()
    expect conflict(job.void(1)) == "already_voided"
  })
}

// ## A void that leaves a surplus

// Weighings 1 and 2 sent it 8,500 and 1,000 grams, and 8,100 came back.
fn twice_sent_job() -> OpenJob {
  job = mill.knitting_job()
  _ = (job.dispatch(reading(8500)), job.dispatch(reading(1000)))
  _ = job.bring_back("panels", reading(8100))
  job
}

test "voiding the wrong dispatch doesn't wipe out a loss" {
  with_server(() => {
    job = twice_sent_job()
    for body in ["", `{}`, `{"accept_surplus":false}`, `{"accept_surplus":null}`] {
      expect conflict(job.void(1, body)) == "more_than_held"
    }

    expect job.show().int_at("balance.held") == 1400
    expect job.void(2).status() == 200
    expect lost_allowed_charge(job.close()) == "400 170 34.50"
  })
}

test "a void's body has accept_surplus, and nothing else" {
  with_server(() => {
    job = twice_sent_job()
    for body in [
      `{"accept_surplus":"yes"}`,
      `{"accept_surplus":1}`,
      `{"accept":true}`,
      `{"accept_surplus":true,"reason":"a slip"}`,
      `{"accept_surplus":true`,
      "true",
      "null",
      "[]",
      " ",
    ] {
      // That's so even if there's nothing to confirm, or no such weighing.
      for id in [1, 2, 3, 99] { expect job.void(id, body).status() == 400 }
    }

    expect job.clerk.post("/weighings/1/void", "accept_surplus=true", :form).status() == 400
    expect job.with_clerk(job.workshop.client).void(1, mill.confirmed).status() == 403
    expect job.show().int_at("balance.held") == 1400
  })
}

test "a clerk can confirm the surplus, and voiding a return needs no confirmation" {
  with_server(() => {
    job = twice_sent_job()
    expect job.void(1, mill.confirmed).status() == 200
    expect job.show().int_at("balance.surplus") == 7100
    expect conflict(job.void(1)) == "already_voided"

    waste = job.bring_back("waste", mill.accepting_surplus(reading(50))).int_at("id")
    expect job.show().int_at("balance.surplus") == 7150
    expect job.void(waste).status() == 200
    expect job.show().int_at("balance.surplus") == 7100
  })
}

test "a void may leave a gram of surplus for each weighing that still counts" {
  with_server(() => {
    first = mill.knitting_job()
    second = first.another()
    for job in [first, second] {
      _ = (job.dispatch(reading(1000)), job.dispatch(reading(500)))
    }

    _ = (first.bring_back("panels", reading(1002)), second.bring_back("panels", reading(1003)))
    expect first.void(2).status() == 200 and first.show().int_at("balance.surplus") == 2
    expect conflict(second.void(4)) == "more_than_held"

    _ = second.dispatch(reading(450))
    expect second.void(4).status() == 200 and second.show().int_at("balance.held") == 447
  })
}
