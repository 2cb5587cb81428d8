import json
import keys
import sql
import tasks
import server/scenarios { Reply }
import ./mill { admin, conflict, reading, report_statuses, with_server }

with scenarios
with Keys, keys.KeyChecks = mill.fake_keys()

test "closing a job charges the loss beyond its allowance" {
  with_server(() => {
    job = mill.knitting_job()
    _ = job.dispatch(reading(10_000, "15"))
    _ = job.bring_back("panels", reading(8000, "10"))
    _ = job.bring_back("leftover_yarn", reading(625, "12"))
    _ = job.bring_back("waste", reading(250))

    open = job.show()
    expect open.int_at("closings.size") == 0 and open.json_at("if_closed_now.charge") == "49.50"
    expect job.with_clerk(job.workshop.client).close().status() == 403

    closing = job.close()
    expect closing.int_at("allowed_grams") == 170 and closing.int_at("excess_grams") == 330
    expect closing.json_at("charge") == "49.50"
    expect job.show().json_at("balance")
      == `{"sent":8500,"returned":7750,"held":0,"waste":250,"lost":500,"surplus":0}`
    expect job.show().int_at("dispatches.0.lost") == 500
      and job.show().int_at("dispatches.0.held") == 0
  })
}

test "a job can't close while a report is waiting to be weighed" {
  with_server(() => {
    job = mill.knitting_job()
    _ = job.report("panels")
    expect conflict(job.close()) == "reports_pending"
    _ = job.reject(1, "wrong job")
    expect job.close().status() == 200
  })
}

fn listed_ids(page: Reply) -> List<Int> {
  List.filled_by(page.int_at("items.size"), at => page.int_at("items.{at}.id"))
}

// Job 2 has a neighbor on each side, so a comparison that's loose in either direction shows.
test "only a job's own reports hold up its closing, and a list has only what it's asked for" {
  with_server(() => {
    (first, job) = (mill.knitting_job(), mill.knitting_job("Others"))
    for one in [first, job, job.another()] {
      _ = one.dispatch(reading(10_000))
      _ = one.report("leftover_yarn")
    }

    _ = job.weigh(2, reading(9000))
    expect listed_ids(job.clerk.get("/jobs?workshop_id=1")) == [1]
    expect listed_ids(job.clerk.get("/jobs?workshop_id=2")) == [2, 3]
    expect listed_ids(job.clerk.get("/reports?job_id=2")) == [2]

    expect job.close().json_at("charge") == "120.00"
    expect report_statuses() == ["pending", "weighed", "pending"]
  })
}

test "nothing is added to a closed job" {
  with_server(() => {
    (job, other) = (mill.knitting_job(), mill.knitting_job("Others"))
    _ = job.close()
    for reply in [job.dispatch(reading(10)), job.report("waste"), job.close()] {
      expect conflict(reply) == "job_closed"
    }

    expect job.clerk.get("/jobs?status=open").int_at("items.0.id") == other.id
    expect job.clerk.get("/jobs?status=closed").int_at("items.size") == 1
    expect mill.database_refuses(
      "insert into weighing values (9, 1, 'dispatch', 10, 0, 0, now(), now(), 1)",
      "booked_on_open_job",
    )
  })
}

test "when two clerks close a job at once, it's charged once" {
  with_server(() => {
    job = mill.knitting_job()
    _ = job.dispatch(reading(1000))
    desks = [job, job.with_clerk(mill.clerk())]
    expect tasks.map_index(2, i => desks[i].close().status()).sorted() == [200, 409]
    expect job.show().int_at("closings.size") == 1
  })
}

test "a report that races a closing either stops it or is refused" {
  with_server(() => {
    job = mill.knitting_job()
    (closed, reported) = simulate(only: [], () => {
      tasks.all(() => job.close().status(), () => job.report("panels").status())
    })

    expect (closed, reported) == (200, 409) or (closed, reported) == (409, 201)
  })
}

test "a dispatch that races a closing is either settled or refused" {
  with_server(() => {
    job = mill.knitting_job()
    second_desk = job.with_clerk(mill.clerk())
    (lost, sent) = simulate(only: [], () => {
      tasks.all(
        () => job.close().int_at("lost_grams"),
        () => second_desk.dispatch(reading(70)).status(),
      )
    })

    expect (lost, sent) == (70, 201) or (lost, sent) == (0, 409)
  })
}

test "the database refuses a closing whose figures aren't its own job's" {
  with_server(() => {
    (job, other) = (mill.knitting_job(), mill.knitting_job("Others"))
    _ = job.dispatch(reading(1001, "12.5"))
    _ = job.bring_back("panels", reading(501, "12.5"))
    _ = other.dispatch(reading(5000))

    wrong: List<(Sql, Str)> = [
      ("5000, 18, 4982, 747.30", "closing_has_its_jobs_loss"),
      ("437, 18, 419, 62.85", "closing_has_its_jobs_loss"),
      ("436, 17, 419, 62.85", "closing_is_on_its_jobs_terms"),
      ("436, 18, 436, 65.40", "closing_is_on_its_jobs_terms"),
      ("436, 18, 418, 62.71", "closing_is_on_its_jobs_terms"),
    ]

    for (figures, rule) in wrong {
      expect mill.database_refuses("{mill.add_closing} {figures}, '2027-03-01', 1", rule)
    }

    report = job.report("waste").int_at("id")
    expect mill.database_refuses(
      "{mill.add_closing} 436, 18, 418, 62.70, '2027-03-01', 1",
      "closing_waits_for_reports",
    )
    _ = job.reject(report)
    expect job.close().json_at("charge") == "62.70"
  })
}

// ## Rejecting what's pending

test "a manager closes a job whose workshop keeps a report pending" {
  with_server(() => {
    (job, manager) = (mill.knitting_job(), mill.manager())
    _ = job.dispatch(reading(10_000))
    _ = job.bring_back("panels", reading(9000))
    _ = (job.report("waste"), job.report("leftover_yarn"), job.another().report("waste"))

    expect conflict(job.close()) == "reports_pending"
    expect job.close_rejecting(job.clerk).status() == 403
    expect job.close_rejecting(manager, "").status() == 400
    expect report_statuses() == ["weighed", "pending", "pending", "pending"]

    closing = job.close_rejecting(manager)
    expect ["lost_grams", "allowed_grams", "excess_grams", "charge"].map(at => closing.json_at(at))
      == ["1000", "200", "800", "120.00"]
    after = report_statuses()
    expect after == ["weighed", "rejected: nothing arrived", "rejected: nothing arrived", "pending"]

    expect job.reopen(by: manager).status() == 200
    expect report_statuses() == after
  })
}

test "a closing doesn't reject yarn that has reached the mill" {
  with_server(() => {
    (job, manager) = (mill.knitting_job(), mill.manager())
    _ = job.dispatch(reading(10_000))
    slip = job.bring_back("panels", reading(900)).int_at("id")
    _ = job.void(slip)
    _ = job.report("waste")

    refused = job.close_rejecting(manager)
    expect conflict(refused) == "reports_pending"
    expect report_statuses() == ["pending", "pending"]

    _ = job.weigh(1, reading(9000))
    expect job.close_rejecting(manager).json_at("charge") == "120.00"
    expect report_statuses() == ["weighed", "rejected: nothing arrived"]
  })
}

test "a closing's reason has a rejection's limits, and a clerk may give none" {
  with_server(() => {
    job = mill.knitting_job()
    for reason in [`""`, json.quote("羊".repeat(1001)), "5", "false", `["why"]`] {
      body = "\{\"reject_pending\":{reason}\}"
      expect job.with_clerk(admin()).close(body).status() == 400
      expect job.close(body).status() == 403
    }

    expect job.close_rejecting(job.clerk).status() == 403
    _ = job.report("waste")
    expect job.close_rejecting(admin(), "羊".repeat(1000)).status() == 200
    expect conflict(job.close_rejecting(admin())) == "job_closed"
    expect report_statuses() == ["rejected: {"羊".repeat(1000)}"]
  })
}

test "a body that gives no reason makes no difference to a closing" {
  with_server(() => {
    model = mill.knitting_job()
    for body in ["", `{}`, `{"reject_pending":null}`, `{"note":"done"}`, "[]", "not JSON"] {
      job = model.another()
      report = job.report("waste").int_at("id")
      expect conflict(job.with_clerk(admin()).close(body)) == "reports_pending"
      _ = job.reject(report)
      expect job.close(body).status() == 200
    }
  })
}

// ## Reopening

test "a manager reopens a job for yarn that turns up late" {
  with_server(() => {
    job = mill.knitting_job()
    _ = job.dispatch(reading(1000))
    expect conflict(job.reopen()) == "job_open"
    expect job.close().json_at("charge") == "147.00"

    expect job.reopen(by: job.clerk).status() == 403
    expect job.reopen().status() == 200
    expect job.show().int_at("balance.held") == 1000
    expect job.clerk.get("/jobs?status=open").int_at("items.size") == 1

    _ = job.bring_back("leftover_yarn", reading(970))
    expect job.close().json_at("charge") == "1.50"
  })
}
