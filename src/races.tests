// Requests that overlap. A simulation tries few orders of a whole server's tasks, so these slow the
// database down, and start one request at each point of the other.
import keys
import sql
import tasks
import server/db
import server/scenarios { Reply, TestClient, day, move_clock, set_peer, wait }
import server/test_db
import ./mill { OpenJob, Person, admin, conflict, reading, with_server }

with scenarios
with Keys, keys.KeyChecks = mill.fake_keys()

const round_trip = 10ms

// More round trips than a request makes.
const max_head_start = 16

// Gives `first` a head start, in half round trips, which may be negative. Returns both results.
fn overlap<A: Owned, B: Owned>(
  head_start: Int,
  first: concurrent fn() -> A,
  second: concurrent fn() -> B,
) -> (A, B) {
  set_peer("sql", :slow(round_trip))
  results = tasks.all(
    () => {
      wait(round_trip / 2 * max(-head_start, 0))
      first()
    },
    () => {
      wait(round_trip / 2 * max(head_start, 0))
      second()
    },
  )
  set_peer("sql", :ok)
  results
}

// Runs `first` and `second` together on a new job for each head start, in half round trips.
// `second` is given what `prepare` returned. Returns each different outcome: the two statuses, and
// how the job was left.
fn race(
  prepare: fn(OpenJob) -> Int,
  first: concurrent fn(OpenJob) -> Int,
  second: concurrent fn(OpenJob, Int) -> Int,
) -> List<Text> {
  // One account's writes take turns, so each request has a clerk of its own.
  (model, second_clerk) = (mill.knitting_job(), mill.clerk())
  var outcomes = List<Text>()
  for head_start in -2 * max_head_start..=2 * max_head_start {
    job = model.another()
    _ = job.dispatch(reading(1000))
    id = prepare(job)

    statuses = overlap(head_start, () => first(job), () => second(job.with_clerk(second_clerk), id))

    shown = job.show()
    charges =
      List.filled_by(shown.int_at("closings.size"), at => shown.json_at("closings.{at}.charge"))
    outcomes.push_unique(
      "{statuses} {shown.text_at("status")} lost {shown.int_at("balance.lost")} charged [{charges.join(" ")}]"
    )
  }

  outcomes.sorted()
}

fn close(job: OpenJob) -> Int { job.close().status() }
fn reopen(job: OpenJob) -> Int { job.reopen().status() }

test "a closing and a dispatch" {
  with_server(() => {
    expect race(_ => 0, close, (job, _) => job.dispatch(reading(1000)).status()) == [
      "(200, 201) closed lost 2000 charged [294.00]",
      "(200, 409) closed lost 1000 charged [147.00]",
    ]
  })
}

test "a closing and a report" {
  with_server(() => {
    expect race(_ => 0, close, (job, _) => job.report("panels").status())
      == ["(200, 409) closed lost 1000 charged [147.00]", "(409, 201) open lost 0 charged []"]
  })
}

test "a closing and the weighing of the last report" {
  with_server(() => {
    expect race(
      job => job.report("panels").int_at("id"),
      close,
      (job, id) => job.weigh(id, reading(900)).status(),
    ) == ["(200, 201) closed lost 100 charged [12.00]", "(409, 201) open lost 0 charged []"]
  })
}

test "a closing and the rejection of the last report" {
  with_server(() => {
    expect race(
      job => job.report("panels").int_at("id"),
      close,
      (job, id) => job.reject(id).status(),
    ) == ["(200, 200) closed lost 1000 charged [147.00]", "(409, 200) open lost 0 charged []"]
  })
}

test "the voids of two dispatches, of which only one can be spared" {
  with_server(() => {
    expect race(
      job => {
        id = job.dispatch(reading(1000)).int_at("id")
        _ = job.bring_back("panels", reading(900))
        id
      },
      job => job.void(job.show().int_at("weighings.0.id")).status(),
      (job, id) => job.void(id).status(),
    ) == ["(200, 409) open lost 0 charged []", "(409, 200) open lost 0 charged []"]
  })
}

test "a void of a dispatch, and a return that needs that dispatch" {
  with_server(() => {
    expect race(
      job => job.report("panels").int_at("id"),
      job => job.void(job.show().int_at("weighings.0.id")).status(),
      (job, id) => job.weigh(id, reading(900)).status(),
    ) == ["(200, 409) open lost 0 charged []", "(409, 201) open lost 0 charged []"]
  })
}

test "a closing and a void" {
  with_server(() => {
    expect race(
      job => job.dispatch(reading(1000)).int_at("id"),
      close,
      (job, id) => job.void(id).status(),
    )
      == [
        "(200, 200) closed lost 1000 charged [147.00]",
        "(200, 409) closed lost 2000 charged [294.00]",
      ]
  })
}

test "two closings" {
  with_server(() => {
    expect race(_ => 0, close, (job, _) => close(job)) == [
      "(200, 409) closed lost 1000 charged [147.00]",
      "(409, 200) closed lost 1000 charged [147.00]",
    ]
  })
}

test "a reopening and a second closing" {
  with_server(() => {
    expect race(close, close, (job, _) => reopen(job)) == [
      "(200, 200) closed lost 1000 charged [147.00 147.00]",
      "(409, 200) open lost 0 charged [147.00]",
    ]
  })
}

// ## Corrections

fn correct_price(job: OpenJob) -> Int { job.correct(`{"price_per_dry_kg":10}`).status() }

test "a closing and a correction" {
  with_server(() => {
    expect race(_ => 0, close, (job, _) => correct_price(job)) == [
      "(200, 200) closed lost 1000 charged [9.80]",
      "(200, 409) closed lost 1000 charged [147.00]",
    ]
  })
}

test "when one manager corrects the price and another the yarn, both corrections last" {
  with_server(() => {
    (model, manager) = (mill.knitting_job(), mill.manager())
    for head_start in -2 * max_head_start..=2 * max_head_start {
      job = model.another()
      expect overlap(
        head_start,
        () => correct_price(job),
        () => job.correct(`{"yarn":"navy"}`, by: manager).status(),
      ) == (200, 200)

      page = job.show()
      expect page.text_at("yarn") == "navy" and page.json_at("terms.price_per_dry_kg") == "10.00"
    }
  })
}

// ## A closing that rejects what's pending

fn close_rejecting(job: OpenJob) -> Int { job.close_rejecting(admin()).status() }

test "a report that's filed as a manager closes the job is either rejected or refused" {
  with_server(() => {
    expect race(job => job.report("waste").status(), close_rejecting, (job, _) => {
      filed = job.report("panels")
      expect filed.status() == 201 or conflict(filed) == "job_closed"
      filed.status()
    })
      == [
        "(200, 201) closed lost 1000 charged [147.00]",
        "(200, 409) closed lost 1000 charged [147.00]",
      ]

    expect admin().get("/reports?status=pending").int_at("items.size") == 0
  })
}

test "a report that's weighed as a manager closes the job either counts or is rejected" {
  with_server(() => {
    expect race(
      job => job.report("panels").int_at("id"),
      close_rejecting,
      (job, id) => job.weigh(id, reading(900)).status(),
    )
      == [
        "(200, 201) closed lost 100 charged [12.00]",
        "(200, 409) closed lost 1000 charged [147.00]",
      ]
  })
}

test "a return that's voided as a manager closes the job either counts or stops the closing" {
  with_server(() => {
    expect race(
      job => job.bring_back("panels", reading(900)).int_at("id"),
      close_rejecting,
      (job, id) => job.void(id).status(),
    ) == ["(200, 409) closed lost 100 charged [12.00]", "(409, 200) open lost 0 charged []"]
  })
}

test "a workshop can't hold off a closing by filing reports without a pause" {
  set_time_limit(5m)
  with_server(() => {
    job = mill.knitting_job()
    desks = List.filled_by(4, _ => mill.hire(admin(), "workshop", job.workshop.id).client)
    set_peer("sql", :slow(round_trip))
    (_, closed) = tasks.all(
      () => tasks.map_index(desks.size, at => {
        wait(round_trip * at * 2)
        for _ in 0..100 {
          if desks[at].post("/jobs/{job.id}/reports", `{"kind":"waste"}`).status() == 409 { return }
        }

        panic("the job is still open")
      }),
      () => {
        wait(round_trip * 30)
        close_rejecting(job)
      },
    )

    expect closed == 200
    expect admin().get("/reports?status=pending").int_at("items.size") == 0
  })
}

// ## Hand-overs

// `from` was sent 1,000 g, and has reported yarn.
data Route { from: OpenJob, to: OpenJob, report_id: Int }

fn Route.weigh(self) -> Reply {
  @from.weigh(@report_id, mill.handing_to(reading(900), @to.id))
}

fn Route.with_clerk(self, clerk: TestClient) -> Route {
  Route { ..self, from: @from.with_clerk(clerk), to: @to.with_clerk(clerk) }
}

// Like `race`, on two new jobs at different workshops. Both requests are given what `prepare`
// returned. An outcome has the grams that each job holds or has lost, and what they were charged.
fn race_on_route(
  prepare: fn(Route) -> Int,
  first: concurrent fn(Route, Int) -> Int,
  second: concurrent fn(Route, Int) -> Int,
) -> List<Text> {
  (dyers, knitters) = (mill.knitting_job("Dyers"), mill.knitting_job())
  var outcomes = List<Text>()
  for head_start in -2 * max_head_start..=2 * max_head_start {
    (from, to) = (dyers.another(), knitters.another())
    _ = from.dispatch(reading(1000))
    route = Route { from, to, report_id: from.report("processed_yarn").int_at("id") }
    id = prepare(route)
    statuses = overlap(
      head_start,
      () => first(route.with_clerk(from.clerk), id),
      () => second(route.with_clerk(to.clerk), id),
    )

    pages = [from.show(), to.show()]
    out = pages.map(page => page.int_at("balance.held") + page.int_at("balance.lost"))
    charges = pages
      .filter(page => page.text_at("status") == "closed")
      .map(page => page.json_at("closings.0.charge"))
    outcomes.push_unique("{statuses} out {out} charged [{charges.join(" ")}]")
  }

  outcomes.sorted()
}

fn hand_over(route: Route, _: Int) -> Int { route.weigh().status() }

test "a hand-over and the closing of the job that it's to" {
  with_server(() => {
    expect race_on_route(_ => 0, hand_over, (route, _) => close(route.to))
      == ["(201, 200) out [100, 900] charged [132.30]", "(409, 200) out [1000, 0] charged [0.00]"]
  })
}

test "a hand-over and a plain weighing of the same report" {
  with_server(() => {
    expect race_on_route(
      _ => 0,
      hand_over,
      (route, _) => route.from.weigh(route.report_id, reading(800)).status(),
    ) == ["(201, 409) out [100, 900] charged []", "(409, 201) out [200, 0] charged []"]
  })
}

test "two hand-overs in opposite directions" {
  with_server(() => {
    expect race_on_route(
      route => route.to.report("leftover_yarn").int_at("id"),
      hand_over,
      (route, id) => {
        body = mill.accepting_surplus(mill.handing_to(reading(50), route.from.id))
        route.to.weigh(id, body).status()
      },
    ) == ["(201, 201) out [150, 850] charged []"]
  })
}

test "the void of a hand-over's return and the closing of the other job" {
  with_server(() => {
    expect race_on_route(
      route => route.weigh().int_at("id"),
      (route, id) => route.from.void(id).status(),
      (route, _) => close(route.to),
    ) == ["(200, 200) out [1000, 0] charged [0.00]", "(409, 200) out [100, 900] charged [132.30]"]
  })
}

test "the void of a hand-over's dispatch and the closing of the other job" {
  with_server(() => {
    expect race_on_route(
      route => route.weigh().int_at("hand_over.weighing_id"),
      (route, id) => route.from.void(id).status(),
      (route, _) => close_rejecting(route.from),
    ) == ["(200, 409) out [1000, 0] charged []", "(409, 200) out [100, 900] charged [12.00]"]
  })
}

test "the voids of both halves" {
  with_server(() => {
    expect race_on_route(
      route => route.weigh().int_at("id"),
      (route, id) => route.from.void(id).status(),
      (route, id) => route.to.void(id + 1).status(),
    ) == ["(200, 409) out [1000, 0] charged []", "(409, 200) out [1000, 0] charged []"]
  })
}

// ## A booking and the end of its month

// Runs `statement` in a transaction that stays open for 300 round trips.
fn hold_open(statement: Sql) {
  with db.Pool = db.new_pool(), db.Db = test_db.of_scene() {
    db.transaction(tx => {
      _ = tx.execute_and_count(db.unchecked(statement))
      for _ in 0..300 { _ = tx.one<Int>("select 1") }
    })
  }
}

fn read_march_in_april(job: OpenJob) -> Reply {
  wait(round_trip * 100)
  move_clock(day * 31)
  job.statement("2027-03")
}

test "a statement isn't final until a booking that's under way has been saved" {
  with_server(() => {
    job = mill.knitting_job()
    set_peer("sql", :slow(round_trip))
    (_, march) = tasks.all(
      () => hold_open("{mill.add_dispatch} '2027-03-01', 1"),
      () => read_march_in_april(job),
    )

    expect march.json_at("is_final") == "true" and march.int_at("dry_grams.sent") == 10
    expect job.statement("2027-03").body == march.body
  })
}

test "a booking that had only chosen its date goes into the next month" {
  with_server(() => {
    job = mill.knitting_job()
    set_peer("sql", :slow(round_trip))
    (_, booked, march) = tasks.all(
      () => hold_open("lock table weighing in exclusive mode"),
      () => {
        wait(round_trip * 20)
        job.dispatch(reading(1000))
      },
      () => read_march_in_april(job),
    )

    expect booked.text_at("booked_on") == "2027-04-01" and march.json_at("is_final") == "true"
    expect job.statement("2027-03").body == march.body
  })
}

test "both halves go into the next month if the second's becomes final as they're booked" {
  with_server(() => {
    (dyer, winder, _) = mill.three_jobs()
    _ = dyer.report("processed_yarn")
    set_peer("sql", :slow(round_trip))
    (_, returned, march) = tasks.all(
      () => hold_open("lock table weighing in exclusive mode"),
      () => {
        wait(round_trip * 20)
        dyer.weigh(1, mill.handing_to(reading(1000), winder.id))
      },
      () => read_march_in_april(winder),
    )

    expect returned.text_at("booked_on") == "2027-04-01" and march.json_at("is_final") == "true"
    expect winder.show().text_at("weighings.0.booked_on") == "2027-04-01"
    expect winder.statement("2027-03").body == march.body
  })
}

test "a statement isn't final until a correction that's under way has been saved" {
  with_server(() => {
    job = mill.knitting_job()
    _ = job.dispatch(reading(1000))
    set_peer("sql", :slow(round_trip))
    (_, march) = tasks.all(
      () => hold_open("{mill.add_correction} '2027-03-01', 1"),
      () => read_march_in_april(job),
    )

    expect march.json_at("is_final") == "true" and march.text_at("jobs.0.yarn") == "grey"
    expect job.statement("2027-03").body == march.body
  })
}

test "a correction that had only chosen its date goes into the next month" {
  with_server(() => {
    job = mill.knitting_job()
    _ = job.dispatch(reading(1000))
    set_peer("sql", :slow(round_trip))
    (_, status, march) = tasks.all(
      () => hold_open("lock table correction in exclusive mode"),
      () => {
        wait(round_trip * 20)
        correct_price(job)
      },
      () => read_march_in_april(job),
    )

    expect status == 200 and march.json_at("is_final") == "true"
    expect job.statement("2027-03").body == march.body
    expect job.statement("2027-04").json_at("jobs.0.terms.price_per_dry_kg") == "10.00"
  })
}

// ## A write and the end of its token

type Write =
  | add_account
  | make_token
  | add_workshop
  | set_allowance
  | open_job
  | dispatch
  | report
  | weigh
  | reject
  | void
  | close
  | reopen
  | correct
  | make_month_final

// Returns its method, path and body, with new rows for it to act on.
fn Write.request(self, model: OpenJob, account_id: Int) -> (Text, Text, Text) {
  (open, empty, closed) = (model.another(), model.another(), model.another())
  (weighing, report) =
    (open.dispatch(reading(1000)).int_at("id"), open.report("waste").int_at("id"))
  _ = closed.close()
  unread = admin().post("/workshops", "\{\"name\":\"Unread by {account_id}\"\}").int_at("id")
  match self {
    :add_account => ("POST", "/accounts", `{"name":"Eve","role":"clerk"}`)
    :make_token => ("POST", "/accounts/{account_id}/token", "")
    :add_workshop => ("POST", "/workshops", "\{\"name\":\"No. {account_id}\"\}")
    :set_allowance => ("PUT", "/processes/dyeing", "\{\"allowance_percent\":{account_id % 100}\}")
    :open_job =>
      ("POST", "/jobs", `{"workshop_id":1,"process":"knitting","yarn":"grey","price_per_dry_kg":1}`)
    :dispatch => ("POST", "/jobs/{open.id}/dispatches", reading(10))
    :report => ("POST", "/jobs/{open.id}/reports", `{"kind":"waste"}`)
    :weigh => ("POST", "/reports/{report}/weigh", reading(10))
    :reject => ("POST", "/reports/{report}/reject", `{"reason":"never came"}`)
    :void => ("POST", "/weighings/{weighing}/void", "")
    :close => ("POST", "/jobs/{empty.id}/close", "")
    :reopen => ("POST", "/jobs/{closed.id}/reopen", "")
    :correct => ("POST", "/jobs/{open.id}/correct", `{"yarn":"navy"}`)
    :make_month_final => ("GET", "/workshops/{unread}/statements/2027-01", "")
  }
}

fn saved_rows() -> List<List<Text?>> {
  test_db.rows("""
    select md5(string_agg(line, ' ' order by line)) from (
      select account::text as line from account
      union all select workshop::text from workshop
      union all select allowance::text from allowance
      union all select job::text from job
      union all select correction::text from correction
      union all select report::text from report
      union all select weighing::text from weighing
      union all select closing::text from closing) lines
    """)
}

// Returns the reply to `request`, which mustn't save anything once `end_token` has returned.
fn overlap_token_end(
  head_start: Int,
  request: concurrent fn() -> Reply,
  end_token: concurrent fn(),
) -> Reply {
  (reply, rows_then) = overlap(head_start, request, () => {
    end_token()
    saved_rows()
  })

  expect saved_rows() == rows_then
  reply
}

test "once a token has been revoked or replaced, nothing more is saved in its name" {
  set_time_limit(5m)
  with_server(() => {
    (model, write) = (mill.knitting_job(), each(Write.all))
    var outcomes = List<Text>()
    for round_trips in -4..=max_head_start {
      manager = mill.hire(admin(), "manager")
      (method, path, body) = write.request(model, manager.id)
      ending = if round_trips % 2 == 0 { "DELETE" } else { "POST" }
      reply = overlap_token_end(
        2 * round_trips,
        () => manager.client.call(method, path, body),
        () => {
          expect admin().call(ending, "/accounts/{manager.id}/token", "").status() is 201 | 204
        },
      )

      outcomes.push_unique(if reply.status() is 200 | 201 { "saved" } else { "{reply.status()}" })
    }

    expect outcomes == ["401", "saved"]
  })
}

// Sends `request` at each head start against the revocation of a new manager's token. It's given
// him, and a clerk whose token he made. Returns each different status.
fn race_dismissal(request: concurrent fn(Person, Person) -> Reply) -> List<Int> {
  var statuses = List<Int>()
  for head_start in -max_head_start..=2 * max_head_start {
    manager = mill.hire(admin(), "manager")
    clerk = mill.hire(manager.client, "clerk")
    reply = overlap_token_end(
      head_start,
      () => request(manager, clerk),
      () => {
        expect admin().delete("/accounts/{manager.id}/token").status() == 204
      },
    )

    if reply.contains("\"token\":") {
      expect mill.holder(0, reply).client.get("/workshops").status() == 401
    }

    statuses.push_unique(reply.status())
  }

  statuses.sorted()
}

test "once a manager's token has been revoked, nothing more is saved with one that he made" {
  set_time_limit(5m)
  with_server(() => {
    job = mill.knitting_job()
    expect race_dismissal((_, clerk) => job.with_clerk(clerk.client).dispatch(reading(10)))
      == [201, 401]
  })
}

test "a token that a manager makes as he's dismissed is either refused or ended too" {
  set_time_limit(5m)
  with_server(() => {
    (other, whose) = (mill.hire(admin(), "clerk"), each(0..3))
    expect race_dismissal((manager, clerk) => {
      manager.client.post("/accounts/{[other.id, clerk.id, manager.id][whose]}/token", "")
    }) == [201, 401]
  })
}
