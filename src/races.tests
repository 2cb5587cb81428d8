// Requests that overlap. A simulation tries few orders of a whole server's tasks, so these slow the
// database down, and start one request at each point of the other.
import keys
import sql
import tasks
import server/db
import server/scenarios { Reply, day, move_clock, set_peer, wait }
import server/test_db
import ./mill { OpenJob, admin, reading, with_server }

with scenarios
with Keys, keys.KeyChecks = mill.fake_keys()

const round_trip = 10ms

// More round trips than a request makes.
const max_head_start = 16

// Runs `first` and `second` together on a new job for each head start, in half round trips.
// `second` is given what `prepare` returned. Returns each different outcome: the two statuses, and
// how the job was left.
fn race(
  prepare: fn(OpenJob) -> Int,
  first: concurrent fn(OpenJob) -> Int,
  second: concurrent fn(OpenJob, Int) -> Int,
) -> List<Text> {
  model = mill.knitting_job()
  var outcomes = List<Text>()
  for head_start in -2 * max_head_start..=2 * max_head_start {
    job = model.another()
    _ = job.dispatch(reading(1000))
    id = prepare(job)

    set_peer("sql", :slow(round_trip))
    statuses = tasks.all(
      () => {
        wait(round_trip / 2 * max(-head_start, 0))
        first(job)
      },
      () => {
        wait(round_trip / 2 * max(head_start, 0))
        second(job, id)
      },
    )
    set_peer("sql", :ok)

    shown = job.show()
    charges =
      List.filled_by(shown.int_at("closings.size"), at => shown.json_at("closings.{at}.charge"))
    outcomes.push_unique(
      "{statuses} {shown.text_at("status")} lost {shown.int_at("balance.lost")} charged [{charges.join(" ")}]"
    )
  }

  outcomes.sorted()
}

fn close(job: OpenJob) -> Int { job.close().status() }
fn reopen(job: OpenJob) -> Int { admin().post("/jobs/{job.id}/reopen", "").status() }

test "a closing and a dispatch" {
  with_server(() => {
    expect race(_ => 0, close, (job, _) => job.dispatch(reading(1000)).status()) == [
      "(200, 201) closed lost 2000 charged [294.00]",
      "(200, 409) closed lost 1000 charged [147.00]",
    ]
  })
}

test "a closing and a report" {
  with_server(() => {
    expect race(_ => 0, close, (job, _) => job.report("panels").status())
      == ["(200, 409) closed lost 1000 charged [147.00]", "(409, 201) open lost 0 charged []"]
  })
}

test "a closing and the weighing of the last report" {
  with_server(() => {
    expect race(
      job => job.report("panels").int_at("id"),
      close,
      (job, id) => job.clerk.post("/reports/{id}/weigh", reading(900)).status(),
    ) == ["(200, 201) closed lost 100 charged [12.00]", "(409, 201) open lost 0 charged []"]
  })
}

test "a closing and the rejection of the last report" {
  with_server(() => {
    expect race(
      job => job.report("panels").int_at("id"),
      close,
      (job, id) => job.clerk.post("/reports/{id}/reject", `{"reason":"never came"}`).status(),
    ) == ["(200, 200) closed lost 1000 charged [147.00]", "(409, 200) open lost 0 charged []"]
  })
}

test "a closing and a void" {
  with_server(() => {
    expect race(
      job => job.dispatch(reading(1000)).int_at("id"),
      close,
      (job, id) => job.clerk.post("/weighings/{id}/void", "").status(),
    )
      == [
        "(200, 200) closed lost 1000 charged [147.00]",
        "(200, 409) closed lost 2000 charged [294.00]",
      ]
  })
}

test "two closings" {
  with_server(() => {
    expect race(_ => 0, close, (job, _) => close(job)) == [
      "(200, 409) closed lost 1000 charged [147.00]",
      "(409, 200) closed lost 1000 charged [147.00]",
    ]
  })
}

test "a reopening and a second closing" {
  with_server(() => {
    expect race(close, close, (job, _) => reopen(job)) == [
      "(200, 200) closed lost 1000 charged [147.00 147.00]",
      "(409, 200) open lost 0 charged [147.00]",
    ]
  })
}

// ## A booking and the end of its month

// Runs `statement` in a transaction that stays open for 300 round trips.
fn hold_open(statement: Sql) {
  with db.Pool = db.new_pool(), db.Db = test_db.of_scene() {
    db.transaction(tx => {
      _ = tx.execute_and_count(db.unchecked(statement))
      for _ in 0..300 { _ = tx.one<Int>("select 1") }
    })
  }
}

fn read_march_in_april(job: OpenJob) -> Reply {
  wait(round_trip * 100)
  move_clock(day * 31)
  job.statement("2027-03")
}

test "a statement isn't final until a booking that's under way has been saved" {
  with_server(() => {
    job = mill.knitting_job()
    set_peer("sql", :slow(round_trip))
    (_, march) = tasks.all(
      () => hold_open("{mill.add_dispatch} '2027-03-01', 1"),
      () => read_march_in_april(job),
    )

    expect march.json_at("is_final") == "true" and march.int_at("dry_grams.sent") == 10
    expect job.statement("2027-03").body == march.body
  })
}

test "a booking that had only chosen its date goes into the next month" {
  with_server(() => {
    job = mill.knitting_job()
    set_peer("sql", :slow(round_trip))
    (_, booked, march) = tasks.all(
      () => hold_open("lock table weighing in exclusive mode"),
      () => {
        wait(round_trip * 20)
        job.dispatch(reading(1000))
      },
      () => read_march_in_april(job),
    )

    expect booked.text_at("booked_on") == "2027-04-01" and march.json_at("is_final") == "true"
    expect job.statement("2027-03").body == march.body
  })
}
