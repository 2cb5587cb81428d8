// Tests of the whole service, across its routes.
import json
import time
import server/access_test { Customer }
import server/scenarios { day, kill, move_clock, start }
import server/test_db
import ./mill { admin, reading, with_server }

with scenarios
with Keys, keys.KeyChecks = mill.fake_keys()

// ## Against running totals, as a clerk would keep them on paper

type NetGrams = Int where 1 <= it <= 50_000
type WholePercent = Int where 0 <= it <= 99
data Parcel { net: NetGrams, moisture: WholePercent }

type Action =
  | send(Parcel)
  | panels(Parcel)
  | waste(Parcel)
  | void_last
  | close
  | reopen
  | next_month
  | crash

type Which = Int where 0 <= it <= 1
type Steps = List<(Which, Action)> where it.size <= 16

data Slip { id: Int, out: Int = 0, back: Int = 0 }
data Paper { slips: List<Slip> = [], charged_cents: Int? = none }

fn Paper.sent(self) -> Int { @slips.sum(slip => slip.out) }
fn Paper.missing(self) -> Int { max(@sent() - @slips.sum(slip => slip.back), 0) }

fn Paper.excess_cents(self) -> Int { max(@missing() - (@sent() * 2 + 99) / 100, 0) * 15 }

fn send(job: mill.OpenJob, edit paper: Paper, parcel: Parcel) {
  reply = job.dispatch(reading(parcel.net, "{parcel.moisture}"))
  if paper.charged_cents is not none {
    expect reply.status() == 409
    return
  }

  paper.slips.push(Slip { id: reply.int_at("id"), out: parcel.net * (100 - parcel.moisture) / 100 })
}

fn bring_back(job: mill.OpenJob, edit paper: Paper, kind: Str, parcel: Parcel) {
  if paper.charged_cents is not none {
    expect job.report(kind).status() == 409
    return
  }

  body = mill.accepting_surplus(reading(parcel.net, "{parcel.moisture}"))
  back = (parcel.net * (100 - parcel.moisture) + 99) / 100
  paper.slips.push(Slip { id: job.bring_back(kind, body).int_at("id"), back })
}

fn void_last(job: mill.OpenJob, edit paper: Paper) {
  slip = paper.slips.last() else return
  reply = job.clerk.post("/weighings/{slip.id}/void", "")
  expect reply.status() == if paper.charged_cents is none { 200 } else { 409 }
  if paper.charged_cents is not none { return }

  if slip.back > 0 {
    _ = job.clerk.post("/reports/{reply.int_at("report_id")}/reject", `{"reason":"a slip"}`)
  }

  _ = paper.slips.pop()
}

// The statements have to follow on from one another, and add up to what's on paper.
fn check_statements(job: mill.OpenJob, paper: Paper, months: [Text]) {
  var held = 0, sent = 0, lost = 0, cents = 0
  for month in months {
    statement = job.statement(month)
    expect statement.int_at("dry_grams.opening_held") == held
    held = statement.int_at("dry_grams.closing_held")
    sent += statement.int_at("dry_grams.sent")
    lost += statement.int_at("dry_grams.lost")
    cents += statement.json_at("amount_due").replace(".", "").to_int() else panic("it's an amount")
  }

  expect sent == paper.sent() and cents == (paper.charged_cents else 0)
  expect (held, lost)
    == if paper.charged_cents is none { (paper.missing(), 0) } else { (0, paper.missing()) }
}

fn this_month() -> Text { "{time.date(Clock.now()).year_month()}" }

test "statements agree with the paper, and never change once their month is over" (steps: Steps) {
  set_time_limit(5m)
  with_server(() => {
    both = [mill.knitting_job(), mill.knitting_job("Others")]
    var papers = [Paper {}, Paper {}], months: List<Text> = [this_month()]
    var issued = List<(Which, Text, Text)>()
    for (which, action) in steps {
      job = both[which]
      edit paper = papers[which]
      match action {
        :send(parcel) => send(job, edit paper, parcel)
        :panels(parcel) => bring_back(job, edit paper, "panels", parcel)
        :waste(parcel) => bring_back(job, edit paper, "waste", parcel)
        :void_last => void_last(job, edit paper)
        :close => {
          expect job.close().status() == if paper.charged_cents is none { 200 } else { 409 }
          paper.charged_cents = paper.excess_cents()
        }
        :reopen => {
          status = admin().post("/jobs/{job.id}/reopen", "").status()
          expect status == if paper.charged_cents is none { 409 } else { 200 }
          paper.charged_cents = none
        }
        :next_month => {
          ended = this_month()
          move_clock(day * 31)
          months.push(this_month())
          for at in 0..2 { issued.push((at, ended, both[at].statement(ended).body)) }
        }
        :crash => {
          kill()
          start([])
        }
      }
    }

    for at, paper in papers { check_statements(both[at], paper, months) }
    for (at, month, body) in issued { expect both[at].statement(month).body == body }
  })
}

// ## Access

fn set_up_workshop(name: Str) -> Customer {
  job = mill.knitting_job(name)
  _ = job.dispatch(reading(5000, "15"))
  _ = job.bring_back("panels", mill.accepting_surplus(reading(1000, "10")))
  _ = job.bring_back("waste", mill.accepting_surplus(reading(10), false))
  _ = job.close()
  _ = admin().post("/jobs/{job.id}/reopen", "")
  _ = job.report("waste")
  _ = job.statement("2027-03")

  _ = admin().put("/processes/winding", `{"allowance_percent":1}`)
  knitter = job.workshop.client
  for kind in ["processed_yarn", "leftover_yarn"] {
    body = json.object().put("kind", kind).put("reported_grams", 900).put("note", "from {name}")
    _ = knitter.post("/jobs/{job.id}/reports", body.finish())
  }

  _ = knitter.get("/reports?after={knitter.get("/reports?limit=1").text_at("next")}")
  Customer {
    people: [knitter],
    staff: [admin(), job.clerk],
    staff_only: [
      "/accounts/*",
      "POST /workshops",
      "PUT /processes/:process",
      "POST /jobs",
      "POST /jobs/:id/dispatches",
      "POST /jobs/:id/close",
      "POST /jobs/:id/reopen",
      "/reports/:id/*",
      "/weighings/*",
    ],
    never_changes: [([knitter], "select * from weighing"), ([knitter], "select * from closing")],
  }
}

// This finds each route by itself, including any that's added later.
test "each route keeps workshops apart, and none lets one book anything" {
  set_time_limit(5m)
  access_test.run(
    with_server,
    set_up_workshop,
    [:shared("GET /processes")],
    read_rows: test_db.rows,
  )
}
