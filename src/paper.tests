// The service against running totals, as a clerk would keep them on paper. Percentages and money
// are in hundredths here, and nothing is worked out by the service's own code.
import json
import keys
import random
import sql
import time
import server/db
import server/scenarios { Reply, day, kill, move_clock, start }
import server/test_db
import ./mill { OpenJob, admin, reading, with_server, yarn_and_price }

with scenarios
with Keys, keys.KeyChecks = mill.fake_keys()

type NetGrams = Int where 1 <= it <= 50_000
type Moisture = Int where 0 <= it <= 9999
type Allowance = Int where 0 <= it <= 10_000
type Price = Int where 0 <= it <= 1_000_000_000
type Back = panels | processed_yarn | leftover_yarn | waste

type Yarn = grey | navy | ecru

data Parcel { net: NetGrams, moisture: Moisture }
data Terms { allowance: Allowance, price: Price }

// `void` counts back from the job's last weighing. `read_statements` makes finished months final.
type Action =
  | send(Parcel)
  | bring_back(Back, Parcel)
  | hand_to(Which, Parcel)
  | void(u8)
  | close
  | reopen
  | correct(Yarn?, Price?)
  | next_month
  | set_clock_back
  | read_statements
  | crash

// Jobs 0 and 1 are at one workshop, and job 2 is at another.
type Which = Int where 0 <= it <= 2
type Steps = List<(Which, Action)> where it.size <= 16

// ## The paper

// If it's half of a hand-over, `twin` has the other half's job and id.
data Slip {
  id: Int,
  out: Int = 0,
  back: Int = 0,
  is_waste: Bool = false,
  twin: (Which, Int)? = none,
}

// A job's yarn and price after a correction. That's booked in the clock's month, or if the clock
// has gone back, in one up to the latest that it has shown.
data Label { text: Text, earliest_month: Text = "", latest_month: Text = "" }

// `cents` has what the job was charged in each month, less what it was credited. `history` has the
// ids of the slips as they were after each step. `was_confirmed` says whether the clerk had to
// accept a surplus in this step.
data Paper {
  job: OpenJob,
  terms: Terms,
  yarn: Yarn = :grey,
  labels: List<Label> = [],
  slips: List<Slip> = [],
  charged: Int? = none,
  cents: Map<Text, Int> = Map(),
  history: List<List<Int>> = [[]],
  was_confirmed: Bool = false,
}

fn Paper.is_open(self) -> Bool { @charged is none }
fn Paper.sent(self) -> Int { @slips.sum(slip => slip.out) }
fn Paper.back(self) -> Int { @slips.sum(slip => slip.back) }
fn Paper.waste(self) -> Int { @slips.filter(slip => slip.is_waste).sum(slip => slip.back) }
fn Paper.missing(self) -> Int { max(@sent() - @back(), 0) }
fn Paper.surplus(self) -> Int { max(@back() - @sent(), 0) }

// The part of the surplus that rounding can't explain.
fn Paper.odd_surplus(self) -> Int { max(@surplus() - @slips.size, 0) }

fn Paper.held(self) -> Int {
  if @is_open() { @missing() } else { 0 }
}

fn Paper.lost(self) -> Int { @missing() - @held() }

fn Paper.excess_cents(self) -> Int {
  max(@missing() - (@sent() * @terms.allowance + 9999) / 10_000, 0) * @terms.price / 1000
}

fn Paper.label(self) -> Text { "{@yarn.name} at {decimal(@terms.price)}" }

fn decimal(hundredths: Int) -> Text { "{hundredths / 100}.{(hundredths % 100).zero_pad(2)}" }

fn cents_at(reply: Reply, path: Str) -> Int {
  reply.json_at(path).replace(".", "").to_int() else panic("it's an amount")
}

fn month_at(reply: Reply, path: Str) -> Text { reply.text_at(path).first_bytes(7) }

// ## The actions

fn Paper.open(workshop_job: OpenJob, terms: Terms) -> Paper {
  _ = admin().put("/processes/dyeing", "\{\"allowance_percent\":{decimal(terms.allowance)}\}")
  var paper = Paper { job: workshop_job.another("dyeing", decimal(terms.price)), terms }
  paper.labels.push(Label { text: paper.label() })
  paper
}

fn Paper.send(edit self, parcel: Parcel) {
  reply = @job.dispatch(reading(parcel.net, decimal(parcel.moisture)))
  expect reply.status() == if @is_open() { 201 } else { 409 }
  if not @is_open() { return }

  @slips.push(Slip {
    id: reply.int_at("id"),
    out: parcel.net * (10_000 - parcel.moisture) / 10_000,
  })
}

// The clerk only accepts a surplus on this job once the service has asked.
fn Paper.confirm_if_asked(edit self, send: fn(Bool) -> Reply) -> Reply {
  reply = send(false)
  if reply.status() != 409 or reply.text_at("code") != "more_than_held" { return reply }
  @was_confirmed = true
  send(true)
}

fn Paper.weigh(edit self, report_id: Int, body: Str) -> Reply {
  job = @job.with_clerk(admin())
  @confirm_if_asked(is_accepted => job.weigh(report_id, mill.accepting_surplus(body, is_accepted)))
}

fn Paper.bring_back(edit self, kind: Back, parcel: Parcel) {
  if not @is_open() {
    expect @job.report(kind.name).status() == 409
    return
  }

  report_id = @job.report(kind.name).int_at("id")
  id = @weigh(report_id, reading(parcel.net, decimal(parcel.moisture))).int_at("id")
  back = (parcel.net * (10_000 - parcel.moisture) + 9999) / 10_000
  @slips.push(Slip { id, back, is_waste: kind is :waste })
}

fn Paper.reject(self, report_id: Int) { expect @job.reject(report_id, "a slip").status() == 200 }

fn hand_over(edit papers: [Paper; 3], from: Which, to: Which, parcel: Parcel) {
  if not papers[from].is_open() { return }
  report_id = papers[from].job.report("processed_yarn").int_at("id")
  body = mill.handing_to(reading(parcel.net, decimal(parcel.moisture)), papers[to].job.id)
  reply = papers[from].weigh(report_id, body)
  expect reply.status() == if from == to { 400 } else if papers[to].is_open() { 201 } else { 409 }
  if reply.status() != 201 { return papers[from].reject(report_id) }

  (return_id, dispatch_id) = (reply.int_at("id"), reply.int_at("hand_over.weighing_id"))
  fiber = parcel.net * (10_000 - parcel.moisture)
  papers[from].slips.push(Slip {
    id: return_id,
    back: (fiber + 9999) / 10_000,
    twin: (to, dispatch_id),
  })

  papers[to].slips.push(Slip { id: dispatch_id, out: fiber / 10_000, twin: (from, return_id) })
}

fn void(edit papers: [Paper; 3], which: Which, from_last: Int) {
  count = papers[which].slips.size
  if count == 0 { return }
  slip = papers[which].slips[count - 1 - from_last % count]
  var halves: List<(Which, Int)> = [(which, slip.id)]
  if slip.twin is some(twin) { halves.push(twin) }

  // Only a job that loses a dispatch may need a confirmation.
  named = papers[which].job
  sent_to: Which? = if slip.back == 0 { which } else { slip.twin.map(((job, _)) => job) }
  reply = if sent_to is some(job) {
    papers[job].confirm_if_asked(is_accepted => {
      named.void(slip.id, if is_accepted { mill.confirmed } else { "" })
    })
  } else {
    named.void(slip.id)
  }

  are_open = halves.all(((job, _)) => papers[job].is_open())
  expect reply.status() == if are_open { 200 } else { 409 }
  if not are_open { return }

  for (job, id) in halves {
    papers[job].slips.retain(one => one.id != id)
    page = json.parse(papers[job].job.show().body)
    for listed in page.at("weighings").items() {
      if listed.at("id").int() == id and listed.at("report_id").opt_int() is some(report_id) {
        papers[job].reject(report_id)
      }
    }
  }
}

fn Paper.close(edit self) {
  reply = @job.close()
  expect reply.status() == if @is_open() { 200 } else { 409 }
  if not @is_open() { return }

  charge = @excess_cents()
  expect cents_at(reply, "charge") == charge
  @charged = charge
  @cents.get_or_insert(month_at(reply, "booked_on"), 0) += charge
}

fn Paper.reopen(edit self) {
  reply = @job.reopen()
  expect reply.status() == if @is_open() { 409 } else { 200 }
  charge = @charged.take() else return
  @cents.get_or_insert(month_at(reply, "reopened_on"), 0) -= charge
}

fn Paper.correct(edit self, yarn: Yarn?, price: Price?, latest_month: Str) {
  name = yarn.map(one => json.quote(one.name)) else "null"
  amount = price.map(cents => decimal(cents)) else "null"
  reply = @job.correct("\{\"yarn\":{name},\"price_per_dry_kg\":{amount}\}")
  is_empty = yarn is none and price is none
  expect reply.status() == if is_empty { 400 } else if @is_open() { 200 } else { 409 }
  if reply.status() != 200 { return }

  @yarn = yarn else @yarn
  @terms.price = price else @terms.price
  expect yarn_and_price(reply) == @label()
  @labels.push(Label { text: @label(), earliest_month: this_month(), latest_month })
}

// ## The checks

// `grams` gives one of the figures of a balance.
fn Paper.check_grams(self, grams: fn(Str) -> Int) {
  expect grams("sent") == @sent() and grams("lost") == @lost() and grams("surplus") == @surplus()
  expect grams("returned") + grams("waste") == @back() - @surplus()
  expect @waste() - @surplus() <= grams("waste") <= @waste()
}

// They lead from the yarn and the price that the job opened with to those that it has now.
fn Paper.check_corrections(self, page: Reply) {
  expect page.int_at("corrections.size") == @labels.size - 1
  for at, label in @labels[1..] {
    path = "corrections.{at}"
    expect ["{path}.old_", "{path}."].map(side => {
      "{page.text_at("{side}yarn")} at {page.json_at("{side}price_per_dry_kg")}"
    }) == [@labels[at].text, label.text]

    expect label.earliest_month <= month_at(page, "{path}.booked_on") <= label.latest_month
    expect page.int_at("{path}.booked_by") == 1
  }
}

fn Paper.check_page(self) {
  page = @job.show()
  expect yarn_and_price(page) == @label()
  @check_corrections(page)
  @check_grams(name => page.int_at("balance.{name}"))
  expect page.int_at("balance.held") == @held()
  if @is_open() {
    expect cents_at(page, "if_closed_now.charge") == @excess_cents()
  }

  // What came back clears the dispatches in the order that they were sent.
  var back = @back()
  for at, slip in @slips.filter(one => one.back == 0) {
    cleared = min(back, slip.out)
    back -= cleared
    expect page.int_at("dispatches.{at}.weighing_id") == slip.id
    expect page.int_at("dispatches.{at}.held") + page.int_at("dispatches.{at}.lost")
      == slip.out - cleared
  }
}

// Whatever the step was, only a confirmation lets a surplus grow past rounding, and none is asked
// for without one.
fn Paper.check_surplus(self, odd_before: Int) {
  expect if @was_confirmed { @odd_surplus() > 0 } else { @odd_surplus() <= odd_before }
}

fn Paper.handed_in(self) -> Int {
  @slips.filter(slip => slip.twin is not none).sum(slip => slip.out)
}

fn Paper.handed_on(self) -> Int {
  @slips.filter(slip => slip.twin is not none).sum(slip => slip.back)
}

// With three jobs, none is more than two steps away.
fn joined_to(papers: [Paper; 3], which: Which) -> List<Paper> {
  var joined: List<Which> = [which]
  for _ in 0..2 {
    for slip in joined.flat_map(job => papers[job].slips) {
      if slip.twin is some((job, _)) { joined.push_unique(job) }
    }
  }

  joined.sorted().map(job => papers[job])
}

fn check_trail(trail: Reply, joined: [Paper]) {
  expect trail.int_at("jobs.size") == joined.size
  for at, paper in joined {
    expect trail.int_at("jobs.{at}.id") == paper.job.id
    expect yarn_and_price(trail, "jobs.{at}.") == paper.label()
    expect trail.int_at("jobs.{at}.handed_in") == paper.handed_in()
    expect trail.int_at("jobs.{at}.handed_on") == paper.handed_on()
    expect cents_at(trail, "jobs.{at}.charge") == (paper.charged else 0)
    paper.check_grams(name => trail.int_at("jobs.{at}.balance.{name}"))
  }

  expect cents_at(trail, "charge") == joined.sum(paper => paper.charged else 0)
  for (name, grams) in [
    ("from_mill", joined.sum(paper => paper.sent() - paper.handed_in())),
    ("to_mill", joined.sum(paper => paper.back() - paper.waste() - paper.handed_on())),
    ("waste", joined.sum(paper => paper.waste())),
    ("held", joined.sum(paper => paper.held())),
    ("lost", joined.sum(paper => paper.lost())),
    ("surplus", joined.sum(paper => paper.surplus())),
    ("rounding", joined.sum(paper => paper.handed_on() - paper.handed_in())),
  ] {
    expect trail.int_at("dry_grams.{name}") == grams
  }

  // No real fiber can hide in the rounding.
  halves = joined.sum(paper => paper.slips.count(slip => slip.twin is not none))
  expect 0 <= trail.int_at("dry_grams.rounding") <= halves / 2
}

// A job's lines have to follow on from one another, and add up to what's on paper.
fn Paper.check_lines(self, statements: [Reply]) {
  var held = 0, totals = Map<Text, Int>()
  for statement in statements {
    lines = List.filled_by(statement.int_at("jobs.size"), at => "jobs.{at}")
    line = lines.first_where(path => statement.int_at("{path}.id") == @job.id) else {
      expect held == 0
      continue
    }

    expect statement.int_at("{line}.dry_grams.opening_held") == held
    held = statement.int_at("{line}.dry_grams.closing_held")
    for name in ["sent", "returned", "waste", "lost", "surplus"] {
      totals.get_or_insert(name, 0) += statement.int_at("{line}.dry_grams.{name}")
    }
  }

  expect held == @held()
  @check_grams(name => totals.get(name) else 0)
}

// Each month has to end with weighings that once counted together on paper, apart from any that
// were voided too soon for a month to end with them.
fn Paper.check_month_ends(self, statements: [Reply]) {
  var counted = List<Int>(), month_ends = List<List<Int>>()
  for statement in statements {
    doc = json.parse(statement.body)
    for line in doc.at("jobs").items() {
      if line.at("id").int() != @job.id { continue }
      for listed in line.at("weighings").items() {
        id = listed.at("id").int()
        counted.retain(other => other != id)
        if listed.at("voided_on").opt_text() is none { counted.push(id) }
      }
    }

    month_ends.push(counted.sorted())
  }

  expect counted.sorted() == @slips.map(slip => slip.id)
  real = @history.map(ids => ids.filter(id => month_ends.any(end => end.has(id))))
  for end in month_ends { expect real.has(end) }
}

// A line has the yarn and the price that its month ended with. If the job was closed then, that's
// the price that it was charged at.
fn Paper.check_label(self, statement: Reply) {
  lines = List.filled_by(statement.int_at("jobs.size"), at => "jobs.{at}")
  line = lines.first_where(path => statement.int_at("{path}.id") == @job.id) else return
  month = statement.text_at("month")
  surely_made = @labels.count(label => label.latest_month <= month)
  maybe_made = @labels.find_where(label => label.earliest_month > month) else @labels.size
  expect @labels[surely_made - 1..maybe_made].any(
    label => label.text == yarn_and_price(statement, "{line}.")
  )

  price = cents_at(statement, "{line}.terms.price_per_dry_kg")
  for at, closing in json.parse(statement.json_at("{line}.closings")).root().items() {
    if closing.at("reopened_on").has_value() { continue }
    expect cents_at(statement, "{line}.closings.{at}.charge")
      == closing.at("excess_grams").int() * price / 1000
  }
}

fn check_workshop(papers: [Paper], months: [Text]) {
  statements = months.map(month => papers[0].job.statement(month))
  for paper in papers {
    paper.check_lines(statements)
    paper.check_month_ends(statements)
    for statement in statements { paper.check_label(statement) }
  }

  for at, month in months {
    expect cents_at(statements[at], "amount_due")
      == papers.sum(paper => paper.cents.get(month) else 0)
  }

  expect statements.sum(one => one.int_at("dry_grams.sent")) == papers.sum(paper => paper.sent())
  expect statements.sum(one => cents_at(one, "amount_due"))
    == papers.sum(paper => paper.charged else 0)
}

// Gives each row that was booked after the month a date that the server can't read, and likewise a
// process to each job that has no other rows.
fn spoil_work_after(month: Str) {
  with db.Pool = db.new_pool(), db.Db = test_db.of_scene() {
    db.transaction(tx => {
      tables: List<Sql> = ["weighing", "closing", "correction"]
      for table in tables {
        tx.execute(db.unchecked("alter table {table} disable trigger user"))
        tx.execute(
          db.unchecked(
            "update {table} set booked_on = 'infinity' where to_char(booked_on, 'YYYY-MM') > {month}"
          )
        )
      }

      tx.execute(db.unchecked("alter table job disable trigger user"))
      tx.execute(db.unchecked("""
        update job set process = 'spoiled' where id not in (
          select job_id from weighing where isfinite(booked_on)
          union select job_id from closing where isfinite(booked_on))
        """))
    })
  }
}

// However much later work there is, it can't stop a statement that loads none of it. This leaves
// the database useless.
fn check_later_work_is_unread(workshop_jobs: [OpenJob], months: [Text]) {
  for month in reverse months {
    bodies = workshop_jobs.map(job => job.statement(month).body)
    spoil_work_after(month)
    for at, job in workshop_jobs {
      again = job.statement(month)
      expect again.status() == 200 and again.body == bodies[at]
    }
  }
}

// ## The tests

fn this_month() -> Text { "{time.date(Clock.now()).year_month()}" }

fn play(terms: [Terms; 3], steps: [(Which, Action)]) {
  with_server(() => {
    (dyers, others) = (mill.knitting_job("Dyers"), mill.knitting_job("Others"))
    var papers = [
      Paper.open(dyers, terms[0]),
      Paper.open(dyers, terms[1]),
      Paper.open(others, terms[2]),
    ]
    var months: List<Text> = [this_month()], now = 0, issued = List<(Which, Text, Text)>()
    for (which, action) in steps {
      odd_before = papers.map(paper => paper.odd_surplus())
      match action {
        :send(parcel) => papers[which].send(parcel)
        :bring_back(kind, parcel) => papers[which].bring_back(kind, parcel)
        :hand_to(next, parcel) => hand_over(edit papers, which, next, parcel)
        :void(from_last) => void(edit papers, which, from_last)
        :close => papers[which].close()
        :reopen => papers[which].reopen()
        :correct(yarn, price) => papers[which].correct(yarn, price, months[months.size - 1])
        :next_month => {
          move_clock(day * 31)
          months.push_unique(this_month())
          now += 1
        }
        :set_clock_back => if now > 0 {
          move_clock(day * -31)
          now -= 1
        }
        :read_statements => for month in months[..now] {
          issued.push((which, month, papers[which].job.statement(month).body))
        }
        :crash => {
          kill()
          start([])
        }
      }

      check_trail(papers[which].job.trail(), joined_to(papers, which))
      for at, edit paper in papers {
        paper.check_page()
        paper.check_surplus(odd_before[at])
        paper.was_confirmed = false
        paper.history.push(paper.slips.map(slip => slip.id))
      }
    }

    for (which, month, body) in issued { expect papers[which].job.statement(month).body == body }
    move_clock(day * 31 * (months.size - 1 - now))
    check_workshop(papers[..2], months)
    check_workshop(papers[2..], months)
    check_later_work_is_unread([dyers, others], months)
  })
}

test "statements agree with the paper, and never change once they're final" (
  terms: [Terms; 3],
  steps: Steps,
) {
  set_time_limit(5m)
  play(terms, steps)
}

// Generated steps are few, and seldom reach a charge. These are like a mill's, with a bad clock.
fn likely_action(edit rng: random.Rng) -> Action {
  moisture = 800 + rng.below(1000)
  match rng.below(20) {
    0..=4 => :send(Parcel { net: 5000 + rng.below(5000), moisture })
    5..=8 => :bring_back(Back.all[rng.below(4)], Parcel { net: 1 + rng.below(9000), moisture })
    9 | 10 => :void(u8(rng.below(5)))
    11 | 12 => :close
    13..=15 => :reopen
    16 | 17 => :next_month
    18 => :read_statements
    else => :set_clock_back
  }
}

const likely_terms = [
  Terms { allowance: 175, price: 14_999 },
  Terms { allowance: 0, price: 8333 },
  Terms { allowance: 1201, price: 21_050 },
]

test "they also do through a long run of likely steps" {
  set_time_limit(5m)
  var rng = random.new(each(1, 2, 3, 4))
  play(likely_terms, List.filled_by(200, _ => (Which(rng.below(3)), likely_action(edit rng))))
}

test "they also do when yarn is often handed over, and that's often voided" {
  set_time_limit(5m)
  var rng = random.new(each(1, 2, 3, 4))
  play(likely_terms, List.filled_by(120, _ => {
    parcel = Parcel { net: 1 + rng.below(4000), moisture: 800 + rng.below(1000) }
    action: Action = match rng.below(6) {
      0 | 1 => :hand_to(Which(rng.below(3)), parcel)
      2 => :void(u8(rng.below(3)))
      else => likely_action(edit rng)
    }

    (Which(rng.below(3)), action)
  }))
}

test "they also do when a job's yarn and price are often corrected" {
  set_time_limit(5m)
  var rng = random.new(each(1, 2, 3, 4))
  play(likely_terms, List.filled_by(120, _ => {
    (yarn, price) = (Yarn.all[rng.below(3)], Price(rng.below(200_000)))
    action: Action = match rng.below(12) {
      0 => :correct(yarn, none)
      1 => :correct(none, price)
      2 => :correct(yarn, price)
      3 => :hand_to(Which(rng.below(3)), Parcel { net: 1 + rng.below(4000), moisture: 1200 })
      else => likely_action(edit rng)
    }

    (Which(rng.below(3)), action)
  }))
}
