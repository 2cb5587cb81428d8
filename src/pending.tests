// Whatever is reported, weighed and voided, against a list of what became of each report.
import keys
import random
import server/scenarios { TestClient }
import ./access { Role }
import ./mill { OpenJob, admin, conflict, reading, with_server }

with scenarios
with Keys, keys.KeyChecks = mill.fake_keys()

// The numbers pick one of the job's reports.
type Action = report | weigh(u8) | void(u8) | reject(u8) | close | close_rejecting(Role) | reopen

// Jobs 0 and 1 are at one workshop, and job 2 is at another.
type Which = Int where 0 <= it <= 2
type Steps = List<(Which, Action)> where it.size <= 16

// A report's id is its place in the list, plus one. `weighing` is its latest, even if that's
// voided.
data Filed { job: Which, status: Text = "pending", weighing: Int? = none }

data Desk {
  jobs: [OpenJob; 3],
  manager: TestClient,
  is_closed: [Bool; 3] = [false; 3],
  reports: List<Filed> = [],
}

fn Desk.places(self, job: Which, status: Str) -> List<Int> {
  List
    .filled_by(@reports.size, at => at)
    .filter(at => @reports[at].job == job and @reports[at].status == status)
}

fn Desk.pick(self, job: Which, status: Str, number: u8) -> Int? {
  places = @places(job, status)
  if places.is_empty() { none } else { places[Int(number) % places.size] }
}

fn Desk.report(edit self, job: Which) {
  expect @jobs[job].report("waste").status() == if @is_closed[job] { 409 } else { 201 }
  if not @is_closed[job] { @reports.push(Filed { job }) }
}

fn Desk.weigh(edit self, job: Which, number: u8) {
  at = @pick(job, "pending", number) else return
  @reports[at].weighing = @jobs[job].with_clerk(admin()).weigh(at + 1, reading(10)).int_at("id")
  @reports[at].status = "weighed"
}

fn Desk.void(edit self, job: Which, number: u8) {
  at = @pick(job, "weighed", number) else return
  weighing = @reports[at].weighing else panic("it was weighed")
  expect @jobs[job].with_clerk(admin()).void(weighing).status()
    == if @is_closed[job] { 409 } else { 200 }
  if not @is_closed[job] { @reports[at].status = "pending" }
}

fn Desk.reject(edit self, at: Int) {
  expect @jobs[@reports[at].job].with_clerk(admin()).reject(at + 1, "by hand").status() == 200
  @reports[at].status = "rejected: by hand"
}

fn Desk.close(edit self, job: Which) {
  may = not @is_closed[job] and @places(job, "pending").is_empty()
  expect @jobs[job].with_clerk(@manager).close().status() == if may { 200 } else { 409 }
  if may { @is_closed[job] = true }
}

fn Desk.close_rejecting(edit self, job: Which, role: Role) {
  reason = "closed after {@reports.size} reports"
  reply = @jobs[job].close_rejecting(
    match role {
      :workshop => @jobs[job].workshop.client
      :clerk => @jobs[job].clerk
      :manager => @manager
    },
    reason,
  )

  pending = @places(job, "pending")
  if role is not :manager {
    expect reply.status() == 403
  } else if @is_closed[job] {
    expect conflict(reply) == "job_closed"
  } else if pending.any(at => @reports[at].weighing is not none) {
    expect conflict(reply) == "reports_pending"
  } else {
    expect reply.status() == 200
    @is_closed[job] = true
    for at in pending { @reports[at].status = "rejected: {reason}" }
  }
}

fn Desk.reopen(edit self, job: Which) {
  expect @jobs[job].reopen().status() == if @is_closed[job] { 200 } else { 409 }
  @is_closed[job] = false
}

fn Desk.check(self) {
  expect mill.report_statuses() == @reports.map(filed => filed.status)
}

fn play(steps: [(Which, Action)]) {
  with_server(() => {
    first = mill.knitting_job()
    var desk = Desk {
      jobs: [first, first.another(), mill.knitting_job("Others")],
      manager: mill.manager(),
    }

    for job in desk.jobs { _ = job.dispatch(reading(10_000)) }

    for (job, action) in steps {
      match action {
        :report => desk.report(job)
        :weigh(number) => desk.weigh(job, number)
        :void(number) => desk.void(job, number)
        :reject(number) => if desk.pick(job, "pending", number) is some(at) { desk.reject(at) }
        :close => desk.close(job)
        :close_rejecting(role) => desk.close_rejecting(job, role)
        :reopen => desk.reopen(job)
      }

      desk.check()
    }

    // Once the mill has dealt with its own voids, each job closes, though its workshop has the last
    // word.
    for job in 0..3 {
      for at in desk.places(job, "pending") {
        if desk.reports[at].weighing is not none { desk.reject(at) }
      }

      desk.report(job)
    }

    for job in [1, 0, 2] {
      desk.close_rejecting(job, :manager)
      expect desk.jobs[job].show().text_at("status") == "closed"
      desk.check()
    }
  })
}

test "a manager can close any job, and that rejects only what it should" (steps: Steps) {
  set_time_limit(5m)
  play(steps)
}

test "that's also so through a long run with many reports" {
  set_time_limit(5m)
  var rng = random.new(each(1, 2, 3))
  play(List.filled_by(150, _ => {
    number = u8(rng.below(256))
    action: Action = match rng.below(16) {
      0..=4 => :report
      5..=7 => :weigh(number)
      8 | 9 => :void(number)
      10 => :reject(number)
      11 => :close
      12 | 13 => :close_rejecting(Role.all[min(rng.below(5), 2)])
      else => :reopen
    }

    (Which(rng.below(3)), action)
  }))
}
