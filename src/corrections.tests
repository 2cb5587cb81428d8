import json
import keys
import sql
import server/scenarios { Reply, day, move_clock }
import ./mill {
  OpenJob, admin, conflict, lost_allowed_charge, reading, with_server, yarn_and_price,
}

with scenarios
with Keys, keys.KeyChecks = mill.fake_keys()

// Its yarn should have been "2/28 navy", and its price 150.
fn open_mistyped(name: Str) -> OpenJob {
  mill.first_job(name, "knitting", "2", yarn: "2/28 nvy", price: "1500")
}

// It was sent 8,500 dry grams, and 8,100 came back.
fn mistyped_job() -> OpenJob {
  job = open_mistyped("Knitters")
  _ = job.dispatch(reading(10_000, "15"))
  _ = job.bring_back("panels", reading(9000, "10"))
  job
}

test "a corrected price is for the whole job" {
  with_server(() => {
    job = mistyped_job()
    expect job.show().json_at("if_closed_now.charge") == "345.00"
    corrected = job.correct(`{"price_per_dry_kg":150}`, by: mill.manager())
    expect corrected.status() == 200 and corrected.text_at("yarn") == "2/28 nvy"
    expect corrected.json_at("terms") == `{"allowance_percent":2.00,"price_per_dry_kg":150.00}`
    expect corrected.body == job.clerk.get("/jobs").json_at("items.0")

    expect job.show().json_at("if_closed_now.charge") == "34.50"
    expect lost_allowed_charge(job.close()) == "400 170 34.50"
    march = job.statement("2027-03")
    expect yarn_and_price(march, "jobs.0.") == "2/28 nvy at 150.00"
    expect march.json_at("amount_due") == "34.50"
  })
}

test "a corrected yarn shows wherever its job does" {
  with_server(() => {
    job = mistyped_job()
    body = `{"yarn":"2/28 navy","price_per_dry_kg":null}`
    corrected = job.correct(body)
    expect corrected.status() == 200
    for (reply, path) in [
      (job.show(), ""),
      (job.clerk.get("/jobs"), "items.0."),
      (job.workshop.client.get("/jobs?status=open"), "items.0."),
      (job.trail(), "jobs.0."),
      (job.statement("2027-03"), "jobs.0."),
    ] {
      expect yarn_and_price(reply, path) == "2/28 navy at 1500.00"
    }

    expect job.show().int_at("balance.held") == 400
    again = job.correct(body)
    expect again.status() == 200 and again.body == corrected.body
  })
}

test "a closed job is reopened to be corrected, and its first closing keeps its figures" {
  with_server(() => {
    job = mistyped_job()
    expect job.close().json_at("charge") == "345.00"
    for body in [`{"price_per_dry_kg":150}`, `{"yarn":"2/28 navy"}`] {
      expect conflict(job.correct(body)) == "job_closed"
    }

    expect yarn_and_price(job.show()) == "2/28 nvy at 1500.00"
    _ = (job.reopen(), job.correct(`{"price_per_dry_kg":150}`), job.close())
    page = job.show()
    expect [0, 1].map(at => page.json_at("closings.{at}.charge")) == ["345.00", "34.50"]
    march = job.statement("2027-03")
    expect ["jobs.0.charged", "jobs.0.credited", "amount_due"].map(path => march.json_at(path))
      == ["379.50", "345.00", "34.50"]
    expect job.trail().json_at("charge") == "34.50"
  })
}

test "a correction has a yarn or a price within a new job's limits, and nothing else" {
  with_server(() => {
    job = mistyped_job()
    too_long = json.object().put("yarn", "羊".repeat(201)).finish()
    for body in [
      `{}`,
      `{"yarn":null}`,
      `{"yarn":" "}`,
      too_long[..],
      `{"price_per_dry_kg":-1}`,
      `{"price_per_dry_kg":150.001}`,
      `{"price_per_dry_kg":10000000.01}`,
      `{"yarn":"2/28 navy","price_per_dry_kg":-1}`,
      `{"price_per_dry_kg":150,"allowance_percent":5}`,
      `{"yarn":"2/28 navy","workshop_id":2}`,
      `{"yarn":"2/28 navy","process":null}`,
      "",
    ] {
      expect job.correct(body).status() == 400
    }

    expect yarn_and_price(job.show()) == "2/28 nvy at 1500.00"
    expect job.correct(`{"price_per_dry_kg":0}`).status() == 200
    expect lost_allowed_charge(job.close()) == "400 170 0.00"
  })
}

test "only a manager corrects a job" {
  with_server(() => {
    (job, body) = (mistyped_job(), `{"price_per_dry_kg":150}`)
    for caller in [job.clerk, job.workshop.client] {
      expect job.correct(body, by: caller).status() == 403
      expect caller.post("/jobs/99/correct", `{}`).status() == 403
    }

    expect admin().post("/jobs/99/correct", body).status() == 404
    expect job.close().json_at("charge") == "345.00"

    // The body is looked at before the job.
    for id in [1, 99] {
      expect admin().post("/jobs/{id}/correct", `{}`).status() == 400
    }
  })
}

test "corrections leave a job's allowance and its pending reports alone" {
  with_server(() => {
    job = mistyped_job()
    _ = admin().put("/processes/knitting", `{"allowance_percent":5}`)
    report = job.report("waste").int_at("id")
    _ = (job.correct(`{"price_per_dry_kg":150}`), job.correct(`{"price_per_dry_kg":165}`))
    expect job.show().json_at("terms") == `{"allowance_percent":2.00,"price_per_dry_kg":165.00}`
    expect mill.report_statuses() == ["weighed", "pending"]

    _ = job.reject(report)
    expect lost_allowed_charge(job.close()) == "400 170 37.95"
  })
}

test "a correction doesn't reach the job that yarn was handed to" {
  with_server(() => {
    (job, next) = (mistyped_job(), open_mistyped("Others"))
    _ = job.hand_to(next, reading(100), "leftover_yarn")
    grams = job.trail().json_at("dry_grams")
    corrected = job.correct(`{"yarn":"2/28 navy","price_per_dry_kg":150}`)
    expect yarn_and_price(corrected) == "2/28 navy at 150.00"
    expect yarn_and_price(next.show()) == "2/28 nvy at 1500.00"
    expect job.trail().json_at("dry_grams") == grams

    expect lost_allowed_charge(job.close()) == "300 170 19.50"
    expect lost_allowed_charge(next.close()) == "100 2 147.00"
    expect job.trail().json_at("charge") == "166.50"
  })
}

test "each month keeps the yarn and the price that it ended with, whether or not it was read" {
  with_server(() => {
    job = mistyped_job()
    _ = job.close()
    move_clock(day * 31)
    march: Text? = if each(false, true) { job.statement("2027-03").body } else { none }
    _ = job.reopen()
    _ = job.correct(`{"price_per_dry_kg":15}`)
    move_clock(day * 29)  // It's 30 April.
    _ = job.correct(`{"price_per_dry_kg":150}`)
    move_clock(day)
    _ = (job.correct(`{"yarn":"2/28 navy"}`), job.close())

    expect ["2027-03", "2027-04", "2027-05"].map(month => {
      shown = job.statement(month)
      "{yarn_and_price(shown, "jobs.0.")}: {shown.json_at("amount_due")}"
    })
      == [
        "2/28 nvy at 1500.00: 345.00",
        "2/28 nvy at 150.00: -345.00",
        "2/28 navy at 150.00: 34.50",
      ]
    if march is some(body) { expect job.statement("2027-03").body == body }
  })
}

test "a job's page shows who changed its yarn or price, when, and from what" {
  with_server(() => {
    manager = mill.manager()
    _ = admin().put("/processes/knitting", `{"allowance_percent":2}`)
    (clerk, knitter) = (mill.clerk(), mill.workshop("Knitters").client)
    new_job = `{"workshop_id":1,"process":"knitting","yarn":"nvy","price_per_dry_kg":150}`
    for _ in 0..2 { _ = clerk.post("/jobs", new_job) }
    _ = clerk.post("/jobs/1/dispatches", reading(1000))

    expect admin().post("/jobs/1/correct", `{"price_per_dry_kg":15000}`).status() == 200
    expect admin().post("/jobs/1/correct", `{}`).status() == 400
    move_clock(day * 31)
    for _ in 0..2 {
      reply = manager.post("/jobs/1/correct", `{"yarn":"navy","price_per_dry_kg":150}`)
      expect reply.status() == 200 and not reply.contains("corrections")
    }

    for reader in [clerk, knitter, manager] {
      expect reader.get("/jobs/1").json_at("corrections")
        == `[{"booked_on":"2027-03-01","booked_by":1,"old_yarn":"nvy",`
          + `"old_price_per_dry_kg":150.00,"yarn":"nvy","price_per_dry_kg":15000.00},`
          + `{"booked_on":"2027-04-01","booked_by":2,"old_yarn":"nvy",`
          + `"old_price_per_dry_kg":15000.00,"yarn":"navy","price_per_dry_kg":150.00},`
          + `{"booked_on":"2027-04-01","booked_by":2,"old_yarn":"navy",`
          + `"old_price_per_dry_kg":150.00,"yarn":"navy","price_per_dry_kg":150.00}]`
      expect reader.get("/jobs/2").json_at("corrections") == "[]"
    }

    for path in [
      "/workshops/1/statements/2027-03",
      "/workshops/1/statements/2027-04",
      "/jobs/1/trail",
      "/jobs",
    ] {
      shown = clerk.get(path)
      expect shown.contains("price_per_dry_kg") and not shown.contains("corrections")
    }
  })
}

test "the database refuses a closing at any price but its job's latest" {
  with_server(() => {
    (job, other) = (mistyped_job(), open_mistyped("Others"))
    _ = (job.correct(`{"price_per_dry_kg":15}`), job.correct(`{"price_per_dry_kg":150}`))
    _ = other.correct(`{"price_per_dry_kg":100}`)
    charges: List<Sql> = ["345", "3.45", "23"]
    for charge in charges {
      expect mill.database_refuses(
        "{mill.add_closing} 400, 170, 230, {charge}, '2027-03-01', 1",
        "closing_is_on_its_jobs_terms_now",
      )
    }

    expect job.close().json_at("charge") == "34.50"
  })
}

test "the database keeps each correction, and only takes a manager's on an open job" {
  with_server(() => {
    job = mistyped_job()
    _ = job.correct(`{"price_per_dry_kg":150}`)
    expect mill.database_refuses("update correction set yarn = 'grey'", "correction_is_final")
    expect mill.database_refuses("delete from correction", "correction_is_kept")
    expect mill.database_refuses(
      "{mill.add_correction} '2027-03-01', (select id from account where role = 'clerk')",
      "corrected_by_a_manager",
    )

    _ = job.close()
    expect mill.database_refuses("{mill.add_correction} '2027-03-01', 1", "corrected_on_open_job")
  })
}
