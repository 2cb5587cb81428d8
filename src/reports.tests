import keys
import server/scenarios
import ./mill { conflict, reading, with_server }

with scenarios
with Keys, keys.KeyChecks = mill.fake_keys()

test "a workshop's report waits for a clerk, and clears nothing by itself" {
  with_server(() => {
    job = mill.knitting_job()
    _ = job.dispatch(reading(1000))
    body = `{"kind":"panels","panel_count":12,"reported_grams":990,"note":"fronts"}`
    expect job.workshop.client.post("/jobs/{job.id}/reports", body).status() == 201
    expect job.clerk.get("/reports?status=pending").int_at("items.0.panel_count") == 12
    expect job.show().int_at("balance.held") == 1000

    other = mill.workshop("Others").client
    expect other.post("/jobs/{job.id}/reports", body).status() == 404
    expect other.get("/reports?job_id={job.id}").int_at("items.size") == 0
  })
}

test "a report is of goods or waste, and only panels are counted" {
  with_server(() => {
    job = mill.knitting_job()
    for body in [
      `{"kind":"dispatch"}`,
      `{"kind":"panels"}`,
      `{"kind":"panels","panel_count":0}`,
      `{"kind":"waste","panel_count":1}`,
    ] {
      expect job.workshop.client.post("/jobs/{job.id}/reports", body).status() == 400
    }
  })
}

test "a clerk rejects a report once, and the workshop sees why" {
  with_server(() => {
    job = mill.knitting_job()
    report = job.report("waste").int_at("id")
    expect job.with_clerk(job.workshop.client).reject(report).status() == 403
    expect job.reject(report).text_at("status") == "rejected"
    expect conflict(job.reject(report)) == "not_pending"
    expect job.clerk.get("/reports?status=pending").int_at("items.size") == 0
    expect job.workshop.client.get("/reports").text_at("items.0.rejection_reason") == "never came"
  })
}
