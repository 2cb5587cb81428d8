// Rules that weighings and closings share. A feature's own rules are tested beside it.
import keys
import sql
import server/scenarios
import ./mill { reading, with_server }

with scenarios
with Keys, keys.KeyChecks = mill.fake_keys()

test "the database won't let what was booked be rewritten" {
  with_server(() => {
    job = mill.knitting_job()
    _ = job.dispatch(reading(1000))
    expect mill.database_refuses(
      "update weighing set gross_grams = 5000",
      "weighing_is_only_voided",
    )
    _ = job.close()
    expect mill.database_refuses(
      "update weighing set voided_on = now(), voided_by = 1",
      "voided_on_open_job",
    )
    expect mill.database_refuses("update closing set charge = 0", "closing_is_only_reopened")
    expect mill.database_refuses("delete from weighing", "weighing_is_kept")
    expect mill.database_refuses("delete from closing", "closing_is_kept")
  })
}

test "the database refuses whatever is booked in a workshop's name" {
  with_server(() => {
    job = mill.knitting_job()
    _ = job.dispatch(reading(1000))
    knitter: Sql = "(select id from account where role = 'workshop')"
    expect mill.database_refuses(
      "{mill.add_dispatch} '2027-03-01', {knitter}",
      "weighed_by_the_mill",
    )
    expect mill.database_refuses(
      "update weighing set voided_on = now(), voided_by = {knitter}",
      "voided_by_the_mill",
    )
    expect mill.database_refuses(
      "{mill.add_closing} 1000, 20, 980, 147, '2027-03-01', {knitter}",
      "closed_by_the_mill",
    )
    _ = job.close()
    expect mill.database_refuses(
      "update closing set reopened_on = now(), reopened_by = {knitter}",
      "reopened_by_the_mill",
    )
  })
}
