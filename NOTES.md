# Notes

## Open questions
None.

## Rules that must always hold
1. Every dry gram that we sent is returned, still held, recorded as waste or lost. On every trail, `from_mill` + `surplus` = `to_mill` + `waste` + `held` + `lost` + `rounding`.
2. A workshop never pays for a weight change that moisture explains.
3. A workshop pays only when a job closes, only for yarn that it held, and only for the loss beyond the allowance, at the price that the job has at that moment. A reopening credits exactly what was charged.
4. What comes back is set against the job's oldest dispatch first.
5. A workshop sees nothing of another's, and is never told which job its yarn came from or went to.
6. A workshop can't clear yarn from its account on its own word, or stop a manager from closing its job.
7. Once a month is over, its statement doesn't change, and later work can't stop it from being read. It keeps the yarn and the price that it ended with, and stays the same even if the clock or the time zone is set back after it was given out.
8. Once a manager is told that a token is revoked or replaced, nothing more is entered with it. If it's a manager's and was revoked, nothing more is entered with any token recorded as made by that account.
9. A closing rejects only its own job's pending reports, and only when a manager asks.
10. A hand-over's halves have one reading, and on every day both count or neither does, whatever is done at the same moment.
11. A correction changes only its own job's yarn and price. The job's page shows every such change, from the values that it opened with to those that it has now.
12. No return or void leaves a job with a larger surplus, beyond a gram for each weighing, unless a clerk or a manager confirms it.

## Other rules

### Weights and money
- Weights are whole grams, up to ten tonnes a weighing. Percentages and money have two decimal places. There's one currency, and a price is at most 10,000,000 a kilogram.
- Rounding favors the workshop: dispatches and charges go down, and returns, waste and allowances go up.
- No allowance is built in, so a manager sets one before a process's first job. A job keeps the one that it opened with.
- Waste that a clerk has weighed is accounted for, however much there is, and doesn't use up the allowance. The workshop's own `reported_grams` is just for comparison.
- A surplus is shown apart from the grams returned, and never offsets another job's loss.
- A surplus comes out of the job's last returns, by `weighed_on`. If 1,000 g go out, and 1,000 g of panels come back before 50 g of waste, `waste` is 0. Backdating panels can make a month's `waste` negative. No charge depends on it.

### Dates
- The oldest dispatch is the one with the earliest `weighed_on`, and then the one entered first. That date is the entry's `booked_on`, unless the clerk gives an earlier one, which may be any day.
- If the server's date is on or before a final statement, that workshop's entries are dated the first day after it.
- If the clock goes back, nothing is dated before its job's last weighing, void, closing or reopening. It takes that later date. A weighing that was voided on its own day holds back only a closing. A correction holds back only a closing or another correction.
- A hand-over, or its void, takes the later of its two jobs' booking days. So if the clock has gone back, one workshop's final statement can put off another's entries.

### Statements
- A statement goes by the day when something was booked, and not by `weighed_on`. A void or a reopening counts in the month when it's made, so a figure there may be negative.
- A statement doesn't list corrections, and a correction alone doesn't put a job on it.
- A statement `is_final` five minutes after its month ends, and a month that hasn't begun has none. Reading a final one also makes that workshop's earlier months final. The route has no `HEAD`.

### Refusals
- A hand-over with several faults is refused for the first of these: the report isn't pending, `to_job_id` is its own job, is unknown or is closed, the report isn't of yarn, the packaging or the date is impossible, or it's more than is held.
- A void with several faults is refused for the first of these: the body is bad, the weighing is unknown, a job is closed, it's already voided, or it leaves a surplus.
- A correction with several faults is refused for the first of these: the caller isn't a manager, the body is bad or empty, the job is unknown, or it's closed.
- A return's `accept_surplus` can't be null, though a void's can.
- A closing ignores any body that doesn't give `reject_pending`, even one that isn't JSON. A null doesn't give it. A body that does may have no other field.
- A job takes no new report while 500 are pending.

### Access
- Jobs, reports and weighings are numbered across the whole mill, so the gaps in a workshop's own ids tell how many the others have, though not whose or what.
- Any manager may revoke any token but the admin's, including their own or another manager's. Making the admin's token gets 409 for the admin, and 403 for other managers.
- One account's writes take turns, apart from the admin's, and revoking its token waits for the one that's under way.

### The server's limits
- A job's page and a statement aren't paged. They work with 100,000 weighings, and may fail with 500 or 507 beyond that. A statement has failed at 300,000. It counts those of its jobs that were booked by the end of its month.
- A trail isn't paged either. It works with 1,000 jobs that have a million weighings between them, even if one job has nearly all.
- A closing reads all of its job's weighings, and so does a return or the void of a dispatch without `accept_surplus`. They work with 200,000, and may fail with 500 beyond that.
- `GET /healthz` says that the server is up, even if the database isn't.
- The server exits with 2 if `ADMIN_TOKEN` or `MILL_TIME_ZONE` is bad, and names the setting on standard error.
