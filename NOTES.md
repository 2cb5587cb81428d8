# Notes

## Open questions
None.

## Rules that must always hold
1. Every dry gram that we sent is returned, still held, recorded as waste or lost.
2. A workshop never pays for a weight change that moisture explains.
3. A workshop pays only when a job closes, only for yarn that it held, and only for the loss beyond the allowance.
4. What comes back is set against the job's oldest dispatch first.
5. A workshop sees nothing of another's, and can't clear yarn from its account on its own word.
6. Once a month is over, its statement doesn't change, even if the clock or the time zone is set back after it was given out.
7. Once a manager is told that a token is revoked or replaced, nothing more is entered with it.
8. Once a manager is told that a manager's token is revoked, nothing more is entered with any token recorded as made by that account.
9. Nothing that a workshop does can stop a manager from closing its job.
10. A closing rejects only its own job's pending reports, and only when a manager asks.
11. A hand-over's halves have one reading, and on every day both count or neither does, whatever is done at the same moment.
12. On every trail, `from_mill` + `surplus` = `to_mill` + `waste` + `held` + `lost` + `rounding`.
13. A workshop is never told which job its yarn came from or went to.
14. A closing charges at the price that its job has at that moment, and a reopening credits exactly what was charged.
15. A correction of a job's yarn or price changes no weight, and no other job.
16. No return or void leaves a job with a larger surplus, beyond a gram for each weighing, unless a clerk or a manager confirms it.
17. A job's page shows every change to its yarn and price, from those that it opened with to those that it has now.
18. Later work never changes a finished month's statement, or stops it from being read.
19. A month that was already over keeps the yarn and the price that it ended with, whatever is corrected later.

## Other rules
- A job is one process, on one yarn, at one workshop. Its workshop, its process and that process's allowance are fixed when it opens. No allowance is built in, so a manager sets one before a process's first job.
- A manager may correct an open job's yarn or price, any number of times. The new price is for the whole job, and earlier closings keep their figures.
- A correction alone doesn't put a job on a statement, and isn't listed there.
- A correction with several faults is refused for the first of these: the caller isn't a manager, the body is bad or empty, the job is unknown, or it's closed.
- Weights are whole grams, up to ten tonnes a weighing. Percentages and money have two decimal places. There's one currency, and a price is at most 10,000,000 a kilogram.
- A reading is moisture content: water as a share of the weight without packaging.
- Waste doesn't use up the allowance. Waste that a clerk has weighed is accounted for, and only fiber that never came back is a loss.
- More dry weight than went out is a surplus, shown apart from the grams returned. A job is settled as a whole, so its surplus offsets its later dispatches, but never another job's.
- A surplus comes out of the job's last returns, by `weighed_on`. If 1,000 g go out, and 1,000 g of panels come back before 50 g of waste, `waste` is 0. Backdating panels can make a month's `waste` negative. No charge depends on it.
- Yarn passes between workshops as a return on one job and a dispatch on the other, which a clerk weighs. They're a hand-over only if they were booked together, by `to_job_id`. Those that were entered separately are never joined.
- A hand-over with several faults is refused for the first of these: the report isn't pending, `to_job_id` is its own job, is unknown or is closed, the report isn't of yarn, the packaging or the date is impossible, or it's more than is held.
- A hand-over, or its void, takes the later of its two jobs' booking days. That's also its `weighed_on` unless the clerk gives an earlier one. So if the clock has gone back, one workshop's final statement can put off another's entries.
- A workshop doesn't see `hand_over` even if both jobs are its own.
- Rounding favors the workshop: dispatches and charges go down, and returns, waste and allowances go up.
- A report counts only once a clerk has weighed it, even if it's of waste. The workshop's own `reported_grams` is just for comparison.
- A job can't close while a report is pending, and takes no new report while 500 are pending.
- A closing ignores any body that doesn't give `reject_pending`, even one that isn't JSON. A null doesn't give it. A body that does may have no other field.
- A return of more than is held needs `accept_surplus`, unless the job's whole surplus is then at most a gram for each of its weighings.
- A void with several faults is refused for the first of these: the body is bad, the weighing is unknown, a job is closed, it's already voided, or it leaves a surplus. A body that's just `null` or `false` is a bad one.
- The oldest dispatch is the one with the earliest `weighed_on`, and then the one entered first. That date is the day of the entry unless the clerk gives an earlier one.
- A statement goes by the day when something was entered, and not by `weighed_on`. It `is_final` five minutes after its month ends, and a month that hasn't begun has none.
- The first `GET` of a finished month's statement, whoever sends it, saves that it's final, along with that workshop's earlier months. That goes by the server's clock, and can't be undone. The route has no `HEAD`.
- If the server's date is on or before a final statement, that workshop's entries are dated the first day after it.
- If the clock goes back, nothing is dated before its job's last weighing, void, closing or reopening. It takes that later date. A weighing that was voided on its own day holds back only a closing. A correction holds back only a closing or another correction.
- A weighing can be voided while its job is open, and a hand-over while both of its jobs are. Otherwise the answer is `job_closed`, even if it's already voided. Voiding a return makes its report pending again.
- Reopening a job turns its loss back into yarn held, and credits its charge. A void or a reopening is on the statement of the month when it's made, so a figure there may be negative.
- Jobs, reports and weighings are numbered across the whole mill, so the gaps in a workshop's own ids tell how many the others have, though not whose or what.
- `GET /healthz` says that the server is up, even if the database isn't.
- A job's page and a statement aren't paged. They work with 100,000 weighings, and fail with 500 or 507 at 400,000. A statement counts those of its jobs that were booked by the end of its month, and no later ones. A trail isn't paged either, and works with 1,000 jobs that have a million weighings between them, even if one job has nearly all.
- Weighing a return, closing a job and voiding a dispatch without `accept_surplus` each read all of the job's weighings. They work with 200,000, and may fail with 500 beyond that.
- One account's writes take turns, apart from the admin's, and revoking its token waits for the one that's under way.
- Any manager may revoke any token but the admin's, including their own or another manager's. Making the admin's token gets 409 for the admin, and 403 for other managers.
