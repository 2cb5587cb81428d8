# Reviews

## 2027-01-08, at f22e12f
I found no wrong gram or charge, no lost entry and no leak. I found two bugs, and both take far more weighings than a small workshop is likely to have.

### What I tried
All of it was on the built server and Postgres. The server's clock wasn't moved: earlier months, a statement made final too early and the large histories were put in by SQL.

- Odd bodies, text, numbers, dates, months, ids and paging, mostly on `POST /jobs/:id/correct`. The wrong role, another workshop, no token and a dismissed manager's token for a clerk.
- Repeats by `Idempotency-Key`, and `kill -9` with a restart during 1,800 dispatches from six clerks. Each was booked once.
- Twelve managers at once on six jobs, for about 30,000 dispatches, returns, hand-overs, voids, corrections, closings, reopenings and reads. None got a 5xx, and the balances, last charges, halves and amounts due agreed with sums that I did apart.
- Reopening, correcting and closing a job from last month. That month's statement stayed the same, byte for byte.
- A workshop that tries to hold off a closing, by filing reports from eight accounts, and by making 23,000 old months final one by one. No closing took over 0.2 s.
- A job of 100,000 weighings, a trail of 15,000 jobs, and one with 100,000 hand-overs.

### Bugs
**1. A small, final statement can't be had any more once its workshop has done enough later work.**
- Input: a workshop has one job in 2016-12, with two dispatches, which is closed that month. From 2017 on it has 11,000 other jobs, all closed, with 600,000 weighings between them. Then `GET /workshops/:id/statements/2016-12`.
- Right answer: 200, with the same 1,021 bytes as before. A finished month's statement doesn't change (rule 6), and NOTES.md says that a statement works with 100,000 weighings. This one has two.
- What it did: 500, over the CPU limit, and from 800,000 later weighings over the memory limit. Before that it slowed with the later work, from 0.1 s at 50,000 to 0.9 s at 500,000. The statement of 2026-11, which is 870 times as long, took 0.03 s throughout.

**2. A trail of the size that NOTES.md promises fails if its weighings are unevenly spread.**
- Input: 1,000 jobs in a chain, with one hand-over from each to the next. The first ten have 99,000 more dispatches each, which makes 991,998 weighings. Then `GET /jobs/:id/trail` for the last job.
- Right answer: 200. NOTES.md says that a trail "works with 1,000 jobs that have a million weighings between them", and each job is within the 100,000 that a page takes.
- What it did: 507, over the memory limit. With the same weighings spread evenly, it answered in 1.3 s.

### For the owner to decide
README.md or NOTES.md names each of these, so they aren't bugs. I tried each, and each could hurt someone.

1. **A price can be changed with no sign of it.** After the yarn was back, a manager corrected 150 to 15,000, and the job closed at 3,450.00 in place of 34.50. The workshop's page doesn't show that the price was ever different, and no route tells anyone who changed it or when. Should the page and the statement list corrections?
2. **A finished month keeps a corrected slip.** December's statement says 1500.00 and January's 150.00 for the same job, with nothing to explain it. This is the open question in NOTES.md.
3. **One read while the clock is fast puts charges out of sight, even another workshop's.** With one workshop final through 2036, its entries were dated 2037-01-01. So was a hand-over to a second workshop, and then that job's closing. The second workshop's 13.50 isn't on this month's statement, and its statement for 2037-01 gets 404. Nothing undoes this. Should the server refuse to book so far ahead, or the admin be able to undo it?
4. **Voiding the wrong dispatch wipes out a loss, with no confirmation.** A job was sent 8,500 g and 1,000 g, and 8,100 g came back. Voiding the first left a surplus of 7,100 g, and the job closed at 0.00. A return with that surplus would have needed `accept_surplus`.
5. **A surplus hides a later loss, and can hide waste.** 1,000 g went out and 1,050 g came back, and then 1,000 g went out and 950 g came back. The job closed with nothing lost. On another job, 50 g of waste that was weighed after a full return showed as `waste` 0.
6. **Waste has no limit.** All 1,000 g of a job came back as waste, and it closed at 0.00.
7. **A closing ignores a body that it doesn't know.** A manager's `POST /jobs/:id/close` with `{"price_per_dry_kg": 15}` got 200, and charged at the job's 150. Reopening undoes it.
