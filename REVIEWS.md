# Reviews

## 2027-01-08, at f22e12f
I found no wrong gram or charge, no lost entry and no leak. I found two bugs, and both take far more weighings than a small workshop is likely to have.

### What I tried
All of it was on the built server and Postgres. The server's clock wasn't moved: earlier months, a statement made final too early and the large histories were put in by SQL.

- Odd bodies, text, numbers, dates, months, ids and paging, mostly on `POST /jobs/:id/correct`. The wrong role, another workshop, no token and a dismissed manager's token for a clerk.
- Repeats by `Idempotency-Key`, and `kill -9` with a restart during 1,800 dispatches from six clerks. Each was booked once.
- Twelve managers at once on six jobs, for about 30,000 dispatches, returns, hand-overs, voids, corrections, closings, reopenings and reads. None got a 5xx, and the balances, last charges, halves and amounts due agreed with sums that I did apart.
- Reopening, correcting and closing a job from last month. That month's statement stayed the same, byte for byte.
- A workshop that tries to hold off a closing, by filing reports from eight accounts, and by making 23,000 old months final one by one. No closing took over 0.2 s.
- A job of 100,000 weighings, a trail of 15,000 jobs, and one with 100,000 hand-overs.

### Bugs
**1. A small, final statement can't be had any more once its workshop has done enough later work.**
- Input: a workshop has one job in 2016-12, with two dispatches, which is closed that month. From 2017 on it has 11,000 other jobs, all closed, with 600,000 weighings between them. Then `GET /workshops/:id/statements/2016-12`.
- Right answer: 200, with the same 1,021 bytes as before. A finished month's statement doesn't change (rule 6), and NOTES.md says that a statement works with 100,000 weighings. This one has two.
- What it did: 500, over the CPU limit, and from 800,000 later weighings over the memory limit. Before that it slowed with the later work, from 0.1 s at 50,000 to 0.9 s at 500,000. The statement of 2026-11, which is 870 times as long, took 0.03 s throughout.

**2. A trail of the size that NOTES.md promises fails if its weighings are unevenly spread.**
- Input: 1,000 jobs in a chain, with one hand-over from each to the next. The first ten have 99,000 more dispatches each, which makes 991,998 weighings. Then `GET /jobs/:id/trail` for the last job.
- Right answer: 200. NOTES.md says that a trail "works with 1,000 jobs that have a million weighings between them", and each job is within the 100,000 that a page takes.
- What it did: 507, over the memory limit. With the same weighings spread evenly, it answered in 1.3 s.

### For the owner to decide
README.md or NOTES.md names each of these, so they aren't bugs. I tried each, and each could hurt someone.

1. **A price can be changed with no sign of it.** After the yarn was back, a manager corrected 150 to 15,000, and the job closed at 3,450.00 in place of 34.50. The workshop's page doesn't show that the price was ever different, and no route tells anyone who changed it or when. Should the page and the statement list corrections?
2. **A finished month keeps a corrected slip.** December's statement says 1500.00 and January's 150.00 for the same job, with nothing to explain it. This is the open question in NOTES.md.
3. **One read while the clock is fast puts charges out of sight, even another workshop's.** With one workshop final through 2036, its entries were dated 2037-01-01. So was a hand-over to a second workshop, and then that job's closing. The second workshop's 13.50 isn't on this month's statement, and its statement for 2037-01 gets 404. Nothing undoes this. Should the server refuse to book so far ahead, or the admin be able to undo it?
4. **Voiding the wrong dispatch wipes out a loss, with no confirmation.** A job was sent 8,500 g and 1,000 g, and 8,100 g came back. Voiding the first left a surplus of 7,100 g, and the job closed at 0.00. A return with that surplus would have needed `accept_surplus`.
5. **A surplus hides a later loss, and can hide waste.** 1,000 g went out and 1,050 g came back, and then 1,000 g went out and 950 g came back. The job closed with nothing lost. On another job, 50 g of waste that was weighed after a full return showed as `waste` 0.
6. **Waste has no limit.** All 1,000 g of a job came back as waste, and it closed at 0.00.
7. **A closing ignores a body that it doesn't know.** A manager's `POST /jobs/:id/close` with `{"price_per_dry_kg": 15}` got 200, and charged at the job's 150. Reopening undoes it.

## 2027-01-08, at 2b659ee
This second review looked where the first didn't. I found no wrong gram or charge, no lost entry and no leak. I found one more bug, which also takes far more work than a small mill is likely to have. The code is the same as at the first review, so its bugs and questions still stand.

### What I tried
All of it was on the built server and Postgres. The large histories were put in by SQL, and the tables were then analyzed.

- Moving the server's own clock: across a month's end in `Asia/Ulaanbaatar`, to each side of the five minutes, back into a final month, and ten years ahead and back.
- Two copies that start together on an empty database, whose connections to it are cut at random, with an outage of three seconds. Six managers made 2,640 writes, and repeated each 503 with its `Idempotency-Key`, at either copy. Each was booked once, and the amount due was right.
- Dismissing a manager at one copy while he makes tokens and his clerk books at the other, 40 times. Nothing was entered afterward, and no token was left working.
- Upgrading the databases of a952f57 and 3e6029b, and then a dump and a restore. Pages and statements stayed the same, byte for byte, and the old builds refused to start again.
- Rule 9 at size: a workshop makes old months final from up to 300 connections, also at a second copy or with a slower link to the database. Every closing went through. The slowest took 8 s, for a job of 100,000 weighings.
- Statements of 100,000 weighings on 1 to 100,000 jobs. Each worked, but with 16 readers at once, 5 of 32 reads of the one with 100,000 jobs got 500 or 503. In that mill, lists and writes on small jobs took 0.2 s at most.
- Trails of many shapes: chains, one job that feeds many, and many hand-overs between the same jobs.
- Odd text, numbers, dates and fields on the routes for workshops, accounts, reports, weighings, closings and lists.

### Bug
**1. A trail of the size that NOTES.md promises times out if a few of its jobs feed the rest.**
- Input: 1,000 jobs. Jobs 1, 101, …, 901 each get five dispatches from the mill, and each makes 50 hand-overs to every one of the other 990 jobs. That's 990,050 weighings, and at most 49,505 on a job. Then `GET /jobs/2/trail`.
- Right answer: 200. NOTES.md says that a trail "works with 1,000 jobs that have a million weighings between them". A chain of 1,000 jobs with as many hand-overs answered in 10 to 12 s.
- What it did: 504, "the request took too long", after 30 s, both times. With 30 hand-overs in place of 50, it took 21 s. The first review's second bug was about memory, and this one is about time.
- It shows with far fewer weighings too. One job that hands yarn once to each of the others took 0.15 s with 1,000 jobs, 1.4 s with 5,000 and 5.8 s with 10,000. With 30,000 it took 26 s once, and got 504 twice, where a chain of 30,000 took under 2 s. With an unrelated chain of 50 jobs in the mill as well, it took under 2 s too, so try it on a database with nothing else.

### For the owner to decide
None of these breaks a rule in README.md or NOTES.md. I tried each, and each could hurt someone.

1. **Yarn that goes out twice earns its allowance twice, even unused.** A job at 2% and 150 was sent 10,000 g. 600 g came back as panels and 9,000 g as leftover yarn, so closing would charge 30.00 for the 400 g lost. When those 9,000 g were handed to another of the workshop's jobs and back before they were returned, it closed at 3.00. Even the first 200 g allowed are a fifth of the 1,000 g that were used. Should leftover yarn count toward the allowance?
2. **One entry while the clock is fast puts a job's charge out of sight, with no statement read.** A dispatch was booked with the clock in 2037, and voided once the clock was right. The job's closing, of 34.50, was still dated 2037. Later statements owe 0.00, and say that the closed job holds 400 g. A correction made in 2037 did the same to another job, whose statement also kept 1500.00 after it was corrected to 150. Nothing undoes either. README.md's warning about the clock names only the reading of a statement. This goes with the first review's third question.
3. **Any manager can lock out other people in one request.** One manager revoked another's token and got 204. The clerk's and the workshop's tokens that the other had made then got 401. The reply doesn't say whose tokens ended, and no route says who ended them. Should dismissing a manager be left to the admin?
4. **Changing `ADMIN_TOKEN` ends no other token.** A manager's token that was made with the old one still worked, so whoever knew the old one can keep a way in. README.md says what to do when a manager leaves, but not when the admin does.
5. **A mistyped `to_job_id` charges another workshop.** 5,000 g of one yarn were handed to a job of another yarn and price, with no confirmation, and that job closed at 1,470.00. Undoing it needs both jobs open. Should the yarns have to match, unless the clerk confirms?
6. **`weighed_on` can be any day in the past.** Panels with the year mistyped as 0027 were accepted, though that's before the job's only dispatch. They had a surplus of 50 g, so that month's `waste` was −50. No charge changed.
7. **A job that's too long to show can't be worked on either.** NOTES.md gives a limit only for pages and statements. At 300,000 weighings, weighing a return got 500 all four times, and the workshop's statement got 500 too. At 400,000, one closing got 500, and a later one went through. All of those worked at 200,000. Nothing stops a job from growing that far.
