# Yarn Out With Subcontractors

An HTTP service on Postgres that follows a mill's cashmere through outside dyers, winders and knitters. It turns every weighing into dry fiber, sets what comes back against the oldest dispatches, charges a loss beyond the process's allowance when a job closes, and gives each workshop a monthly statement.

    dry grams = (gross − packaging) × (1 − moisture%)
    charge    = (lost − allowance% × sent) × price per dry kg / 1000, and never less than 0

A reading is moisture content, which is water as a share of the weight without packaging. If a meter shows regain, which is water as a share of the dry fiber, convert it first:

    content = 100 × regain / (100 + regain)

A job is settled as a whole, so each gram of dye that the yarn takes up can hide a gram of loss, even from a later dispatch. Open a job for each dye lot.

The allowance is on all that a job is sent, each time, even yarn that comes back unused. So yarn that's returned and sent again, or handed to another job and back, earns it twice.

## Running it

Build it with `stet build`, and give it an empty database on Postgres 14 or later:

    export ADMIN_TOKEN=$(openssl rand -hex 16)
    export DATABASE_URL=postgres://user:password@localhost/yarn
    tmp/main &

It listens on `HOST` and `PORT`, by default 127.0.0.1:8080. Set `HOSTS` to the names that it's called by, and `MILL_TIME_ZONE`, such as `Asia/Ulaanbaatar`, if the mill's days aren't UTC's.

**Keep the server's clock right.** The first person to read a finished month's statement makes it final, and that can't be undone. If the clock is ten years fast just then, that workshop's later entries and charges are all dated ten years on. Even if no statement is read, one entry or correction made while the clock is fast can date that job's closing just as far ahead, with no undo. Its charge is then on no statement until that month.

When you upgrade from a build that couldn't correct a job, stop all of its copies first, since they'd go on showing the yarn and the price that a job opened with. It won't start again on that database.

## A first job

    api() { curl -sS -w '\n' -X "$1" "127.0.0.1:8080$2" -H "Authorization: Bearer $ADMIN_TOKEN" ${3:+--json} ${3:+"$3"}; }

    api PUT /processes/knitting '{"allowance_percent": 2}'
    api POST /workshops '{"name": "Hill Knitters"}'
    api POST /jobs '{"workshop_id": 1, "process": "knitting", "yarn": "2/28 navy", "price_per_dry_kg": 150}'
    api POST /jobs/1/dispatches '{"gross_grams": 10400, "packaging_grams": 400, "moisture_percent": 15}'
    api POST /jobs/1/reports '{"kind": "panels", "panel_count": 120}'
    api POST /reports/1/weigh '{"gross_grams": 9200, "packaging_grams": 200, "moisture_percent": 10}'
    api POST /jobs/1/close
    api GET /workshops/1/statements/$(date -u +%Y-%m)

The scales are 1,000 g short, but 600 g of that is water: 8,500 dry grams went out, and 8,100 came back. Of the 400 g lost, 170 g are allowed, so the statement charges 230 g, which is 34.50.

## Routes

Each takes a bearer token, apart from `GET /healthz`. A workshop sees only its own rows. A clerk can also do what any workshop can, and a manager what a clerk can. `ADMIN_TOKEN` is a manager's. A `?` marks a field that may be left out.

| Route | Who | Body or query |
|-|-|-|
| `POST /workshops` | manager | `name` |
| `POST /accounts`, `GET /accounts` | manager | `name`, `role` (`workshop`, `clerk` or `manager`), and a workshop's `workshop_id` |
| `POST /accounts/:id/token`, or `DELETE` to revoke it | manager | |
| `PUT /processes/:process` (`dyeing`, `winding` or `knitting`) | manager | `allowance_percent` |
| `POST /jobs/:id/reopen` | manager | |
| `POST /jobs/:id/correct` | manager | `yarn?` and `price_per_dry_kg?`, but at least one |
| `POST /jobs` | clerk | `workshop_id`, `process`, `yarn`, `price_per_dry_kg` |
| `POST /jobs/:id/dispatches` | clerk | `gross_grams`, `packaging_grams`, `moisture_percent`, `weighed_on?` |
| `POST /reports/:id/weigh` | clerk | The same, `accept_surplus?` and `to_job_id?` |
| `POST /reports/:id/reject` | clerk | `reason` |
| `POST /weighings/:id/void` | clerk | `accept_surplus?`, or no body |
| `POST /jobs/:id/close` | clerk | `reject_pending?`, which only a manager may give |
| `GET /jobs/:id/trail` | clerk | |
| `POST /jobs/:id/reports` | workshop | `kind` (`panels`, `processed_yarn`, `leftover_yarn` or `waste`), `panel_count` for panels, `reported_grams?`, `note?` |
| `GET /workshops`, `GET /processes` | workshop | |
| `GET /jobs` | workshop | `workshop_id?`, `status?` (`open` or `closed`) |
| `GET /jobs/:id`, with its balance, each dispatch's returns, its corrections and what closing would charge | workshop | |
| `GET /reports` | workshop | `job_id?`, `status?` (`pending`, `weighed` or `rejected`) |
| `GET /workshops/:id/statements/:month`, such as `2027-03` | workshop | |

A long list has a `next`, to pass as `?after=`. A write that's repeated within a day with the same `Idempotency-Key` header is done once, apart from making a token. An error is `{"error": "…"}`, and a conflict also has a `code`. NOTES.md has the smaller rules.

## Voiding a dispatch

Voiding the wrong dispatch can hide a loss. So a void gets 409 `more_than_held`, and nothing is voided, if the dispatch's job would be left with a surplus of more than a gram for each of its weighings that still count. That includes a hand-over's dispatch, whichever half is named. Voiding any other return needs no confirmation.

Enter the right dispatch first, or confirm the void with `{"accept_surplus": true}`. No body, `{}`, and an `accept_surplus` of false or null don't confirm it, and any other body gets 400.

## Correcting a job's yarn or price

A manager sends the right `yarn`, `price_per_dry_kg` or both to `POST /jobs/:id/correct`, and the reply is the job. One that's left out or null stays as it is, and any other field gets 400. A closed job gets `job_closed`, so reopen it first, which credits what it was charged.

The new price is for the whole job, including yarn that was sent before. Earlier closings keep their figures. The new values are on this month's statement and later ones, and **a month that's already over keeps the old ones.**

A job's page lists its `corrections`, oldest first, for its workshop too. Each has `booked_on`, `booked_by`, `old_yarn`, `old_price_per_dry_kg`, `yarn` and `price_per_dry_kg`, and is listed even if it changed nothing.

## Handing yarn to the next job

Weigh a report of processed or leftover yarn with `to_job_id`, and the one reading is booked as that report's return and as a dispatch on the other job. That may be any other open job. The halves share `weighed_on` and `booked_on`. Each is rounded as usual, so the dispatch may be a gram less. The report's own job gets 400, an unknown one 404, and a closed one `job_closed`. Panels and waste get `not_yarn`.

The reply is the return. Each half has `hand_over`, with the other's `job_id` and `weighing_id`, in replies to weighing and voiding and on a job's page. Workshops never see it, and it's on no statement.

To correct a hand-over, void either half. That voids both, and the report is pending again. Both jobs have to be open.

`GET /jobs/:id/trail` covers a job and all that are joined to it by hand-overs that aren't voided. It lists them in `jobs`, by id, each with its `status`, `balance`, `handed_in`, `handed_on` and the `charge` of its closing in force. The trail's own `charge` is their sum, and its `dry_grams` has:

| Figure | What it is |
|-|-|
| `from_mill` | Dispatches that weren't handed in |
| `to_mill` | Panels and yarn that came back and weren't handed on, with no surplus taken out |
| `waste` | Waste, with no surplus taken out |
| `held`, `lost`, `surplus` | The sums of the jobs' balances |
| `rounding` | All that was handed on, less all that was handed in. Nobody pays for it |

## Closing over pending reports

A job with a pending report doesn't close, and the `code` is `reports_pending`. A manager can send `{"reject_pending": "a reason"}`, of 1 to 1,000 characters, to reject all of that job's pending reports and close it in one step. If the closing is refused, nothing is rejected. Reopening leaves them rejected.

If a pending report was weighed before, and that weighing was voided, its yarn has reached the mill. The closing is then still refused, until that report is weighed or rejected by itself.

## Tokens

Only the admin adds a manager's account or makes a manager's token. Other managers get 403, except that each may replace their own token. Revoking a manager's token also revokes every current token that this manager made. Replacing a token ends only that one.

`GET /accounts` shows `has_token`, which is always true for the admin, and `token_made_by`, the id of the account that made the current token.

Tokens from before makers were recorded keep working, and have no `token_made_by`. **When a manager leaves, replace those too,** since that manager may have seen them. A manager's old token can also have been used to make others, including its own replacement, whose `token_made_by` is then that same account. So for each manager who had an old token, revoke the current one before you make the new one.

**Changing `ADMIN_TOKEN` ends no other token,** and whoever knew the old one may have made or seen any of them. So when the admin leaves:

1. Restart every copy of the server with a new `ADMIN_TOKEN`.
2. Revoke every other manager's token, whatever its `token_made_by`. That also ends the tokens that they made.
3. Revoke each token that `GET /accounts` still shows, apart from the admin's.
4. Make new tokens, only for the accounts of people whom you know.

## What's proved, and what's tested

### Proved
The proofs cover the arithmetic, for any weighings and closings. A sum that overflows fails the request.

**They don't cover what goes into it or how the answer is sent.** Finding the right jobs and their rows, dating those rows in order, and picking the yarn and the price after a correction are tested, and partly checked by the database, as the next two sections say.

- **A job's grams.** Each weighing that isn't voided counts once, and no other does. The dry grams sent equal those returned, held, recorded as waste and lost. What hasn't come back is held while the job is open, and lost once it's closed.
- **A job's charge** is its loss beyond the allowance, at the price that was picked. It never covers more fiber than is missing by the readings, with nothing rounded. So if only the moisture changed, it's zero.
- **Oldest first.** A job lists its dispatches that aren't voided by `weighed_on`, and then by id. Nothing is set against one while any of an older one is out. Each one's grams have come back, or are held or lost, and the dispatches' `sent`, `held` and `lost` add up to the job's.
- **A statement's grams.** Each job's line is the change in its grams from the start of the month to the end, and the totals are the sums of the lines. A job that was found is only left off if all its figures are zero. The search skips jobs that were closed for the whole month or had nothing booked by its end, and that it skips no others is only tested.
- **A statement's amount due** is the charges of the closings that were booked in the month, less those of the closings that were reopened in it, each once and at its own amount. Only the workshop's own jobs count.
- **A statement depends only on its workshop's own past.** No other workshop's weighing or closing changes its lines or totals. Nor does a weighing, void, closing or reopening that's booked after its month. That a later correction of a yarn or a price doesn't change them is only tested.
- **A trail's grams.** `from_mill` + `surplus` = `to_mill` + `waste` + `held` + `lost` + `rounding`. Each of those is as the table above says, over the listed jobs' weighings that aren't voided. Each job's `balance` is the one that its page works out from the same rows. That those arrive oldest first is checked on every call, and that the trail has all its jobs, weighings and hand-overs is only tested. The sum would hold even with one missing, since `rounding` would take up the difference.
- **A trail's charge** is the sum of its jobs' charges. A closed job's is that of its closing in force, and an open job's is zero.
- **The check for a return of more than is held** passes only a return that leaves the job's surplus at a gram or less for each weighing. It always passes fiber that really is out, by the readings with nothing rounded. That a return which fails it is refused without `accept_surplus` is only tested.
- **The check after a void of a dispatch** passes exactly when the job's surplus is a gram or less for each weighing that still counts. It always passes if no more fiber came back than went out, by the readings with nothing rounded. That it's made on the right job, and that a void which fails it is refused without `accept_surplus`, are only tested.
- **An entry's `booked_on`** is the first day that's today or later, after the workshop's last final statement, and not before any date that the entry has to follow. Finding those dates, on both jobs for a hand-over or its void, is only tested.

When a job has a surplus, the sum of its `returned` and `waste` is proved, and that over the whole job neither is more than was weighed. How the surplus is split between them is only tested.

### Checked by the database, on every write
- Nothing is booked, voided, closed, reopened or corrected with a date on or before a statement that was given out as final. That statement can't be made open again, and its workshop can't be renamed.
- A job's closings and reopenings are dated in order with its weighings and voids, and no void is dated before its weighing.
- A closing's loss, allowance and charge are worked out again, from its own job's weighings, allowance and latest price. A job never changes its workshop, its process or its allowance.
- A correction is in a manager's name, is of an open job, and is never changed or deleted. It isn't dated before that job's last reopening or correction, and no later closing is dated before it.
- A job has one closing in force at most, and can't close while a report is pending. A report counts once.
- A closed job's weighings can't be added to or voided, and no weighing or closing is deleted, or has its job, figures or dates rewritten.
- A hand-over ties a return of yarn to another job's dispatch, with the same reading and dates. Either both are voided, on one day, or neither is. The tie is never changed or deleted.
- No weighing, void, closing or reopening is in the name of a workshop's account.
- A token's recorded maker is the admin or still has a token, so a revocation can't leave one behind. No manager's token is recorded as made by anyone but the admin or that manager.

### Only tested
- **That the routes load and save the right rows,** turn a month into its days, and send what was worked out. src/paper.tests compares them with paper totals, for three jobs at two workshops, with any terms, hand-overs, corrections, crashes and a clock that goes back. It also checks the order of dispatches, each trail's jobs and figures, that `rounding` is at most a gram for each hand-over, and that each month ends with weighings that really counted together.
- **That a surplus only grows past rounding when someone confirms it.** src/paper.tests checks that on each job after every step, of whatever kind.
- **That a correction changes no weight and no other job,** that its job's page lists it with the right old values, and which yarn and price a page, a trail and each month's statement show. src/paper.tests checks those too.
- **That a final statement doesn't change, from end to end.** Its figures are proved and its dates are checked, as above, but saving it as final before it's sent, and leaving out later corrections, are only tested.
- **That later work can't stop a statement from being read.** src/paper.tests makes all later rows unreadable, and reads each month again. test/later_work.py reads one after 900,000 later weighings.
- **That a trail of 1,000 jobs and a million weighings can be read.** test/largest_trails.py reads two through the built server. slow/trail_shapes.py reads 13 shapes, and is run by hand. These scripts need `psql`.
- **Who may see and do what.** src/main.tests tries each route as each role. It also compares all that a workshop is sent with and without another's weighings, closings, corrections and reports. The one leak that it found is in the ids (NOTES.md). It does the same with yarn that came from and went to different jobs.
- **Who may make a token, and that the right maker is recorded.** src/tokens.tests has people add accounts and make and revoke tokens in any order, and checks which tokens work, and that nobody who's dismissed has kept one.
- **That a manager can close any job, and which reports that rejects.** src/pending.tests compares them with a list, for three jobs at two workshops.
- **Which return** is set against which dispatch, and which weighings and closings a statement's line lists.
- **Requests at the same time.** src/races.tests runs a closing against each other write on its job, at 65 head starts each, two corrections against each other, and a void of a dispatch against another void and a return. It holds a booking and a correction up while their month becomes final. It runs a closing that rejects reports against a report, a weighing, a void and a stream of reports. It runs hand-overs and their voids against each other and against closings. It also runs fourteen kinds of write against the end of their token, and a dispatch and a new token against the dismissal of the manager behind them.
