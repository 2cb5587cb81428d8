# Yarn Out With Subcontractors

A knitting mill sends costly cashmere to outside workshops, which dye, wind or knit it. Cashmere absorbs water, so the same cones weigh differently each day, and the scales alone can't say whether any is missing. This HTTP service takes the water out of every weighing, finds what each workshop really lost, and gives it a monthly statement of what it owes. It keeps its data in Postgres.

## How it works

1. A clerk at the mill opens a **job**, which is one process, done on one yarn by one workshop. The job has the yarn's price, and its process's **allowance**, which is the share of the yarn that may be lost without charge.
2. The clerk weighs each **dispatch** of yarn to the workshop. The workshop then **holds** that yarn.
3. The workshop files a **report** of the panels, yarn or waste that it's sending back. The report is **pending**, and counts for nothing, until a clerk weighs it or rejects it. Once it's weighed it's a **return**, and is set against the job's oldest dispatches. Anything that comes back beyond all that was sent is a **surplus**.
4. The clerk **closes** the job. Whatever is still held is then **lost**, and the workshop is charged for the loss beyond the allowance.
5. The workshop's monthly **statement** lists its jobs' grams and charges. Once the month is over, the statement is **final**.

Each weighing has a gross weight, the weight of its packaging and a moisture reading. The service counts only the dry fiber:

    dry grams = (gross − packaging) × (1 − moisture%)
    charge    = (lost − allowance% × sent) × price per dry kg / 1000, and never less than 0

Three things can make a charge wrong without anyone noticing:

- **The reading has to be moisture content,** which is water as a share of the weight without packaging. If a meter shows regain, which is water as a share of the dry fiber, convert it first: `content = 100 × regain / (100 + regain)`.
- **Dye can hide a loss.** A job is settled as a whole, so each gram of dye that the yarn takes up can hide a gram of loss, even from a later dispatch. Open a job for each dye lot.
- **Yarn that goes out twice earns its allowance twice.** The allowance is on all that a job is sent, each time, even yarn that comes back unused. That includes yarn that's returned and sent again, or handed to another job and back.

## A first job

Run this from the project's top. It builds the server, and starts it on a development database, which is empty the first time.

```sh
stet build
export ADMIN_TOKEN=$(openssl rand -hex 16)
kit/bin/with-database tmp/main 2> server.log &
curl -fs --retry 10 --retry-connrefused -w '\n' 127.0.0.1:8080/healthz
```

Then send a knitter some yarn, weigh the panels that come back, close the job and read the statement:

```sh
api() { curl -sS -w '\n' -X "$1" "127.0.0.1:8080$2" -H "Authorization: Bearer $ADMIN_TOKEN" ${3:+--json} ${3:+"$3"}; }

api PUT /processes/knitting '{"allowance_percent": 2}'
api POST /workshops '{"name": "Hill Knitters"}'
api POST /jobs '{"workshop_id": 1, "process": "knitting", "yarn": "2/28 navy", "price_per_dry_kg": 150}'
api POST /jobs/1/dispatches '{"gross_grams": 10400, "packaging_grams": 400, "moisture_percent": 15}'
api POST /jobs/1/reports '{"kind": "panels", "panel_count": 120}'
api POST /reports/1/weigh '{"gross_grams": 9200, "packaging_grams": 200, "moisture_percent": 10}'
api POST /jobs/1/close
api GET /workshops/1/statements/$(date -u +%Y-%m)
```

The scales are 1,000 g short, but 600 g of that is water: 8,500 dry grams went out, and 8,100 came back. Of the 400 g lost, 170 g are allowed, so the workshop pays for 230 g, and the statement has `"amount_due":34.50`. Stop the server with `kill $!`.

## Running it for a mill

Give `tmp/main` an empty database on Postgres 14 or later, and these environment variables:

| Variable | What it is |
|-|-|
| `DATABASE_URL` | The database, such as `postgres://user:password@localhost/yarn` |
| `ADMIN_TOKEN` | A secret of at least 16 bytes, which is the token of the first manager, the **admin** |
| `HOST`, `PORT` | Where it listens, by default 127.0.0.1:8080 |
| `HOSTS` | The names that it's called by |
| `MILL_TIME_ZONE` | The mill's zone, such as `Asia/Ulaanbaatar`, if its days aren't UTC's |

**Keep the server's clock right.** The first person to read a finished month's statement makes it final, and that can't be undone. If the clock is ten years fast just then, that workshop's later entries and charges are all dated ten years on. Even if no statement is read, one entry or correction made while the clock is fast can date that job's closing just as far ahead, with no undo. Its charge is then on no statement until that month.

**When you upgrade from a build that couldn't correct a job, stop all of its copies first,** since they'd go on showing the yarn and the price that a job opened with. That build won't start again on the upgraded database.

## Routes

Each route takes a bearer token, apart from `GET /healthz`. A workshop sees only its own rows. A clerk can also do what any workshop can, and a manager what a clerk can. A `?` marks a field that may be left out.

| Route | Who | Body or query |
|-|-|-|
| `POST /workshops` | manager | `name` |
| `POST /accounts`, `GET /accounts` | manager | `name`, `role` (`workshop`, `clerk` or `manager`), and a workshop's `workshop_id` |
| `POST /accounts/:id/token`, or `DELETE` to revoke it | manager | |
| `PUT /processes/:process` (`dyeing`, `winding` or `knitting`) | manager | `allowance_percent` |
| `POST /jobs/:id/reopen` | manager | |
| `POST /jobs/:id/correct` | manager | `yarn?` and `price_per_dry_kg?`, but at least one |
| `POST /jobs` | clerk | `workshop_id`, `process`, `yarn`, `price_per_dry_kg` |
| `POST /jobs/:id/dispatches` | clerk | `gross_grams`, `packaging_grams`, `moisture_percent`, `weighed_on?` |
| `POST /reports/:id/weigh` | clerk | The same, `accept_surplus?` and `to_job_id?` |
| `POST /reports/:id/reject` | clerk | `reason` |
| `POST /weighings/:id/void` | clerk | `accept_surplus?`, or no body |
| `POST /jobs/:id/close` | clerk | `reject_pending?`, which only a manager may give |
| `GET /jobs/:id/trail` | clerk | |
| `POST /jobs/:id/reports` | workshop | `kind` (`panels`, `processed_yarn`, `leftover_yarn` or `waste`), `panel_count` for panels, `reported_grams?`, `note?` |
| `GET /workshops`, `GET /processes` | workshop | |
| `GET /jobs` | workshop | `workshop_id?`, `status?` (`open` or `closed`) |
| `GET /jobs/:id`, the job's **page**, with its balance, each dispatch's returns, its corrections and what closing would charge | workshop | |
| `GET /reports` | workshop | `job_id?`, `status?` (`pending`, `weighed` or `rejected`) |
| `GET /workshops/:id/statements/:month`, such as `2027-03` | workshop | |

A long list has a `next`, to pass as `?after=`. A write that's repeated within a day with the same `Idempotency-Key` header is done once, apart from making a token. An error is `{"error": "…"}`, and a conflict, which is a 409, also has a `code`. NOTES.md has the smaller rules.

## Working on a job

### Confirming a surplus
More yarn back than went out is usually a slip, and can hide a loss. Rounding can explain a gram for each of a job's weighings that count. If a return, or the void of a dispatch, would leave the job a larger surplus than that, it gets `more_than_held` and nothing is saved. If it's right, send it again with `"accept_surplus": true`.

### Handing yarn to the next job
Yarn may go straight from a dyer to a winder. Weigh a report of processed or leftover yarn with `to_job_id`, and the one reading is booked as that report's return and as a dispatch on the other job. That's a **hand-over**, and its two halves share their dates, `weighed_on` and `booked_on`. Each is rounded as usual, so the dispatch may be a gram less. A return and a dispatch that are entered separately are never joined.

The other job may be any open one, even of another yarn, so check the id. The report's own job gets 400, an unknown one 404, and a closed one `job_closed`. Panels and waste get `not_yarn`.

The reply is the return. Each half has `hand_over`, with the other's `job_id` and `weighing_id`, in replies to weighing and voiding and on a job's page. Workshops never see it, even between their own jobs, and it's on no statement.

A job's **trail** covers that job and all that are joined to it by hand-overs that aren't voided. It lists them in `jobs`, by id, each with its `status`, `balance`, `handed_in`, `handed_on` and the `charge` of its closing in force. The trail's own `charge` is their sum, and its `dry_grams` has these figures:

| Figure | What it is |
|-|-|
| `from_mill` | Dispatches that weren't handed in |
| `to_mill` | Panels and yarn that came back and weren't handed on, with no surplus taken out |
| `waste` | Waste, with no surplus taken out |
| `held`, `lost`, `surplus` | The sums of the jobs' balances |
| `rounding` | All that was handed on, less all that was handed in. Nobody pays for it |

### Closing it
A job with a pending report doesn't close, and gets `reports_pending`. A manager can send `{"reject_pending": "a reason"}`, of 1 to 1,000 characters, to reject all of that job's pending reports and close it in one step. If the closing is refused, nothing is rejected.

If a pending report was weighed before, and that weighing was voided, its yarn has reached the mill. The closing is then still refused, until that report is weighed or rejected by itself.

## Fixing a mistake

Nothing is erased. Each fix is dated when it's made, so a finished month's statement stays as it was.

### Voiding a wrong weighing
A clerk can **void** a weighing while its job is open, and it then stops counting. Voiding a return makes its report pending again. Voiding either half of a hand-over voids both, so both jobs have to be open.

**Voiding the wrong dispatch can hide a loss,** so it's checked for a surplus, as above. That includes a hand-over's dispatch, whichever half is named. Enter the right dispatch first, or confirm the void with `{"accept_surplus": true}`. No body, `{}`, and an `accept_surplus` of false or null don't confirm it, and any other body gets 400. Voiding any other return needs no confirmation.

### Reopening a job that was closed too soon
A manager can **reopen** a job. That turns its loss back into yarn held, and credits what it was charged. Reports that its closing rejected stay rejected.

### Correcting a wrong yarn or price
A manager **corrects** a job by sending the right `yarn`, `price_per_dry_kg` or both, and the reply is the job. One that's left out or null stays as it is, and any other field gets 400. A closed job gets `job_closed`, so reopen it first.

The new price is for the whole job, including yarn that was sent before. Earlier closings keep their figures. The new values are on this month's statement and later ones, and **a month that's already over keeps the old ones.**

A job's page lists its `corrections`, oldest first, for its workshop too. Each has `booked_on`, `booked_by`, `old_yarn`, `old_price_per_dry_kg`, `yarn` and `price_per_dry_kg`, and is listed even if it changed nothing.

## Accounts and tokens

A manager adds an account, and then makes its token. Only the admin adds a manager's account or makes a manager's token. Other managers get 403, except that each may replace their own token. Revoking a manager's token also revokes every current token that this manager made. Replacing a token ends only that one.

`GET /accounts` shows `has_token`, which is always true for the admin, and `token_made_by`, the id of the account that made the current token.

Tokens from before makers were recorded keep working, and have no `token_made_by`. **When a manager leaves, replace those too,** since that manager may have seen them. A manager's old token can also have been used to make others, including its own replacement, whose `token_made_by` is then that same account. So for each manager who had an old token, revoke the current one before you make the new one.

**Changing `ADMIN_TOKEN` ends no other token,** and whoever knew the old one may have made or seen any of them. So when the admin leaves:

1. Restart every copy of the server with a new `ADMIN_TOKEN`.
2. Revoke every other manager's token, whatever its `token_made_by`. That also ends the tokens that they made.
3. Revoke each token that `GET /accounts` still shows, apart from the admin's.
4. Make new tokens, only for the accounts of people whom you know.

## What's proved, and what's only tested

The arithmetic is proved, for any weighings and closings. **Finding the rows that go into it, saving the result and sending the answer are only tested,** though the database also checks much of what's saved.

`stet prove` checks the proofs. `stet test --scripts` runs the tests, and the scripts in test/, some of which need `psql`.

### Proved
- A job's dry grams sent equal those returned, held, recorded as waste and lost. Each weighing counts once, unless it's voided. Nothing is lost until the job closes.
- A charge is the loss beyond the allowance, at the price that's given. It never covers more fiber than is really missing, so if only the moisture changed, it's zero.
- Nothing is set against a dispatch while any of an older one is out, and the dispatches add up to their job.
- The check for a surplus passes exactly when that's at most a gram for each weighing that counts. It always passes if no more fiber came back than went out.
- A statement's lines are the changes in its jobs' grams over the month, and its totals are their sums. It only leaves off a line whose figures are all zero.
- A statement's amount due is the charges of the workshop's own closings in that month, less those that were reopened in it.
- No other workshop's weighing or closing changes a statement's figures. Nor does a weighing, void, closing or reopening after its month.
- A trail's figures are as its table says, and `from_mill` + `surplus` = `to_mill` + `waste` + `held` + `lost` + `rounding`. Each job has the balance that its page works out, and the trail's charge is the sum of its jobs' closings in force.
- A booking's date is the first day, from today on, that's after the workshop's last final statement and not before any date that it has to follow.

### Where the proofs stop
A sum that overflows fails the request, and that a trail's weighings arrive oldest first is checked on every call. These steps are only tested:

- Picking the yarn and the price after a correction, and keeping a later correction off an earlier statement.
- Choosing which return is set against which dispatch.
- Splitting a surplus between `returned` and `waste`. The proof fixes their sum, and says that over the whole job neither is more than was weighed.
- Checking the right job for a surplus, and refusing the write if it isn't confirmed.
- Finding a statement's jobs and its month's days, and listing each line's weighings and closings. The search should skip only jobs that were closed all month, or had nothing booked by its end.
- Saving a statement as final before it's sent.
- Finding all of a trail's jobs, weighings and hand-overs. Its sum would hold even with one missing, since `rounding` would take up the difference.
- Finding the dates that a booking has to follow, on both jobs for a hand-over or its void.

### Checked by the database, on every write
- No weighing, void, closing, reopening or correction is booked within or before a final statement's month. That statement can't be made open again, and its workshop can't be renamed.
- A job's closings and reopenings are dated in order with its weighings, voids and corrections. No void is dated before its weighing, and no correction before the last one.
- A closing's figures are worked out again from its own job's rows. A job has one closing in force at most, and can't close while a report is pending.
- A report counts once, and a closed job takes no weighing, void or correction.
- No weighing, closing, correction or hand-over is deleted or rewritten, and a job keeps its workshop, process and allowance.
- A hand-over ties a return of yarn to another job's dispatch, with the same reading and dates. Both are voided on one day, or neither is.
- No weighing, void, closing or reopening is in a workshop's name, and each correction is in a manager's.
- No token outlasts the revocation of its recorded maker's. A manager's token is only recorded as made by the admin or by that manager.

### Only tested
| What | Where |
|-|-|
| Pages, trails and statements agree with totals kept on paper, through hand-overs, corrections, crashes and a clock that goes back. A final statement never changes, and a surplus only grows past rounding if it's confirmed. | src/paper.tests |
| Each role can do only what it may, and a workshop learns nothing of another's work. The one leak that was found is in the ids, as NOTES.md says. | src/main.tests |
| Just the right tokens work, and nobody who's dismissed has kept one. | src/tokens.tests |
| A manager can close any job, and that rejects only the reports that it should. | src/pending.tests |
| Requests at the same time keep the rules, even as a month becomes final or a token ends. | src/races.tests |
| A statement can still be read after 900,000 later weighings. | test/later_work.py |
| A trail of 1,000 jobs and a million weighings can be read. | test/largest_trails.py, and by hand slow/trail_shapes.py |
