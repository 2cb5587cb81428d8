# Yarn Out With Subcontractors

An HTTP service on Postgres that follows a mill's cashmere through outside dyers, winders and knitters. It turns every weighing into dry fiber, sets what comes back against the oldest dispatches, charges a loss beyond the process's allowance when a job closes, and gives each workshop a monthly statement.

    dry grams = (gross − packaging) × (1 − moisture%)
    charge    = (lost − allowance% × sent) × price per dry kg / 1000, and never less than 0

## Running it

Build it with `stet build`, and give it an empty database on Postgres 14 or later:

    export ADMIN_TOKEN=$(openssl rand -hex 16)
    export DATABASE_URL=postgres://user:password@localhost/yarn
    tmp/main &

It listens on `HOST` and `PORT`, by default 127.0.0.1:8080. Set `HOSTS` to the names that it's called by, and `MILL_TIME_ZONE`, such as `Asia/Ulaanbaatar`, if the mill's days aren't UTC's.

## A first job

    api() { curl -sS -w '\n' -X "$1" "127.0.0.1:8080$2" -H "Authorization: Bearer $ADMIN_TOKEN" ${3:+--json} ${3:+"$3"}; }

    api PUT /processes/knitting '{"allowance_percent": 2}'
    api POST /workshops '{"name": "Hill Knitters"}'
    api POST /jobs '{"workshop_id": 1, "process": "knitting", "yarn": "2/28 navy", "price_per_dry_kg": 150}'
    api POST /jobs/1/dispatches '{"gross_grams": 10400, "packaging_grams": 400, "moisture_percent": 15}'
    api POST /jobs/1/reports '{"kind": "panels", "panel_count": 120}'
    api POST /reports/1/weigh '{"gross_grams": 9200, "packaging_grams": 200, "moisture_percent": 10}'
    api POST /jobs/1/close
    api GET /workshops/1/statements/$(date -u +%Y-%m)

The scales are 1,000 g short, but 600 g of that is water: 8,500 dry grams went out, and 8,100 came back. Of the 400 g lost, 170 g are allowed, so the statement charges 230 g, which is 34.50.

## Routes

Each takes a bearer token, apart from `GET /healthz`. A workshop sees only its own rows. A clerk can also do what any workshop can, and a manager what a clerk can. `ADMIN_TOKEN` is a manager's. A `?` marks a field that may be left out.

| Route | Who | Body or query |
|-|-|-|
| `POST /workshops` | manager | `name` |
| `POST /accounts`, `GET /accounts` | manager | `name`, `role` (`workshop`, `clerk` or `manager`), and a workshop's `workshop_id` |
| `POST /accounts/:id/token`, or `DELETE` to revoke it | manager | |
| `PUT /processes/:process` (`dyeing`, `winding` or `knitting`) | manager | `allowance_percent` |
| `POST /jobs/:id/reopen` | manager | |
| `POST /jobs` | clerk | `workshop_id`, `process`, `yarn`, `price_per_dry_kg` |
| `POST /jobs/:id/dispatches` | clerk | `gross_grams`, `packaging_grams`, `moisture_percent`, `weighed_on?` |
| `POST /reports/:id/weigh` | clerk | The same, and `accept_surplus?` |
| `POST /reports/:id/reject` | clerk | `reason` |
| `POST /weighings/:id/void` | clerk | |
| `POST /jobs/:id/close` | clerk | |
| `POST /jobs/:id/reports` | workshop | `kind` (`panels`, `processed_yarn`, `leftover_yarn` or `waste`), `panel_count` for panels, `reported_grams?`, `note?` |
| `GET /workshops`, `GET /processes` | workshop | |
| `GET /jobs` | workshop | `workshop_id?`, `status?` (`open` or `closed`) |
| `GET /jobs/:id`, with its balance, each dispatch's returns and what closing would charge | workshop | |
| `GET /reports` | workshop | `job_id?`, `status?` (`pending`, `weighed` or `rejected`) |
| `GET /workshops/:id/statements/:month`, such as `2027-03` | workshop | |

A long list has a `next`, to pass as `?after=`. A write that's repeated with the same `Idempotency-Key` header is done once. An error is `{"error": "…"}`, and a conflict also has a `code`. NOTES.md has the smaller rules, and the open questions.

## What's proved, and what's tested

Proved, for any weighings that the calculations are given:
- The dry grams sent on a job equal those returned, held, recorded as waste and lost. So do those on each line of a statement and in its total, counting what was held when the month began.
- A job's charge is its loss beyond the allowance, at its price. It never covers more fiber than is missing by the readings, with nothing rounded. So if only the moisture changed, it's zero.
- An open job has no loss, and a job that didn't close in a month has no charge in it.
- Given a job's dispatches in order, a return never touches one while an earlier one is still open. Putting them in order of age is only tested.

Checked by the database on every write: a job never changes its workshop or its terms, it has one closing in force at most, a report counts once, a closed job's weighings can't be added to or voided, and no weighing or closing is rewritten or deleted.

Only tested: that the routes load and save the right rows, so that a charge is on the statement of the workshop that held the yarn; who may see and do what; that a finished month's statement doesn't change; and clerks working at the same time.
