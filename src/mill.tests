// Steps that the scenes share. A scene runs the real server beside an empty database, on a
// simulated network and a clock that starts on 2027-03-01.
import json
import keys { FakeKeys }
import sql
import server/db { Schema }
import server/scenarios { Reply, TestClient, as_user }
import server/test_db
import ./database
import ./main

const admin_token: Str = "the admin's token for tests"

// The test database accepts any client, so its password is empty.
pub fn fake_keys() -> FakeKeys {
  FakeKeys.with_keys([("DATABASE_URL", "".bytes), ("ADMIN_TOKEN", admin_token.bytes)])
}

pub fn with_server(scene: fn()) { test_db.run(main.main, database.Migrations.steps, scene) }

pub fn with_token(name: Str, token: Str) -> TestClient {
  as_user(name).with_header("authorization", "Bearer {token}")
}

pub fn admin() -> TestClient { with_token("admin", admin_token) }

// ## People

// `client` has one of the account's tokens.
pub data Person { id: Int, client: TestClient }

pub fn new_account(name: Str, role: Str, workshop_id: Int? = none) -> Text {
  json.object().put("name", name).put("role", role).put("workshop_id", workshop_id).finish()
}

// The holder of the token that's in a reply.
pub fn holder(id: Int, made: Reply) -> Person {
  Person { id, client: with_token("account {id}", made.text_at("token")) }
}

pub fn make_token(maker: TestClient, id: Int) -> Person {
  holder(id, maker.post("/accounts/{id}/token", ""))
}

// `maker` adds an account, and makes its token. With no `name`, it's named after its role.
pub fn hire(maker: TestClient, role: Str, workshop_id: Int? = none, name: Str? = none) -> Person {
  added = maker.post("/accounts", new_account(name else role, role, workshop_id))
  make_token(maker, added.int_at("id"))
}

pub fn clerk() -> TestClient { hire(admin(), "clerk").client }
pub fn manager() -> TestClient { hire(admin(), "manager").client }

pub data Subcontractor { id: Int, client: TestClient }

// Adds a workshop, and an account for it.
pub fn workshop(name: Str) -> Subcontractor {
  id = admin().post("/workshops", json.object().put("name", name).finish()).int_at("id")
  Subcontractor { id, client: hire(admin(), "workshop", id, name).client }
}

// ## Jobs

pub data OpenJob { id: Int, clerk: TestClient, workshop: Subcontractor }

// Opens a job at a new workshop, with a new clerk. At the usual price, a dry gram costs 0.15.
pub fn first_job(
  name: Str,
  process: Str,
  allowance_percent: Str,
  yarn: Str? = none,
  price: Str = "150",
) -> OpenJob {
  _ = admin().put("/processes/{process}", "\{\"allowance_percent\":{allowance_percent}\}")
  (opener, contractor) = (clerk(), workshop(name))
  open_job(opener, contractor, process, yarn else "2/28 for {name}", price)
}

fn open_job(
  opener: TestClient,
  contractor: Subcontractor,
  process: Str,
  yarn: Str,
  price: Str,
) -> OpenJob {
  body = """
    \{"workshop_id":{contractor.id},"process":"{process}","yarn":{json.quote(yarn)},
    "price_per_dry_kg":{price}\}
    """
  OpenJob { id: opener.post("/jobs", body).int_at("id"), clerk: opener, workshop: contractor }
}

// It may lose 2%.
pub fn knitting_job(name: Str = "Knitters") -> OpenJob { first_job(name, "knitting", "2") }

// Opens jobs at a dyer, a winder and a knitter, and sends the dyer 86,000 dry grams.
pub fn three_jobs() -> (OpenJob, OpenJob, OpenJob) {
  dyer = first_job("Dyers", "dyeing", "1")
  _ = dyer.dispatch(reading(100_000, "14"))
  (dyer, first_job("Winders", "winding", "0.5"), knitting_job())
}

// Opens a second job at the same workshop.
pub fn OpenJob.another(self, process: Str = "knitting", price: Str = "150") -> OpenJob {
  open_job(@clerk, @workshop, process, "grey", price)
}

// The same job, with `client` to send what its clerk would.
pub fn OpenJob.with_clerk(self, client: TestClient) -> OpenJob { OpenJob { ..self, clerk: client } }

// ## Requests

// The body of a weighing, with 400 grams of packaging on top of `net_grams`.
pub fn reading(net_grams: Int, moisture: Str = "0", on: Str? = none) -> Text {
  """
    \{"gross_grams":{net_grams + 400},"packaging_grams":400,
    "moisture_percent":{moisture},"weighed_on":{json.encode(on)}\}
    """
}

pub fn accepting_surplus(body: Str, is_accepted: Bool = true) -> Text {
  body.replace(`}`, ",\"accept_surplus\":{is_accepted}\}")
}

pub fn handing_to(body: Str, job_id: Int?) -> Text {
  body.replace(`}`, ",\"to_job_id\":{json.encode(job_id)}\}")
}

pub fn OpenJob.show(self) -> Reply { @workshop.client.get("/jobs/{@id}") }

pub fn OpenJob.trail(self) -> Reply { @clerk.get("/jobs/{@id}/trail") }

pub fn OpenJob.dispatch(self, body: Str) -> Reply { @clerk.post("/jobs/{@id}/dispatches", body) }

pub fn OpenJob.report(self, kind: Str) -> Reply {
  panel_count: Int? = if kind == "panels" { 10 } else { none }
  body = json.object().put("kind", kind).put("panel_count", panel_count).finish()
  @workshop.client.post("/jobs/{@id}/reports", body)
}

pub fn OpenJob.weigh(self, report_id: Int, body: Str) -> Reply {
  @clerk.post("/reports/{report_id}/weigh", body)
}

pub fn OpenJob.reject(self, report_id: Int, reason: Str = "never came") -> Reply {
  @clerk.post("/reports/{report_id}/reject", json.object().put("reason", reason).finish())
}

// The workshop reports something, and the clerk weighs it.
pub fn OpenJob.bring_back(self, kind: Str, body: Str) -> Reply {
  @weigh(@report(kind).int_at("id"), body)
}

pub fn OpenJob.hand_to(self, next: OpenJob, body: Str, kind: Str = "processed_yarn") -> Reply {
  @bring_back(kind, handing_to(body, next.id))
}

pub const confirmed: Str = `{"accept_surplus":true}`

pub fn OpenJob.void(self, weighing_id: Int, body: Str = "") -> Reply {
  @clerk.post("/weighings/{weighing_id}/void", body)
}

// The admin sends these two, unless they're `by` someone else.
pub fn OpenJob.correct(self, body: Str, by: TestClient? = none) -> Reply {
  (by else admin()).post("/jobs/{@id}/correct", body)
}

pub fn OpenJob.reopen(self, by: TestClient? = none) -> Reply {
  (by else admin()).post("/jobs/{@id}/reopen", "")
}

pub fn OpenJob.close(self, body: Str = "") -> Reply { @clerk.post("/jobs/{@id}/close", body) }

pub fn OpenJob.close_rejecting(self, by: TestClient, reason: Str = "nothing arrived") -> Reply {
  @with_clerk(by).close(json.object().put("reject_pending", reason).finish())
}

pub fn OpenJob.statement(self, month: Str) -> Reply {
  @workshop.client.get("/workshops/{@workshop.id}/statements/{month}")
}

// ## Reading replies

// The code of a reply that has to be a 409.
pub fn conflict(reply: Reply) -> Text {
  expect reply.status() == 409
  reply.text_at("code")
}

// `job` is the path to a job in the reply, with its dot.
pub fn yarn_and_price(reply: Reply, job: Str = "") -> Text {
  "{reply.text_at("{job}yarn")} at {reply.json_at("{job}terms.price_per_dry_kg")}"
}

pub fn lost_allowed_charge(closing: Reply) -> Text {
  ["lost_grams", "allowed_grams", "charge"].map(name => closing.json_at(name)).join(" ")
}

// Each of the mill's reports in order, as its status and any reason for its rejection.
pub fn report_statuses() -> List<Text> {
  json.parse(admin().get("/reports?limit=100").body).at("items").list(f: report => {
    status = report.at("status").text()
    if report.at("rejection_reason").opt_text() is some(reason) {
      "{status}: {reason}"
    } else {
      status
    }
  })
}

// ## Writing to the database

// Sends a write that no route should make straight to the database.
pub fn database_refuses(write: Sql, rule: Str) -> Bool {
  with db.Pool = db.new_pool(), db.Db = test_db.of_scene() {
    db.transaction(tx => tx.execute(db.unchecked(write))) catch e {
      return e.operator_message().contains(rule)
    }
  }

  false
}

// The start of a statement that books a dispatch of 10 grams. Its date and its account come next.
pub const add_dispatch: Sql = """
  insert into weighing
    (job_id, kind, gross_grams, packaging_grams, moisture_percent, weighed_on, booked_on, booked_by)
  select 1, 'dispatch', 10, 0, 0, '2027-01-01',
  """

// The same for a closing, which goes on with its figures, its date and its account.
pub const add_closing: Sql = """
  insert into closing
    (job_id, lost_grams, allowed_grams, excess_grams, charge, booked_on, booked_by)
  select 1,
  """

// The same for a correction to 10.00 a kilogram, which goes on with its date and its account.
pub const add_correction: Sql = """
  insert into correction (job_id, yarn, price_per_dry_kg, booked_on, booked_by)
  select 1, 'grey', 10,
  """
