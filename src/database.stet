// The tables, and the rules that the database keeps whichever route writes to it.
import server/db
import server/db_rules
import server/idempotency_sql

pub type Migrations {}

// At startup the server runs any of these that it hasn't run before. To change a table, add a step
// at the end, and never edit one that has run.
pub Migrations is db.Schema {
  steps = [
    // Another app has another id, so neither starts on the other's database.
    db.app_id("4ba887dc537bee6b"),
    idempotency_sql.create_table,
    db.step(
      "create_workshop",
      "create table workshop (id bigserial primary key, name text not null unique)",
    ),
    db.step(
      "create_account",
      """
        create table account (
          id bigserial primary key,
          name text not null,
          role text not null,
          workshop_id bigint references workshop,
          token_hash bytea unique,
          check ((role = 'workshop') = (workshop_id is not null)));
        insert into account (name, role) values ('admin', 'manager')
        """,
    ),
    db.step(
      "create_allowance",
      """
        create table allowance (
          process text primary key,
          allowance_percent numeric(5, 2) not null check (allowance_percent between 0 and 100))
        """,
    ),
    db.step(
      "create_job",
      """
        create table job (
          id bigserial primary key,
          workshop_id bigint not null references workshop,
          process text not null,
          yarn text not null,
          allowance_percent numeric(5, 2) not null check (allowance_percent between 0 and 100),
          price_per_dry_kg numeric(10, 2) not null check (price_per_dry_kg between 0 and 10000000));
        create index job_by_workshop on job (workshop_id, id)
        """,
    ),
    db_rules.on_update("job_is_final", "job", "false"),
    db.step(
      "create_weighing",
      """
        create table weighing (
          id bigserial primary key,
          job_id bigint not null references job,
          kind text not null,
          gross_grams bigint not null check (gross_grams <= 10000000),
          packaging_grams bigint not null check (packaging_grams >= 0),
          moisture_percent numeric(4, 2) not null check (moisture_percent >= 0),
          weighed_on date not null,
          booked_on date not null,
          booked_by bigint not null references account,
          check (packaging_grams < gross_grams));
        create index weighing_by_job on weighing (job_id)
        """,
    ),
    db_rules.on_delete("weighing_is_kept", "weighing", "false"),
    db.step(
      "create_report",
      """
        create table report (
          id bigserial primary key,
          job_id bigint not null references job,
          kind text not null check (kind <> 'dispatch'),
          panel_count bigint,
          reported_grams bigint,
          note text,
          reported_on date not null,
          reported_by bigint not null references account,
          status text not null,
          rejection_reason text,
          unique (job_id, id));
        create index report_by_status on report (status, job_id)
        """,
    ),
    db.step(
      "weigh_reports",
      """
        alter table weighing
          add column report_id bigint,
          add foreign key (job_id, report_id) references report (job_id, id),
          add check ((kind = 'dispatch') = (report_id is null));
        create unique index report_weighed_once on weighing (report_id)
        """,
    ),
    db.step(
      "create_closing",
      """
        create table closing (
          id bigserial primary key,
          job_id bigint not null references job,
          lost_grams bigint not null check (lost_grams >= 0),
          allowed_grams bigint not null check (allowed_grams >= 0),
          excess_grams bigint not null check (excess_grams >= 0),
          charge numeric(19, 2) not null check (charge >= 0),
          booked_on date not null,
          booked_by bigint not null references account);
        create unique index closed_once on closing (job_id)
        """,
    ),
    db_rules.on_delete("closing_is_kept", "closing", "false"),
    db_rules.on_insert(
      "weighed_on_open_job",
      "weighing",
      "not exists (select 1 from closing where closing.job_id = new.job_id)",
    ),
  ]
}
