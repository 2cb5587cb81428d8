// The tables, and the rules that the database keeps whichever route writes to it.
import server/db
import server/db_rules
import server/idempotency_sql

const job_is_open: Literal = """
  not exists (
    select 1 from closing where closing.job_id = new.job_id and closing.reopened_on is null)
  """

pub type Migrations {}

// At startup the server runs any of these that it hasn't run before. To change a table, add a step
// at the end, and never edit one that has run.
pub Migrations is db.Schema {
  steps = [
    // Another app has another id, so neither starts on the other's database.
    db.app_id("4ba887dc537bee6b"),
    idempotency_sql.create_table,
    db.step(
      "create_workshop",
      "create table workshop (id bigserial primary key, name text not null unique)",
    ),
    db.step(
      "create_account",
      """
        create table account (
          id bigserial primary key,
          name text not null,
          role text not null,
          workshop_id bigint references workshop,
          token_hash bytea unique,
          check ((role = 'workshop') = (workshop_id is not null)));
        insert into account (name, role) values ('admin', 'manager')
        """,
    ),
    db.step(
      "create_allowance",
      """
        create table allowance (
          process text primary key,
          allowance_percent numeric(5, 2) not null check (allowance_percent between 0 and 100))
        """,
    ),
    db.step(
      "create_job",
      """
        create table job (
          id bigserial primary key,
          workshop_id bigint not null references workshop,
          process text not null,
          yarn text not null,
          allowance_percent numeric(5, 2) not null check (allowance_percent between 0 and 100),
          price_per_dry_kg numeric(10, 2) not null check (price_per_dry_kg between 0 and 10000000));
        create index job_by_workshop on job (workshop_id, id)
        """,
    ),
    db_rules.on_update("job_is_final", "job", "false"),
    db.step(
      "create_weighing",
      """
        create table weighing (
          id bigserial primary key,
          job_id bigint not null references job,
          kind text not null,
          gross_grams bigint not null check (gross_grams <= 10000000),
          packaging_grams bigint not null check (packaging_grams >= 0),
          moisture_percent numeric(4, 2) not null check (moisture_percent >= 0),
          weighed_on date not null,
          booked_on date not null,
          booked_by bigint not null references account,
          check (packaging_grams < gross_grams));
        create index weighing_by_job on weighing (job_id)
        """,
    ),
    db_rules.on_delete("weighing_is_kept", "weighing", "false"),
    db.step(
      "create_report",
      """
        create table report (
          id bigserial primary key,
          job_id bigint not null references job,
          kind text not null check (kind <> 'dispatch'),
          panel_count bigint,
          reported_grams bigint,
          note text,
          reported_on date not null,
          reported_by bigint not null references account,
          status text not null,
          rejection_reason text,
          unique (job_id, id));
        create index report_by_status on report (status, job_id)
        """,
    ),
    db.step(
      "weigh_reports",
      """
        alter table weighing
          add column report_id bigint,
          add foreign key (job_id, report_id) references report (job_id, id),
          add check ((kind = 'dispatch') = (report_id is null));
        create unique index report_weighed_once on weighing (report_id)
        """,
    ),
    db.step(
      "create_closing",
      """
        create table closing (
          id bigserial primary key,
          job_id bigint not null references job,
          lost_grams bigint not null check (lost_grams >= 0),
          allowed_grams bigint not null check (allowed_grams >= 0),
          excess_grams bigint not null check (excess_grams >= 0),
          charge numeric(19, 2) not null check (charge >= 0),
          booked_on date not null,
          booked_by bigint not null references account);
        create unique index closed_once on closing (job_id)
        """,
    ),
    db_rules.on_delete("closing_is_kept", "closing", "false"),
    db_rules.on_insert(
      "weighed_on_open_job",
      "weighing",
      "not exists (select 1 from closing where closing.job_id = new.job_id)",
    ),
    db.step(
      "allow_corrections",
      """
        alter table weighing
          add column voided_on date,
          add column voided_by bigint references account,
          add check ((voided_on is null) = (voided_by is null));
        drop index report_weighed_once;
        create unique index report_weighed_once on weighing (report_id) where voided_on is null;

        alter table closing
          add column reopened_on date,
          add column reopened_by bigint references account,
          add check ((reopened_on is null) = (reopened_by is null));
        drop index closed_once;
        create unique index closed_once on closing (job_id) where reopened_on is null;
        create index closing_by_job on closing (job_id)
        """,
    ),
    db_rules.drop("weighed_on_open_job"),
    db_rules.on_insert("booked_on_open_job", "weighing", job_is_open),
    db_rules.on_update("voided_on_open_job", "weighing", job_is_open),
    db_rules.on_update(
      "weighing_is_only_voided",
      "weighing",
      """
        old.voided_on is null
        and (new.job_id, new.report_id, new.kind, new.gross_grams, new.packaging_grams,
             new.moisture_percent, new.weighed_on, new.booked_on, new.booked_by)
          is not distinct from
            (old.job_id, old.report_id, old.kind, old.gross_grams, old.packaging_grams,
             old.moisture_percent, old.weighed_on, old.booked_on, old.booked_by)
        """,
    ),
    db_rules.on_update(
      "closing_is_only_reopened",
      "closing",
      """
        old.reopened_on is null
        and (new.job_id, new.lost_grams, new.allowed_grams, new.excess_grams, new.charge,
             new.booked_on, new.booked_by)
          = (old.job_id, old.lost_grams, old.allowed_grams, old.excess_grams, old.charge,
             old.booked_on, old.booked_by)
        """,
    ),

    // Otherwise a statement could miss a credit, or skip a weighing as if its job were closed.
    db_rules.on_insert(
      "weighing_is_dated_in_order",
      "weighing",
      """
        new.voided_on is null and not exists (
          select 1 from closing
          where closing.job_id = new.job_id and closing.reopened_on > new.booked_on)
        """,
    ),
    db_rules.on_update(
      "void_is_dated_in_order",
      "weighing",
      """
        coalesce(new.voided_on >= new.booked_on, true) and not exists (
          select 1 from closing
          where closing.job_id = new.job_id and closing.reopened_on > new.voided_on)
        """,
    ),
    db_rules.on_insert(
      "closing_is_dated_in_order",
      "closing",
      """
        new.reopened_on is null
        and not exists (
          select 1 from closing
          where closing.job_id = new.job_id and closing.reopened_on > new.booked_on)
        and not exists (
          select 1 from weighing
          where weighing.job_id = new.job_id
            and greatest(weighing.booked_on, weighing.voided_on) > new.booked_on)
        """,
    ),
    db_rules.on_update(
      "reopening_is_dated_in_order",
      "closing",
      "coalesce(new.reopened_on >= new.booked_on, true)",
    ),

    // Nothing that a final statement shows can change.
    db.step("add_final_through", "alter table workshop add column final_through date"),
    db_rules.on_update(
      "workshop_is_only_made_final",
      "workshop",
      """
        (new.id, new.name) = (old.id, old.name)
        and (old.final_through is null or new.final_through >= old.final_through)
        """,
    ),

    // The lock makes a statement wait for a booking that's under way before it becomes final, or
    // else has the booking start again. As rules of db_rules, which can't tie a weighing to its
    // workshop, these would have all of the mill's bookings take turns.
    db.step(
      "book_in_open_months",
      """
        create function book_in_open_month() returns trigger language plpgsql as $$
        begin
          if (to_jsonb(new) ->> tg_argv[0])::date <= (
            select final_through from workshop
            where id = (select workshop_id from job where id = new.job_id) for share)
          then
            raise check_violation using constraint = tg_name;
          end if;
          return null;
        end $$;
        create trigger weighing_is_in_open_month after insert on weighing
          for each row execute function book_in_open_month('booked_on');
        create trigger void_is_in_open_month after update on weighing
          for each row execute function book_in_open_month('voided_on');
        create trigger closing_is_in_open_month after insert on closing
          for each row execute function book_in_open_month('booked_on');
        create trigger reopening_is_in_open_month after update on closing
          for each row execute function book_in_open_month('reopened_on')
        """,
    ),

    // A closing's figures are worked out again from its own job's rows, so no route can charge a
    // workshop for another's yarn, or on a stale reading of its own.
    db_rules.on_insert(
      "closing_has_its_jobs_loss",
      "closing",
      """
        new.lost_grams = (
          select greatest(0, sum(case when kind = 'dispatch'
            then floor((gross_grams - packaging_grams) * (100 - moisture_percent) * 0.01)
            else -ceil((gross_grams - packaging_grams) * (100 - moisture_percent) * 0.01) end))
          from weighing where weighing.job_id = new.job_id and voided_on is null)
        """,
    ),
    db_rules.on_insert(
      "closing_is_on_its_jobs_terms",
      "closing",
      """
        new.allowed_grams = ceil(
          0.01 * (select allowance_percent from job where job.id = new.job_id) * (
            select coalesce(
              sum(floor((gross_grams - packaging_grams) * (100 - moisture_percent) * 0.01)), 0)
            from weighing
            where weighing.job_id = new.job_id and kind = 'dispatch' and voided_on is null))
        and new.excess_grams = greatest(0, new.lost_grams - new.allowed_grams)
        and new.charge = trunc(
          0.001 * new.excess_grams * (select price_per_dry_kg from job where job.id = new.job_id), 2)
        """,
    ),
    db_rules.on_insert(
      "closing_waits_for_reports",
      "closing",
      "not exists (select 1 from report where report.job_id = new.job_id and status = 'pending')",
    ),

    // A workshop can't clear yarn or a charge on its own word.
    db_rules.on_insert(
      "weighed_by_the_mill",
      "weighing",
      "not exists (select 1 from account where account.id = new.booked_by and role = 'workshop')",
    ),
    db_rules.on_update(
      "voided_by_the_mill",
      "weighing",
      "not exists (select 1 from account where account.id = new.voided_by and role = 'workshop')",
    ),
    db_rules.on_insert(
      "closed_by_the_mill",
      "closing",
      "not exists (select 1 from account where account.id = new.booked_by and role = 'workshop')",
    ),
    db_rules.on_update(
      "reopened_by_the_mill",
      "closing",
      "not exists (select 1 from account where account.id = new.reopened_by and role = 'workshop')",
    ),

    // Account 1 is the admin, whose token isn't stored. Tokens from before this step have no maker.
    // An older build would let a dismissed manager back in, so it must not start.
    db.step(
      "record_token_makers",
      """
        alter table account
          add column token_made_by bigint references account,
          add constraint only_a_token_has_a_maker
            check (token_made_by is null or token_hash is not null),
          add constraint no_manager_makes_anothers_token
            check (role <> 'manager' or token_made_by in (1, id));
        create index account_by_token_maker on account (token_made_by)
        """,
    ).block_rollback(),
    db_rules.always(
      "token_ends_with_its_makers",
      "account",
      """
        token_made_by is null or token_made_by = 1 or exists (
          select 1 from account maker
          where maker.id = account.token_made_by and maker.token_hash is not null)
        """,
    ),

    // A hand-over is kept apart from its two weighings, since workshops read those.
    db.step(
      "create_hand_over",
      """
        create table hand_over (
          return_id bigint primary key references weighing,
          dispatch_id bigint not null unique references weighing,
          from_job_id bigint not null references job,
          to_job_id bigint not null references job,
          constraint handed_to_another_job check (from_job_id <> to_job_id));
        create index hand_over_from_job on hand_over (from_job_id);
        create index hand_over_to_job on hand_over (to_job_id)
        """,
    ),
    db_rules.on_update("hand_over_is_final", "hand_over", "false"),
    db_rules.on_delete("hand_over_is_kept", "hand_over", "false"),

    // These run at the commit, once both halves are written. As a rule of db_rules, this too would
    // have all of the mill's bookings take turns.
    db.step(
      "keep_halves_together",
      """
        create function halves_agree(tie hand_over) returns boolean language sql stable as $$
          select exists (
            select 1 from weighing back, weighing sent
            where back.id = tie.return_id and sent.id = tie.dispatch_id
              and back.job_id = tie.from_job_id and sent.job_id = tie.to_job_id
              and back.kind in ('processed_yarn', 'leftover_yarn') and sent.kind = 'dispatch'
              and (back.gross_grams, back.packaging_grams, back.moisture_percent,
                   back.weighed_on, back.booked_on, back.voided_on)
                is not distinct from
                  (sent.gross_grams, sent.packaging_grams, sent.moisture_percent,
                   sent.weighed_on, sent.booked_on, sent.voided_on))
        $$;
        create function check_halves() returns trigger language plpgsql as $$
        declare
          half_id bigint := to_jsonb(new) ->> tg_argv[0];
        begin
          if not (
            select bool_and(halves_agree(hand_over)) from hand_over
            where half_id in (return_id, dispatch_id))
          then
            raise check_violation using constraint = tg_name;
          end if;
          return null;
        end $$;
        create constraint trigger halves_agree after insert on hand_over initially deferred
          for each row execute function check_halves('return_id');
        create constraint trigger halves_agree after update on weighing initially deferred
          for each row execute function check_halves('id')
        """,
    ),

    // A job's row keeps the yarn and the price that it opened with, and each correction has both
    // anew. An older build would show the wrong ones, even on a final statement, so it must not
    // start.
    db.step(
      "create_correction",
      """
        create table correction (
          id bigserial primary key,
          job_id bigint not null references job,
          yarn text not null,
          price_per_dry_kg numeric(10, 2) not null check (price_per_dry_kg between 0 and 10000000),
          booked_on date not null,
          booked_by bigint not null references account);
        create index correction_by_job on correction (job_id, booked_on, id)
        """,
    ).block_rollback(),
    db_rules.on_insert(
      "closing_is_on_its_jobs_terms_now",
      "closing",
      """
        new.allowed_grams = ceil(
          0.01 * (select allowance_percent from job where job.id = new.job_id) * (
            select coalesce(
              sum(floor((gross_grams - packaging_grams) * (100 - moisture_percent) * 0.01)), 0)
            from weighing
            where weighing.job_id = new.job_id and kind = 'dispatch' and voided_on is null))
        and new.excess_grams = greatest(0, new.lost_grams - new.allowed_grams)
        and new.charge = trunc(0.001 * new.excess_grams * coalesce(
          (select price_per_dry_kg from correction where correction.job_id = new.job_id
           order by booked_on desc, id desc limit 1),
          (select price_per_dry_kg from job where job.id = new.job_id)), 2)
        """,
    ),
    db_rules.drop("closing_is_on_its_jobs_terms"),
    db_rules.on_update("correction_is_final", "correction", "false"),
    db_rules.on_delete("correction_is_kept", "correction", "false"),
    db_rules.on_insert("corrected_on_open_job", "correction", job_is_open),
    db_rules.on_insert(
      "corrected_by_a_manager",
      "correction",
      "exists (select 1 from account where account.id = new.booked_by and role = 'manager')",
    ),
    db_rules.on_insert(
      "correction_is_dated_in_order",
      "correction",
      """
        not exists (
          select 1 from closing
          where closing.job_id = new.job_id and closing.reopened_on > new.booked_on)
        and not exists (
          select 1 from correction other
          where other.job_id = new.job_id and other.booked_on > new.booked_on)
        """,
    ),
    db_rules.on_insert(
      "closing_follows_corrections",
      "closing",
      """
        not exists (
          select 1 from correction
          where correction.job_id = new.job_id and correction.booked_on > new.booked_on)
        """,
    ),
    db.step(
      "correct_in_open_months",
      """
        create trigger correction_is_in_open_month after insert on correction
          for each row execute function book_in_open_month('booked_on')
        """,
    ),

    // A statement finds its own weighings without passing over later ones.
    db.step(
      "index_weighing_by_day",
      "create index concurrently if not exists weighing_by_job_and_day on weighing (job_id, booked_on)",
    ),
    db.step("drop_weighing_by_job", "drop index concurrently if exists weighing_by_job"),

    // A trail reads a long job in parts, oldest first.
    db.step(
      "index_weighing_by_age",
      "create index concurrently if not exists weighing_by_job_and_age on weighing (job_id, weighed_on, id)",
    ),
  ]
}
