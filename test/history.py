"""Puts long histories straight into a script's database, since the routes would take hours.

Every job is knitting at workshop 1, with 2% allowed, at 150 a dry kilogram. Weighings have no
packaging and no moisture.
"""
import os
import subprocess

TABLES = ["job", "report", "weighing", "closing", "correction", "hand_over"]


def sql(statements):
    psql = ["psql", os.environ["DATABASE_URL"], "-XqAt", "-v", "ON_ERROR_STOP=1"]
    return subprocess.run(psql, input=statements, text=True, stdout=subprocess.PIPE, check=True).stdout


def start():
    """Empties the mill, and stops the database from checking each row, which takes minutes."""
    assert sql("select id from workshop where name <> 'A script''s'") == "", "this database is in use"
    sql("""
        select format('alter table %s drop constraint %I', conrelid::regclass, conname)
        from pg_constraint where contype = 'f' \\gexec
        insert into workshop (id, name) values (1, 'A script''s') on conflict (id) do nothing
        """)
    for table in TABLES:
        sql(f"alter table {table} disable trigger user")
    sql(f"truncate {', '.join(TABLES)} restart identity")


def analyze():
    sql(f"analyze {', '.join(TABLES)}")


def open_jobs(count):
    sql(f"""
        insert into job (workshop_id, process, yarn, allowance_percent, price_per_dry_kg)
        select 1, 'knitting', 'grey', 2, 150 from generate_series(1, {count})
        """)


def dispatch(jobs, count, day="2017-01-01"):
    """Sends each of the jobs 1,000 g, `count` times."""
    sql(f"""
        insert into weighing
          (job_id, kind, gross_grams, packaging_grams, moisture_percent, weighed_on, booked_on, booked_by)
        select job_id, 'dispatch', 1000, 0, 0, '{day}', '{day}', 1
        from unnest(array{list(jobs)}) job_id, generate_series(1, {count})
        """)


def close(jobs, count, day="2017-01-01"):
    """Closes jobs that have lost `count` dispatches each."""
    sql(f"""
        insert into closing (job_id, lost_grams, allowed_grams, excess_grams, charge, booked_on, booked_by)
        select job_id, 1000 * {count}, 20 * {count}, 980 * {count}, 147 * {count}, '{day}', 1
        from unnest(array{list(jobs)}) job_id
        """)


def hand_over(pairs, count, day="2017-01-01"):
    """Hands 1 g from the first job of each pair to the second, `count` times.

    The tables are analyzed before that's committed, as autovacuum may do, which leaves Postgres
    thinking that they're nearly empty.
    """
    sources, targets = map(list, zip(*pairs))
    sql(f"""
        begin;
        create temporary table tie as
        select nextval('report_id_seq') as report_id, nextval('weighing_id_seq') as return_id,
          nextval('weighing_id_seq') as dispatch_id, from_job_id, to_job_id
        from generate_series(1, {count}), unnest(array{sources}, array{targets}) pair (from_job_id, to_job_id);

        insert into report (id, job_id, kind, reported_on, reported_by, status)
        select report_id, from_job_id, 'processed_yarn', '{day}', 1, 'weighed' from tie;

        insert into weighing
          (id, job_id, report_id, kind, gross_grams, packaging_grams, moisture_percent, weighed_on, booked_on, booked_by)
        select half.*, 1, 0, 0, '{day}', '{day}', 1
        from tie, lateral (values
          (return_id, from_job_id, report_id, 'processed_yarn'), (dispatch_id, to_job_id, null, 'dispatch')) half;

        insert into hand_over (return_id, dispatch_id, from_job_id, to_job_id)
        select return_id, dispatch_id, from_job_id, to_job_id from tie;

        \\! psql "$DATABASE_URL" -Xqc 'analyze job, weighing, hand_over'
        commit
        """)
