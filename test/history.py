"""Puts long histories straight into a script's database, since the routes would take hours.

Every job is knitting at workshop 1, with 2% allowed, at 150 a dry kilogram. Weighings have no
packaging and no moisture.
"""
import os
import subprocess

TABLES = ["job", "report", "weighing", "closing", "correction", "hand_over"]


def sql(statements):
    psql = ["psql", os.environ["DATABASE_URL"], "-XqAt", "-v", "ON_ERROR_STOP=1"]
    return subprocess.run(psql, input=statements, text=True, stdout=subprocess.PIPE, check=True).stdout


def start():
    """Empties the mill, and stops the database from checking each row, which takes minutes."""
    sql("""
        select format('alter table %s drop constraint %I', conrelid::regclass, conname)
        from pg_constraint where contype = 'f' \\gexec
        insert into workshop (id, name) values (1, 'Knitters') on conflict (id) do nothing
        """)
    for table in TABLES:
        sql(f"alter table {table} disable trigger user")
    sql(f"truncate {', '.join(TABLES)} restart identity")


def analyze():
    sql(f"analyze {', '.join(TABLES)}")


def open_jobs(count):
    sql(f"""
        insert into job (workshop_id, process, yarn, allowance_percent, price_per_dry_kg)
        select 1, 'knitting', 'grey', 2, 150 from generate_series(1, {count})
        """)


def dispatch(jobs, count, day="2017-01-01"):
    """Sends each of the jobs 1,000 g, `count` times."""
    sql(f"""
        insert into weighing
          (job_id, kind, gross_grams, packaging_grams, moisture_percent, weighed_on, booked_on, booked_by)
        select job_id, 'dispatch', 1000, 0, 0, '{day}', '{day}', 1
        from unnest(array{list(jobs)}) job_id, generate_series(1, {count})
        """)


def close(jobs, count, day="2017-01-01"):
    """Closes jobs that have lost `count` dispatches each."""
    sql(f"""
        insert into closing (job_id, lost_grams, allowed_grams, excess_grams, charge, booked_on, booked_by)
        select job_id, 1000 * {count}, 20 * {count}, 980 * {count}, 147 * {count}, '{day}', 1
        from unnest(array{list(jobs)}) job_id
        """)
