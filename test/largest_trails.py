#!/usr/bin/env python3
"""Reads trails of 1,000 jobs and about a million weighings from the built server, and one of 50,000 jobs."""
import history
from served import call, serving

JOBS = range(1, 1001)


def read_trail(id, sent, jobs=JOBS):
    """Returns what each job holds, of the grams that the mill has sent."""
    history.analyze()
    trail = call("GET", f"/jobs/{id}/trail")
    assert [leg["id"] for leg in trail["jobs"]] == list(jobs)
    assert trail["dry_grams"] == dict(from_mill=sent, surplus=0, to_mill=0, waste=0, held=sent, lost=0, rounding=0)
    return [leg["balance"]["held"] for leg in trail["jobs"]]


def ten_jobs_have_nearly_all():
    history.dispatch(JOBS[:10], 99_000)
    history.hand_over(zip(JOBS, JOBS[1:]), 1)
    read_trail(1000, 990_000_000)


def ten_jobs_feed_the_rest():
    feeders = JOBS[::100]
    history.dispatch(feeders, 50)
    history.hand_over([(feeder, job) for feeder in feeders for job in JOBS if job not in feeders], 50)
    assert read_trail(2, 500_000) == [500] * len(JOBS)


def one_job_feeds_many():
    jobs = range(1, 50_001)
    history.open_jobs(len(jobs) - len(JOBS))
    history.dispatch([1], 50)
    history.hand_over([(1, job) for job in jobs[1:]], 1)
    assert read_trail(2, 50_000, jobs) == [1] * len(jobs)


with serving():
    for check in ten_jobs_have_nearly_all, ten_jobs_feed_the_rest, one_job_feeds_many:
        history.start()
        history.open_jobs(len(JOBS))
        check()
