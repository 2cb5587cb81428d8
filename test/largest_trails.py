#!/usr/bin/env python3
"""Reads trails of 1,000 jobs and about a million weighings from the built server."""
import history
from served import call, serving

JOBS = range(1, 1001)


def read_trail(id, sent):
    """Returns what each job holds, of the grams that the mill has sent."""
    history.analyze()
    trail = call("GET", f"/jobs/{id}/trail")
    assert [leg["id"] for leg in trail["jobs"]] == list(JOBS)
    assert trail["dry_grams"] == dict(from_mill=sent, surplus=0, to_mill=0, waste=0, held=sent, lost=0, rounding=0)
    return [leg["balance"]["held"] for leg in trail["jobs"]]


def ten_jobs_have_nearly_all():
    history.dispatch(JOBS[:10], 99_000)
    history.hand_over(zip(JOBS, JOBS[1:]), 1)
    read_trail(1000, 990_000_000)


with serving():
    for check in [ten_jobs_have_nearly_all]:
        history.start()
        history.open_jobs(len(JOBS))
        check()
