#!/usr/bin/env python3
"""Reads an old statement from the built server, before and after years of later work."""
import history
from served import call, fetch, serving

DECEMBER = "/workshops/1/statements/2016-12"


def begin_in_december():
    """Starts the mill anew, and returns December's statement."""
    history.start()
    history.open_jobs(1)
    history.dispatch([1], 2, "2016-12-01")
    history.close([1], 2, "2016-12-31")
    assert call("GET", DECEMBER)["amount_due"] == 294
    return fetch("GET", DECEMBER)


def many_closed_jobs():
    later_jobs = range(2, 16_502)
    history.open_jobs(len(later_jobs))
    history.dispatch(later_jobs, 55)
    history.close(later_jobs, 55)


def the_same_job_and_many_empty_ones():
    history.sql("update closing set reopened_on = '2017-01-01', reopened_by = 1")
    history.dispatch([1], 900_000)
    history.open_jobs(200_000)


with serving():
    for do_later_work in many_closed_jobs, the_same_job_and_many_empty_ones:
        first = begin_in_december()
        do_later_work()
        history.analyze()
        again = fetch("GET", DECEMBER)
        assert again == first, (do_later_work.__name__, again)
