#!/usr/bin/env python3
"""Reads an old statement from the built server, before and after years of later work."""
import history
from served import call, fetch, serving

DECEMBER = "/workshops/1/statements/2016-12"

with serving():
    history.start()
    history.open_jobs(1)
    history.dispatch([1], 2, "2016-12-01")
    history.close([1], 2, "2016-12-31")
    assert call("GET", DECEMBER)["amount_due"] == 294
    first = fetch("GET", DECEMBER)

    later_jobs = range(2, 16_502)
    history.open_jobs(len(later_jobs))
    history.dispatch(later_jobs, 55)
    history.close(later_jobs, 55)
    history.analyze()
    again = fetch("GET", DECEMBER)
    assert again == first, again
