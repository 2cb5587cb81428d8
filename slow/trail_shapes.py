#!/usr/bin/env python3
"""Reads a trail of 1,000 jobs and a million weighings in each of many shapes.

It takes minutes, so the gate doesn't run it. After `stet build`, run this from the project's top:

    DATA=$(mktemp -d) PROGRAM=tmp/main PORT=8099 URL=http://127.0.0.1:8099 \\
      PYTHONPATH=test kit/bin/with-database slow/trail_shapes.py
"""
import random
import time
from itertools import combinations

import history
from served import send, serving

JOBS = range(1, 1001)
WEIGHINGS = 1_000_000
MAX_SECONDS = 15  # Half of what a request may take.
CHAIN = list(zip(JOBS, JOBS[1:]))


def shapes(rng):
    """Yields a name, the jobs that the mill sends to, the pairs that hand over, and how often each does."""
    for count in 1, 3, 20, 1000:
        first = rng.randrange(len(JOBS) - count + 1)
        yield f"dispatches on {count} of the jobs", JOBS[first : first + count], CHAIN, 1

    for count in 1, 10, 500:
        hubs = sorted(rng.sample(JOBS, count))
        pairs = [(hub, job) for hub in hubs for job in sorted(set(JOBS) - set(hubs))]
        times = 495_000 // len(pairs)
        yield f"{count} of the jobs feeding the rest", hubs, pairs, times
        yield f"{count} of the jobs fed by the rest", hubs, [pair[::-1] for pair in pairs], times

    yield "a hand-over between each two jobs", [1], list(combinations(JOBS, 2)), 1
    yield "hand-overs all along a chain", [1], CHAIN, 495
    yield "hand-overs between two of the jobs", [1], CHAIN + [(1, 2), (2, 1)] * 245_000, 1


def is_right(trail, supplied, dispatches, pairs, times):
    out = {job: 1000 * dispatches * (job in supplied) for job in JOBS}
    for source, target in pairs:
        out[source] -= times
        out[target] += times

    listed = {leg["id"]: leg["balance"]["held"] - leg["balance"]["surplus"] for leg in trail["jobs"]}
    return listed == out and trail["dry_grams"]["from_mill"] == sum(out.values())


rng, failures = random.Random(1), 0
with serving():
    for name, supplied, pairs, times in shapes(rng):
        dispatches = (WEIGHINGS - 2 * len(pairs) * times) // len(supplied)
        history.start()
        history.open_jobs(len(JOBS))
        history.dispatch(supplied, dispatches // 2, "2017-01-02")
        history.dispatch(supplied, dispatches - dispatches // 2, "2017-01-01")  # Older, though entered later.
        history.hand_over(pairs, times)

        # Postgres plans by what it knows of the rows, and at first that leaves out the hand-overs.
        for statistics in "stale", "fresh":
            began = time.monotonic()
            status, trail = send("GET", f"/jobs/{rng.choice(JOBS)}/trail")
            seconds = time.monotonic() - began
            passed = status == 200 and seconds < MAX_SECONDS and is_right(trail, supplied, dispatches, pairs, times)
            failures += not passed
            verdict = "ok" if passed else f"FAILED with {status}"
            print(f"{name}, {statistics} statistics: {verdict} in {seconds:.1f} s", flush=True)
            history.analyze()

raise SystemExit(1 if failures else 0)
