#!/usr/bin/env python3
"""Hands yarn along 1,000 jobs through the built server, follows their trail, and cuts it in two."""
from served import MAX_GRAMS, MAX_PRICE, call, serving

TRAIL_JOBS = 1000

with serving():
    call("POST", "/workshops", {"name": "羊" * 200}, 201)
    call("PUT", "/processes/knitting", {"allowance_percent": 0})
    job = {"workshop_id": 1, "process": "knitting", "yarn": "羊" * 200, "price_per_dry_kg": MAX_PRICE}
    ids = [call("POST", "/jobs", job, 201)["id"] for _ in range(TRAIL_JOBS)]

    # This isn't a whole number of dry grams, so each hand-over's halves differ by one.
    reading = {"gross_grams": MAX_GRAMS, "packaging_grams": 1, "moisture_percent": 16}
    sent = call("POST", f"/jobs/{ids[0]}/dispatches", reading, 201)["dry_grams"]
    returns = []
    for id, next_id in zip(ids, ids[1:]):
        report = call("POST", f"/jobs/{id}/reports", {"kind": "processed_yarn"}, 201)
        returns.append(call("POST", f"/reports/{report['id']}/weigh", {**reading, "to_job_id": next_id}, 201))

    trail = call("GET", f"/jobs/{ids[0]}/trail")
    assert call("GET", f"/jobs/{ids[-1]}/trail") == trail
    assert [leg["id"] for leg in trail["jobs"]] == ids
    assert trail["dry_grams"] == dict(
        from_mill=sent, surplus=len(returns), to_mill=0, waste=0, held=sent, lost=0, rounding=len(returns)
    )

    middle = TRAIL_JOBS // 2
    void = f"/weighings/{returns[middle - 1]['id']}/void"
    assert call("POST", void, None, 409)["code"] == "more_than_held"
    call("POST", void, {"accept_surplus": True})
    for part in ids[:middle], ids[middle:]:
        assert [leg["id"] for leg in call("GET", f"/jobs/{part[-1]}/trail")["jobs"]] == part
