#!/usr/bin/env python3
"""Runs a long job through the built server, with each number at its limit and four clerks at once.

Then has four managers correct it at once, many times over.
Last, closes a job over all the reports that it can have.
"""
import time
from concurrent.futures import ThreadPoolExecutor

from served import MAX_GRAMS, MAX_PRICE, call, hire, send, serving

MAX_PENDING = 500
DISPATCHES = 1500
CORRECTIONS = 1000


def run_job():
    call("POST", "/workshops", {"name": "羊" * 200}, 201)
    call("PUT", "/processes/knitting", {"allowance_percent": 0})
    job = {"workshop_id": 1, "process": "knitting", "yarn": "羊" * 200, "price_per_dry_kg": MAX_PRICE}
    call("POST", "/jobs", job, 201)

    reading = {"gross_grams": MAX_GRAMS, "packaging_grams": 0, "moisture_percent": 0}
    with ThreadPoolExecutor(4) as clerks:
        list(clerks.map(lambda _: call("POST", "/jobs/1/dispatches", reading, 201), range(DISPATCHES)))

    report = {"kind": "panels", "panel_count": 2**63 - 1, "note": "羊" * 1000}
    ids = [call("POST", "/jobs/1/reports", report, 201)["id"] for _ in range(MAX_PENDING)]
    assert call("POST", "/jobs/1/reports", report, 409)["code"] == "too_many_pending"
    assert len(call("GET", "/reports?limit=100")["items"]) == 100

    with ThreadPoolExecutor(4) as clerks:
        list(clerks.map(lambda id: call("POST", f"/reports/{id}/weigh", reading, 201), ids))

    closing = call("POST", "/jobs/1/close")
    lost = [dispatch["lost"] for dispatch in call("GET", "/jobs/1")["dispatches"]]
    assert lost == [0] * MAX_PENDING + [MAX_GRAMS] * (DISPATCHES - MAX_PENDING)

    statement = call("GET", f"/workshops/1/statements/{closing['booked_on'][:7]}")
    assert statement["amount_due"] == sum(lost) // 1000 * MAX_PRICE


def correct_long_job():
    """Leaves the job at half of its price, which halves what it's charged."""
    charged = call("POST", "/jobs/1/reopen")["charge"]

    def keep_correcting(manager):
        for _ in range(CORRECTIONS // 4):
            call("POST", "/jobs/1/correct", {"yarn": "毛" * 200, "price_per_dry_kg": MAX_PRICE}, 200, manager)

    with ThreadPoolExecutor(4) as desks:
        list(desks.map(keep_correcting, [hire("manager")[1] for _ in range(4)]))

    job = call("POST", "/jobs/1/correct", {"price_per_dry_kg": MAX_PRICE // 2})
    assert job["yarn"] == "毛" * 200 and call("GET", "/jobs")["items"] == [job]
    changes = [(one["old_price_per_dry_kg"], one["price_per_dry_kg"]) for one in call("GET", "/jobs/1")["corrections"]]
    assert changes == [(MAX_PRICE, MAX_PRICE)] * CORRECTIONS + [(MAX_PRICE, MAX_PRICE // 2)]

    closing = call("POST", "/jobs/1/close")
    assert closing["charge"] == charged / 2
    [line] = call("GET", f"/workshops/1/statements/{closing['booked_on'][:7]}")["jobs"]
    assert (line["yarn"], line["terms"]) == (job["yarn"], job["terms"])


def close_over_reports(pending):
    """Closes a job that has `pending` reports, while its workshop files more on eight connections."""
    job = call("POST", "/jobs", {"workshop_id": 1, "process": "knitting", "yarn": "grey", "price_per_dry_kg": 1}, 201)
    path, report = f"/jobs/{job['id']}", {"kind": "waste", "note": "羊" * 1000}
    _, knitter = hire("workshop", 1)
    for _ in range(pending):
        call("POST", f"{path}/reports", report, 201, knitter)

    def file_until_closed():
        deadline = time.monotonic() + 60
        while time.monotonic() < deadline:
            status, reply = send("POST", f"{path}/reports", report, knitter)
            if status != 201 and reply.get("code") != "too_many_pending":
                return reply.get("code")

    with ThreadPoolExecutor(8) as desks:
        endings = [desks.submit(file_until_closed) for _ in range(8)]
        time.sleep(0.1)
        call("POST", f"{path}/close", {"reject_pending": "羊" * 1000})
    assert [ending.result() for ending in endings] == ["job_closed"] * 8
    assert call("GET", "/reports?status=pending")["items"] == []


with serving():
    run_job()
    correct_long_job()
    close_over_reports(MAX_PENDING)
    close_over_reports(1)
