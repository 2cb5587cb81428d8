#!/usr/bin/env python3
"""Runs a long job through the built server, with each number at its limit and four clerks at once."""
import json
import os
import subprocess
import time
import urllib.error
import urllib.request
from concurrent.futures import ThreadPoolExecutor
from decimal import Decimal

TOKEN = "the-admin-token-for-this-script"
MAX_GRAMS = MAX_PRICE = 10_000_000
MAX_PENDING = 500
DISPATCHES = 1500


def call(method, path, body=None, status=200):
    request = urllib.request.Request(
        os.environ["URL"] + path,
        method=method,
        data=None if body is None else json.dumps(body).encode(),
        headers={"Authorization": f"Bearer {TOKEN}", "Content-Type": "application/json"},
    )
    try:
        reply = urllib.request.urlopen(request, timeout=60)
    except urllib.error.HTTPError as refusal:
        reply = refusal
    text = reply.read()
    assert reply.status == status, (method, path, reply.status, text)
    return json.loads(text, parse_float=Decimal)


def wait_until_up():
    for _ in range(600):
        try:
            return call("GET", "/processes")
        except urllib.error.URLError:
            time.sleep(0.1)
    raise SystemExit("the server didn't start")


def run_job():
    call("POST", "/workshops", {"name": "羊" * 200}, 201)
    call("PUT", "/processes/knitting", {"allowance_percent": 0})
    job = {"workshop_id": 1, "process": "knitting", "yarn": "羊" * 200, "price_per_dry_kg": MAX_PRICE}
    call("POST", "/jobs", job, 201)

    reading = {"gross_grams": MAX_GRAMS, "packaging_grams": 0, "moisture_percent": 0}
    with ThreadPoolExecutor(4) as clerks:
        list(clerks.map(lambda _: call("POST", "/jobs/1/dispatches", reading, 201), range(DISPATCHES)))

    report = {"kind": "panels", "panel_count": 2**63 - 1, "note": "羊" * 1000}
    ids = [call("POST", "/jobs/1/reports", report, 201)["id"] for _ in range(MAX_PENDING)]
    assert call("POST", "/jobs/1/reports", report, 409)["code"] == "too_many_pending"
    assert len(call("GET", "/reports?limit=100")["items"]) == 100

    with ThreadPoolExecutor(4) as clerks:
        list(clerks.map(lambda id: call("POST", f"/reports/{id}/weigh", reading, 201), ids))

    closing = call("POST", "/jobs/1/close")
    lost = [dispatch["lost"] for dispatch in call("GET", "/jobs/1")["dispatches"]]
    assert lost == [0] * MAX_PENDING + [MAX_GRAMS] * (DISPATCHES - MAX_PENDING)

    statement = call("GET", f"/workshops/1/statements/{closing['booked_on'][:7]}")
    assert statement["amount_due"] == sum(lost) // 1000 * MAX_PRICE


with open("server.log", "w") as log:
    server = subprocess.Popen([os.environ["PROGRAM"]], env={**os.environ, "ADMIN_TOKEN": TOKEN}, stderr=log)
try:
    wait_until_up()
    run_job()
finally:
    server.terminate()
    server.wait()
