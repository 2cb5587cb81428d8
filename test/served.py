"""Starts the built server for a script, and calls it."""
import json
import os
import subprocess
import time
import urllib.error
import urllib.request
from contextlib import contextmanager
from decimal import Decimal

TOKEN = "the-admin-token-for-this-script"
MAX_GRAMS = MAX_PRICE = 10_000_000


def fetch(method, path, body=None, token=TOKEN):
    """Returns the reply's status and its bytes."""
    request = urllib.request.Request(
        os.environ["URL"] + path,
        method=method,
        data=None if body is None else json.dumps(body).encode(),
        headers={"Authorization": f"Bearer {token}", "Content-Type": "application/json"},
    )
    try:
        reply = urllib.request.urlopen(request, timeout=60)
    except urllib.error.HTTPError as refusal:
        reply = refusal
    return reply.status, reply.read()


def send(method, path, body=None, token=TOKEN):
    status, text = fetch(method, path, body, token)
    return status, json.loads(text or "null", parse_float=Decimal)


def call(method, path, body=None, status=200, token=TOKEN):
    actual, reply = send(method, path, body, token)
    assert actual == status, (method, path, actual, reply)
    return reply


def hire(role, workshop_id=None, maker=TOKEN):
    """Adds an account, and returns its id and its token."""
    id = call("POST", "/accounts", {"name": role, "role": role, "workshop_id": workshop_id}, 201, maker)["id"]
    return id, call("POST", f"/accounts/{id}/token", None, 201, maker)["token"]


def wait_until_up():
    for _ in range(600):
        try:
            return call("GET", "/processes")
        except urllib.error.URLError:
            time.sleep(0.1)
    raise SystemExit("the server didn't start")


@contextmanager
def serving():
    with open("server.log", "a") as log:
        server = subprocess.Popen([os.environ["PROGRAM"]], env={**os.environ, "ADMIN_TOKEN": TOKEN}, stderr=log)
    try:
        wait_until_up()
        yield
    finally:
        server.terminate()
        server.wait()
