#!/usr/bin/env python3
"""Starts the built server with each bad setting, which it has to name as it exits."""
import os
import subprocess

from served import TOKEN

others = {name: value for name, value in os.environ.items() if name != "ADMIN_TOKEN"}
for name, settings in [
    ("ADMIN_TOKEN", {}),
    ("ADMIN_TOKEN", {"ADMIN_TOKEN": TOKEN[:15]}),
    ("MILL_TIME_ZONE", {"ADMIN_TOKEN": TOKEN, "MILL_TIME_ZONE": "Mars/Olympus"}),
]:
    ended = subprocess.run([os.environ["PROGRAM"]], env=others | settings, capture_output=True, text=True, timeout=60)
    assert ended.returncode == 2 and name in ended.stderr, (settings, ended)
