#!/usr/bin/env python3
"""Dismisses a manager who made many tokens, through the built server."""
from served import call, hire, serving

TOKENS = 300

with serving():
    id, manager = hire("manager")
    tokens = [hire("clerk", maker=manager)[1] for _ in range(TOKENS)]
    call("DELETE", f"/accounts/{id}/token", None, 204)
    for token in [manager, *tokens]:
        call("GET", "/jobs", None, 401, token)
