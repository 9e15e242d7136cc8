#!/usr/bin/env python3
"""Makes and closes requests on a day when everyone is away, and has 400 stand-in entries in force.

PEOPLE sets the office's size.
"""
import os

from offices import FIRST, load_crowded_day
from servers import ADMIN, call, count, running, signed_in, timed, wait_until

PEOPLE = int(os.environ.get("PEOPLE", 2000))


def decide(token, id, decision):
    return call(token, "POST", f"/requests/{id}/decision", {"decision": decision}, status=200)["place"]["status"]


with running():
    load_crowded_day(PEOPLE)
    wait_until("the requests are placed", lambda: count("routed_on is null") == 0)

    author = signed_in(FIRST + 500)["token"]
    body = {"kind_id": 1, "amount": 5, "description": "tea"}
    request = timed("a new request", lambda: call(author, "POST", "/requests", body, status=201))
    assert request["place"]["status"] == "exception"
    assert timed("a withdrawal", lambda: decide(author, request["id"], "withdraw")) == "withdrawn"
    assert timed("a rejection", lambda: decide(ADMIN, 1, "reject")) == "rejected"
    assert count("status = 'exception'") == 99
