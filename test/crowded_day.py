#!/usr/bin/env python3
"""Makes and closes requests on a day when everyone is away, and has 400 stand-in entries in force.

PEOPLE sets the office's size.
"""
import os

from calls import ADMIN, call, decide, replace_token
from clock import timed, wait_until
from database import count_requests
from offices import FIRST, load_crowded_day
from servers import running

PEOPLE = int(os.environ.get("PEOPLE", 2000))


with running():
    load_crowded_day(PEOPLE)
    wait_until("the requests are placed", lambda: count_requests("routed_on is null") == 0)

    author = replace_token(FIRST + 500)
    body = {"kind_id": 1, "amount": 5, "description": "tea"}
    request = timed("a new request", lambda: call(author, "POST", "/requests", body, status=201))
    assert request["place"]["status"] == "exception"
    assert timed("a withdrawal", lambda: decide(author, request["id"], "withdraw")) == "withdrawn"
    assert timed("a rejection", lambda: decide(ADMIN, 1, "reject")) == "rejected"
    assert count_requests("status = 'exception'") == 99
