#!/usr/bin/env python3
"""Lets midnight put 20,000 open requests on a loop of 2,000 people, and then tries every route.

It needs the same PROGRAM, PORT and empty DATABASE_URL as the scripts in test/.
"""
import pathlib
import sys
import time

sys.path.insert(0, str(pathlib.Path(__file__).resolve().parents[1] / "test"))

from every_route import try_every_route
from offices import FIRST, add_requests, load_long_loop
from servers import (ADMIN, call, count, day, running, send, signed_in, sql, timed, wait_until,
                     zone_with_midnight_in)

REQUESTS = 20_000


def change_what_moves_nothing(buyer):
    ahead = {"first_day": day(30), "last_day": day(30)}
    timed("an absence a month ahead", lambda: call(ADMIN, "POST", "/absences", ahead, status=201))
    token = signed_in(buyer)["token"]
    timed("a dismissal", lambda: call(ADMIN, "PATCH", f"/employees/{buyer}", {"has_left": True}, status=200))
    call(token, "GET", "/me", status=401)
    assert count("status = 'exception'") == REQUESTS


def all_rows():
    return sql("""select md5(string_agg(md5(request::text), '' order by id)) from request;
                  select string_agg(absence::text, '' order by id) from absence""")


def break_loop(id):
    old, new = signed_in(id)["token"], signed_in(id)["token"]
    call(old, "GET", "/me", status=401)
    [absence] = call(new, "GET", "/absences")["items"]

    before, began = all_rows(), time.monotonic()
    status, text = timed("a return", lambda: send(new, "DELETE", f"/absences/{absence['id']}"))
    if status == 204:
        assert count(f"holder_id = {id}") == REQUESTS
    else:
        assert status == 503 and 29 < time.monotonic() - began < 40, (status, text)
        assert all_rows() == before


with running():
    first_buyer = load_long_loop(first_day=1, approvers=100)
    add_requests(REQUESTS, first_buyer, 1000)
with running():
    assert count("status = 'waiting'") == REQUESTS
with running(zone_with_midnight_in(5)):
    timed("the loop begins", lambda: wait_until("it's tomorrow", lambda: count("status = 'waiting'") == 0, 900))
    change_what_moves_nothing(first_buyer)
    try_every_route(FIRST + 50, "days=1")
    break_loop(FIRST + 1000)
