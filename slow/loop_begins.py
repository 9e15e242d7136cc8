#!/usr/bin/env python3
"""Lets midnight put 20,000 open requests on a loop of 2,000 people, and then tries every route.

It needs the same PROGRAM, PORT and empty DATABASE_URL as the scripts in test/.
"""
import pathlib
import sys
import time

sys.path.insert(0, str(pathlib.Path(__file__).resolve().parents[1] / "test"))

from calls import ADMIN, call, replace_token, send
from clock import day, timed, wait_until, zone_with_midnight_in
from database import count_requests, sql
from every_route import try_every_route
from offices import FIRST, add_requests, load_long_loop
from servers import running

REQUESTS = 20_000


def change_what_moves_nothing(buyer_id):
    ahead = {"first_day": day(30), "last_day": day(30)}
    timed("an absence a month ahead", lambda: call(ADMIN, "POST", "/absences", ahead, status=201))
    buyer = replace_token(buyer_id)
    timed("a dismissal", lambda: call(ADMIN, "PATCH", f"/employees/{buyer_id}", {"has_left": True}, status=200))
    call(buyer, "GET", "/me", status=401)
    assert count_requests("status = 'exception'") == REQUESTS


def all_rows():
    return sql("""select md5(string_agg(md5(request::text), '' order by id)) from request;
                  select string_agg(absence::text, '' order by id) from absence""")


def break_loop(id):
    old, new = replace_token(id), replace_token(id)
    call(old, "GET", "/me", status=401)
    [absence] = call(new, "GET", "/absences")["items"]

    before, began = all_rows(), time.monotonic()
    status, text = timed("a return", lambda: send(new, "DELETE", f"/absences/{absence['id']}"))
    if status == 204:
        assert count_requests(f"holder_id = {id}") == REQUESTS
    else:
        assert status == 503 and 29 < time.monotonic() - began < 40, (status, text)
        assert all_rows() == before


with running():
    first_buyer = load_long_loop(first_day=1, approvers=100)
    add_requests(REQUESTS, first_buyer, 1000)
with running():
    assert count_requests("status = 'waiting'") == REQUESTS
with running(zone_with_midnight_in(5)):
    timed("the loop begins",
          lambda: wait_until("it's tomorrow", lambda: count_requests("status = 'waiting'") == 0, 900))
    change_what_moves_nothing(first_buyer)
    try_every_route(FIRST + 50, "days=1")
    break_loop(FIRST + 1000)
