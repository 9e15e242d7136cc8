#!/usr/bin/env python3
"""Reads calendars and changes plans while each of 20,000 open requests has a loop of 2,000 people as its chain.

Storing those chains takes the server minutes, so here they're loaded by SQL. slow/loop_begins.py
lets midnight pass instead.
"""
from calls import ADMIN, call, replace_token
from clock import day, timed
from database import count_requests, sql
from offices import FIRST, load_long_loop
from servers import running

REQUESTS = 20_000


def load_office():
    first_buyer = load_long_loop(first_day=0, approvers=1)

    # What takes minutes is compressing the chains and indexing them, and no answer depends on either.
    sql(f"""
        drop index request_expr_idx;
        alter table request alter chain set storage external;
        insert into request (author_id, kind_id, amount, description, status, chain, reason, routed_on)
          select {first_buyer} + n % 1000, 1, 1 + n % 2999, 'supplies', 'exception',
            array(select {FIRST} + step % 2000 from generate_series(0, 2000) step), 'loops', '{day(0)}'
          from generate_series(1, {REQUESTS}) n;
        analyze employee, request
        """)
    return first_buyer


with running():
    first_buyer = load_office()
    for person in [ADMIN, replace_token(FIRST)]:
        assert call(person, "GET", f"/me/calendar?from={day(7)}")["days"] == []
    assert call(ADMIN, "GET", f"/calendar?from={day(7)}")["days"] == []

    timed("an absence a month ahead",
          lambda: call(ADMIN, "POST", "/absences", {"first_day": day(30), "last_day": day(30)}))
    assert count_requests("reason = 'loops'") == REQUESTS

    # This buyer's requests are spread evenly among the rest, and the last of all is theirs.
    timed("a buyer's new approver", lambda: call(ADMIN, "PATCH", f"/employees/{first_buyer}", {"approver_id": 1}))
    assert count_requests(f"author_id = {first_buyer} and reason = 'over_limit' and chain = '{{1}}'") == 20
    assert count_requests("reason = 'loops'") == REQUESTS - 20
