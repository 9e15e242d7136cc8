#!/usr/bin/env python3
"""Tries every route where people have a full quota of stand-ins in force, and in twice the office.

It needs the same PROGRAM, PORT and empty DATABASE_URL as the scripts in test/.
"""
import pathlib
import sys

sys.path.insert(0, str(pathlib.Path(__file__).resolve().parents[1] / "test"))

from every_route import try_every_route
from offices import FIRST, empty_database, load_crowded_day
from servers import at_once, call, count, day, running, signed_in, timed, wait_until


def act_at_once():
    """Some read all of the plans for their calendars, while others wait their turn to make a request."""
    tokens = [signed_in(id)["token"] for id in range(FIRST + 1000, FIRST + 1006)]
    body = {"kind_id": 1, "amount": 5, "description": "tea"}
    jobs = [lambda token=token: call(token, "GET", "/me/calendar") for token in tokens]
    jobs += [lambda token=token: call(token, "POST", "/requests", body) for token in tokens[:3]]
    timed("nine calls at once", lambda: at_once(jobs))


# In the larger office, that day's calendar would take minutes, so it's asked for the days after.
for people, first_day in [(4000, 1), (2000, 0)]:
    empty_database()
    with running():
        load_crowded_day(people)
        wait_until("the requests are placed", lambda: count("routed_on is null") == 0)
        act_at_once()
        try_every_route(FIRST + 500, f"from={day(first_day)}")
