#!/usr/bin/env python3
"""Tries every route where people have a full quota of stand-ins in force, and in twice the office.

It needs the same PROGRAM, PORT and empty DATABASE_URL as the scripts in test/.
"""
import pathlib
import sys

sys.path.insert(0, str(pathlib.Path(__file__).resolve().parents[1] / "test"))

from calls import at_once, call, replace_token
from clock import day, timed, wait_until
from database import count_requests, empty_database
from every_route import try_every_route
from offices import FIRST, load_crowded_day
from servers import running


def act_at_once():
    """Some read all of the plans for their calendars, while others wait their turn to make a request."""
    callers = [replace_token(id) for id in range(FIRST + 1000, FIRST + 1006)]
    body = {"kind_id": 1, "amount": 5, "description": "tea"}
    jobs = [lambda person=person: call(person, "GET", "/me/calendar") for person in callers]
    jobs += [lambda person=person: call(person, "POST", "/requests", body) for person in callers[:3]]
    timed("nine calls at once", lambda: at_once(jobs))


# In the larger office, that day's calendar would take minutes, so it's asked for the days after.
for people, first_day in [(4000, 1), (2000, 0)]:
    empty_database()
    with running():
        load_crowded_day(people)
        wait_until("the requests are placed", lambda: count_requests("routed_on is null") == 0)
        act_at_once()
        try_every_route(FIRST + 500, f"from={day(first_day)}")
