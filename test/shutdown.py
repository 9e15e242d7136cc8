#!/usr/bin/env python3
"""Asks for the calendar of a shutdown in which each kind's chains loop through the whole office.

Nearly every author then has a long chain of their own for each kind, so a reply is about 100 MB.
"""
import math

from calls import ADMIN, call
from clock import day, timed
from database import empty_database
from offices import FIRST, load_shutdown
from servers import running


def check_whole(entry, people):
    """Each author has one gap for each kind, whose chain goes round until it meets them or itself."""
    found = []
    for gap in entry["gaps"]:
        [kind], start = gap["kind_ids"], gap["approver_id"] - FIRST
        steps = len(gap["chain"]) - 1
        assert gap["from_amount"] == 0.01
        assert gap["chain"] == [FIRST + n % people for n in range(start, start + steps * kind + 1, kind)]
        if gap["reason"] == "loops":
            assert steps == people // math.gcd(people, kind) and not set(gap["author_ids"]) & set(gap["chain"])
        else:
            assert gap["reason"] == "reaches_author" and gap["author_ids"] == gap["chain"][-1:]
        found += [(id, kind) for id in gap["author_ids"]]
    assert sorted(found) == [(id, kind) for id in range(FIRST + 1, FIRST + people) for kind in range(1, 21)]


def days_of(query):
    return call(ADMIN, "GET", f"/calendar?{query}", status=200)["days"]


def check_two_weeks():
    days = timed("14 days of 500 people", lambda: days_of(""))
    assert [entry["day"] for entry in days] == [day(n) for n in range(1, 15)]
    check_whole(days[0], 500)
    for entry in days:
        assert days_of(f"from={entry['day']}&days=1") == [entry]


def check_large_office():
    [entry] = timed("one day of 2,000 people", lambda: days_of(f"from={day(1)}&days=1"))
    check_whole(entry, 2000)
    refusal = timed("14 days of them", lambda: call(ADMIN, "GET", "/calendar", status=400))
    assert refusal["code"] == "too_large" and "fewer days" in refusal["error"], refusal


with running():
    load_shutdown(500)
    check_two_weeks()
empty_database()
with running():
    load_shutdown(2000)
    check_large_office()
