#!/usr/bin/env python3
"""Asks for a year's calendars in an office of 2,000 people, who have 400 stand-in entries each for ten
holidays, and then 320 for eight."""
from calls import ADMIN, call, replace_token
from clock import day, timed
from database import sql
from every_route import try_every_route
from offices import FIRST, load_year_of_holidays
from servers import running

PEOPLE = 2000


def check_year():
    person = replace_token(FIRST + PEOPLE - 1)
    own = timed("a year, with no people", lambda: call(person, "GET", "/me/calendar?days=366", status=200))
    assert own["days"] == own["without_approver"] == []
    return timed("the managers' year", lambda: call(ADMIN, "GET", "/calendar?days=366", status=200))["days"]


with running():
    load_year_of_holidays(PEOPLE)
    assert check_year()

    for table in ["absence", "stand_in"]:
        sql(f"delete from {table} where (first_day - date '{day(1)}') / 36 in (3, 7)")
    parts = [call(ADMIN, "GET", f"/calendar?from={day(first)}&days={min(74, 366 - first)}")["days"]
             for first in range(0, 366, 74)]
    assert len(parts) == 5 and all(parts) and check_year() == sum(parts, [])
    try_every_route(FIRST + 50, f"from={day(30)}&days=30")
