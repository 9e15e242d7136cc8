#!/usr/bin/env python3
"""Asks for calendars that are huge in each way that one can be: for their days, their people, their
kinds, one team's size, and their count of gaps or of requests. Each has to be whole, or be refused.

It needs the same PROGRAM, PORT and empty DATABASE_URL as the scripts in test/.
"""
import json
import pathlib
import sys

sys.path.insert(0, str(pathlib.Path(__file__).resolve().parents[1] / "test"))

from calls import ADMIN, replace_token, send
from clock import day, timed, wait_until
from database import count_requests, empty_database, sql
from every_route import try_every_route
from offices import FIRST, add_people, add_requests, in_teams_of, load_shutdown, name_stand_ins, send_everyone_away
from servers import running


def load_random_limits():
    add_people(2000, escalates=True)
    send_everyone_away(1, 14)
    name_stand_ins(2000, "n", each=2)
    sql("select setseed(0.5); update stand_in set spending_limit = 100 + floor(random() * 4901)")


def load_many_gaps():
    """All are away for a year, in teams of one. The admin stands in, up to another limit for each kind."""
    add_people(2000, approver=in_teams_of(1))
    send_everyone_away(1, 366)
    name_stand_ins(2000, "1")
    sql("""update stand_in set stand_in_id = 1, spending_limit = kind_id;
           update employee set spending_limit = 5000""")


def load_many_requests():
    add_people(2000, kinds=1)
    send_everyone_away(1, 366)
    add_requests(150_000, FIRST + 1, 1999)
    wait_until("the requests are placed", lambda: count_requests("routed_on is null") == 0, 900)


# Each has a count of days to ask for, and whether all of their gaps fit in a reply.
OFFICES = [
    ("one approver for all", lambda: load_shutdown(2000, team=2000), [(1, True), (14, False)]),
    ("one approver and 200 kinds", lambda: load_shutdown(2000, kinds=200, team=2000), [(1, False)]),
    ("5,000 people", lambda: load_shutdown(5000), [(1, False)]),
    ("random limits", load_random_limits, [(1, True)]),
    ("millions of gaps", load_many_gaps, [(30, True), (366, False)]),
    ("150,000 requests", load_many_requests, [(90, True), (366, False)]),
]


def check(name, person, path, days, fits):
    status, text = timed(f"{name}, {path}, {days} days",
                         lambda: send(person, "GET", f"{path}?from={day(1)}&days={days}"))
    reply = json.loads(text)
    if not fits:
        assert (status, reply.get("code")) == (400, "too_large"), (status, text[:200])
        return

    assert status == 200 and len(text) <= 250_000_000, (status, text[:200])
    assert [entry["day"] for entry in reply["days"]] == [day(1 + n) for n in range(days)]
    pairs = int(sql("select count(*) from employee, kind where approver_id is not null"))
    requests = count_requests("true")
    for entry in reply["days"]:
        assert sum(len(gap["author_ids"]) * len(gap["kind_ids"]) for gap in entry["gaps"]) == pairs
        assert len(entry["request_ids"]) == requests


with running():
    load_shutdown(500)
    try_every_route(FIRST + 50, "days=90")
for name, load, queries in OFFICES:
    empty_database()
    with running():
        load()
        first = replace_token(FIRST)
        for days, fits in queries:
            check(name, ADMIN, "/calendar", days, fits)
            if name.startswith("one approver"):  # So everyone is the first person's.
                check(name, first, "/me/calendar", days, fits)
