#!/usr/bin/env python3
"""Has all 2,000 people in an office go away at midnight, with 10,000 requests open, and then tries
each kind of write. Every limit is high, so each request's search covers the whole office.

CALENDAR_DAYS sets how much of their week away the calendar is asked for, and ESCALATES=true has
everyone escalate.
"""
import os

from calendars import check_own_calendar
from calls import ADMIN, call, decide, hire, post, replace_token
from clock import day, timed, wait_until, zone_with_midnight_in
from database import count_requests, select_ids
from offices import FIRST, load_week_away
from servers import running

EMPLOYEES, REQUESTS = 2000, 10_000
LAST = FIRST + EMPLOYEES - 1
CALENDAR_DAYS = int(os.environ.get("CALENDAR_DAYS", 1))
ESCALATES = os.environ.get("ESCALATES", "false")


def check_calendar():
    calendar = timed("the calendar", lambda: call(ADMIN, "GET", f"/calendar?days={CALENDAR_DAYS}"))
    assert [entry["day"] for entry in calendar["days"]] == [day(1 + n) for n in range(CALENDAR_DAYS)]
    for entry in calendar["days"]:
        assert len(entry["request_ids"]) == REQUESTS
        assert len({id for gap in entry["gaps"] for id in gap["author_ids"]}) == EMPLOYEES

    # If everyone escalates, all are below the first person, who only has a part in some requests.
    people = select_ids(f"""select id from employee
                            where approver_id = {FIRST} or (escalates and id <> {FIRST})""")
    request_ids = select_ids(f"""select id from request where {FIRST} = any(chain)
                                 and author_id in ({", ".join(map(str, people))})""")
    check_own_calendar("the first person's part", FIRST, f"days={CALENDAR_DAYS}", calendar, people, request_ids)


def try_each_write():
    author, temp = replace_token(FIRST), hire("temp", 10000, None)
    request = timed("a new request", post(author, "/requests", kind_id=1, amount=5, description="tea"))
    assert request["place"]["reason"] == "loops"
    assert timed("a withdrawal", lambda: decide(author, request["id"], "withdraw")) == "withdrawn"
    assert timed("a rejection", lambda: decide(ADMIN, 1, "reject")) == "rejected"
    timed("an assignment", post(ADMIN, "/requests/2/assign", approver_id=temp["id"]))
    assert timed("an approval", lambda: decide(temp, 2, "approve")) == "approved"

    timed("a change of plans", post(author, "/absences", first_day=day(9), last_day=day(9)))
    assert count_requests("status = 'exception'") == REQUESTS - 2


def bring_one_back():
    """Every request but their own then has a chain, and each ends with the same person."""
    back = LAST - 500
    person, own = replace_token(back), count_requests(f"author_id = {back}")
    absence_id = call(ADMIN, "GET", f"/absences?employee_id={back}")["items"][0]["id"]
    timed("one person returns", lambda: call(ADMIN, "DELETE", f"/absences/{absence_id}"))
    assert count_requests(f"holder_id = {back}") == REQUESTS - 2 - own
    assert decide(person, 3, "approve") == "approved"


with running():
    load_week_away(EMPLOYEES, REQUESTS, ESCALATES)
with running():
    assert count_requests("status = 'waiting'") == REQUESTS

zone = zone_with_midnight_in(5)
with running(zone):
    timed("the next day begins", lambda: wait_until("it's tomorrow", lambda: count_requests("status = 'waiting'") == 0))
with running(zone):  # Starting reroutes too.
    check_calendar()
    try_each_write()
    bring_one_back()
