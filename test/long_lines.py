#!/usr/bin/env python3
"""Has 10,000 requests climb a long line, in an office of 2,000, and then moves them all.

Each person on the line has a higher limit than the last, and only the top one's covers the requests.
Everyone else's approver is somewhere on it. LINE sets its length.
"""
import os

from calendars import check_own_calendar
from calls import ADMIN, call, post, replace_token
from clock import day, timed
from database import count_requests, select_ids
from offices import FIRST, load_long_line
from servers import running

EMPLOYEES, REQUESTS = 2000, int(os.environ.get("REQUESTS", 10_000))
LINE = int(os.environ.get("LINE", 20))
TOP, LAST = FIRST + LINE - 1, FIRST + EMPLOYEES - 1  # The line is FIRST to TOP, and each limit is an id.


def check_calendars(climbing):
    assert timed("a year's calendar", lambda: call(ADMIN, "GET", "/calendar?days=366"))["days"] == []
    timed("a change of plans", post(ADMIN, "/absences", employee_id=TOP, first_day=day(1), last_day=day(1)))
    tomorrow = f"from={day(1)}&days=1"
    calendar = timed("a day with the top away", lambda: call(ADMIN, "GET", f"/calendar?{tomorrow}"))
    [entry] = calendar["days"]
    assert len(entry["request_ids"]) == climbing
    assert sum(len(gap["author_ids"]) for gap in entry["gaps"]) == EMPLOYEES - 1
    for gap in entry["gaps"]:
        from_amount = 0.01 if gap["approver_id"] == TOP else round(TOP - 0.99, 2)
        assert (gap["from_amount"], gap["reason"], gap["chain"]) == (from_amount, "no_stand_in", [TOP]), gap

    everyone = set(range(FIRST, LAST + 1)) - {TOP}
    check_own_calendar("the top's part of that day", TOP, tomorrow, calendar, everyone, set(entry["request_ids"]))
    people = select_ids(f"select id from employee where approver_id in ({FIRST}, {FIRST + 1})")
    request_ids = select_ids(f"select id from request where {FIRST + 1} = any(passed_over)")
    check_own_calendar("a part near the bottom", FIRST + 1, tomorrow, calendar, people, request_ids)


def climb_and_return():
    climbing = count_requests(f"author_id <> {TOP}")
    assert count_requests(f"holder_id = {TOP}") == climbing
    check_calendars(climbing)

    author, top = replace_token(FIRST), replace_token(TOP)
    request = timed("a new request", post(author, "/requests", kind_id=1, amount=TOP, description="tea"))
    approved = timed("an approval", post(top, f"/requests/{request['id']}/decision", decision="approve"))
    assert approved["place"]["passed_over"] == list(range(FIRST + 1, TOP))

    below_top = f"/employees/{TOP - 1}"
    timed("the line is cut", lambda: call(ADMIN, "PATCH", below_top, {"escalates": False}))
    assert count_requests("status = 'waiting' and cardinality(passed_over) > 0") == 0
    timed("the line is mended", lambda: call(ADMIN, "PATCH", below_top, {"escalates": True}))
    assert count_requests(f"holder_id = {TOP}") == climbing


with running():
    load_long_line(EMPLOYEES, REQUESTS, TOP)
with running():
    climb_and_return()
