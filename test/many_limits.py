#!/usr/bin/env python3
"""Has one approver use a whole quota of stand-ins, so that 400 chains each have another limit.

The calendar has to give the exact gap, without a search for each limit. A year takes about a second.
"""
import time

from calls import ADMIN, call
from clock import day
from database import sql
from offices import add_people
from servers import running

APPROVER, FIRST, LAST = 2, 3, 402  # The stand-ins are FIRST to LAST.
AUTHOR = LAST + 1


def load_office():
    add_people(AUTHOR - APPROVER + 1, limit=10000, approver=f"case id when {AUTHOR} then {APPROVER} end")
    sql(f"""
        insert into absence (employee_id, first_day, last_day)
          values ({APPROVER}, '{day(0)}', '{day(400)}');
        insert into stand_in (employee_id, stand_in_id, first_day, last_day, spending_limit)
          select {APPROVER}, id, '{day(0)}', '{day(400)}', id from generate_series({LAST}, {FIRST}, -1) id
        """)


def check_calendar(what, from_amount):
    began = time.monotonic()
    days = call(ADMIN, "GET", "/calendar?days=366")["days"]
    took = time.monotonic() - began
    print(f"{what}: {took:.2f} s", flush=True)
    gaps = [(gap["author_ids"], len(gap["kind_ids"]), gap["from_amount"])
            for entry in days for gap in entry["gaps"]]
    assert gaps == [([AUTHOR], 20, from_amount)] * 366, (what, gaps[:1])
    assert took < 10, (what, took)


with running():
    load_office()
    check_calendar("limits on the entries", 402.01)

    # A chain's limit can come from anywhere along it. In each case the lowest is the first choice.
    sql(f"""
        update stand_in set spending_limit = 10000;
        update employee set spending_limit = id / 100.0 where id between {FIRST} and {LAST}
        """)
    check_calendar("the stand-ins' own limits, a cent apart", 4.03)

    sql(f"""
        update employee set spending_limit = 999999999999.99;
        update stand_in set employee_id = {FIRST}, spending_limit = 1.06 ^ stand_in_id
          where stand_in_id <> {FIRST};
        update stand_in set spending_limit = 10000000000 where stand_in_id = {FIRST};
        insert into absence (employee_id, first_day, last_day)
          values ({FIRST}, '{day(0)}', '{day(400)}')
        """)
    check_calendar("limits of every size, named by an absent stand-in", 10_000_000_000.01)

    # Half of the quota is for every kind, and the other half overrides it with ten entries a kind.
    sql(f"""
        delete from stand_in;
        insert into stand_in (employee_id, stand_in_id, first_day, last_day, kind_id, spending_limit)
          select {APPROVER}, {LAST} - n % 10, '{day(0)}', '{day(400)}',
            case when n < 200 then 1 + n / 10 end, case when n < 200 then 1 + n % 10 else n end
          from generate_series(0, 399) n
        """)
    check_calendar("limits for each kind, below those for every kind", 10.01)
