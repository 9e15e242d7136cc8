#!/usr/bin/env python3
"""Has each kind of write sign in, and then wait for its turn behind a call that ends its access.

It has to be refused, and save nothing. Once access is restored, the same write has to work with a
new token, and not with one that has ended.
"""
from calls import ADMIN, call, hire, post, replace_token, send_in_order
from clock import day
from database import sql
from servers import running

DAYS = {"first_day": day(1), "last_day": day(2)}


class Office:
    """Meg is a manager with plans of her own. She holds one request, and another is in the queue."""

    def __init__(self):
        meg = hire("meg", 1000, None)
        eve = hire("eve", 0, meg["id"])
        boss = hire("boss", 9000, None)
        self.meg, self.path = meg, f"/employees/{meg['id']}"
        call(ADMIN, "PATCH", self.path, {"role": "manager"})

        entry = DAYS | {"stand_in_id": boss["id"], "spending_limit": 5}
        purchase = {"kind_id": 1, "amount": 5, "description": "tea"}
        absence, naming = post(meg, "/absences", **DAYS)(), post(meg, "/stand-ins", **entry)()
        held, queued = (post(eve, "/requests", **purchase | {"amount": n})() for n in [5, 5000])

        self.managers_writes = [
            ("POST", "/employees", {"name": "mole", "role": "manager", "spending_limit": 1}),
            ("PATCH", f"/employees/{eve['id']}", {"spending_limit": 1}),
            ("POST", "/kinds", {"name": f"kind {meg['id']}"}),
            ("POST", f"/requests/{queued['id']}/assign", {"approver_id": boss["id"]}),
            ("POST", f"/requests/{queued['id']}/decision", {"decision": "reject"}),
            ("POST", "/absences", DAYS | {"employee_id": eve["id"]}),
            ("POST", "/stand-ins", entry | {"employee_id": eve["id"]}),
        ]
        self.writes = self.managers_writes + [
            ("PUT", f"/absences/{absence['id']}", DAYS | {"last_day": day(3)}),
            ("DELETE", f"/absences/{absence['id']}", None),
            ("DELETE", f"/stand-ins/{naming['id']}", None),
            ("POST", "/requests", purchase),
            ("POST", f"/requests/{held['id']}/decision", {"decision": "approve"}),
        ]

    def other_rows(self):
        """Leaves out Meg's row and the requests' places, which change as her access ends."""
        queries = ["* from kind", "* from absence", "* from stand_in",
                   "id, assigned_approver_id, closed_by from request",
                   f"* from employee where id <> {self.meg['id']}"]
        return sql("select " + ", ".join(
            f"(select json_agg(kept order by id) from (select {query}) kept)" for query in queries))


def try_write(at, method, suffix, body, refusal):
    office = Office()
    write, rows = office.writes[at], office.other_rows()
    ending = ADMIN, method, office.path + suffix, body
    ended, answered = send_in_order([ending, (office.meg, *write)])
    assert ended < 300 and answered == refusal, (ending[1:], write, answered)
    assert office.other_rows() == rows, (ending[1:], write)

    call(ADMIN, "PATCH", office.path, {"role": "manager", "has_left": False})
    if refusal == 401:
        call(office.meg, *write, status=401)
    call(replace_token(office.meg["id"]), *write)


with running():
    call(ADMIN, "POST", "/kinds", {"name": "travel"})
    sample = Office()
    for at in range(len(sample.managers_writes)):
        try_write(at, "PATCH", "", {"role": "employee"}, 403)
    for at in range(len(sample.writes)):
        try_write(at, "PATCH", "", {"has_left": True}, 401)
        try_write(at, "POST", "/token", None, 401)
