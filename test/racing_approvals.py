#!/usr/bin/env python3
"""Races approvals with changes of plans and limits, on two copies of the built server.

Each race is run in both orders, by holding the office's lock until both calls are waiting for it,
so a handler that read anything before its turn would give a wrong answer. Then many run freely.
"""
import random

from calls import ADMIN, at_once, call, hire, post, send, send_in_order
from clock import day
from servers import running

TODAY_ONLY = {"first_day": day(0), "last_day": day(0)}


class Team:
    """Ann is away, and Bo holds Eve's request for 100 as her stand-in."""

    def __init__(self):
        self.ann, self.bo, self.cy = (hire(name, 1000, None) for name in ["ann", "bo", "cy"])
        self.eve = hire("eve", 0, self.ann["id"])
        self.absence = post(self.ann, "/absences", **TODAY_ONLY)()
        self.naming = post(self.ann, "/stand-ins", **self.entry(self.bo, 300))()
        request = post(self.eve, "/requests", kind_id=1, amount=100, description="a ticket")()
        self.path = f"/requests/{request['id']}"
        self.approval = self.decision(self.bo, "approve")

    def entry(self, stand_in, limit):
        return TODAY_ONLY | {"stand_in_id": stand_in["id"], "spending_limit": limit}

    def decision(self, person, decision):
        return person, "POST", f"{self.path}/decision", {"decision": decision}

    def upsets(self):
        """The calls that take the request from Bo. Each has what he's told if he approves after it,
        and the request's status and holder then."""
        ann, bo, cy, eve = self.ann, self.bo, self.cy, self.eve
        absence, later = f"/absences/{self.absence['id']}", {"first_day": day(1), "last_day": day(1)}

        def change(person, **body):
            return ADMIN, "PATCH", f"/employees/{person['id']}", body

        return [
            ((ann, "DELETE", absence, None), 404, "waiting", ann["id"]),
            ((ann, "PUT", absence, later), 404, "waiting", ann["id"]),
            ((ann, "DELETE", f"/stand-ins/{self.naming['id']}", None), 404, "exception", None),
            ((ann, "POST", "/stand-ins", self.entry(cy, 100)), 404, "waiting", cy["id"]),
            ((ann, "POST", "/stand-ins", self.entry(bo, 99.99) | {"kind_id": 1}), 404, "exception", None),
            ((bo, "POST", "/absences", TODAY_ONLY), 403, "exception", None),
            (change(ann, spending_limit=99.99), 404, "exception", None),
            (change(bo, spending_limit=99.99), 404, "exception", None),
            (change(bo, has_left=True), 401, "exception", None),
            (change(eve, approver_id=cy["id"]), 404, "waiting", cy["id"]),
            (self.decision(eve, "withdraw"), 409, "withdrawn", None),
        ]

    def check(self, upset, approval_status, upset_status):
        (_, _, path, _), refusal, status, holder_id = upset
        place = call(ADMIN, "GET", self.path)["place"]
        if approval_status == 200:
            assert place == {"status": "approved", "holder_id": None, "reason": None, "passed_over": [],
                             "chain": [self.ann["id"], self.bo["id"]], "chain_limit": 300}, (upset, place)
        else:
            assert (approval_status, place["status"], place["holder_id"]) == (refusal, status, holder_id), (
                upset, approval_status, place)

        is_second_decision = path.endswith("/decision") and approval_status == 200
        assert upset_status == 409 if is_second_decision else upset_status < 300, (upset, upset_status)


def race_in_each_order(upset_count):
    for at in range(upset_count):
        team = Team()
        upset = team.upsets()[at]
        approval_status, upset_status = send_in_order([team.approval, upset[0]])
        assert approval_status == 200, upset
        team.check(upset, approval_status, upset_status)

        team = Team()
        upset = team.upsets()[at]
        upset_status, approval_status = send_in_order([upset[0], team.approval])
        assert approval_status != 200, upset
        team.check(upset, approval_status, upset_status)


def race_freely(upset_count):
    teams = at_once([Team] * (upset_count * 10))
    races = [(team, team.upsets()[n % upset_count]) for n, team in enumerate(teams)]
    calls = [each for team, upset in races for each in [team.approval, upset[0]]]
    order = [2 * n + side for n in range(len(races)) for side in random.sample([0, 1], 2)]
    answered = dict(zip(order, at_once([lambda at=at: send(*calls[at])[0] for at in order])))
    statuses = [answered[at] for at in range(len(calls))]
    for n, (team, upset) in enumerate(races):
        team.check(upset, statuses[2 * n], statuses[2 * n + 1])
    print(f"{statuses[::2].count(200)} of {len(races)} approvals came first")


with running():
    call(ADMIN, "POST", "/kinds", {"name": "travel"})
    upset_count = len(Team().upsets())
    race_in_each_order(upset_count)
    race_freely(upset_count)
