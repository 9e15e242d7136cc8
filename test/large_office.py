#!/usr/bin/env python3
"""Runs two copies of the built server on one database, for a large office whose people all act at
once. Then it checks every request's place, the largest inputs and the quotas.

EMPLOYEES and REQUESTS set the size.
"""
import os
import random
import socket
import time

from calls import ADMIN, at_once, call, hire, list_all, post
from clock import day, timed
from servers import PORTS, running

EMPLOYEES = int(os.environ.get("EMPLOYEES", 300))
REQUESTS = int(os.environ.get("REQUESTS", 1000))
MOST = 999_999_999_999.99


def check_places(people, away, named):
    """Works out who each request can reach, and compares that with where the server has it."""
    requests = [request for request in list_all(ADMIN, "/requests") if request["author_id"] in people]
    assert len(requests) == REQUESTS
    for request in requests:
        author, amount, place = request["author_id"], request["amount"], request["place"]
        reached, pending = set(), [people[author]["approver_id"]]
        while pending:
            who = pending.pop()
            if who in (None, author) or who in reached or people[who]["spending_limit"] < amount:
                continue
            reached.add(who)
            if who in away:
                pending += [to for to, limit, kind in named[who]
                            if limit >= amount and kind in (None, request["kind_id"])]
        if reached - away:
            assert place["holder_id"] in reached - away and place["chain_limit"] >= amount, request
        else:
            assert place["status"] == "exception", request


def run_large_office():
    rng = random.Random(1)
    kinds = [call(ADMIN, "POST", "/kinds", {"name": f"kind {n}"})["id"] for n in range(20)]
    staff = []
    for n in range(EMPLOYEES):
        approver_id = staff[(n - 1) // 10]["id"] if staff else None
        staff.append(hire(f"person {n}", rng.choice([1000, 5000, 10000]), approver_id))
    people = {person["id"]: person for person in staff}

    # Everyone has three stand-ins, two holidays to come, and a week when the whole office is shut.
    named, jobs = {id: [] for id in people}, []
    for person in staff:
        others = [id for id in rng.sample(list(people), 4) if id != person["id"]]
        for to, kind in zip(others, [None, None, rng.choice(kinds)]):
            limit = rng.choice([500, 2000, 10000])
            named[person["id"]].append((to, limit, kind))
            jobs.append(post(person, "/stand-ins", stand_in_id=to, first_day=day(0),
                             last_day=day(400), kind_id=kind, spending_limit=limit))
        for first, length in [(rng.randint(1, 350), 14), (rng.randint(1, 350), 14), (200, 7)]:
            jobs.append(post(person, "/absences", first_day=day(first), last_day=day(first + length - 1)))
    timed(f"{len(jobs)} plans", lambda: at_once(jobs))

    # Requests race with the absences that move them.
    away = {person["id"] for person in rng.sample(staff[:EMPLOYEES // 10], EMPLOYEES // 20)}
    away |= {person["id"] for person in rng.sample(staff, EMPLOYEES // 10)}
    jobs = [post(people[id], "/absences", first_day=day(0), last_day=day(0)) for id in away]
    jobs += [post(rng.choice(staff), "/requests", kind_id=rng.choice(kinds),
                  amount=rng.randint(1, 3000), description="supplies") for _ in range(REQUESTS)]
    rng.shuffle(jobs)
    timed(f"{REQUESTS} requests and {len(away)} absences", lambda: at_once(jobs))
    check_places(people, away, named)

    timed("one change of plans", post(staff[0], "/absences", first_day=day(9), last_day=day(9)))
    calendar = timed("a year's calendar", lambda: call(ADMIN, "GET", "/calendar?days=366"))
    assert {day(200 + n) for n in range(7)} <= {entry["day"] for entry in calendar["days"]}
    try_largest_inputs(kinds[0])

    # With everyone away, each request's search covers the whole office. Approvers go last.
    jobs = [post(person, "/absences", first_day=day(0), last_day=day(0)) for person in reversed(staff)]
    timed("everyone goes away", lambda: [job() for job in jobs])
    timed("one more change of plans", post(staff[0], "/absences", first_day=day(9), last_day=day(9)))
    check_places(people, set(people), named)


def try_largest_inputs(kind_id):
    boss = hire("🧾" * 100, MOST, None)
    author = hire("author", 0, boss["id"])
    request = post(author, "/requests", kind_id=kind_id, amount=MOST, description="🧾" * 2000)()
    closed = post(boss, f"/requests/{request['id']}/decision", decision="approve", note="🧾" * 2000)()
    assert closed["place"]["status"] == "approved" and closed["place"]["chain_limit"] == MOST

    period = {"first_day": day(500), "last_day": "9999-12-31"}
    for path, quota, body in [
        ("/absences", 400, period),
        ("/stand-ins", 400, period | {"stand_in_id": boss["id"], "spending_limit": 1}),
        ("/requests", 1000, {"kind_id": kind_id, "amount": 1, "description": "a pen"}),
    ]:
        timed(f"a quota of {path}", lambda: at_once([post(author, path, **body)] * quota))
        assert call(author, "POST", path, body, status=409)["code"] == "over_quota"

    # A client that never finishes its body mustn't hold the turn that every write needs.
    with socket.create_connection(("127.0.0.1", PORTS[0])) as slow:
        slow.sendall((f"POST /absences HTTP/1.1\r\nhost: localhost\r\nauthorization: Bearer {ADMIN}\r\n"
                      "content-type: application/json\r\ncontent-length: 99\r\n\r\n{").encode())
        time.sleep(0.3)
        began = time.monotonic()
        call(ADMIN, "POST", "/kinds", {"name": "one more"})
        assert time.monotonic() - began < 20


with running():
    run_large_office()
