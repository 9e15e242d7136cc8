"""Calls each of the server's routes in whatever office is loaded. None may fail for the office's size."""
import pathlib
import re

from calls import ADMIN, call
from clock import day, timed

SOURCE = pathlib.Path(__file__).resolve().parents[1] / "src"
ROUTES = {route for file in SOURCE.glob("*.stet")
          for route in re.findall(r'"((?:GET|POST|PUT|PATCH|DELETE) /[^"]*)"', file.read_text())}


def try_every_route(person_id, calendar_query):
    """`person_id` is someone who has an approver. No call moves a request that was already open."""
    tried = set()

    def attempt(caller, route, body=None, id=None, query=""):
        tried.add(route)
        method, path = route.replace(":id", str(id)).split()
        return timed(route, lambda: call(caller, method, f"{path}?{query}", body))

    person = {"id": person_id} | attempt(ADMIN, "POST /employees/:id/token", id=person_id)
    for path in ["/me", "/employees", "/kinds", "/absences", "/stand-ins", "/requests", "/inbox"]:
        attempt(person, f"GET {path}")
        attempt(ADMIN, f"GET {path}")
    attempt(ADMIN, "GET /exceptions")
    attempt(ADMIN, "GET /calendar", query=calendar_query)
    attempt(person, "GET /me/calendar", query=calendar_query)

    attempt(ADMIN, "POST /kinds", {"name": "one more"})
    temp = attempt(ADMIN, "POST /employees", {"name": "temp", "role": "employee", "spending_limit": 9000})
    temp |= attempt(ADMIN, "POST /employees/:id/token", id=temp["id"])

    # The first is over everyone's limit but the temp's. The second is searched for in earnest.
    large, small = (attempt(person, "POST /requests", {"kind_id": 1, "amount": amount, "description": "tea"})["id"]
                    for amount in [9000, 5])
    attempt(person, "GET /requests/:id", id=small)
    attempt(person, "POST /requests/:id/decision", {"decision": "withdraw"}, small)
    attempt(ADMIN, "POST /requests/:id/assign", {"approver_id": temp["id"]}, large)
    attempt(temp, "POST /requests/:id/decision", {"decision": "approve"}, large)

    ahead = {"first_day": day(400), "last_day": day(400)}
    absence = attempt(temp, "POST /absences", ahead)
    attempt(temp, "PUT /absences/:id", ahead | {"last_day": day(401)}, absence["id"])
    attempt(temp, "DELETE /absences/:id", id=absence["id"])
    entry = attempt(temp, "POST /stand-ins", ahead | {"stand_in_id": person_id, "spending_limit": 1})
    attempt(temp, "DELETE /stand-ins/:id", id=entry["id"])
    attempt(ADMIN, "PATCH /employees/:id", {"has_left": True}, temp["id"])
    assert tried == ROUTES, f"not tried: {ROUTES - tried}"
