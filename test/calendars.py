"""Checks one person's calendar against the managers'."""
from calls import call, replace_token
from clock import timed


def check_own_calendar(what, id, query, managers, people, request_ids):
    """Times an employee's calendar, and compares it with that part of the managers'. It replaces their token."""
    person = replace_token(id)
    own = timed(what, lambda: call(person, "GET", f"/me/calendar?{query}"))
    days = []
    for entry in managers["days"]:
        gaps = [gap | {"author_ids": ids} for gap in entry["gaps"]
                if (ids := [each for each in gap["author_ids"] if each in people])]
        listed = [each for each in entry["request_ids"] if each in request_ids]
        if gaps or listed:
            days.append(entry | {"gaps": gaps, "request_ids": listed})
    without = [each for each in managers["without_approver"] if each in people]
    assert days and own == managers | {"days": days, "without_approver": without}, what
