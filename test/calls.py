"""Calls the running servers. Each call is made as a person, which is a dict with an id and a token."""
import json
import random
from concurrent.futures import ThreadPoolExecutor

from clock import wait_until
from database import count_lock_waits, holding_turn
from servers import ADMIN_TOKEN, connections, drop_connections

ADMIN = {"id": 1, "token": ADMIN_TOKEN}


def send(person, method, path, body=None, copy=None):
    """Returns the reply's status and body. It calls either copy, unless one is chosen."""
    connection = random.choice(connections()) if copy is None else connections()[copy]
    headers = {"authorization": f"Bearer {person['token']}", "content-type": "application/json"}
    connection.request(method, path, None if body is None else json.dumps(body), headers)
    reply = connection.getresponse()
    return reply.status, reply.read()


def call(person, method, path, body=None, status=None):
    answered, text = send(person, method, path, body)
    assert answered == status if status else answered < 300, (path, answered, text)
    return json.loads(text) if text else None


def list_all(person, path):
    page = call(person, "GET", path)
    items = page["items"]
    while page.get("next"):
        page = call(person, "GET", f"{path}?after={page['next']}")
        items += page["items"]
    return items


def post(person, path, **body):
    """Returns a job that makes this call, for `timed` or `at_once` to run."""
    return lambda: call(person, "POST", path, body)


def replace_token(id):
    """Ends this employee's last token, and returns them as a person with a new one."""
    return {"id": id} | call(ADMIN, "POST", f"/employees/{id}/token")


def hire(name, limit, approver_id):
    body = {"name": name, "role": "employee", "spending_limit": limit, "approver_id": approver_id}
    employee = call(ADMIN, "POST", "/employees", body)
    return employee | replace_token(employee["id"])


def decide(person, request_id, decision):
    """Returns the closed request's status."""
    closed = call(person, "POST", f"/requests/{request_id}/decision", {"decision": decision}, status=200)
    return closed["place"]["status"]


def at_once(jobs):
    drop_connections()  # This thread's connections may be idle for so long that the server closes them.
    with ThreadPoolExecutor(12) as pool:
        return list(pool.map(lambda job: job(), jobs))


def send_in_order(calls):
    """Sends the first call to one copy and the second to the other, and returns their statuses."""
    with ThreadPoolExecutor(2) as pool:
        with holding_turn():
            replies = []
            for copy, each in enumerate(calls):
                replies.append(pool.submit(send, *each, copy=copy))
                wait_until("the call is waiting for its turn", lambda: count_lock_waits() == len(replies))
        return [reply.result()[0] for reply in replies]
