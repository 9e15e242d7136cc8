"""What the scripts share: two copies of the built server on one database, and calls to them."""
import contextlib
import datetime
import http.client
import json
import os
import random
import socket
import subprocess
import threading
import time
from concurrent.futures import ThreadPoolExecutor

ADMIN = "an admin token for this script"
PORTS = [int(os.environ["PORT"]), int(os.environ["PORT"]) + 1]
PSQL = ["psql", os.environ["DATABASE_URL"], "-qAtX", "-v", "ON_ERROR_STOP=1"]

# The office's zone is one where it's about noon, so no day ends during the run.
NOW = datetime.datetime.now(datetime.timezone.utc)
ZONE, TODAY = f"OFF{NOW.hour - 12}", NOW.date()

local = threading.local()


def day(offset):
    return str(TODAY + datetime.timedelta(days=offset))


def send(token, method, path, body=None, copy=None):
    """Returns the reply's status and body. It calls either copy, unless one is chosen."""
    if not hasattr(local, "connections"):
        local.connections = [http.client.HTTPConnection("127.0.0.1", p, timeout=300) for p in PORTS]
    connection = random.choice(local.connections) if copy is None else local.connections[copy]
    headers = {"authorization": f"Bearer {token}", "content-type": "application/json"}
    connection.request(method, path, None if body is None else json.dumps(body), headers)
    reply = connection.getresponse()
    return reply.status, reply.read()


def call(token, method, path, body=None, status=None):
    answered, text = send(token, method, path, body)
    assert answered == status if status else answered < 300, (path, answered, text)
    return json.loads(text) if text else None


def list_all(token, path):
    page = call(token, "GET", path)
    items = page["items"]
    while page.get("next"):
        page = call(token, "GET", f"{path}?after={page['next']}")
        items += page["items"]
    return items


def timed(what, work):
    began = time.monotonic()
    result = work()
    print(f"{what}: {time.monotonic() - began:.2f} s", flush=True)
    return result


def check_own_calendar(what, id, query, managers, people, request_ids):
    """Times an employee's calendar, and compares it with that part of the managers'."""
    token = call(ADMIN, "POST", f"/employees/{id}/token")["token"]
    own = timed(what, lambda: call(token, "GET", f"/me/calendar?{query}"))
    days = []
    for entry in managers["days"]:
        gaps = [gap | {"author_ids": ids} for gap in entry["gaps"]
                if (ids := [each for each in gap["author_ids"] if each in people])]
        listed = [each for each in entry["request_ids"] if each in request_ids]
        if gaps or listed:
            days.append(entry | {"gaps": gaps, "request_ids": listed})
    without = [each for each in managers["without_approver"] if each in people]
    assert days and own == managers | {"days": days, "without_approver": without}, what


def select_ids(query):
    return {int(id) for id in sql(query).split()}


def at_once(jobs):
    vars(local).clear()  # This thread's connections may be idle for so long that the server closes them.
    with ThreadPoolExecutor(12) as pool:
        return list(pool.map(lambda job: job(), jobs))


def hire(name, limit, approver_id):
    body = {"name": name, "role": "employee", "spending_limit": limit, "approver_id": approver_id}
    person = call(ADMIN, "POST", "/employees", body)
    return person | call(ADMIN, "POST", f"/employees/{person['id']}/token")


def post(person, path, **body):
    return lambda: call(person["token"], "POST", path, body)


def sql(statements):
    """Runs these on the servers' database, and returns what they print."""
    return subprocess.check_output(PSQL + ["-c", statements], text=True).strip()


def zone_with_midnight_in(seconds):
    """Returns a time zone in which TODAY ends that much later."""
    midnight = datetime.datetime.combine(TODAY, datetime.time(), datetime.timezone.utc)
    ahead = midnight + datetime.timedelta(days=1, seconds=-seconds) - datetime.datetime.now(midnight.tzinfo)
    size = abs(int(ahead.total_seconds()))
    sign = "-" if ahead.total_seconds() > 0 else "+"
    return f"OFF{sign}{size // 3600}:{size // 60 % 60:02}:{size % 60:02}"


def count(condition):
    return int(sql(f"select count(*) from request where {condition}"))


def signed_in(id):
    return call(ADMIN, "POST", f"/employees/{id}/token")


def wait_until(what, is_done, seconds=90):
    deadline = time.monotonic() + seconds
    while not is_done():
        assert time.monotonic() < deadline, f"gave up waiting until {what}"
        time.sleep(0.02)


def count_waiting():
    return int(sql("""select count(*) from pg_stat_activity
                      where datname = current_database() and wait_event_type = 'Lock'"""))


def send_in_order(calls):
    """Sends the first call to one copy and the second to the other, and returns their statuses."""
    with ThreadPoolExecutor(2) as pool:
        with subprocess.Popen(PSQL, stdin=subprocess.PIPE, stdout=subprocess.PIPE, text=True) as blocker:
            print("begin; select id from office for update;", file=blocker.stdin, flush=True)
            assert blocker.stdout.readline() == "1\n"
            replies = []
            for copy, each in enumerate(calls):
                replies.append(pool.submit(send, *each, copy=copy))
                wait_until("the call is waiting for its turn", lambda: count_waiting() == len(replies))
        return [reply.result()[0] for reply in replies]


def is_listening(server, port):
    assert server.poll() is None, "the server stopped"
    with socket.socket() as probe:
        return probe.connect_ex(("127.0.0.1", port)) == 0


@contextlib.contextmanager
def running(zone=ZONE):
    settings = os.environ | {"ADMIN_TOKEN": ADMIN, "TZ": zone}
    with open("server.log", "a") as log:
        servers = [subprocess.Popen([os.environ["PROGRAM"]], env=settings | {"PORT": str(port)}, stderr=log)
                   for port in PORTS]
    try:
        for server, port in zip(servers, PORTS):
            wait_until("the server starts", lambda: is_listening(server, port))
        yield
    finally:
        vars(local).clear()
        for server in servers:
            server.terminate()
            server.wait()
