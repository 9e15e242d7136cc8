"""Reads and changes the servers' database directly, through psql."""
import contextlib
import os
import subprocess

PSQL = ["psql", os.environ["DATABASE_URL"], "-qAtX", "-v", "ON_ERROR_STOP=1"]


def sql(statements):
    """Runs these on the servers' database, and returns what they print."""
    return subprocess.check_output(PSQL + ["-c", statements], text=True).strip()


def select_ids(query):
    return {int(id) for id in sql(query).split()}


def count_requests(condition):
    return int(sql(f"select count(*) from request where {condition}"))


def count_lock_waits():
    return int(sql("""select count(*) from pg_stat_activity
                      where datname = current_database() and wait_event_type = 'Lock'"""))


@contextlib.contextmanager
def holding_turn():
    """Locks the office's row, so that every write has to wait for its turn."""
    with subprocess.Popen(PSQL, stdin=subprocess.PIPE, stdout=subprocess.PIPE, text=True) as blocker:
        print("begin; select id from office for update;", file=blocker.stdin, flush=True)
        assert blocker.stdout.readline() == "1\n"
        yield


def empty_database():
    """No server may be running. The next to start makes its tables again."""
    sql("set client_min_messages = warning; drop schema public cascade; create schema public")
