"""Runs two copies of the built server on one database, and keeps each thread's connections to them."""
import contextlib
import http.client
import os
import socket
import subprocess
import threading

from clock import ZONE, wait_until

ADMIN_TOKEN = "an admin token for this script"
PORTS = [int(os.environ["PORT"]), int(os.environ["PORT"]) + 1]

local = threading.local()


def connections():
    """Returns this thread's connection to each copy."""
    if not hasattr(local, "connections"):
        local.connections = [http.client.HTTPConnection("127.0.0.1", p, timeout=300) for p in PORTS]
    return local.connections


def drop_connections():
    vars(local).clear()


def is_listening(server, port):
    assert server.poll() is None, "the server stopped"
    with socket.socket() as probe:
        return probe.connect_ex(("127.0.0.1", port)) == 0


@contextlib.contextmanager
def running(zone=ZONE):
    settings = os.environ | {"ADMIN_TOKEN": ADMIN_TOKEN, "TZ": zone}
    with open("server.log", "a") as log:
        servers = [subprocess.Popen([os.environ["PROGRAM"]], env=settings | {"PORT": str(port)}, stderr=log)
                   for port in PORTS]
    try:
        for server, port in zip(servers, PORTS):
            wait_until("the server starts", lambda: is_listening(server, port))
        yield
    finally:
        drop_connections()
        for server in servers:
            server.terminate()
            server.wait()
