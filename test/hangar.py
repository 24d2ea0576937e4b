"""Starts real copies of the server and calls them, for the scripts in this folder."""
import contextlib
import http.client
import json
import os
import random
import subprocess
import time

ADMIN = "an admin token for this test"

# The copies that `serving` has started. Each request goes to one of them at random.
ports = []


@contextlib.contextmanager
def serving(copies=1):
    """Runs this many copies of the server, which share the script's database."""
    ports[:] = [int(os.environ["PORT"]) + n for n in range(copies)]
    servers = []
    try:
        for port in ports:
            settings = dict(os.environ, PORT=str(port), ADMIN_TOKEN=ADMIN)
            with open(f"server-{port}.log", "a") as log:
                servers.append(subprocess.Popen([os.environ["PROGRAM"]], env=settings, stdout=log, stderr=log))
        for port in ports:
            wait_until_up(port)
        yield
    finally:
        for server in servers:
            server.terminate()
            server.wait()


def wait_until_up(port):
    deadline = time.monotonic() + 60
    while True:
        try:
            return call(ADMIN, "GET", "/accounts", port=port)
        except ConnectionError:
            assert time.monotonic() < deadline, "the server didn't start"
            time.sleep(0.1)


def send(token, method, path, body=None, port=None):
    """Returns the reply's status and its body."""
    connection = http.client.HTTPConnection("127.0.0.1", port or random.choice(ports), timeout=60)
    headers = {"authorization": f"Bearer {token}", "content-type": "application/json"}
    connection.request(method, path, None if body is None else json.dumps(body), headers)
    reply = connection.getresponse()
    text = reply.read()
    connection.close()
    return reply.status, text


def call(token, method, path, body=None, port=None):
    """Returns the JSON of a reply, which has to be a success."""
    status, text = send(token, method, path, body, port)
    assert status in (200, 201), (method, path, status, text)
    return json.loads(text)


def add_person(role):
    account = call(ADMIN, "POST", "/accounts", {"name": role, "role": role})
    return call(ADMIN, "POST", f"/accounts/{account['id']}/token")["token"]


def add_crew():
    """Returns the tokens of a new planner, mechanic and inspector."""
    return [add_person(role) for role in ("planner", "mechanic", "inspector")]
