"""Starts the built program for a script, and calls it."""
import contextlib
import json
import os
import subprocess
import time
import urllib.error
import urllib.request
from concurrent.futures import ThreadPoolExecutor

TOKEN = "the-admin-token-for-this-script"

# The threads are kept from one race to the next, so that none has to start first.
MOST_AT_ONCE = 4
CALLERS = ThreadPoolExecutor(MOST_AT_ONCE)


def call(method, path, body=None, token=TOKEN):
    headers = {"content-type": "application/json"}
    if token:
        headers["authorization"] = f"Bearer {token}"
    data = body if body is None or isinstance(body, bytes) else json.dumps(body).encode()
    request = urllib.request.Request(os.environ["URL"] + path, data, headers, method=method)
    began = time.monotonic()
    with urllib.request.urlopen(request, timeout=60) as response:
        reply = response.read()
    print(f"{time.monotonic() - began:6.2f} s  {method} {path}", flush=True)
    return json.loads(reply) if reply.startswith(b"{") else None


def read(path):
    return call("GET", path, token=None)


def outcome(method, path, body=None, token=TOKEN):
    """Either "done", or a refusal's status with any code, as in "404" or "409 retired"."""
    try:
        call(method, path, body, token)
    except urllib.error.HTTPError as error:
        code = json.load(error).get("code")
        return f"{error.code} {code}" if code else str(error.code)
    return "done"


def at_once(requests):
    """Races these, each of which has the arguments for `call`, and returns their outcomes."""
    assert len(requests) <= MOST_AT_ONCE
    return list(CALLERS.map(lambda request: outcome(*request), requests))


def sql(statements):
    """Sends these straight to the database, and returns what they select."""
    psql = ["psql", "--quiet", "--tuples-only", "--set=ON_ERROR_STOP=1", os.environ["DATABASE_URL"]]
    done = subprocess.run(psql, input=statements, text=True, stdout=subprocess.PIPE, check=True)
    return done.stdout.strip()


def wait_for_server():
    for _ in range(300):
        try:
            return read("/healthz")
        except urllib.error.URLError:
            time.sleep(0.1)
    raise SystemExit("the server didn't start")


@contextlib.contextmanager
def serving(rows):
    """Runs the server on a database that the SQL in `rows` has filled."""
    server = subprocess.Popen([os.environ["PROGRAM"]], env={**os.environ, "ADMIN_TOKEN": TOKEN})
    try:
        wait_for_server()
        sql(rows)
        yield
    finally:
        server.terminate()
        server.wait()
