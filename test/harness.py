"""Starts the built server and calls it as the admin, for the scripts in test/ and slow/.

PROGRAM names the server and URL its address. `stet test --scripts` and slow/run both set them.
"""
import json
import os
import subprocess
import time
import urllib.error
import urllib.request
from contextlib import contextmanager

TOKEN = "the-admin-token-for-this-script"
MAX_PAGES = 20_000


@contextmanager
def running_server(**settings):
    """Gives the server's process, once it answers. `settings` are more environment variables."""
    env = {**os.environ, "ADMIN_TOKEN": TOKEN, **settings}
    server = subprocess.Popen([os.environ["PROGRAM"]], env=env)
    try:
        wait_until_up()
        yield server
    finally:
        server.terminate()
        server.wait()


def wait_until_up():
    for _ in range(300):
        try:
            return urllib.request.urlopen(os.environ["URL"] + "/healthz", timeout=5)
        except OSError:
            time.sleep(0.1)
    raise SystemExit("the server didn't start")


def call(method, path, body=None, status=200):
    """Returns the reply's JSON, and fails unless the reply has that status."""
    request = urllib.request.Request(
        os.environ["URL"] + path,
        data=None if body is None else json.dumps(body).encode(),
        method=method,
        headers={"authorization": f"Bearer {TOKEN}", "content-type": "application/json"},
    )
    started = time.monotonic()
    try:
        reply = urllib.request.urlopen(request, timeout=120)
    except urllib.error.HTTPError as refusal:
        reply = refusal
    text = reply.read()
    print(f"{time.monotonic() - started:6.2f} s  {reply.status} {method} {path[:50]}", flush=True)
    assert reply.status == status, text[:500]
    return json.loads(text) if text else None


def in_batches(pages, size):
    """The bodies that upload these pages, since one upload can't hold a large site."""
    return [{"pages": pages[first:first + size]} for first in range(0, len(pages), size)]


def upload(pages, batch_size=2_000):
    for batch in in_batches(pages, batch_size):
        call("POST", "/pages", batch, 204)


def put_arrivals(visitors_by_path):
    counts = [{"path": path, "visitors": visitors} for path, visitors in visitors_by_path.items()]
    call("PUT", "/arrivals", {"arrivals": counts}, 204)


def remove_campaign(campaign):
    call("POST", "/removals", call("GET", f"/removal-preview?campaign={campaign}"), 204)


def time_suggestions(limit=20, options=""):
    """Returns the seconds that a list took, and its links. The list has to be full."""
    started = time.monotonic()
    links = call("GET", f"/suggestions?limit={limit}{options}")["suggestions"]
    assert len(links) == limit
    return time.monotonic() - started, links
