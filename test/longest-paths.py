#!/usr/bin/env python3
"""Fills the lists of marks and declined links with the longest paths, on the built server."""
import json
import os
import subprocess
import time
import urllib.error
import urllib.parse
import urllib.request

TOKEN = "the-admin-token-for-this-script"
PAGES, BATCH = 20_000, 2_000


def call(method, path, body=None, status=200):
    request = urllib.request.Request(
        os.environ["URL"] + path,
        data=None if body is None else json.dumps(body).encode(),
        method=method,
        headers={"authorization": f"Bearer {TOKEN}", "content-type": "application/json"},
    )
    started = time.monotonic()
    try:
        reply = urllib.request.urlopen(request, timeout=120)
    except urllib.error.HTTPError as refusal:
        reply = refusal
    text = reply.read()
    print(f"{time.monotonic() - started:6.2f} s  {reply.status} {method} {path[:50]}", flush=True)
    assert reply.status == status, text[:500]
    return json.loads(text) if text else None


def check_longest_paths():
    """Each path has 1,000 bytes, and JSON's escapes make it three times as long."""
    paths = [f"/{number:05}" + "é" * 497 for number in range(PAGES)]
    for first in range(0, PAGES, BATCH):
        call("POST", "/pages", {"pages": [{"path": p} for p in paths[first:first + BATCH]]}, 204)
    marks = {"marks": [{"path": path, "is_hidden": True, "is_final": False} for path in paths]}
    links = {"links": [{"from": a, "to": b} for a, b in zip(paths, paths[1:] + paths[:1])]}
    for route, body in (("/marks", marks), ("/declined-links", links)):
        call("POST", route, body, 204)
        assert call("GET", route) == body
    assert call("GET", "/buried") == {"pages": [], "left_out": PAGES}
    call("DELETE", "/declined-links?" + urllib.parse.urlencode(links["links"][0]), status=204)
    assert call("GET", "/declined-links")["links"] == links["links"][1:]


def wait_until_up():
    for _ in range(300):
        try:
            return urllib.request.urlopen(os.environ["URL"] + "/healthz", timeout=5)
        except OSError:
            time.sleep(0.1)
    raise SystemExit("the server didn't start")


server = subprocess.Popen([os.environ["PROGRAM"]], env={**os.environ, "ADMIN_TOKEN": TOKEN})
try:
    wait_until_up()
    check_longest_paths()
finally:
    server.terminate()
    server.wait()
