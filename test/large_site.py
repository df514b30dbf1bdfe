"""What the scripts on the largest site share: its pages, a search of their own, and the server."""
import json
import os
import random
import subprocess
import time
import urllib.error
import urllib.request

TOKEN = "the-admin-token-for-this-script"
PAGES, LINKS_EACH, BATCH = 20_000, 50, 2_000


def call(method, path, body=None, status=200):
    request = urllib.request.Request(
        os.environ["URL"] + path,
        data=None if body is None else json.dumps(body).encode(),
        method=method,
        headers={"authorization": f"Bearer {TOKEN}", "content-type": "application/json"},
    )
    started = time.monotonic()
    try:
        reply = urllib.request.urlopen(request, timeout=120)
    except urllib.error.HTTPError as refusal:
        reply = refusal
    text = reply.read()
    print(f"{time.monotonic() - started:6.2f} s  {reply.status} {method} {path[:50]}", flush=True)
    assert reply.status == status, text[:500]
    return json.loads(text) if text else None


def path_of(number):
    return f"/{number:05}/".ljust(96, "x")


def make_pages():
    """Each section links within itself. Its first page leads on to the next, but for the last five."""
    rng = random.Random(1)
    pages = []
    for number in range(PAGES):
        section = number // 1000
        links = [section * 1000 + offset for offset in rng.sample(range(1000), LINKS_EACH)]
        if number % 1000 == 0 and section < 14:
            links[0] = number + 1000
        pages.append({
            "path": path_of(number),
            "campaign": f"c{section}",
            "is_published": number % 97 != 96,
            "has_signup_form": number == 10_000,
            "link_limit": LINKS_EACH + number % 2,
            "topics": [f"t{rng.randrange(40)}" for _ in range(3)],
            "links": [path_of(link) for link in links],
        })
    return pages


def depths(pages, starts, backward=False):
    steps = {page["path"]: [] for page in pages if page["is_published"]}
    for page in pages:
        for link in page["links"]:
            if page["is_published"] and link in steps:
                near, far = (link, page["path"]) if backward else (page["path"], link)
                steps[near].append(far)
    found, queue = dict.fromkeys(starts, 0), list(starts)
    for near in queue:
        for far in steps[near]:
            if far not in found:
                found[far] = found[near] + 1
                queue.append(far)
    return found


def wait_until_up():
    for _ in range(300):
        try:
            return urllib.request.urlopen(os.environ["URL"] + "/healthz", timeout=5)
        except OSError:
            time.sleep(0.1)
    raise SystemExit("the server didn't start")


def with_server(*checks):
    server = subprocess.Popen([os.environ["PROGRAM"]], env={**os.environ, "ADMIN_TOKEN": TOKEN})
    try:
        wait_until_up()
        for check in checks:
            check()
    finally:
        server.terminate()
        server.wait()
