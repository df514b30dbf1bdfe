#!/usr/bin/env python3
"""Times 20 suggestions on deep sites of many shapes, with their paths in order and shuffled.

README.md gives the slowest time that this prints. It needs an idle machine, and an empty database:

    stet build && DATA=$(mktemp -d) PROGRAM=tmp/main URL=http://127.0.0.1:8080 \\
      PYTHONPATH=test kit/bin/with-database slow/deep-sites.py
"""
import random
import time
from concurrent.futures import ThreadPoolExecutor
from dataclasses import dataclass
from typing import Callable

from large_site import BATCH, PAGES, call, with_server


@dataclass
class Shape:
    """The last page has a form. A link to a number that's off the site is left out."""
    name: str
    links: Callable
    entrances: range = range(1)
    topics_each: int = 1
    topic_count: int = 1
    path_bytes: int = 7


def links_back(k, rng, count):
    return [k + 1] + [rng.randrange(k + 1) for _ in range(count)]


SHAPES = [
    Shape("a chain", lambda k, _: [k + 1]),
    Shape("a chain that runs both ways", lambda k, _: [k - 1, k + 1]),
    Shape("a lost chain", lambda k, _: [k + 1] if k else []),
    Shape("25 lost chains", lambda k, _: [k + 1] if k % 800 else []),
    Shape("a grid", lambda k, _: [k + 1, k + 141]),
    Shape("a chain with dead ends", lambda k, _: [] if k % 2 else [k + 1, k + 2]),
    Shape("short hops", lambda k, rng: [k + 1, k + rng.randrange(-9, 10)]),
    Shape("longest paths", lambda k, rng: links_back(k, rng, 2), path_bytes=1000),
    Shape("most links", lambda k, rng: links_back(k, rng, 49), path_bytes=96),
    Shape("most links and topics", lambda k, rng: links_back(k, rng, 49), range(10_000), 50, 2_000, 49),
    Shape("most links, all near", lambda k, _: range(k - 25, k + 25), range(1), 50, 50, 49),
]


def upload(shape, numbers):
    rng = random.Random(1)
    paths = [f"/p{number:05}".ljust(shape.path_bytes, "x") for number in numbers]
    pages = [{
        "path": path,
        "campaign": "all",
        "has_signup_form": k == PAGES - 1,
        "topics": [f"{t}".ljust(49, "t") for t in rng.sample(range(shape.topic_count), shape.topics_each)],
        "links": [paths[to] for to in shape.links(k, rng) if 0 <= to < PAGES],
    } for k, path in enumerate(paths)]
    for first in range(0, PAGES, BATCH):
        call("POST", "/pages", {"pages": pages[first:first + BATCH]}, 204)
    arrivals = [{"path": paths[k], "visitors": 900} for k in shape.entrances]
    call("PUT", "/arrivals", {"arrivals": arrivals}, 204)


def time_list():
    started = time.monotonic()
    assert len(call("GET", "/suggestions?limit=20")["suggestions"]) == 20
    return time.monotonic() - started


def time_site(shape, numbers):
    """Returns two times for a list by itself, and the longest for four at once."""
    upload(shape, numbers)
    alone = [time_list(), time_list()]
    with ThreadPoolExecutor(4) as pool:
        together = max(pool.map(lambda _: time_list(), range(4)))
    call("POST", "/removals", call("GET", "/removal-preview?campaign=all"), 204)
    return alone, together


def check_shapes():
    uneven, slowest = [], 0
    for shape in SHAPES:
        in_order, _ = time_site(shape, range(PAGES))
        shuffled, together = time_site(shape, random.Random(2).sample(range(PAGES), PAGES))
        print(f"== {shape.name}: {min(in_order):.1f} s in order, {min(shuffled):.1f} s shuffled, "
              f"{together:.1f} s for four at once")
        slowest = max(slowest, *in_order, *shuffled)
        if not 1 / 1.5 < min(shuffled) / min(in_order) < 1.5:
            uneven.append(shape.name)
    print(f"== The slowest list took {slowest:.1f} s.")
    assert not uneven, f"the time depends on the paths for {uneven}"


if __name__ == "__main__":
    with_server(check_shapes)
