#!/usr/bin/env python3
"""Times 20 suggestions on deep sites of many shapes, with their paths in order and shuffled.

README.md gives the slowest time that this prints. Run it on an idle machine:

    slow/run slow/deep-sites.py
"""
import random
from concurrent.futures import ThreadPoolExecutor
from dataclasses import dataclass
from typing import Callable

from harness import (
    MAX_PAGES, put_arrivals, remove_campaign, running_server, time_suggestions, upload,
)


@dataclass
class Shape:
    """The last page has a form. A link to a number that's off the site is left out."""
    name: str
    links: Callable
    entrances: range = range(1)
    topics_each: int = 1
    topic_count: int = 1
    path_bytes: int = 7


def links_back(k, rng, count):
    return [k + 1] + [rng.randrange(k + 1) for _ in range(count)]


SHAPES = [
    Shape("a chain", lambda k, _: [k + 1]),
    Shape("a chain that runs both ways", lambda k, _: [k - 1, k + 1]),
    Shape("a lost chain", lambda k, _: [k + 1] if k else []),
    Shape("25 lost chains", lambda k, _: [k + 1] if k % 800 else []),
    Shape("a grid", lambda k, _: [k + 1, k + 141]),
    Shape("a chain with dead ends", lambda k, _: [] if k % 2 else [k + 1, k + 2]),
    Shape("short hops", lambda k, rng: [k + 1, k + rng.randrange(-9, 10)]),
    Shape("longest paths", lambda k, rng: links_back(k, rng, 2), path_bytes=1000),
    Shape("most links", lambda k, rng: links_back(k, rng, 49), path_bytes=96),
    Shape("most links and topics", lambda k, rng: links_back(k, rng, 49), range(10_000), 50, 2_000, 49),
    Shape("most links, all near", lambda k, _: range(k - 25, k + 25), range(1), 50, 50, 49),
]


def upload_site(shape, numbers):
    rng = random.Random(1)
    paths = [f"/p{number:05}".ljust(shape.path_bytes, "x") for number in numbers]
    pages = [{
        "path": path,
        "campaign": "all",
        "has_signup_form": k == MAX_PAGES - 1,
        "topics": [f"{t}".ljust(49, "t") for t in rng.sample(range(shape.topic_count), shape.topics_each)],
        "links": [paths[to] for to in shape.links(k, rng) if 0 <= to < MAX_PAGES],
    } for k, path in enumerate(paths)]
    upload(pages)
    put_arrivals({paths[k]: 900 for k in shape.entrances})


def time_site(shape, numbers):
    """Returns two times for a list by itself, and the longest for four at once."""
    upload_site(shape, numbers)
    alone = [time_suggestions()[0], time_suggestions()[0]]
    with ThreadPoolExecutor(4) as pool:
        together = max(pool.map(lambda _: time_suggestions()[0], range(4)))
    remove_campaign("all")
    return alone, together


def check_shapes():
    uneven, slowest = [], 0
    for shape in SHAPES:
        in_order, _ = time_site(shape, range(MAX_PAGES))
        shuffled, together = time_site(shape, random.Random(2).sample(range(MAX_PAGES), MAX_PAGES))
        print(f"== {shape.name}: {min(in_order):.1f} s in order, {min(shuffled):.1f} s shuffled, "
              f"{together:.1f} s for four at once")
        slowest = max(slowest, *in_order, *shuffled)
        if not 1 / 1.5 < min(shuffled) / min(in_order) < 1.5:
            uneven.append(shape.name)
    print(f"== The slowest list took {slowest:.1f} s.")
    assert not uneven, f"the time depends on the paths for {uneven}"


with running_server():
    check_shapes()
