#!/usr/bin/env python3
"""Checks README.md's figures for time and memory, with the heaviest requests on the heaviest site.

It needs Linux. Run it on an idle machine:

    slow/run slow/heaviest-load.py
"""
import random
from concurrent.futures import ThreadPoolExecutor

from harness import (
    MAX_PAGES, call, in_batches, put_arrivals, remove_campaign, running_server, time_suggestions,
    upload,
)

# The runtime begins to stop requests well before its limit, so that has to be above the peak.
MEMORY_LIMIT, MAX_PEAK = "4G", 3 << 30
BATCH, LONG_PATHS = 4_000, 10


def path_of(number):
    return f"/{number:05}/".ljust(1000 if number < LONG_PATHS else 49, "x")


def retired_path(number):
    return f"/retired/{number:05}/".ljust(1000, "x")


WITHOUT = f"&without_campaign=c7&without_path={path_of(500)}"


def make_pages(topics_each, topic_count):
    """The site has as many pages and links as it can, and with 50 topics, nearly as much text."""
    rng = random.Random(1)
    return [{
        "path": path_of(number),
        "campaign": f"c{number // 1000}",
        "has_signup_form": number == 10_000,
        "topics": [f"{rng.randrange(topic_count)}".ljust(49, "t") for _ in range(topics_each)],
        "links": [path_of(number // 1000 * 1000 + at) for at in rng.sample(range(1000), 50)],
    } for number in range(MAX_PAGES)]


def time_list(limit, options=""):
    return time_suggestions(limit, options)[0]


def time_further_suggestion(pages):
    """Uploads the site, and returns the seconds that each suggestion after the first adds."""
    upload(pages, BATCH)
    first = time_list(1)
    return (time_list(20) - first) / 19


def replace_site(paths):
    """Removes every page, and uploads bare ones with these paths."""
    for campaign in {page["campaign"] for page in call("GET", "/pages")["pages"]}:
        remove_campaign(campaign)
    upload([{"path": path, "campaign": "bare"} for path in paths], batch_size=MAX_PAGES)


def fill_marks_and_declined_links():
    """Removed pages don't count toward the site's text, so the longest lists are mostly of those.

    Returns some declined links that can be sent again.
    """
    retired = [retired_path(number) for number in range(MAX_PAGES)]
    replace_site(retired)
    call("POST", "/marks", {"marks": [{"path": path, "is_hidden": True} for path in retired]}, 204)

    # The entrance is the best anchor in each of its topics, so these make a search look further.
    pairs = [(path_of(0), path_of(number)) for number in range(1, 500)]
    pairs += [(path_of(n % LONG_PATHS), retired[n // LONG_PATHS]) for n in range(20_000 - len(pairs))]
    links = [{"from": source, "to": target} for source, target in pairs]
    replace_site({path for pair in pairs for path in pair})
    call("POST", "/declined-links", {"links": links}, 204)
    replace_site([])
    return links[:1]


def apply_load():
    put_arrivals({path_of(0): 5})

    # Neither full lists nor topics, common or rare, add much to the cost of a further suggestion.
    with_one_topic = time_further_suggestion(make_pages(topics_each=1, topic_count=1))
    declined = fill_marks_and_declined_links()
    for topic_count in (50, 2_000, 2_000_000):
        pages = make_pages(topics_each=50, topic_count=topic_count)
        ratio = time_further_suggestion(pages) / with_one_topic
        assert ratio < 2, f"{topic_count} topics make a suggestion {ratio:.1f} times as slow"
        ratio = time_list(20, WITHOUT) / time_list(20)
        assert ratio < 1.5, f"doing without some pages makes a list {ratio:.1f} times as slow"

    # Six of these have to wait for their turns.
    with ThreadPoolExecutor(9) as pool:
        for options in ("", WITHOUT):
            list(pool.map(lambda _: time_list(20, options), range(9)))

    # Freed memory isn't given back at once, so a later round can peak higher than the first.
    for number, options in enumerate(("", WITHOUT) * 3):
        preview = call("GET", f"/removal-preview?path={path_of(5000 + number)}")
        requests = [("GET", f"/suggestions?limit=20{options}")] * 3
        requests += [("GET", "/removal-preview?campaign=c5")] * 3
        requests += [("POST", "/removals", preview, 204)]
        requests += [("POST", "/pages", batch, 204) for batch in in_batches(pages, BATCH)[2:]]
        requests += [("GET", "/marks"), ("GET", "/declined-links")] * 8
        requests += [("POST", "/declined-links", {"links": declined * 20_000}, 204)]
        with ThreadPoolExecutor(len(requests)) as pool:
            list(pool.map(lambda request: call(*request), requests))


def peak_memory(process):
    with open(f"/proc/{process.pid}/status") as status:
        return next(int(line.split()[1]) << 10 for line in status if line.startswith("VmHWM"))


with running_server(STET_MEMORY=MEMORY_LIMIT) as server:
    apply_load()
    print(f"The server peaked at {peak_memory(server) >> 20} MiB.")
    assert peak_memory(server) <= MAX_PEAK
