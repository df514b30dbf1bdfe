#!/usr/bin/env python3
"""Times 20 suggestions on a chain of 20,000 pages, with its paths in order and out of order."""
from harness import MAX_PAGES, put_arrivals, running_server, time_suggestions, upload


def time_chain(stride):
    """Both chains have the same paths, so each upload replaces the other."""
    paths = [f"/p{stride * k % MAX_PAGES:05}" for k in range(MAX_PAGES)]
    upload([{
        "path": path,
        "topics": ["crm"],
        "links": paths[k + 1:k + 2],
        "has_signup_form": k == MAX_PAGES - 1,
    } for k, path in enumerate(paths)], batch_size=MAX_PAGES)
    put_arrivals({paths[0]: 900})
    seconds, links = time_suggestions()
    assert sum(link["help"]["clicks_saved"] for link in links) >= 379_628_397
    return seconds


def check_chains():
    """Other scripts run beside this one, so the two take turns, and each one's best time counts."""
    in_order, out_of_order = map(min, zip(*[(time_chain(1), time_chain(7919)) for _ in range(2)]))
    assert out_of_order < 1.5 * in_order, f"{out_of_order:.1f} s, against {in_order:.1f} s in order"


with running_server():
    check_chains()
