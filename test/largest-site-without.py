#!/usr/bin/env python3
"""Asks the built server for the largest site's suggestions without a campaign, then removes it."""
from large_site import BATCH, PAGES, call, depths, make_pages, path_of, with_server


def check_suggestions_without():
    pages, entrances = make_pages(), [path_of(n) for n in range(3)]
    for first in range(0, PAGES, BATCH):
        call("POST", "/pages", {"pages": pages[first:first + BATCH]}, 204)
    call("PUT", "/arrivals", {"arrivals": [{"path": p, "visitors": 10**9} for p in entrances]}, 204)

    # These nearly fill the 32 KB that a request's head may have.
    paths = "".join(f"&without_path={path_of(n)}" for n in range(5000, 5280))
    reply = call("GET", f"/suggestions?limit=20&without_campaign=c5{paths}")
    assert len(reply["suggestions"]) == 20

    remaining = {page["path"]: page for page in pages if page["campaign"] != "c5"}
    stranded = depths(pages, entrances).keys() & remaining.keys()
    stranded -= depths(remaining.values(), entrances).keys()
    for link in reply["suggestions"]:
        assert link["from"] in remaining and link["to"] in remaining
        source = remaining[link["from"]]
        assert len(source["links"]) < source["link_limit"]
        source["links"].append(link["to"])
    assert len(stranded) > 8000 and stranded <= depths(remaining.values(), entrances).keys()

    call("POST", "/removals", call("GET", "/removal-preview?campaign=c5"), 204)
    assert call("GET", "/suggestions?limit=20") == reply


with_server(check_suggestions_without)
