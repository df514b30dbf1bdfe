#!/usr/bin/env python3
"""Asks the built server for the largest site's suggestions without a campaign, then removes it."""
from harness import call, put_arrivals, remove_campaign, running_server, upload
from large_site import depths, make_pages, path_of


def check_suggestions_without():
    pages, entrances = make_pages(), [path_of(n) for n in range(3)]
    upload(pages)
    put_arrivals(dict.fromkeys(entrances, 10**9))

    # These nearly fill the 32 KB that a request's head may have.
    paths = "".join(f"&without_path={path_of(n)}" for n in range(5000, 5280))
    reply = call("GET", f"/suggestions?limit=20&without_campaign=c5{paths}")
    assert len(reply["suggestions"]) == 20

    remaining = {page["path"]: page for page in pages if page["campaign"] != "c5"}
    stranded = depths(pages, entrances).keys() & remaining.keys()
    stranded -= depths(remaining.values(), entrances).keys()
    for link in reply["suggestions"]:
        assert link["from"] in remaining and link["to"] in remaining
        source = remaining[link["from"]]
        assert len(source["links"]) < source["link_limit"]
        source["links"].append(link["to"])
    assert len(stranded) > 8000 and stranded <= depths(remaining.values(), entrances).keys()

    remove_campaign("c5")
    assert call("GET", "/suggestions?limit=20") == reply


with running_server():
    check_suggestions_without()
