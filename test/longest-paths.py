#!/usr/bin/env python3
"""Fills the lists of marks and declined links with the longest paths, on the built server."""
import urllib.parse

from harness import MAX_PAGES, call, running_server, upload


def check_longest_paths():
    """Each path has 1,000 bytes, and JSON's escapes make it three times as long."""
    paths = [f"/{number:05}" + "é" * 497 for number in range(MAX_PAGES)]
    upload([{"path": path} for path in paths])
    marks = {"marks": [{"path": path, "is_hidden": True, "is_final": False} for path in paths]}
    links = {"links": [{"from": a, "to": b} for a, b in zip(paths, paths[1:] + paths[:1])]}
    for route, body in (("/marks", marks), ("/declined-links", links)):
        call("POST", route, body, 204)
        assert call("GET", route) == body
    assert call("GET", "/buried") == {"pages": [], "left_out": MAX_PAGES}
    call("DELETE", "/declined-links?" + urllib.parse.urlencode(links["links"][0]), status=204)
    assert call("GET", "/declined-links")["links"] == links["links"][1:]


with running_server():
    check_longest_paths()
