#!/usr/bin/env python3
"""Fills the built server to its limits, and checks every route against a search of its own."""
from concurrent.futures import ThreadPoolExecutor

from harness import MAX_PAGES, call, put_arrivals, running_server, upload
from large_site import depths, make_pages, path_of


def check_links_to_signup(pages, arrivals, final=frozenset()):
    """Each link has to be on a page that can be reached, and its help may count only those."""
    links = call("GET", "/suggestions?limit=20&goal=to_signup")["suggestions"]
    assert len(links) == 20
    by_path = {page["path"]: {**page, "links": list(page["links"])} for page in pages}
    before = depths(pages, [path_of(10_000)], backward=True)
    for link in links[:6]:  # Each takes this script a second.
        reachable = depths(by_path.values(), arrivals).keys() - final
        assert link["from"] in reachable
        by_path[link["from"]]["links"].append(link["to"])
        after = depths(by_path.values(), [path_of(10_000)], backward=True)
        connected = [path for path in reachable if path in after and path not in before]
        assert link["help"] == {
            "visitors_connected": sum(arrivals.get(path, 0) for path in connected),
            "pages_connected": len(connected),
            "clicks_saved": sum(
                (before[path] - after[path]) * (1 + arrivals.get(path, 0))
                for path in reachable if path in before
            ),
        }
        before = after


def check_marks(pages, arrivals, buried):
    """Marks every page, and declines as many links as it can. Returns both lists."""
    is_final = [n >= 18_000 or n % 3 == 2 for n in range(MAX_PAGES)]
    marks = [
        {"path": path_of(n), "is_hidden": n % 5 == 4 or not is_final[n], "is_final": is_final[n]}
        for n in range(MAX_PAGES)
    ]
    hidden, final = ({m["path"] for m in marks if m[field]} for field in ("is_hidden", "is_final"))
    call("POST", "/marks", {"marks": marks}, 204)
    reply = call("GET", "/buried")
    assert {page["path"] for page in reply["pages"]} == buried - hidden
    assert reply["left_out"] == len(buried & hidden)
    reply = call("GET", "/dead-ends")
    assert len(reply["clusters"]) == 4 and reply["left_out"] == 2

    # These are the links that would be suggested, and most of those on the one entrance with room.
    declined = {(s["from"], s["to"]) for s in call("GET", "/suggestions?limit=20")["suggestions"]}
    for number in reversed(range(2, MAX_PAGES)):
        if len(declined) < 20_000:
            declined.add((path_of(1), path_of(number)))
    links = [{"from": source, "to": target} for source, target in sorted(declined)]
    call("POST", "/declined-links", {"links": links[::-1]}, 204)
    call("POST", "/declined-links", {"links": [{"from": path_of(2), "to": path_of(3)}]}, 409)

    suggested = call("GET", "/suggestions?limit=20")["suggestions"]
    assert len(suggested) == 20
    for link in suggested:
        assert (link["from"], link["to"]) not in declined
        assert link["from"] not in final and link["to"] not in hidden
    check_links_to_signup(pages, arrivals, final)
    return {"marks": marks}, {"links": links}


def check_accounts():
    """Nothing limits their number, and the list has to have them all."""
    account = {"name": "x" * 100, "role": "editor"}
    with ThreadPoolExecutor(8) as pool:
        list(pool.map(lambda _: call("POST", "/accounts", account, 201), range(2000)))
    for number in (1000, 2001):
        call("POST", f"/accounts/{number}/token", status=201)
    call("DELETE", "/accounts/1000/token", status=204)
    listed = call("GET", "/accounts")["accounts"]
    assert [(a["id"], a["has_token"]) for a in listed] == [(n, n == 2001) for n in range(1, 2002)]


def check_routes():
    pages = make_pages()
    by_path = {page["path"]: page for page in pages}
    upload(pages)
    one_more_link = {**pages[0], "links": pages[0]["links"] + ["/"]}
    assert call("POST", "/pages", {"pages": [one_more_link]}, 409)["code"] == "site_full"
    tiny_links = [{"path": f"/{n}", "links": ["/"] * 20_000} for n in range(240)]
    assert call("POST", "/pages", {"pages": tiny_links}, 409)["code"] == "site_full"
    put_arrivals({path_of(n): 10**9 if n < 3 else 0 for n in range(100_000)})

    entrances = [path_of(n) for n in range(3)]
    inward, onward = depths(pages, entrances), depths(pages, [path_of(10_000)], backward=True)
    listed = call("GET", "/pages")["pages"]
    assert [(p["path"], p["clicks_from_entrance"], p["clicks_to_signup"]) for p in listed] == [
        (path, inward.get(path), onward.get(path)) for path in by_path
    ]
    route = call("GET", f"/page?path={path_of(14_500)}")["route_from_entrance"]
    assert len(route) == inward[path_of(14_500)] + 1
    buried = [p for p in pages if p["is_published"] and inward.get(p["path"], 4) > 3]
    assert len(call("GET", "/buried")["pages"]) == len(buried)
    clusters = call("GET", "/dead-ends")["clusters"]
    assert [cluster["pages"][0] for cluster in clusters] == [path_of(n * 1000) for n in range(14, 20)]

    links = call("GET", "/suggestions?limit=20")["suggestions"]
    assert len({link["from"] for link in links}) == 20  # No page has room for two.
    for link in links:
        source, target = by_path[link["from"]], by_path[link["to"]]
        assert link["topic"] in source["topics"] and link["topic"] in target["topics"]
        assert len(source["links"]) < source["link_limit"]
    arrivals = dict.fromkeys(entrances, 10**9)
    check_links_to_signup(pages, arrivals)

    with ThreadPoolExecutor(12) as pool:
        replies = pool.map(lambda _: call("GET", "/pages"), range(12))
        assert all(reply["pages"] == listed for reply in replies)

    marks, declined = check_marks(pages, arrivals, {page["path"] for page in buried})

    tiny_paths = {"removed": ["/"] * 25_000_000, "stranded": [], "cut_off_from_signup": [],
                  "newest_page": 0}
    assert call("POST", "/removals", tiny_paths, 400)["field"] == "removed"
    preview = call("GET", "/removal-preview?campaign=c5")
    call("POST", "/removals", preview, 204)
    after = call("GET", "/pages")["pages"]
    stranded = [p["path"] for p in after if p["clicks_from_entrance"] is None and p["path"] in inward]
    assert stranded == preview["stranded"] and len(stranded) > 8000
    assert call("GET", "/marks") == marks and call("GET", "/declined-links") == declined


with running_server():
    check_accounts()
    check_routes()
