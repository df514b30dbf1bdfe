"""The largest site that the limits allow, and a search of the scripts' own to check it by."""
import random

from harness import MAX_PAGES

LINKS_EACH = 50


def path_of(number):
    return f"/{number:05}/".ljust(96, "x")


def make_pages():
    """Each section links within itself. Its first page leads on to the next, but for the last five."""
    rng = random.Random(1)
    pages = []
    for number in range(MAX_PAGES):
        section = number // 1000
        links = [section * 1000 + offset for offset in rng.sample(range(1000), LINKS_EACH)]
        if number % 1000 == 0 and section < 14:
            links[0] = number + 1000
        pages.append({
            "path": path_of(number),
            "campaign": f"c{section}",
            "is_published": number % 97 != 96,
            "has_signup_form": number == 10_000,
            "link_limit": LINKS_EACH + number % 2,
            "topics": [f"t{rng.randrange(40)}" for _ in range(3)],
            "links": [path_of(link) for link in links],
        })
    return pages


def depths(pages, starts, backward=False):
    steps = {page["path"]: [] for page in pages if page["is_published"]}
    for page in pages:
        for link in page["links"]:
            if page["is_published"] and link in steps:
                near, far = (link, page["path"]) if backward else (page["path"], link)
                steps[near].append(far)
    found, queue = dict.fromkeys(starts, 0), list(starts)
    for near in queue:
        for far in steps[near]:
            if far not in found:
                found[far] = found[near] + 1
                queue.append(far)
    return found
