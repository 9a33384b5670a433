#!/usr/bin/env python3
"""Fills the built server to its limits with the records that take longest, and uses each route."""
from concurrent.futures import ThreadPoolExecutor

from client import Server, add_person, call, issue_key, log_in, timed

VILLAS = 2000
PORTALS = 100


def pool(qualities):
    return {"kind": "pool", "qualities": list(qualities)}


# Every category has the same kind as every feature, so their qualities have to be compared. Only
# the last feature has a category.
WORDS = [f"quality_{i:02}" for i in range(20)]
MEANINGS = [WORDS[:4] + [f"quality_{i}"] for i in range(100, 400)]
DRAFT = {
    "titles": ["ñ" * 200] * 9 + ["Casa"],
    "town": "Jávea",
    "beds": ["king", "double_sofa_bed"] * 50,
    "features": [pool(WORDS[:5])] * 99 + [pool(MEANINGS[-1])],
    "beach_metres": 1_000_000,
    "description": ["a" * 119 + "."] * 200,
    "notices": ["b" * 119 + "."] * 200,
}


def profile(description_limit):
    return {
        "title_limit": 10,
        "description_limit": description_limit,
        "required": ["description", "notices", "sleeps", "beds", "features", "beach"],
        "features": [{"code": f"C{i}", "means": pool(words)} for i, words in enumerate(MEANINGS)],
        "beds": [{"code": "BED", "means": "bed"}],
        "beach": {"type": "units", "unit": "m", "metres": 1},
    }


def count_feed(portal, feed):
    count, batch = 0, {"next": 0, "has_more": True}
    while batch["has_more"]:
        batch = call(portal, "GET", f"/feeds/{feed}?limit=100&after={batch['next']}")
        count += len(batch["items"])
    return count


with Server() as server:
    marta = log_in("marta")
    olga, owner_id = add_person(marta, "olga", "owner")
    for i in range(PORTALS):
        call(marta, "PUT", f"/portals/p{i}", profile(100_000), status=201)
    call(marta, "PUT", "/portals/one-more", profile(100_000), status=409)
    portal = issue_key(marta, "p0")
    new_villa = {"owner_id": owner_id, "draft": DRAFT}

    def add_released_villa(_):
        villa = call(marta, "POST", "/villas", new_villa, status=201)["id"]
        call(olga, "PUT", f"/villas/{villa}/confirmation", {"revision": 1})
        call(marta, "PUT", f"/villas/{villa}/releases/p0", status=204)
        return villa

    with ThreadPoolExecutor(8) as threads:
        villa, *others = threads.map(add_released_villa, range(VILLAS))
    call(marta, "POST", "/villas", new_villa, status=409)

    # One villa on every portal.
    for i in range(PORTALS):
        call(marta, "PUT", f"/villas/{villa}/releases/p{i}", status=204)
    timed(marta, "PUT", f"/villas/{villa}", {"revision": 1, "draft": DRAFT})
    timed(olga, "PUT", f"/villas/{villa}/confirmation", {"revision": 2})
    timed(marta, "GET", f"/villas/{villa}/editions/p0")
    timed(marta, "GET", "/portals?limit=100")
    timed(olga, "GET", "/villas?limit=100")

    # Every villa on one portal.
    timed(marta, "PUT", "/portals/p0?revision=1", profile(99_999))
    timed(portal, "GET", "/feeds/editions?limit=100")
    assert count_feed(portal, "editions") == VILLAS
    timed(marta, "DELETE", f"/villas/{villa}", status=204)
    path = "/portals/p0?revision=2"
    refusal = timed(marta, "PUT", f"{path}&remove_up_to={VILLAS - 2}", profile(1), status=409)
    accepted = timed(marta, "PUT", f"{path}&remove_up_to={VILLAS - 1}", profile(1))
    assert [item["villa_id"] for item in refusal["villas"]] == accepted["removed"] == sorted(others)

    server.kill_and_restart()
    assert (count_feed(portal, "editions"), count_feed(portal, "removals")) == (0, VILLAS)
