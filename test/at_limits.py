"""What the scripts that fill the server to its limits share."""
from collections import namedtuple
from concurrent.futures import ThreadPoolExecutor
from functools import partial

from client import add_person, add_released_villa, call, issue_key, log_in, timed

VILLAS = 2000
PORTALS = [f"p{i}" for i in range(100)]

# `key` is the portal p0's, and `editions` is the first batch that it collected.
Agency = namedtuple("Agency", ["marta", "olga", "villas", "key", "editions"])


def fill_and_use(draft, profile, redefined):
    """Fills a new server with copies of `draft` and `profile`, and times each route on them.

    Every villa ends up on the portal p0, whose revision 2 is `redefined`.
    """
    marta = log_in("marta")
    olga = add_person(marta, "olga", "owner")
    for portal in PORTALS:
        call(marta, "PUT", f"/portals/{portal}", profile, status=201)
    key = issue_key(marta, "p0")
    add = partial(add_released_villa, marta, olga, portals=["p0"])
    with ThreadPoolExecutor(8) as threads:
        villas = list(threads.map(add, [draft] * VILLAS))

    # One villa on every portal.
    path = f"/villas/{villas[0]}"
    for portal in PORTALS:
        call(marta, "PUT", f"{path}/releases/{portal}", status=204)
    timed(marta, "PUT", path, {"revision": 1, "draft": draft})
    timed(olga.token, "PUT", f"{path}/confirmation", {"revision": 2})
    timed(marta, "GET", f"{path}/editions/p0")
    timed(marta, "GET", "/portals?limit=100")
    timed(olga.token, "GET", "/villas?limit=100")

    # Every villa on one portal.
    assert timed(marta, "PUT", "/portals/p0?revision=1", redefined)["removed"] == []
    items = timed(key, "GET", "/feeds/editions?limit=100")["items"]
    return Agency(marta, olga, villas, key, [item["edition"] for item in items])
