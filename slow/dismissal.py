#!/usr/bin/env python3
"""Dismisses the owner of 2,000 large villas, each of them on 100 portals.

It takes minutes, so run it by hand from an empty folder, with PROGRAM, PORT and URL set as
test/client.py says.
"""
import sys
from concurrent.futures import ProcessPoolExecutor
from functools import partial
from pathlib import Path

sys.path.append(str(Path(__file__).parents[1] / "test"))
from client import LARGE, Server, add_person, add_released_villa, call, issue_key, log_in, timed

VILLAS = 2000
PORTALS = [f"p{i}" for i in range(100)]
PROFILE = {
    "title_limit": 10,
    "description_limit": 100,
    "features": [{"code": f"C{i}", "means": {"kind": f"kind_{i}"}} for i in range(300)],
}

with Server(STET_MEMORY="2G") as server:  # With much less, the dismissal would go in parts.
    marta = log_in("marta")
    olga = add_person(marta, "olga", "owner")
    for portal in PORTALS:
        call(marta, "PUT", f"/portals/{portal}", PROFILE, status=201)
    last = issue_key(marta, PORTALS[-1])
    add = partial(add_released_villa, marta, olga, portals=PORTALS)
    with ProcessPoolExecutor(8) as workers:
        villas = list(workers.map(add, [LARGE] * VILLAS))

    timed(marta, "DELETE", f"/people/{olga.id}", status=204)

    server.kill_and_restart()
    assert call(last, "GET", "/feeds/editions")["items"] == []
    notices = call(last, "GET", f"/feeds/removals?after={2 * VILLAS - 1}")["items"]
    assert [notice["villa_id"] for notice in notices] == [max(villas)]
