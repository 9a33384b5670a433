#!/usr/bin/env python3
"""Dismisses the owner of 2,000 large villas, each of them on 100 portals.

It takes minutes, so run it by hand from an empty folder, with PROGRAM, PORT and URL set as
test/client.py says.
"""
import sys
import time
from concurrent.futures import ProcessPoolExecutor
from pathlib import Path

sys.path.append(str(Path(__file__).parents[1] / "test"))
from client import Server, add_person, call, issue_key, log_in

VILLAS = 2000
PORTALS = [f"p{i}" for i in range(100)]
DRAFT = {"titles": ["Casa"], "town": "Jávea", "description": ["a" * 299 + "."] * 200}
PROFILE = {
    "title_limit": 10,
    "description_limit": 100,
    "features": [{"code": f"C{i}", "means": {"kind": f"kind_{i}"}} for i in range(300)],
}


def add_released_villa(_):
    villa = call(marta, "POST", "/villas", {"owner_id": owner_id, "draft": DRAFT}, status=201)["id"]
    call(olga, "PUT", f"/villas/{villa}/confirmation", {"revision": 1})
    for portal in PORTALS:
        call(marta, "PUT", f"/villas/{villa}/releases/{portal}", status=204)
    return villa


with Server(STET_MEMORY="2G") as server:  # With much less, the dismissal would go in parts.
    marta = log_in("marta")
    olga, owner_id = add_person(marta, "olga", "owner")
    for portal in PORTALS:
        call(marta, "PUT", f"/portals/{portal}", PROFILE, status=201)
    last = issue_key(marta, PORTALS[-1])
    with ProcessPoolExecutor(8) as workers:
        villas = list(workers.map(add_released_villa, range(VILLAS)))

    began = time.monotonic()
    call(marta, "DELETE", f"/people/{owner_id}", status=204)
    print(f"{time.monotonic() - began:6.3f} s  DELETE /people/{owner_id}")

    server.kill_and_restart()
    assert call(last, "GET", "/feeds/editions")["items"] == []
    notices = call(last, "GET", f"/feeds/removals?after={2 * VILLAS - 1}")["items"]
    assert [notice["villa_id"] for notice in notices] == [max(villas)]
