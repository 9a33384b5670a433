#!/usr/bin/env python3
"""Fills the built server's memory, and then takes villas off a portal in each way there is."""
from client import Server, add_person, call, issue_key, log_in, send

SMALL = {"titles": ["Casa"], "town": "Jávea"}
LARGE = SMALL | {"description": ["a" * 299 + "."] * 200}
PORTALS = ["sol"] + [f"p{i}" for i in range(99)]
PROFILE = {"title_limit": 50, "description_limit": 50}

with Server(STET_MEMORY="128M"):
    marta = log_in("marta")
    ana, _ = add_person(marta, "ana", "agent")
    olga, owner_id = add_person(marta, "olga", "owner")
    for portal in PORTALS:
        call(marta, "PUT", f"/portals/{portal}", PROFILE, status=201)
    sol = issue_key(marta, "sol")

    def add_released_villa(owner=olga, owner_id=owner_id, portals=("sol",)):
        new_villa = {"owner_id": owner_id, "draft": SMALL}
        villa = call(ana, "POST", "/villas", new_villa, status=201)["id"]
        call(owner, "PUT", f"/villas/{villa}/confirmation", {"revision": 1})
        for portal in portals:
            call(ana, "PUT", f"/villas/{villa}/releases/{portal}", status=204)
        return villa

    ways = [(ana, "/releases/sol"), (ana, "/confirmation"), (olga, "/confirmation"), (ana, "")]
    takedowns = [
        (who, f"/villas/{add_released_villa()}{suffix}", key)
        for who, suffix in ways
        for key in [None, f"key{suffix}"]
    ]

    for name, key in [("otto", None), ("oona", "dismissal")]:
        leaver, leaver_id = add_person(marta, name, "owner")
        add_released_villa(leaver, leaver_id)
        takedowns.append((marta, f"/people/{leaver_id}", key))

    # Oscar has more editions than a full server can take down in one change.
    oscar, oscar_id = add_person(marta, "oscar", "owner")
    for _ in range(40):
        add_released_villa(oscar, oscar_id, PORTALS)
    takedowns.append((marta, f"/people/{oscar_id}", None))

    for who, path, key in takedowns:
        status = 201
        while status == 201:
            status, _ = send(ana, "POST", "/villas", {"owner_id": owner_id, "draft": LARGE})
        assert status == 507, status
        call(who, "DELETE", path, status=204, key=key)

    assert len(call(sol, "GET", "/feeds/removals?limit=100")["items"]) == len(takedowns) - 1 + 40
    assert call(sol, "GET", "/feeds/editions")["items"] == []
    call(oscar, "GET", "/villas", status=401)
