#!/usr/bin/env python3
"""Fills the built server's memory, and then takes villas off a portal in each way there is."""
from client import (
    SMALL, Server, add_person, add_released_villa, call, collect, fill_memory, issue_key, log_in,
)

PORTALS = ["sol"] + [f"p{i}" for i in range(99)]
PROFILE = {"title_limit": 50, "description_limit": 50}

with Server(STET_MEMORY="128M"):
    marta = log_in("marta")
    ana = add_person(marta, "ana", "agent").token
    olga = add_person(marta, "olga", "owner")
    for portal in PORTALS:
        call(marta, "PUT", f"/portals/{portal}", PROFILE, status=201)
    sol = issue_key(marta, "sol")

    ways = [
        (ana, "/releases/sol"), (ana, "/confirmation"), (olga.token, "/confirmation"), (ana, ""),
    ]
    takedowns = []
    for who, suffix in ways:
        for key in [None, f"key{suffix}"]:
            villa = add_released_villa(ana, olga, SMALL, ["sol"])
            takedowns.append((who, f"/villas/{villa}{suffix}", key))

    for name, key in [("otto", None), ("oona", "dismissal")]:
        leaver = add_person(marta, name, "owner")
        add_released_villa(ana, leaver, SMALL, ["sol"])
        takedowns.append((marta, f"/people/{leaver.id}", key))

    # Oscar has more editions than a full server can take down in one change.
    oscar = add_person(marta, "oscar", "owner")
    for _ in range(40):
        add_released_villa(ana, oscar, SMALL, PORTALS)
    takedowns.append((marta, f"/people/{oscar.id}", None))

    for who, path, key in takedowns:
        fill_memory(ana, olga)
        call(who, "DELETE", path, status=204, key=key)

    assert len(collect(sol, "removals")) == len(takedowns) - 1 + 40
    assert collect(sol, "editions") == []
    call(oscar.token, "GET", "/villas", status=401)
