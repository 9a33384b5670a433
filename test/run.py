#!/usr/bin/env python3
"""Takes one villa from its draft to its removal on the built server, which is killed on the way."""
from client import Server, add_person, call, issue_key, log_in

with Server() as server:
    marta = log_in("marta")
    olga, owner_id = add_person(marta, "olga", "owner")
    pool = {"code": "PISCINA", "means": {"kind": "pool"}}
    profile = {"title_limit": 50, "description_limit": 30, "features": [pool]}
    call(marta, "PUT", "/portals/sol", profile, status=201)
    sol = issue_key(marta, "sol")

    draft = {
        "titles": ["Casa Azul"],
        "town": "Jávea",
        "beds": ["king"],
        "max_guests": 4,
        "features": [{"kind": "pool", "qualities": ["private"]}],
        "description": ["Sea views.", "The terrace faces south."],
        "notices": ["Steep steps."],
    }
    villa = call(marta, "POST", "/villas", {"owner_id": owner_id, "draft": draft}, status=201)["id"]
    call(olga, "PUT", f"/villas/{villa}/confirmation", {"revision": 1})
    call(marta, "PUT", f"/villas/{villa}/releases/sol", status=204)

    server.kill_and_restart()
    [released] = call(sol, "GET", "/feeds/editions")["items"]
    assert released["edition"] == {
        "title": "Casa Azul",
        "town": "Jávea",
        "description": "Sea views. Steep steps.",
        "sleeps": 2,
        "beds": [],
        "features": ["PISCINA"],
    }, released

    call(olga, "DELETE", f"/villas/{villa}/confirmation", status=204)
    [removed] = call(sol, "GET", "/feeds/removals")["items"]
    assert removed["villa_id"] == villa

    server.process.terminate()
    assert server.process.wait(30) == 0, "the server didn't stop cleanly"
