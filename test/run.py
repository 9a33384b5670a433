#!/usr/bin/env python3
"""Takes one villa from its draft to its removal on the built server, which is killed on the way."""
from client import Server, add_person, add_released_villa, call, issue_key, log_in

with Server() as server:
    marta = log_in("marta")
    olga = add_person(marta, "olga", "owner")
    pool = {"code": "PISCINA", "means": {"kind": "pool"}}
    profile = {"title_limit": 50, "description_limit": 30, "features": [pool]}
    call(marta, "PUT", "/portals/sol", profile, status=201)
    sol = issue_key(marta, "sol")

    draft = {
        "titles": ["Casa Azul"],
        "town": "Jávea",
        "beds": ["king"],
        "max_guests": 4,
        "features": [{"kind": "pool", "qualities": ["private"]}],
        "description": ["Sea views.", "The terrace faces south."],
        "notices": ["Steep steps."],
    }
    villa = add_released_villa(marta, olga, draft, ["sol"])

    server.kill_and_restart()
    [released] = call(sol, "GET", "/feeds/editions")["items"]
    assert released["edition"] == {
        "title": "Casa Azul",
        "town": "Jávea",
        "description": "Sea views. Steep steps.",
        "sleeps": 2,
        "beds": [],
        "features": ["PISCINA"],
    }, released

    call(olga.token, "DELETE", f"/villas/{villa}/confirmation", status=204)
    [removed] = call(sol, "GET", "/feeds/removals")["items"]
    assert removed["villa_id"] == villa

    server.process.terminate()
    assert server.process.wait(30) == 0, "the server didn't stop cleanly"
