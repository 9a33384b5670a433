#!/usr/bin/env python3
"""Starts the built server on data from when portals had no revision, and a ban could slip.

The build of commit c415e8d wrote before_revisions.zip. The portal "sol" bans "whatsapp", and has
three villas. The first has the titles "Casa Whats\u00adApp" and "Casa Azul", the second only
"Villa Whats\u00adApp", and the third only "Casa Sol".
"""
from client import Server, call, issue_key, log_in

REST = {"town": "Jávea", "description": "", "sleeps": 0, "beds": [], "features": []}
SEEN = 3  # the last sequence number that the old build gave


def check_news():
    editions = call(sol, "GET", f"/feeds/editions?after={SEEN}")["items"]
    assert [(item["sequence"], item["villa_id"], item["edition"]) for item in editions] == [
        (4, retitled, REST | {"title": "Casa Azul"}),
        (6, untouched, REST | {"title": "Casa Sol"}),
    ], editions
    [notice] = call(sol, "GET", f"/feeds/removals?after={SEEN}")["items"]
    assert (notice["sequence"], notice["villa_id"]) == (5, removed), notice


with Server(saved="before_revisions.zip") as server:
    marta = log_in("marta")
    sol = issue_key(marta, "sol")
    retitled, removed, untouched = [villa["id"] for villa in call(marta, "GET", "/villas")["items"]]
    check_news()

    server.kill_and_restart()
    check_news()

    saved = call(marta, "GET", "/portals/sol")
    assert saved["revision"] == 1, saved
    wider = saved["profile"] | {"title_limit": 60}
    assert call(marta, "PUT", "/portals/sol", wider, status=409)["error"] == "stale_revision"
    assert call(marta, "PUT", "/portals/sol?revision=1", wider)["revision"] == 2
