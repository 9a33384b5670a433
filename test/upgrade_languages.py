#!/usr/bin/env python3
"""Gives a portal a language, on data that was saved before there were any.

The build of commit 206be6c wrote before_languages.zip. Olga's villa is released on the portal "sol".
"""
from client import Server, call, issue_key, log_in

# As that build sent it.
EDITION = {
    "title": "Casa Sol",
    "town": "Jávea",
    "description": "Junto al puerto.",
    "sleeps": 0,
    "beds": [],
    "features": [],
}

with Server(saved="before_languages.zip"):
    marta, olga = log_in("marta"), log_in("olga")
    sol = issue_key(marta, "sol")

    # It's reissued as the server starts, since `edition.version` has been raised.
    [released] = call(sol, "GET", "/feeds/editions")["items"]
    assert (released["sequence"], released["edition"]) == (2, EDITION), released
    path = f"/villas/{released['villa_id']}"
    preview = call(marta, "GET", f"{path}/editions/sol")
    assert preview == {"revision": 1, "edition": EDITION, "lost": [], "missing": []}, preview

    # Nothing guesses that the villa's text is Spanish.
    spanish = call(marta, "GET", "/portals/sol")["profile"] | {"languages": ["es"]}
    refusal = call(marta, "PUT", "/portals/sol?revision=1", spanish, status=409)
    missing = [{"field": field, "reason": "untranslated"} for field in ["title", "description"]]
    assert refusal["error"] == "would_remove"
    assert refusal["villas"] == [{"villa_id": released["villa_id"], "missing": missing}], refusal

    draft = call(marta, "GET", path)["draft"] | {"language": "es"}
    call(marta, "PUT", path, {"revision": 1, "draft": draft})
    call(marta, "PUT", "/portals/sol?revision=1", spanish, status=409)
    call(olga, "PUT", f"{path}/confirmation", {"revision": 2})
    assert call(marta, "PUT", "/portals/sol?revision=1", spanish)["removed"] == []
    [reissued] = call(sol, "GET", "/feeds/editions?after=3")["items"]
    assert reissued["edition"] == EDITION | {"language": "es"}, reissued
