#!/usr/bin/env python3
"""Starts the built server on data from before text had to be legible.

The build of commit 8c96212 wrote before_legibility.zip. Two villas are released on the portal
"sol", which has U+2029 in a feature's code. The first is Olga's, whose dismissal took nothing down
in that build. The second is Otto's, and its licence is a zero-width space.
"""
from client import Server, call, issue_key, log_in

with Server(saved="before_legibility.zip"):
    marta = log_in("marta")
    sol = issue_key(marta, "sol")
    olgas, ottos = call(marta, "GET", "/villas")["items"]

    def villas_in(feed):
        return [item["villa_id"] for item in call(sol, "GET", f"/feeds/{feed}")["items"]]

    assert (villas_in("editions"), villas_in("removals")) == ([olgas["id"], ottos["id"]], [])

    people = call(marta, "GET", "/people")["items"]
    assert [person["invited_by"] for person in people] == [None] + [people[0]["id"]] * 2

    # What was saved stands, but can't be sent again.
    edition = call(sol, "GET", "/feeds/editions")["items"][1]["edition"]
    assert (edition["licence"], edition["features"]) == ("\u200b", ["PO\u2029OL"]), edition
    path = f"/villas/{ottos['id']}"
    revised = {"revision": 1, "draft": call(marta, "GET", path)["draft"]}
    assert call(marta, "PUT", path, revised, status=400)["field"] == "draft.licence"
    profile = call(marta, "GET", "/portals/sol")["profile"]
    assert call(marta, "PUT", "/portals/sol", profile, status=400)["field"] == "features[0].code"

    call(marta, "DELETE", f"/people/{olgas['owner_id']}", status=204)
    assert (villas_in("editions"), villas_in("removals")) == ([ottos["id"]], [olgas["id"]])

    # A draft that was saved can still be confirmed and released as it is.
    otto = log_in("otto")
    call(otto, "DELETE", f"{path}/confirmation", status=204)
    call(otto, "PUT", f"{path}/confirmation", {"revision": 1})
    call(marta, "PUT", f"{path}/releases/sol", status=204)
    [released] = call(sol, "GET", "/feeds/editions")["items"]
    assert released["edition"] == edition, released
