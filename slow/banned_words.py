#!/usr/bin/env python3
"""Fills the built server with the text that takes longest to check for banned words.

It takes over a minute, so run it by hand from an empty folder, with PROGRAM, PORT and URL set as
test/client.py says.
"""
import sys
from concurrent.futures import ThreadPoolExecutor
from pathlib import Path

sys.path.append(str(Path(__file__).parents[1] / "test"))
from client import Server, add_person, call, issue_key, log_in, timed

VILLAS = 2000
PORTALS = 100
LANGUAGES = ["de", "en", "fr", "it", "es"]

# Ignoring this letter's case makes three characters of it, which have to be joined again.
SLOW = "\u0390"
BANNED = [f"{SLOW * 38}{i:02}" for i in range(50)]


def profile(banned):
    return {
        "title_limit": 10,
        "description_limit": 100_000,
        "required": ["description", "notices"],
        "languages": LANGUAGES,
        "banned_words": banned,
    }


def fill_and_use(facts):
    marta = log_in("marta")
    olga, owner_id = add_person(marta, "olga", "owner")
    for i in range(PORTALS):
        call(marta, "PUT", f"/portals/p{i}", profile(BANNED), status=201)
    portal = issue_key(marta, "p0")
    new_villa = {"owner_id": owner_id, "draft": facts}

    def add_released_villa(_):
        villa = call(marta, "POST", "/villas", new_villa, status=201)["id"]
        call(olga, "PUT", f"/villas/{villa}/confirmation", {"revision": 1})
        call(marta, "PUT", f"/villas/{villa}/releases/p0", status=204)
        return villa

    with ThreadPoolExecutor(8) as threads:
        villa, *_ = threads.map(add_released_villa, range(VILLAS))

    # One villa on every portal.
    for i in range(PORTALS):
        call(marta, "PUT", f"/villas/{villa}/releases/p{i}", status=204)
    timed(marta, "PUT", f"/villas/{villa}", {"revision": 1, "draft": facts})
    timed(olga, "PUT", f"/villas/{villa}/confirmation", {"revision": 2})
    timed(marta, "GET", f"/villas/{villa}/editions/p0")

    # Every villa on one portal.
    assert timed(marta, "PUT", "/portals/p0?revision=1", profile(BANNED[::-1]))["removed"] == []
    items = timed(portal, "GET", "/feeds/editions?limit=100")["items"]
    assert [item["edition"]["title"] for item in items] == ["Casa"] * 100
    stricter = profile(BANNED[1:] + ["casa"])
    refusal = timed(marta, "PUT", "/portals/p0?revision=2", stricter, status=409)
    assert len(refusal["villas"]) == VILLAS


def untranslated(words, ending="."):
    """As much of its own text as a request has room for, in the portal's last language."""
    notice = words * ((1000 - len(ending.encode())) // len(words.encode())) + ending
    return {
        "titles": ["Casa"],
        "town": "Jávea",
        "description": ["a."],
        "notices": [notice] * 64,
        "language": "es",
    }


# One text that's repeated, so that its translations come to far more than the request.
REPEATED = untranslated("a") | {
    "description": ["a."] * 200,
    "notices": ["a."] * 200,
    "translations": [{"text": "a.", "into": dict.fromkeys(LANGUAGES[:4], SLOW * 999 + ".")}],
}

# The soft hyphen has it searched twice, and the ı adds a step to each search.
TWICE = untranslated(SLOW, ending="\u00adı.")

for facts in [untranslated(SLOW), TWICE, untranslated("Casa con vistas a Jávea "), REPEATED]:
    with Server():
        fill_and_use(facts)
