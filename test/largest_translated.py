#!/usr/bin/env python3
"""Fills the built server with the translations that take longest, and uses each route on them."""
from concurrent.futures import ThreadPoolExecutor

from client import Server, add_person, call, issue_key, log_in, timed

VILLAS = 2000
PORTALS = 100
LANGUAGES = ["de", "en", "fr", "it", "nl", "sv", "da", "fi", "pl", "pt"]
LISTED = LANGUAGES[:5]


def draft(sentences, notices, into):
    """Only the portal's last language has a title, so all five have to be tried."""
    entries = [{"text": text, "into": into} for text in dict.fromkeys(sentences + notices)]
    return {
        "titles": ["Casa"],
        "town": "Jávea",
        "description": sentences,
        "notices": notices,
        "language": "es",
        "translations": entries + [{"text": "Casa", "into": {LISTED[-1]: "Huis"}}],
    }


def profile(description_limit):
    return {
        "title_limit": 10,
        "description_limit": description_limit,
        "required": ["description", "notices"],
        "languages": LISTED,
    }


def fill_and_use(facts, description_length):
    marta = log_in("marta")
    olga, owner_id = add_person(marta, "olga", "owner")
    for i in range(PORTALS):
        call(marta, "PUT", f"/portals/p{i}", profile(100_000), status=201)
    portal = issue_key(marta, "p0")
    new_villa = {"owner_id": owner_id, "draft": facts}

    def add_released_villa(_):
        villa = call(marta, "POST", "/villas", new_villa, status=201)["id"]
        call(olga, "PUT", f"/villas/{villa}/confirmation", {"revision": 1})
        call(marta, "PUT", f"/villas/{villa}/releases/p0", status=204)
        return villa

    with ThreadPoolExecutor(8) as threads:
        villa, *_ = threads.map(add_released_villa, range(VILLAS))

    # One villa on every portal.
    for i in range(PORTALS):
        call(marta, "PUT", f"/villas/{villa}/releases/p{i}", status=204)
    timed(marta, "PUT", f"/villas/{villa}", {"revision": 1, "draft": facts})
    timed(olga, "PUT", f"/villas/{villa}/confirmation", {"revision": 2})
    timed(marta, "GET", f"/villas/{villa}/editions/p0")
    timed(olga, "GET", "/villas?limit=100")

    # Every villa on one portal.
    timed(marta, "PUT", "/portals/p0?revision=1", profile(99_999))
    items = timed(portal, "GET", "/feeds/editions?limit=100")["items"]
    said = [(item["edition"]["language"], len(item["edition"]["description"])) for item in items]
    assert said == [(LISTED[-1], description_length)] * 100, said[0]
    refusal = timed(marta, "PUT", "/portals/p0?revision=2", profile(1), status=409)
    assert len(refusal["villas"]) == VILLAS


# The most translations that a request has room for.
TEXTS = [f"{i}." for i in range(400)]
MANY = draft(TEXTS[:200], TEXTS[200:], {language: "aaa." for language in LANGUAGES})

# One text that's repeated, so that its translations come to far more than the request.
LONG = draft(["a."] * 200, ["a."] * 200, {language: "𝐚" * 999 + "." for language in LANGUAGES})
LONG["translations"][0]["into"][LISTED[-1]] = "𝐚" * 495 + "."

for facts, description_length in [(MANY, 400 * 5 - 1), (LONG, 201 * 497 - 1)]:
    with Server():
        fill_and_use(facts, description_length)
