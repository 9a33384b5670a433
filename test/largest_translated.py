#!/usr/bin/env python3
"""Fills the built server with the translations that take longest, and uses each route on them."""
from at_limits import VILLAS, fill_and_use
from client import Server, timed

LANGUAGES = ["de", "en", "fr", "it", "nl", "sv", "da", "fi", "pl", "pt"]
LISTED = LANGUAGES[:5]


def draft(sentences, notices, into):
    """Only the portal's last language has a title, so all five have to be tried."""
    entries = [{"text": text, "into": into} for text in dict.fromkeys(sentences + notices)]
    return {
        "titles": ["Casa"],
        "town": "Jávea",
        "description": sentences,
        "notices": notices,
        "language": "es",
        "translations": entries + [{"text": "Casa", "into": {LISTED[-1]: "Huis"}}],
    }


def profile(description_limit):
    return {
        "title_limit": 10,
        "description_limit": description_limit,
        "required": ["description", "notices"],
        "languages": LISTED,
    }


# The most translations that a request has room for.
TEXTS = [f"{i}." for i in range(400)]
MANY = draft(TEXTS[:200], TEXTS[200:], {language: "aaa." for language in LANGUAGES})

# One text that's repeated, so that its translations come to far more than the request.
LONG = draft(["a."] * 200, ["a."] * 200, {language: "𝐚" * 999 + "." for language in LANGUAGES})
LONG["translations"][0]["into"][LISTED[-1]] = "𝐚" * 495 + "."

for facts, description_length in [(MANY, 400 * 5 - 1), (LONG, 201 * 497 - 1)]:
    with Server():
        agency = fill_and_use(facts, profile(100_000), profile(99_999))
        said = [(edition["language"], len(edition["description"])) for edition in agency.editions]
        assert said == [(LISTED[-1], description_length)] * 100, said[0]
        refusal = timed(agency.marta, "PUT", "/portals/p0?revision=2", profile(1), status=409)
        assert len(refusal["villas"]) == VILLAS
