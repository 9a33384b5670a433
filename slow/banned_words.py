#!/usr/bin/env python3
"""Fills the built server with the text that takes longest to check for banned words.

It takes over a minute, so run it by hand from an empty folder, with PROGRAM, PORT and URL set as
test/client.py says.
"""
import sys
from pathlib import Path

sys.path.append(str(Path(__file__).parents[1] / "test"))
from at_limits import VILLAS, fill_and_use
from client import Server, timed

LANGUAGES = ["de", "en", "fr", "it", "es"]

# Ignoring this letter's case makes three characters of it, which have to be joined again.
SLOW = "\u0390"
BANNED = [f"{SLOW * 38}{i:02}" for i in range(50)]


def profile(banned):
    return {
        "title_limit": 10,
        "description_limit": 100_000,
        "required": ["description", "notices"],
        "languages": LANGUAGES,
        "banned_words": banned,
    }


def untranslated(words, ending="."):
    """As much of its own text as a request has room for, in the portal's last language."""
    notice = words * ((1000 - len(ending.encode())) // len(words.encode())) + ending
    return {
        "titles": ["Casa"],
        "town": "Jávea",
        "description": ["a."],
        "notices": [notice] * 64,
        "language": "es",
    }


# One text that's repeated, so that its translations come to far more than the request.
REPEATED = untranslated("a") | {
    "description": ["a."] * 200,
    "notices": ["a."] * 200,
    "translations": [{"text": "a.", "into": dict.fromkeys(LANGUAGES[:4], SLOW * 999 + ".")}],
}

# The soft hyphen has it searched twice, and the ı adds a step to each search.
TWICE = untranslated(SLOW, ending="\u00adı.")

for facts in [untranslated(SLOW), TWICE, untranslated("Casa con vistas a Jávea "), REPEATED]:
    with Server():
        agency = fill_and_use(facts, profile(BANNED), profile(BANNED[::-1]))
        assert [edition["title"] for edition in agency.editions] == ["Casa"] * 100
        stricter = profile(BANNED[1:] + ["casa"])
        refusal = timed(agency.marta, "PUT", "/portals/p0?revision=2", stricter, status=409)
        assert len(refusal["villas"]) == VILLAS
