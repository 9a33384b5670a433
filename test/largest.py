#!/usr/bin/env python3
"""Fills the built server to its limits with the records that take longest, and uses each route."""
from at_limits import VILLAS, fill_and_use
from client import Server, call, collect, timed


def pool(qualities):
    return {"kind": "pool", "qualities": list(qualities)}


# Every category has the same kind as every feature, so their qualities have to be compared. Only
# the last feature has a category.
WORDS = [f"quality_{i:02}" for i in range(20)]
MEANINGS = [WORDS[:4] + [f"quality_{i}"] for i in range(100, 400)]
DRAFT = {
    "titles": ["ñ" * 200] * 9 + ["Casa"],
    "town": "Jávea",
    "beds": ["king", "double_sofa_bed"] * 50,
    "features": [pool(WORDS[:5])] * 99 + [pool(MEANINGS[-1])],
    "beach_metres": 1_000_000,
    "description": ["a" * 119 + "."] * 200,
    "notices": ["b" * 119 + "."] * 200,
}


def profile(description_limit):
    return {
        "title_limit": 10,
        "description_limit": description_limit,
        "required": ["description", "notices", "sleeps", "beds", "features", "beach"],
        "features": [{"code": f"C{i}", "means": pool(words)} for i, words in enumerate(MEANINGS)],
        "beds": [{"code": "BED", "means": "bed"}],
        "beach": {"type": "units", "unit": "m", "metres": 1},
    }


with Server() as server:
    marta, olga, (villa, *others), key, _ = fill_and_use(DRAFT, profile(100_000), profile(99_999))
    call(marta, "PUT", "/portals/one-more", profile(100_000), status=409)
    call(marta, "POST", "/villas", {"owner_id": olga.id, "draft": DRAFT}, status=409)
    assert len(collect(key, "editions")) == VILLAS

    timed(marta, "DELETE", f"/villas/{villa}", status=204)
    path = "/portals/p0?revision=2"
    refusal = timed(marta, "PUT", f"{path}&remove_up_to={VILLAS - 2}", profile(1), status=409)
    accepted = timed(marta, "PUT", f"{path}&remove_up_to={VILLAS - 1}", profile(1))
    assert [item["villa_id"] for item in refusal["villas"]] == accepted["removed"] == sorted(others)

    server.kill_and_restart()
    assert collect(key, "editions") == [] and len(collect(key, "removals")) == VILLAS
