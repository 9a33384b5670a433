#!/usr/bin/env python3
"""Repeats a dismissal under its key, after memory was too short to make it in one change."""
from client import (
    PASSWORD, SMALL, Person, Server, add_person, add_released_villa, call, collect,
    confirm_and_release, fill_memory, issue_key, log_in,
)

PORTALS = [f"p{i}" for i in range(100)]
PLAIN = {"title_limit": 50, "description_limit": 500}


class Agency:
    """Oscar has `count` villas, and each of them starts on every portal."""

    def __init__(self, count):
        self.marta = log_in("marta")
        self.olga = add_person(self.marta, "olga", "owner")
        self.oscar = add_person(self.marta, "oscar", "owner")
        for portal in PORTALS:
            call(self.marta, "PUT", f"/portals/{portal}", PLAIN, status=201)
        self.portal = issue_key(self.marta, PORTALS[0])
        self.positions = {"editions": 0, "removals": 0}
        self.villas = [
            add_released_villa(self.marta, self.oscar, SMALL, PORTALS) for _ in range(count)
        ]
        assert self.news_in("editions") == self.villas

    def put_up(self, villas, portals):
        for villa in villas:
            confirm_and_release(self.marta, self.oscar, villa, portals)
        assert self.news_in("editions") == villas

    def news_in(self, feed):
        """Returns the villas that the first portal hasn't yet heard of in that feed."""
        items = collect(self.portal, feed, after=self.positions[feed])
        if items:
            self.positions[feed] = items[-1]["sequence"]
        return [item["villa_id"] for item in items]

    def dismiss(self, key):
        call(self.marta, "DELETE", f"/people/{self.oscar.id}", status=204, key=key)

    def invite_back(self):
        code = call(self.marta, "POST", f"/people/{self.oscar.id}/invitation", status=201)["code"]
        call(None, "POST", "/join", {"code": code, "password": PASSWORD}, status=204)
        self.oscar = Person(log_in("oscar"), self.oscar.id)

    def check_dismisses(self, key, villas):
        self.dismiss(key)
        call(self.oscar.token, "GET", "/villas", status=401)
        assert self.news_in("removals") == villas

    def check_changes_nothing(self, key):
        before = call(self.oscar.token, "GET", f"/villas/{self.villas[0]}")
        self.dismiss(key)
        assert call(self.oscar.token, "GET", f"/villas/{self.villas[0]}") == before
        assert self.news_in("editions") == self.news_in("removals") == []


# 600 villas are too many for one change even if nothing else fills the memory.
for count, is_full in [(40, True), (600, False)]:
    with Server(STET_MEMORY="128M") as server:
        agency = Agency(count)
        fillers = fill_memory(agency.marta, agency.olga) if is_full else []
        agency.check_dismisses("dis", agency.villas)

        for villa in reversed(fillers[-300:]):
            call(agency.marta, "DELETE", f"/villas/{villa}", status=204)
        agency.invite_back()
        agency.put_up(agency.villas[:1], PORTALS[:1])
        agency.check_changes_nothing("dis")
        server.kill_and_restart()
        agency.check_changes_nothing("dis")
        agency.check_dismisses("new", agency.villas[:1])

        # Now it's the repeats that wouldn't fit in one change.
        agency.invite_back()
        agency.put_up(agency.villas[:40], PORTALS)
        fill_memory(agency.marta, agency.olga)
        for key in ["dis", "new"]:
            agency.check_changes_nothing(key)
