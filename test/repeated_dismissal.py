#!/usr/bin/env python3
"""Repeats a dismissal under its key, after memory was too short to make it in one change."""
import json

from client import PASSWORD, Server, add_person, call, issue_key, log_in, send

SMALL = {"titles": ["Casa"], "town": "Jávea"}
LARGE = SMALL | {"description": ["a" * 299 + "."] * 200}
PORTALS = [f"p{i}" for i in range(100)]
PLAIN = {"title_limit": 50, "description_limit": 500}


class Agency:
    """Oscar has `count` villas, and each of them starts on every portal."""

    def __init__(self, count):
        self.marta = log_in("marta")
        _, self.olga_id = add_person(self.marta, "olga", "owner")
        self.oscar, self.oscar_id = add_person(self.marta, "oscar", "owner")
        for portal in PORTALS:
            call(self.marta, "PUT", f"/portals/{portal}", PLAIN, status=201)
        self.portal = issue_key(self.marta, PORTALS[0])
        self.positions = {"editions": 0, "removals": 0}
        self.fillers = []
        new = {"owner_id": self.oscar_id, "draft": SMALL}
        self.villas = [call(self.marta, "POST", "/villas", new, 201)["id"] for _ in range(count)]
        self.put_up(self.villas, PORTALS)

    def put_up(self, villas, portals):
        for villa in villas:
            call(self.oscar, "PUT", f"/villas/{villa}/confirmation", {"revision": 1})
            for portal in portals:
                call(self.marta, "PUT", f"/villas/{villa}/releases/{portal}", status=204)
        assert self.collect("editions") == villas

    def collect(self, feed):
        """Returns the villas that the first portal hasn't yet heard of in that feed."""
        batch = call(self.portal, "GET", f"/feeds/{feed}?limit=100&after={self.positions[feed]}")
        self.positions[feed] = batch["next"]
        rest = self.collect(feed) if batch["has_more"] else []
        return [item["villa_id"] for item in batch["items"]] + rest

    def fill_memory(self):
        new = {"owner_id": self.olga_id, "draft": LARGE}
        while True:
            status, body = send(self.marta, "POST", "/villas", new)
            if status != 201:
                assert status == 507, status
                return
            self.fillers.append(json.loads(body)["id"])

    def free_memory(self):
        for _ in range(300):
            call(self.marta, "DELETE", f"/villas/{self.fillers.pop()}", status=204)

    def dismiss(self, key):
        call(self.marta, "DELETE", f"/people/{self.oscar_id}", status=204, key=key)

    def invite_back(self):
        code = call(self.marta, "POST", f"/people/{self.oscar_id}/invitation", status=201)["code"]
        call(None, "POST", "/join", {"code": code, "password": PASSWORD}, status=204)
        self.oscar = log_in("oscar")

    def check_dismisses(self, key, villas):
        self.dismiss(key)
        call(self.oscar, "GET", "/villas", status=401)
        assert self.collect("removals") == villas

    def check_changes_nothing(self, key):
        before = call(self.oscar, "GET", f"/villas/{self.villas[0]}")
        self.dismiss(key)
        assert call(self.oscar, "GET", f"/villas/{self.villas[0]}") == before
        assert self.collect("editions") == self.collect("removals") == []


# 600 villas are too many for one change even if nothing else fills the memory.
for count, is_full in [(40, True), (600, False)]:
    with Server(STET_MEMORY="128M") as server:
        agency = Agency(count)
        if is_full:
            agency.fill_memory()
        agency.check_dismisses("dis", agency.villas)

        if is_full:
            agency.free_memory()
        agency.invite_back()
        agency.put_up(agency.villas[:1], PORTALS[:1])
        agency.check_changes_nothing("dis")
        server.kill_and_restart()
        agency.check_changes_nothing("dis")
        agency.check_dismisses("new", agency.villas[:1])

        # Now it's the repeats that wouldn't fit in one change.
        agency.invite_back()
        agency.put_up(agency.villas[:40], PORTALS)
        agency.fill_memory()
        for key in ["dis", "new"]:
            agency.check_changes_nothing(key)
