"""What the scripts share.

A script runs in an empty folder, with the program's path in PROGRAM, a free port in PORT, and its
address in URL.
"""
import json
import os
import shutil
import subprocess
import tempfile
import time
import urllib.error
import urllib.request
import zipfile
from collections import namedtuple
from pathlib import Path

PASSWORD = "a long password"
SMALL = {"titles": ["Casa"], "town": "Jávea"}
LARGE = SMALL | {"description": ["a" * 299 + "."] * 200}

Person = namedtuple("Person", ["token", "id"])


class Server:
    """Runs the built program inside a `with`, on data of its own that's then removed.

    `saved` names a zip in this folder that has the data to start from. `settings` are environment
    variables.
    """

    def __init__(self, saved=None, **settings):
        self.saved = saved
        self.settings = settings | {"MANAGER_NAME": "marta", "MANAGER_PASSWORD": PASSWORD}

    def __enter__(self):
        self.folder = Path(tempfile.mkdtemp(dir="."))
        if self.saved:
            zipfile.ZipFile(Path(__file__).with_name(self.saved)).extractall(self.folder)
        self.start()
        return self

    def __exit__(self, *_):
        self.kill()
        shutil.rmtree(self.folder)

    def start(self):
        env = os.environ | self.settings | {"DATA": str(self.folder / "data")}
        self.process = subprocess.Popen([env["PROGRAM"]], env=env, stdout=subprocess.PIPE)
        assert self.process.stdout.readline(), "the server didn't start"

    def kill(self):
        self.process.kill()
        self.process.wait()

    def kill_and_restart(self):
        self.kill()
        self.start()


def send(token, method, path, body=None, key=None):
    """Returns the reply's status and its body. `key` is an idempotency key."""
    headers = {"Content-Type": "application/json"}
    if key:
        headers["Idempotency-Key"] = key
    if token:
        headers["Authorization"] = f"Bearer {token}"
    text = json.dumps(body, ensure_ascii=False, separators=(",", ":"))
    data = None if body is None else text.encode()
    request = urllib.request.Request(os.environ["URL"] + path, data, headers, method=method)
    try:
        response = urllib.request.urlopen(request, timeout=60)
    except urllib.error.HTTPError as refusal:
        response = refusal
    return response.status, response.read()


def call(token, method, path, body=None, status=200, key=None):
    got, text = send(token, method, path, body, key)
    assert got == status, f"{method} {path}: {got} {text[:500]}"
    return json.loads(text) if text else None


def timed(*request, **options):
    began = time.monotonic()
    reply = call(*request, **options)
    print(f"{time.monotonic() - began:6.3f} s  {request[1]} {request[2]}")
    return reply


def log_in(name):
    return call(None, "POST", "/login", {"name": name, "password": PASSWORD})["token"]


def add_person(manager, name, role):
    invited = call(manager, "POST", "/people", {"name": name, "role": role}, status=201)
    call(None, "POST", "/join", {"code": invited["code"], "password": PASSWORD}, status=204)
    return Person(log_in(name), invited["id"])


def issue_key(manager, portal):
    body = {"label": portal, "password": PASSWORD}
    return call(manager, "POST", f"/portals/{portal}/keys", body, status=201)["key"]


def add_released_villa(staff, owner, draft, portals):
    """Returns the villa's id. `owner` is a Person."""
    villa = call(staff, "POST", "/villas", {"owner_id": owner.id, "draft": draft}, status=201)["id"]
    confirm_and_release(staff, owner, villa, portals)
    return villa


def confirm_and_release(staff, owner, villa, portals):
    call(owner.token, "PUT", f"/villas/{villa}/confirmation", {"revision": 1})
    for portal in portals:
        call(staff, "PUT", f"/villas/{villa}/releases/{portal}", status=204)


def collect(key, feed, after=0):
    """Returns all of the feed's items after that position, however many batches it takes."""
    batch = call(key, "GET", f"/feeds/{feed}?limit=100&after={after}")
    return batch["items"] + (collect(key, feed, batch["next"]) if batch["has_more"] else [])


def fill_memory(staff, owner):
    """Drafts large villas until there's no room for another, and returns their ids."""
    villas = []
    while True:
        status, body = send(staff, "POST", "/villas", {"owner_id": owner.id, "draft": LARGE})
        if status != 201:
            assert status == 507, status
            return villas
        villas.append(json.loads(body)["id"])
