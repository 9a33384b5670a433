#!/usr/bin/env python3
"""Tries the built server on real sockets and files.

It runs in an empty folder, with the program's path in PROGRAM, a free port in PORT, and its
address in URL.
"""
import json
import os
import subprocess
import urllib.error
import urllib.request

PASSWORD = "a long password"


def start():
    settings = {"MANAGER_NAME": "marta", "MANAGER_PASSWORD": PASSWORD}
    server = subprocess.Popen(
        [os.environ["PROGRAM"]], env=os.environ | settings, stdout=subprocess.PIPE
    )
    assert server.stdout.readline(), "the server didn't start"
    return server


def call(token, method, path, body=None, status=200):
    headers = {"Content-Type": "application/json"}
    if token:
        headers["Authorization"] = f"Bearer {token}"
    data = None if body is None else json.dumps(body, ensure_ascii=False).encode()
    request = urllib.request.Request(os.environ["URL"] + path, data, headers, method=method)
    try:
        response = urllib.request.urlopen(request, timeout=60)
    except urllib.error.HTTPError as refusal:
        response = refusal
    text = response.read()
    assert response.status == status, f"{method} {path}: {response.status} {text[:500]}"
    return json.loads(text) if text else None


def log_in(name):
    return call(None, "POST", "/login", {"name": name, "password": PASSWORD})["token"]


server = start()
try:
    marta = log_in("marta")
    profile = {"title_limit": 50, "description_limit": 500}
    call(marta, "PUT", "/portals/sol", profile, status=201)

    server.kill()
    server.wait()
    server = start()
    call(marta, "PUT", "/portals/sol", profile, status=200)

    server.terminate()
    assert server.wait(30) == 0, "the server didn't stop cleanly"
finally:
    server.kill()
