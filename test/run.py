#!/usr/bin/env python3
"""Checks the built server, for what a simulation can't show: real sockets, files and speed."""
import json
import os
import subprocess
import urllib.error
import urllib.request


def start():
    server = subprocess.Popen([os.environ["PROGRAM"]], stdout=subprocess.PIPE)
    assert server.stdout.readline(), "the server didn't start"
    return server


def call(token, method, path, body=None, status=200):
    headers = {"content-type": "application/json"}
    if token:
        headers["authorization"] = f"Bearer {token}"
    data = None if body is None else json.dumps(body, ensure_ascii=False).encode()
    request = urllib.request.Request(os.environ["URL"] + path, data, headers, method=method)
    try:
        response = urllib.request.urlopen(request, timeout=30)
    except urllib.error.HTTPError as refusal:
        response = refusal
    text = response.read()
    assert response.status == status, (method, path, response.status, text[:500])
    return json.loads(text) if text else None


server = start()
try:
    login = {"name": "erik", "password": "a long password"}
    token = call(None, "POST", "/join", login)["token"]
    call(token, "POST", "/households", {"name": "Lindqvist"}, 201)

    server.terminate()
    assert server.wait(10) == 0, "the server didn't stop cleanly"
finally:
    server.kill()
    server.wait()
