"""Starts the built server and calls it, for the scripts in this folder."""
import json
import os
import subprocess
import time
import urllib.error
import urllib.request
import uuid

URL = os.environ["URL"]
ADMIN = {"email": "admin@example.com", "password": "a-long-password"}


def call(name, cookie="", **arguments):
    """Returns the reply's status, its JSON and its headers."""
    headers = {
        "content-type": "application/json",
        "origin": URL,
        "cookie": cookie,
        "idempotency-key": uuid.uuid4().hex,
    }
    request = urllib.request.Request(f"{URL}/_calls/{name}", json.dumps(arguments).encode(), headers)
    try:
        reply = urllib.request.urlopen(request, timeout=60)
    except urllib.error.HTTPError as refusal:
        reply = refusal
    return reply.status, json.loads(reply.read() or "null"), reply.headers


def send(name, cookie="", **arguments):
    status, result, _ = call(name, cookie, **arguments)
    assert status == 200, (name, status, result)
    return result


def wait_for_server():
    for _ in range(300):
        try:
            return urllib.request.urlopen(f"{URL}/healthz", timeout=5)
        except OSError:
            time.sleep(0.1)
    raise TimeoutError("the server didn't start")


def run(scene):
    """Calls `scene` with an admin's cookie, while the server is running."""
    settings = {"ADMIN_EMAIL": ADMIN["email"], "ADMIN_PASSWORD": ADMIN["password"]}
    with subprocess.Popen([os.environ["PROGRAM"]], env=os.environ | settings, stderr=subprocess.DEVNULL) as server:
        try:
            wait_for_server()
            scene(call("account/sign_in", **ADMIN)[2]["set-cookie"].split(";")[0])
        finally:
            server.terminate()
