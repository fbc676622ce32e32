"""Starts the built server and calls it, for the scripts in this folder."""
import json
import os
import subprocess
import time
import urllib.error
import urllib.request

# The longest that each route has taken, in seconds.
slowest = {}


def start(**settings):
    """Returns the server's process, once it's listening. `settings` are environment variables."""
    server = subprocess.Popen([os.environ["PROGRAM"]], env=os.environ | settings,
                              stdout=subprocess.PIPE, stderr=subprocess.DEVNULL)
    assert server.stdout.readline(), "the server didn't start"
    return server


def call(token, method, path, body=None, status=200):
    """Returns the reply's JSON. The reply has to have this status."""
    headers = {"content-type": "application/json"}
    if token:
        headers["authorization"] = f"Bearer {token}"
    data = None if body is None else json.dumps(body).encode()
    request = urllib.request.Request(os.environ["URL"] + path, data, headers, method=method)
    began = time.monotonic()
    try:
        reply = urllib.request.urlopen(request, timeout=60)
    except urllib.error.HTTPError as refusal:
        reply = refusal
    text = reply.read()
    route = method + " /" + "/".join(path.split("?")[0].split("/")[1::2])
    slowest[route] = max(slowest.get(route, 0), time.monotonic() - began)
    assert reply.status == status, (method, path, reply.status, text)
    return json.loads(text)
