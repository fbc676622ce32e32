#!/usr/bin/env python3
"""Starts the built server on data that it wrote before it remembered hearings.

In golden/before-hearings, Ann has left out all 25 Ks of her first exercise in the Koch course. That
was taken for three lost runs, and slowed her down. A scene can't use it, as it has real passwords.
"""
import json
import os
import pathlib
import shutil
import subprocess
import urllib.request


def start():
    server = subprocess.Popen([os.environ["PROGRAM"]], env=os.environ | {"DATA": "data"},
                              stdout=subprocess.PIPE, stderr=subprocess.DEVNULL)
    assert server.stdout.readline(), "the server didn't start"
    return server


def call(token, path, body=None):
    headers = {"content-type": "application/json"}
    if token:
        headers["authorization"] = f"Bearer {token}"
    data = None if body is None else json.dumps(body).encode()
    request = urllib.request.Request(os.environ["URL"] + path, data, headers)
    return json.load(urllib.request.urlopen(request, timeout=60))


def card(k_missed, is_k_shaky):
    return [{"character": "K", "heard": 20, "missed": k_missed, "shaky": is_k_shaky},
            {"character": "M", "heard": 20, "missed": 0, "shaky": False}]


shutil.copytree(pathlib.Path(__file__).resolve().parents[1] / "golden/before-hearings", "data")
server = start()
try:
    ann = call(None, "/login", {"name": "ann", "password": "ann password"})["token"]
    course = "/courses/" + call(ann, "/courses")["courses"][0]["id"]
    exercise = call(ann, f"{course}/exercise")
    assert exercise["id"] == "06648a412c80e08df37c5a333756779e"
    assert (exercise["kind"], exercise["effective_wpm"]) == ("short_groups", 7)

    progress = call(ann, f"{course}/progress")
    [saved] = progress["recent"]
    assert (saved["mistakes"], saved["lost_runs"], saved["dropped"]) == (25, [], "K" * 25)
    assert progress["report_card"] == card(20, True)
    assert (progress["learner"]["shaky"], progress["learner"]["copies"]) == ("K", 1)

    sent = "MKKMKMMKKKMKMMKMMMKKKKKKKKKMKMMMKKMMMKMMKMKKMMMMMK"
    marked = call(ann, f"{course}/exercises/{exercise['id']}/copy", {"text": sent})
    assert (marked["result"]["mistakes"], marked["next"]) == (0, {"action": "resume"})

    # The journal now has her enrolment in both versions.
    server.kill()
    server.wait()
    server = start()
    progress = call(ann, f"{course}/progress")
    assert progress["report_card"] == card(0, False) and progress["learner"]["shaky"] == ""
finally:
    server.kill()
