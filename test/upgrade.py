#!/usr/bin/env python3
"""Starts the built server on data that earlier builds wrote. A scene can't, as it has real passwords."""
import pathlib
import shutil

from harness import call, start


def start_on_copy_of(golden):
    shutil.copytree(pathlib.Path(__file__).resolve().parents[1] / "golden" / golden, golden)
    return start(DATA=golden)


def log_in(name):
    return call(None, "POST", "/login", {"name": name, "password": f"{name} password"})["token"]


def choose(token, course, wpm, status=200):
    """Returns the learner's new speed, or the error that refused it."""
    reply = call(token, "PUT", f"{course}/spacing", {"effective_wpm": wpm}, status)
    return reply["effective_wpm" if status == 200 else "error"]


def card(k_missed, is_k_shaky):
    return [{"character": "K", "heard": 20, "missed": k_missed, "shaky": is_k_shaky},
            {"character": "M", "heard": 20, "missed": 0, "shaky": False}]


# Ann has left out all 25 Ks of her first exercise in the Koch course. That was taken for three lost
# runs, and slowed her down.
server = start_on_copy_of("before-hearings")
try:
    ann = log_in("ann")
    course = "/courses/" + call(ann, "GET", "/courses")["courses"][0]["id"]
    exercise = call(ann, "GET", f"{course}/exercise")
    assert exercise["id"] == "06648a412c80e08df37c5a333756779e"
    assert (exercise["kind"], exercise["effective_wpm"]) == ("short_groups", 7)

    progress = call(ann, "GET", f"{course}/progress")
    [saved] = progress["recent"]
    assert (saved["mistakes"], saved["lost_runs"], saved["dropped"]) == (25, [], "K" * 25)
    assert progress["report_card"] == card(20, True)
    assert (progress["learner"]["shaky"], progress["learner"]["copies"]) == ("K", 1)

    sent = "MKKMKMMKKKMKMMKMMMKKKKKKKKKMKMMMKKMMMKMMKMKKMMMMMK"
    marked = call(ann, "POST", f"{course}/exercises/{exercise['id']}/copy", {"text": sent})
    assert (marked["result"]["mistakes"], marked["next"]) == (0, {"action": "resume"})

    # The journal now has her enrolment in both versions.
    server.kill()
    server.wait()
    server = start(DATA="before-hearings")
    progress = call(ann, "GET", f"{course}/progress")
    assert progress["report_card"] == card(0, False) and progress["learner"]["shaky"] == ""
finally:
    server.kill()
    server.wait()

# Ann, Bob and Cy have each earned U at 9 wpm. Bob has since chosen 20, and Cy has sent an empty copy.
# Dee has lost the end of every group, and the five KKs among those were counted against K.
server = start_on_copy_of("before-new-character")
try:
    ann, bob, cy = log_in("ann"), log_in("bob"), log_in("cy")
    course = "/courses/" + call(ann, "GET", "/courses")["courses"][0]["id"]
    assert choose(ann, course, 10, 409) == "new_character"
    assert [choose(ann, course, wpm) for wpm in (5, 9)] == [5, 9]
    assert [choose(bob, course, wpm) for wpm in (20, 15)] == [20, 15]
    assert choose(bob, course, 16, 409) == "new_character"
    assert choose(cy, course, 20) == 20

    progress = call(log_in("dee"), "GET", f"{course}/progress")
    assert (len(progress["recent"][0]["lost_runs"]), progress["recent"][0]["dropped"]) == (10, "")
    assert progress["report_card"][0] == {"character": "K", "heard": 19, "missed": 10, "shaky": True}
finally:
    server.kill()
