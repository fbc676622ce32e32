#!/usr/bin/env python3
"""Runs the built server at its largest sizes, with learners at work together, and then kills it."""
import random
from concurrent.futures import ThreadPoolExecutor

from harness import call, slowest, start

admin_settings = {"ADMIN_NAME": "elmer", "ADMIN_PASSWORD": "a long password"}


def login(name):
    return {"name": name, "password": "a long password"}


# Two hundred characters of four bytes each, all with the longest code.
characters = [chr(0x20000 + i) for i in range(200)]
codes = [f"{i:012b}".replace("0", ".").replace("1", "-") for i in range(200)]
character_of = dict(zip(codes, characters))


def hear(exercise):
    heard, code, dot = "", "", exercise["timing"]["dot_ms"]
    for pulse in exercise["signal"]:
        code += {dot: ".", 3 * dot: "-"}[pulse["tone_ms"]]
        if pulse["silence_ms"] > dot:
            heard, code = heard + character_of[code], ""
    assert set(heard) <= set(exercise["characters"])
    return heard


def practice(token, course, to_typed, status=200):
    exercise = call(token, "GET", f"{course}/exercise")
    path = f"{course}/exercises/{exercise['id']}/copy"
    return call(token, "POST", path, {"text": to_typed(hear(exercise))}, status)


def add_largest_course(admin):
    draft = {"title": characters[0] * 100, "alphabet": dict(zip(characters, codes)),
             "teaching_order": "".join(characters), "character_wpm": 80, "effective_wpm": 3}
    course = "/courses/" + call(admin, "POST", "/courses", draft, 201)["id"]
    rng = random.Random(1)
    for number in range(20):
        words = ["".join(rng.choices(characters[:2], k=30)) for _ in range(5000)]
        call(admin, "PUT", f"{course}/word-lists/{number}", {"words": words})
    call(admin, "PUT", f"{course}/word-lists/0", {"words": words + [characters[0]]}, 400)
    call(admin, "PUT", f"{course}/word-lists/0", {"words": ["x" * 1_900_000]}, 400)
    call(admin, "PUT", f"{course}/word-lists/20", {"words": words}, 409)
    assert len(call(admin, "GET", f"{course}/word-lists/19")["words"]) == 5000
    return course


def revise_largest_course(admin, course):
    """Only one of its learners has met the last character."""
    draft = call(admin, "GET", course)
    del draft["id"]
    call(admin, "PUT", course, draft | {"title": "Revised"})
    call(admin, "PUT", course, draft | {"alphabet": draft["alphabet"] | {characters[199]: "."}}, 409)
    call(admin, "PUT", course, draft | {"alphabet": draft["alphabet"] | {"E": "."}}, 400)


def enrol(name, course):
    token = call(None, "POST", "/join", login(name))["token"]
    call(token, "POST", f"{course}/enrolment", status=201)
    return token


def finish_course(course):
    """Drops one character from every exercise, which still passes each of them. It's always the
    newest, which is sent too often for that to make it shaky."""
    token = enrol("ann", course)
    for _ in range(198 + 77):
        marked = practice(token, course, lambda heard: heard.replace(max(heard), "", 1))
        assert marked["result"]["mistakes"] == 1
    assert practice(token, course, lambda heard: heard)["next"]["action"] == "review"
    card = call(token, "GET", f"{course}/progress")["report_card"]
    assert [entry["character"] for entry in card] == characters
    choose_every_speed(token, course)


def choose_every_speed(token, course):
    exercise = call(token, "GET", f"{course}/exercise")
    for wpm in range(3, 81):
        chosen = call(token, "PUT", f"{course}/spacing", {"effective_wpm": wpm})
        assert (chosen["effective_wpm"], chosen["timing"]["dot_ms"]) == (wpm, 15)
        assert hear(chosen) == hear(exercise)
    call(token, "PUT", f"{course}/spacing", {"effective_wpm": 81}, 400)


def type_longest_copies(name, course):
    token = enrol(name, course)
    practice(token, course, lambda _: characters[0] * 501, 400)
    for _ in range(21):
        practice(token, course, lambda _: characters[199] * 500)
    call(token, "PUT", f"{course}/spacing", {"effective_wpm": 3})
    call(token, "PUT", f"{course}/spacing", {"effective_wpm": 4}, 409)


server = start(**admin_settings)
try:
    admin = call(None, "POST", "/login", login("elmer"))["token"]
    course = add_largest_course(admin)
    with ThreadPoolExecutor(4) as pool:
        jobs = [pool.submit(finish_course, course)]
        jobs += [pool.submit(type_longest_copies, f"typist{i}", course) for i in range(20)]
        for job in jobs:
            job.result()
    report = call(admin, "GET", f"{course}/learners?limit=200")
    assert sorted(learner["copies"] for learner in report["learners"]) == [21] * 20 + [276]
    tallies = call(admin, "GET", f"{course}/characters")["characters"]
    assert [tally["character"] for tally in tallies[2:]] == characters[2:]
    assert [(it["learners"], it["shaky"]) for it in tallies] == [(21, 20)] * 2 + [(1, 0)] * 198
    revise_largest_course(admin, course)
    assert len(call(admin, "GET", f"{course}/learners/{report['learners'][9]['id']}")["recent"]) == 20

    server.kill()
    server.wait()
    server = start(**admin_settings)
    assert call(admin, "GET", f"{course}/learners?limit=200") == report
    server.terminate()
    assert server.wait(30) == 0
finally:
    server.kill()

for route, seconds in slowest.items():
    print(f"{seconds * 1000:6.0f} ms at worst: {route}")
