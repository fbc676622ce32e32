"""Stands in for a learner's ears: reads an exercise in the Koch course, and prints what it spells."""
import json
import pathlib
import sys

alphabet = json.loads(pathlib.Path(__file__).with_name("koch.json").read_text())["alphabet"]
character_of = {code: character for character, code in alphabet.items()}

exercise = json.load(sys.stdin)
dot_ms, code = exercise["timing"]["dot_ms"], ""
for pulse in exercise["signal"]:
    code += "." if pulse["tone_ms"] == dot_ms else "-"
    if pulse["silence_ms"] > dot_ms:
        print(character_of[code], end="")
        code = ""
print()
