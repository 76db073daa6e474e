#!/usr/bin/env python3
"""Opens data from before there were tries or marks.

The last build without them wrote before_tries.tar.gz. It has the sample, and a fault "Cut wire"
whose only symptom is a blank screen, which gives "Reseat the thermostat" a caution in both guides.
"""
import pathlib
import subprocess

from built_server import run, send

HEATING, BLANK = "06649bacc1fde450f135329996b8cc42", "06649bacc1fde3f08be7bc109ef11c99"
STEPS = {
    "nyy": ("Reset the circuit breaker", False),
    "nyny": ("Replace the batteries", False),
    "nynn": ("Reseat the thermostat", True),
}


def main(admin):
    known = send("faults/whole_catalog", admin)
    assert [remedy["is_safe_to_try"] for remedy in known["remedies"].values()] == [False] * 9
    assert [fault["is_dangerous"] for fault in known["faults"].values()] == [False] * 12
    assert [guide["id"] for guide in send("help/list")] == [HEATING, BLANK]
    assert [guide["caution_count"] for guide in send("guides/list", admin)] == [1, 1, 0]
    for id in (HEATING, BLANK):
        for answers, expected in STEPS.items():
            visit = send("help/step", id=id, edition=1, answers=answers)
            page = visit["page"]
            assert (page["screen"]["remedy"]["name"], page["has_caution"]) == expected, visit
            assert not visit["was_updated"] and len(page["answered"]) == len(answers), visit


subprocess.run(["tar", "-xzf", pathlib.Path(__file__).with_name("before_tries.tar.gz")], check=True)
run(main)
