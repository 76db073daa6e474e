#!/usr/bin/env python3
"""Runs the largest guides against over 500 faults on the built server, with several writers at once."""
import json
import random
import time
from concurrent.futures import ThreadPoolExecutor

from built_server import call, run, send

REFERRAL = {"end": "referral"}


def ask(symptom_id, yes, no):
    return {"ask": [{"symptom_id": symptom_id, "wording": "é" * 160, "hint": "é" * 400}, yes, no]}


def tree_of(symptoms, size):
    if size == 0:
        return REFERRAL
    half = (size - 1) // 2
    return ask(symptoms[0], tree_of(symptoms[1:], half), tree_of(symptoms[1:], size - 1 - half))


def place(step, answers):
    trail = []
    for answer in answers:
        question, yes, no = step["ask"]
        trail.append({"prompt": {"question": question}, "answer": answer})
        step = yes if answer == "yes" else no
    return {"trail": trail, "step": step}


def record_faults(admin):
    """Returns the symptoms' ids and a remedy's. No fault shows any of the first ten symptoms."""
    symptoms = [
        send("symptoms/add", admin, symptom={"name": f"S{n}", "wording": "?"}) for n in range(100)
    ]
    remedy = send("remedies/add", admin, remedy={"name": "Tap it", "instructions": "Gently."})
    chance = random.Random(1)
    for n in range(500):
        shown = chance.sample(symptoms[10:], 20)
        send("faults/add", admin, fault={"name": f"F{n}", "always": shown[:10], "sometimes": shown[10:]})
    return symptoms, remedy


def write_guide(admin, symptoms, remedy):
    """Returns the id of a draft with 200 questions, of which up to 20 are in a row."""
    root = tree_of(symptoms[10:], 188)
    for symptom_id in reversed(symptoms[:10] + symptoms[:2]):
        root = ask(symptom_id, REFERRAL, root)
    id = send("drafts/create", admin, about={"title": "Largest"})
    send("drafts/replace", admin, id=id, seen=place({"end": "unfinished"}, []), step=root)

    # Each of ten branches gets two edits at once, and exactly one of them has to be saved.
    def edit(depth):
        seen = place(root, ["no"] * depth + ["yes"])
        return call("drafts/replace", admin, id=id, seen=seen, step={"end": {"remedy": remedy}})[0]

    with ThreadPoolExecutor(8) as writers:
        statuses = list(writers.map(edit, [n // 2 for n in range(20)]))
    assert all(statuses[n : n + 2].count(200) == 1 for n in range(0, 20, 2)), statuses
    assert max(statuses) < 500, statuses
    return id


def try_the_most(admin, symptoms):
    """Publishes 15 questions and 185 tries, of which up to 20 are in a row."""
    remedies = [{"name": f"R{n}", "instructions": "é" * 2000, "is_safe_to_try": True} for n in range(16)]
    ids = [send("remedies/add", admin, remedy=remedy) for remedy in remedies]
    fault_ids = []
    for n, remedy_id in enumerate(ids):
        fault = {"name": f"V{n}", "remedy_id": remedy_id, "sometimes": symptoms[10:14]}
        fault_ids.append(send("faults/add", admin, fault=fault))

    steps = []
    for length in [16] * 11 + [9, 0, 0, 0, 0]:
        step = REFERRAL
        for remedy_id in reversed(ids[:length]):
            step = {"attempt": [remedy_id, step]}
        steps.append(step)
    for symptom_id in symptoms[10:14]:
        steps = [ask(symptom_id, yes, no) for yes, no in zip(steps[::2], steps[1::2])]
    id = send("drafts/create", admin, about={"title": "Most tries"})
    send("drafts/replace", admin, id=id, seen=place({"end": "unfinished"}, []), step=steps[0])
    send("publishing/publish", admin, seen=send("guides/one", admin, id=id)["draft"])

    # This answers "yes" four times, and so meets 16 tries that are wrong for it.
    send("faults/add", admin, fault={"name": "Fire", "always": symptoms[10:14], "is_dangerous": True})
    began = time.monotonic()
    summary = send("guides/list", admin)[1]
    print(f"The list of guides took {(time.monotonic() - began) * 1000:.1f} ms.")
    assert (summary["question_count"], summary["caution_count"]) == (200, 16), summary
    for answers in [first + "n" * tried for first in ("yyyy", "yyyn") for tried in range(17)]:
        page = send("help/step", id=id, edition=1, answers=answers)["page"]
        assert len(page["answered"]) == len(answers), answers
        assert page["has_caution"] == (answers.startswith("yyyy") and len(answers) < 20), answers

    # Once V0 is dangerous, only those who skip its remedy take it on to the other tries.
    fault = send("faults/one", admin, id=fault_ids[0])["shown"]
    send("faults/delete", admin, seen=fault)
    send("faults/add", admin, fault=fault["fault"] | {"is_dangerous": True})
    began = time.monotonic()
    for answers in ["yyyn" + first + "s" * skipped for first in "ns" for skipped in range(16)]:
        page = send("help/step", id=id, edition=1, answers=answers)["page"]
        assert "".join(it["answer"][0] for it in page["answered"]) == answers, answers
        assert page["has_caution"] == (answers.startswith("yyyns") and len(answers) < 20), answers
    print(f"A step after skips took {(time.monotonic() - began) / 32 * 1000:.1f} ms.")


def main(admin):
    symptoms, remedy = record_faults(admin)
    id = write_guide(admin, symptoms, remedy)
    draft = send("guides/one", admin, id=id)["draft"]
    assert json.dumps(draft).count(remedy) == 10

    # The ten remedies are untested until a fault has been recorded for each.
    for n in range(10):
        status, refusal, _ = call("publishing/publish", admin, seen=draft)
        assert status == 400 and "Tap it" in json.dumps(refusal), (status, refusal)
        send("faults/add", admin, fault={"name": f"T{n}", "remedy_id": remedy, "always": [symptoms[n]]})
    send("publishing/publish", admin, seen=draft)

    send("faults/add", admin, fault={"name": "New", "always": [symptoms[3]]})
    assert send("guides/list", admin)[0]["caution_count"] == 1
    began = time.monotonic()
    for answers in ["n" * depth + last for depth in range(12) for last in ("", "y")]:
        page = send("help/step", id=id, edition=1, answers=answers)["page"]
        assert page["has_caution"] == (answers == "nnny"), answers
    print(f"A customer's step took {(time.monotonic() - began) / 24 * 1000:.1f} ms.")
    try_the_most(admin, symptoms)


run(main)
