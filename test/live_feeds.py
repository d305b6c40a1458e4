#!/usr/bin/env -S python3 -B
"""Runs the built program, $PROGRAM, against real feeds on the real clock."""
import json
from collections import Counter

from harness import DEMO, PORT, demo_answers, listed_model, lone_families, recorded_draft, replay, run_file, serve


def test_demo():
    serve(PORT, demo_answers())
    center = json.loads((DEMO / "center.json").read_text().replace("8099", str(PORT)))
    draft, overrun = recorded_draft(center, 8, "--out", "draft.txt")
    assert -0.1 < overrun < 5, overrun
    for expected in [
        "4 new, 2 standing in, 1 missing",
        "SPLIT at hours 72, 96, 120",
        "BOREAS* (boreas family, weight 3): the run of 2027-09-14 06:00 stands in",
        "was refused: it moves at",
        "got no answer from its feed by the cutoff",
    ]:
        assert expected in draft, f"no {expected!r} in\n{draft}"

    what_if = replay("record.json", "--without", "BOREAS", "--without-family", "drift")
    assert what_if.returncode == 0 and what_if.stdout.startswith("WHAT-IF"), what_if
    assert "0 standing in, 1 missing, 2 set aside." in what_if.stdout


def test_many_models():
    """Half of 200 models are late, and their families have from 1 to 110 members."""

    def answer(model, age):
        number = int(model)
        return None if age == 0 and number % 2 else run_file(model, age, number % 7, 17, 132)

    serve(PORT + 1, answer)
    families = {}
    for number in range(200):
        model = listed_model(str(number), PORT + 1)
        families.setdefault(min(int(number**0.5), 9) if number < 90 else 10, []).append(model)
    listed = [{"name": f"f{n}", "weight": n + 1, "models": models} for n, models in families.items()]

    printed, overrun = recorded_draft({"families": listed}, 12, "--json")
    draft = json.loads(printed)
    assert overrun < 5, overrun
    assert [model["standing"] for model in draft["models"]] == ["new_run", "stand_in"] * 100
    for hour in draft["hours"]:
        [group] = hour["groups"]
        members = group["members"]
        assert sorted(int(member["model"]) for member in members) == list(range(200))
        for family in listed:
            total = sum(member["weight"] for member in members if member["family"] == family["name"])
            assert -0.001 < total - family["weight"] < 1e-9, (family["name"], total)
        whole = sum(member["weight"] for member in members)
        for axis in ["lat", "lon"]:
            mean = sum(member["weight"] * member["position"][axis] for member in members) / whole
            assert abs(group["position"][axis] - mean) < 0.000501, (hour["hour"], axis)


def test_many_models_that_split():
    """An ensemble of 194 fans out between three heavy pairs, and half of the models are late."""
    turns = {f"heavy{n}": turn for n, turn in enumerate([-25, -24, 0, 1, 24, 25])}
    turns |= {f"light{n}": -25 + n / 4 for n in range(194)}
    late = set(list(turns)[::2])

    def answer(model, age):
        return None if age == 0 and model in late else run_file(model, age, turns[model], 17, 132)

    serve(PORT + 2, answer)
    names = list(turns)
    listed = lone_families(names[:6], PORT + 2, weight=10)
    listed.append({"name": "ensemble", "weight": 1, "models": [listed_model(name, PORT + 2) for name in names[6:]]})

    printed, overrun = recorded_draft({"families": listed}, 12, "--json")
    assert -0.1 < overrun < 1, overrun
    last = json.loads(printed)["hours"][-1]
    groups = [[member["model"] for member in group["members"]] for group in last["groups"]]
    assert sorted(sum(groups, [])) == sorted(turns)
    heavy = sorted([name for name in group if name.startswith("heavy")] for group in groups)
    assert heavy == [["heavy0", "heavy1"], ["heavy2", "heavy3"], ["heavy4", "heavy5"]], heavy


def test_many_models_that_publish_as_they_go():
    """Each request finds a new run two days longer, and the older runs are whole from the start."""
    asked = Counter()

    def answer(model, age):
        asked[model, age] += 1
        return run_file(model, age, 0, 17, 132 if age else 48 * asked[model, age])

    serve(PORT + 3, answer)
    names = [str(n) for n in range(200)]
    center = {"families": lone_families(names, PORT + 3), "rules": {"poll_seconds": 1}}
    printed, overrun = recorded_draft(center, 30, "--json")
    draft = json.loads(printed)
    assert overrun < -5, overrun
    assert [model["run"]["last_hour"] for model in draft["models"]] == [144] * 200
    assert [group["families"] for group in draft["hours"][-1]["groups"]] == [200]
    assert [asked[name, 0] for name in names] == [3] * 200


test_demo()
test_many_models()
test_many_models_that_split()
test_many_models_that_publish_as_they_go()
