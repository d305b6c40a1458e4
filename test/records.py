#!/usr/bin/env -S python3 -B
"""Tries the built program's records, $PROGRAM, with real pipes and links, and at a large size."""
import json
import os
from pathlib import Path

from harness import PORT, advisory, lone_families, replay

# Nothing is serving its feeds.
CENTER = {"families": lone_families("ab", PORT)}


def test_a_draft_that_cannot_be_printed_is_still_recorded():
    reader, closed_pipe = os.pipe()
    os.close(reader)
    for file, stdout in [("closed.json", closed_pipe), ("full.json", os.open("/dev/full", os.O_WRONLY))]:
        run = advisory(CENTER, 1, "--record", file, stdout=stdout)
        assert run.returncode == 3 and "couldn't be printed" in run.stderr, run
        assert "0 new, 0 standing in, 2 missing" in replay(file).stdout


def test_other_names_for_the_draft():
    os.mkdir("folder")
    os.symlink("folder", "link")
    for name in ["link/draft.txt", "folder/../folder/draft.txt", os.path.abspath("folder/draft.txt")]:
        run = advisory(CENTER, 1, "--out", "folder/draft.txt", "--record", name)
        assert run.returncode == 2 and "same file" in run.stderr, run


def test_a_name_that_cannot_be_saved_costs_no_draft():
    for name in ["x" * 300, "center.json/record.json", "missing/record.json"]:
        run = advisory(CENTER, 1, "--record", name)
        assert run.returncode == 3 and run.stdout.startswith("DRAFT"), run


def test_a_large_record():
    """Each of 2,000 models publishes its run in 20 pieces, and its feed is down between them."""
    start = "2027-09-14T12:00:00Z"
    replies = []
    for piece in range(1, 21):
        for n in range(2000):
            heading = {"model": f"m{n}", "start": start, "arrived": f"2027-09-14T14:{piece:02}:00Z"}
            points = [{"hour": 6 * i, "lat": 20 + i / 2, "lon": -60 - i * (n % 9) / 100} for i in range(piece + 1)]
            replies += [heading | {"reason": f"couldn't be fetched: status {500 + piece}"}, heading | {"points": points}]
    families = [{"name": f"f{n}", "weight": 1, "models": [f"m{n + i}" for i in range(0, 2000, 10)]} for n in range(10)]
    Path("large.json").write_text(json.dumps({
        "storm": "AL09", "time": start, "observed": {"lat": 20, "lon": -60},
        "cutoff": "2027-09-14T15:00:00Z", "families": families, "replies": replies,
    }))

    run = replay("large.json", "--cutoff", "2027-09-14T14:16:00Z", "--without-family", "f3", timeout=50)
    assert run.returncode == 0 and "1800 new, 0 standing in, 0 missing, 200 set aside." in run.stdout, run.stderr
    assert run.stdout.count("It ends at hour 96.") == 1800

    # Of each family's 200 models, f0 has one favored, f1 has 99 and f2 has them all.
    favored = [0] + list(range(1, 990, 10)) + list(range(2, 2000, 10))
    run = replay("large.json", "--json", *[word for n in favored for word in ["--favor", f"m{n}"]], timeout=50)
    assert run.returncode == 0 and run.stdout.count('"favored":true') == 300, run.stderr
    for hour in json.loads(run.stdout)["hours"]:
        shares = {member["model"]: member["weight"] for group in hour["groups"] for member in group["members"]}
        assert [shares[f"m{n}"] for n in [0, 10, 1, 991, 2, 3]] == [0.5, 0.002512, 0.00505, 0.00495, 0.005, 0.005]


test_a_draft_that_cannot_be_printed_is_still_recorded()
test_other_names_for_the_draft()
test_a_name_that_cannot_be_saved_costs_no_draft()
test_a_large_record()
