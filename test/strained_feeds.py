#!/usr/bin/env python3
"""Runs the built program, $PROGRAM, against real servers that don't answer every request."""
import json
import os
import subprocess
import sys
import threading
import time
from collections import Counter
from datetime import datetime, timezone
from pathlib import Path

sys.dont_write_bytecode = True
sys.path.insert(0, str(Path(__file__).resolve().parent.parent / "demo"))
import feeds

PROGRAM = os.environ["PROGRAM"]
PORT = int(os.environ["PORT"])


def advisory(port, models, seconds, **rules):
    """Returns the draft, and how long after its cutoff it came. A replay has to give the same one."""
    families = [
        {"name": name, "weight": 1, "models": [{"name": name, "feed": f"http://127.0.0.1:{port}/{name}"}]}
        for name in models
    ]
    Path("center.json").write_text(json.dumps({"families": families, "rules": rules}))
    Path("record.json").unlink(missing_ok=True)
    cutoff = time.time() + seconds
    run = subprocess.run(
        [PROGRAM, "center.json", "--storm", "AL09", "--time", "2027-09-14T12:00:00Z",
         "--lat", "24.5", "--lon", "-71.2", "--record", "record.json",
         "--cutoff", datetime.fromtimestamp(cutoff, timezone.utc).isoformat()],
        capture_output=True, text=True, timeout=seconds + 30,
    )
    overrun = time.time() - cutoff
    assert run.returncode == 0, run.stderr
    assert subprocess.check_output([PROGRAM, "--replay", "record.json"], text=True, timeout=30) == run.stdout
    return run.stdout, overrun


def test_requests_that_stall():
    """Of 100 models, half stall on the first request for the new run, and half on every one."""
    asked = Counter()

    def answer(model, age):
        asked[model, age] += 1
        if age == 0 and (model.startswith("always") or asked[model, age] == 1):
            time.sleep(60)
        return feeds.run_file(model, age, 0, 17, 132)

    feeds.serve(PORT, answer)
    models = [f"{kind}{n}" for kind in ["once", "always"] for n in range(50)]
    draft, overrun = advisory(PORT, models, 10)
    assert "50 new, 50 standing in, 0 missing" in draft, draft
    assert -0.1 < overrun < 5, overrun
    assert [asked[model, 0] for model in models] == [2] * 100


def test_a_rate_limit():
    """The server answers ten requests a second, and the first 12 of its 24 models are late."""
    answered, lock = [], threading.Lock()

    def answer(model, age):
        with lock:
            if len(answered) >= 10 and time.monotonic() - answered[-10] < 1:
                return 429
            answered.append(time.monotonic())
        return None if age == 0 and int(model[1:]) < 12 else feeds.run_file(model, age, 0, 17, 132)

    feeds.serve(PORT + 1, answer)
    draft, overrun = advisory(PORT + 1, [f"M{n}" for n in range(24)], 30, poll_seconds=2)
    assert "12 new, 12 standing in, 0 missing" in draft, draft
    assert -0.1 < overrun < 5, overrun


test_requests_that_stall()
test_a_rate_limit()
