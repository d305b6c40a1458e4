#!/usr/bin/env -S python3 -B
"""Runs the built program, $PROGRAM, against real servers that don't answer every request."""
import threading
import time
from collections import Counter

from harness import PORT, lone_families, recorded_draft, run_file, serve


def test_requests_that_stall():
    """Of 100 models, half stall on the first request for the new run, and half on every one."""
    asked = Counter()

    def answer(model, age):
        asked[model, age] += 1
        if age == 0 and (model.startswith("always") or asked[model, age] == 1):
            time.sleep(60)
        return run_file(model, age, 0, 17, 132)

    serve(PORT, answer)
    models = [f"{kind}{n}" for kind in ["once", "always"] for n in range(50)]
    draft, overrun = recorded_draft({"families": lone_families(models, PORT)}, 10)
    assert "50 new, 50 standing in, 0 missing" in draft, draft
    assert -0.1 < overrun < 5, overrun
    assert [asked[model, 0] for model in models] == [2] * 100


def test_a_rate_limit():
    """The server answers ten requests a second, and the first 12 of its 24 models are late."""
    answered, lock = [], threading.Lock()

    def answer(model, age):
        with lock:
            if len(answered) >= 10 and time.monotonic() - answered[-10] < 1:
                return 429
            answered.append(time.monotonic())
        return None if age == 0 and int(model[1:]) < 12 else run_file(model, age, 0, 17, 132)

    serve(PORT + 1, answer)
    families = lone_families([f"M{n}" for n in range(24)], PORT + 1)
    draft, overrun = recorded_draft({"families": families, "rules": {"poll_seconds": 2}}, 30)
    assert "12 new, 12 standing in, 0 missing" in draft, draft
    assert -0.1 < overrun < 5, overrun


test_requests_that_stall()
test_a_rate_limit()
