#!/usr/bin/env python3
"""Runs the built program, $PROGRAM, while nobody reads its standard error."""
import json
import os
import pty
import subprocess
import sys
import termios
import time
from datetime import datetime, timezone
from pathlib import Path

sys.dont_write_bytecode = True
sys.path.insert(0, str(Path(__file__).resolve().parent.parent / "demo"))
import feeds

PORT = int(os.environ["PORT"])


def answer(model, age):
    """A model's name says what its feed does."""
    is_missing = model == "absent" or (model == "late" and age == 0)
    return None if is_missing else feeds.run_file(model, age, 0, 17, 132)


def advisory(other_model, stderr, *more):
    """Runs it with a prompt model and one other. It has to end within 5 s of its cutoff."""
    families = [
        {"name": name, "weight": 1, "models": [{"name": name, "feed": f"http://127.0.0.1:{PORT}/{name}"}]}
        for name in ["prompt", other_model]
    ]
    Path("center.json").write_text(json.dumps({"families": families}))
    Path("draft.txt").unlink(missing_ok=True)
    cutoff = datetime.fromtimestamp(time.time() + 2, timezone.utc)
    return subprocess.run(
        [os.environ["PROGRAM"], "center.json", "--storm", "AL09", "--time", "2027-09-14T12:00:00Z",
         "--lat", "24.5", "--lon", "-71.2", "--cutoff", cutoff.isoformat(), *more],
        stdout=subprocess.PIPE, stderr=stderr, text=True, timeout=2 + 5,
    )


def paused_terminal():
    """It's as if Ctrl-S had been pressed."""
    _, terminal = pty.openpty()
    termios.tcflow(terminal, termios.TCOOFF)
    return terminal


def test_paused_terminal():
    run = advisory("late", paused_terminal(), "--out", "draft.txt")
    assert run.returncode == 0
    assert "1 new, 1 standing in, 0 missing" in Path("draft.txt").read_text()


feeds.serve(PORT, answer)
test_paused_terminal()
