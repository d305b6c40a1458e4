"""What the scripts share: running the built program, $PROGRAM, and the demo's invented feeds."""
import json
import os
import subprocess
import sys
import time
from datetime import datetime, timezone
from pathlib import Path

PROGRAM = os.environ["PROGRAM"]
PORT = int(os.environ["PORT"])
DEMO = Path(__file__).resolve().parent.parent / "demo"

sys.path.insert(0, str(DEMO))
from feeds import demo_answers, run_file, serve  # The scripts import these from here.


def listed_model(name, port):
    return {"name": name, "feed": f"http://127.0.0.1:{port}/{name}"}


def lone_families(names, port, weight=1):
    """Each model is its own family."""
    return [{"name": name, "weight": weight, "models": [listed_model(name, port)]} for name in names]


def advisory(center, seconds, *more, stdout=subprocess.PIPE, stderr=subprocess.PIPE, grace=30):
    """Runs it with this center's file, and a cutoff so many seconds from now.

    It has to end within `grace` seconds of that cutoff. The result's `overrun` is how long after it did.
    """
    Path("center.json").write_text(json.dumps(center))
    cutoff = time.time() + seconds
    run = subprocess.run(
        [PROGRAM, "center.json", "--storm", "AL09", "--time", "2027-09-14T12:00:00Z",
         "--lat", "24.5", "--lon", "-71.2",
         "--cutoff", datetime.fromtimestamp(cutoff, timezone.utc).isoformat(), *more],
        stdout=stdout, stderr=stderr, text=True, timeout=seconds + grace,
    )
    run.overrun = time.time() - cutoff
    return run


def replay(file, *more, timeout=30):
    return subprocess.run([PROGRAM, "--replay", file, *more], capture_output=True, text=True, timeout=timeout)


def recorded_draft(center, seconds, *more):
    """Returns the draft, and how long after its cutoff the program ended.

    It has to have a position, and a replay of its record, record.json, has to give the same draft.
    """
    Path("record.json").unlink(missing_ok=True)
    run = advisory(center, seconds, "--record", "record.json", *more)
    assert run.returncode == 0, run.stderr
    draft = Path(more[more.index("--out") + 1]).read_text() if "--out" in more else run.stdout

    again = replay("record.json", *[option for option in more if option == "--json"])
    assert again.returncode == 0 and again.stdout == draft, again
    return draft, run.overrun
