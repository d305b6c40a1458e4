#!/usr/bin/env -S python3 -B
"""Runs the built program, $PROGRAM, while nobody reads its standard error."""
import contextlib
import os
import pty
import socket
import subprocess
import termios
from pathlib import Path

from harness import PORT, advisory, lone_families, run_file, serve


def answer(model, age):
    """A model's name says what its feed does."""
    is_missing = model == "absent" or (model == "late" and age == 0)
    return None if is_missing else run_file(model, age, 0, 17, 132)


def run_with(other_model, stderr, *more):
    """Runs it with a prompt model and one other. It has to end within 5 s of its cutoff."""
    Path("draft.txt").unlink(missing_ok=True)
    center = {"families": lone_families(["prompt", other_model], PORT)}
    return advisory(center, 2, *more, stderr=stderr, grace=5)


def paused_terminal():
    """It's as if Ctrl-S had been pressed."""
    _, terminal = pty.openpty()
    termios.tcflow(terminal, termios.TCOOFF)
    return terminal


def filled(descriptor):
    os.set_blocking(descriptor, False)
    with contextlib.suppress(BlockingIOError):
        while True:
            os.write(descriptor, b"." * 512)
    os.set_blocking(descriptor, True)
    return descriptor


def full_pipe():
    _, writer = os.pipe()
    return filled(writer)


def full_socket():
    _, writer = [end.detach() for end in socket.socketpair()]
    return filled(writer)


def closed_pipe():
    reader, writer = os.pipe()
    os.close(reader)
    return writer


def full_disk():
    return os.open("/dev/full", os.O_WRONLY)


def outcome(run):
    """Returns the exit code, and what was printed and saved, without the line that has the cutoff."""
    saved = Path("draft.txt").read_text() if Path("draft.txt").exists() else ""
    return run.returncode, *(
        [line for line in draft.splitlines() if "Runs at the cutoff" not in line]
        for draft in [run.stdout, saved]
    )


def test_paused_terminal():
    run = run_with("late", paused_terminal(), "--out", "draft.txt")
    assert run.returncode == 0
    assert "1 new, 1 standing in, 0 missing" in Path("draft.txt").read_text()


def test_standard_error_never_changes_the_outcome():
    Path("taken.txt").touch()
    for code, said, other_model, *more in [
        (0, "ready: the run of 2027-09-14 12:00 has arrived\n", "ready"),
        (0, "late: the run of 2027-09-14 12:00 wasn't published", "late", "--out", "draft.txt"),
        (1, "advisory: the draft has no combined position", "absent"),
        (2, 'advisory: "taken.txt" already exists', "ready", "--out", "taken.txt"),
        (3, "advisory: the draft couldn't be saved", "ready", "--out", "nowhere/draft.txt"),
    ]:
        heard = run_with(other_model, subprocess.PIPE, *more)
        assert heard.returncode == code and said in heard.stderr, heard
        expected = outcome(heard)
        for stalled in [paused_terminal, full_pipe, full_socket, closed_pipe, full_disk]:
            assert outcome(run_with(other_model, stalled(), *more)) == expected, (code, stalled)


serve(PORT, answer)
test_standard_error_never_changes_the_outcome()
test_paused_terminal()
