#!/usr/bin/env python3
"""Checks that $PROGRAM finishes a killed change in the memory that the change itself takes."""
import os
import shutil
import subprocess

COMMAND = [os.environ["PROGRAM"], "idx"]
SLACK_MB = 4


def start(*arguments):
    with open("input") as stdin:
        return subprocess.Popen(COMMAND + list(arguments), stdin=stdin, stdout=subprocess.DEVNULL)


def peak_mb(*arguments):
    _, status, usage = os.wait4(start(*arguments).pid, 0)
    assert status == 0, f"{arguments} failed"
    return usage.ru_maxrss // 1024


def restore(copy):
    shutil.rmtree("idx")
    shutil.copytree(copy, "idx")


def kill_beside_journal(*arguments):
    """The change may get done before the kill, so this can take a few tries."""
    for _ in range(20):
        restore("before")
        change = start(*arguments)
        while change.poll() is None and not os.path.exists("idx/journal"):
            pass
        change.kill()
        change.wait()
        if os.path.exists("idx/journal"):
            return
    raise AssertionError("no kill left a journal")


with open("input", "w") as lines:
    lines.writelines(f"+{n} t{n % 10_000}\n" for n in range(400_000))

subprocess.run(COMMAND + ["init"], check=True)
shutil.copytree("idx", "before")
needed = peak_mb("batch")
kill_beside_journal("batch")
used = peak_mb("drain")
assert used <= needed + SLACK_MB, f"the batch took {needed} MB, and finishing it {used} MB"
