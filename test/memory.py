#!/usr/bin/env python3
"""Checks that $PROGRAM finishes a killed change in the memory that the change itself takes."""
import os
import shutil
import subprocess

COMMAND = [os.environ["PROGRAM"], "idx"]
SLACK_MB = 4


def start(*arguments):
    with open("input") as stdin:
        return subprocess.Popen(COMMAND + list(arguments), stdin=stdin, stdout=subprocess.DEVNULL)


def peak_mb(*arguments):
    _, status, usage = os.wait4(start(*arguments).pid, 0)
    assert status == 0, f"{arguments} failed"
    return usage.ru_maxrss // 1024


def restore(copy):
    shutil.rmtree("idx")
    shutil.copytree(copy, "idx")


def kill_beside_journal(*arguments):
    """The change may get done before the kill, so this can take a few tries."""
    for _ in range(20):
        restore("before")
        change = start(*arguments)
        while change.poll() is None and not os.path.exists("idx/journal"):
            pass
        change.kill()
        change.wait()
        if os.path.exists("idx/journal"):
            return
    raise AssertionError("no kill left a journal")


def write_input(lines):
    with open("input", "w") as file:
        file.writelines(lines)


def summary():
    return subprocess.run(COMMAND + ["check"], stdout=subprocess.PIPE, check=True).stdout


def try_change(name, arguments, lines):
    """Makes the change, and tries each way of finishing it after a kill."""
    write_input(lines)
    shutil.copytree("idx", "before")
    needed, expected = peak_mb(*arguments), summary()
    kill_beside_journal(*arguments)
    os.rename("idx", "killed")
    os.mkdir("idx")

    # Whoever runs the change again has its input in memory while the journal is finished.
    for finisher in [["add", "x", "1"], ["remove", "x", "1"], arguments, ["drain"]]:
        restore("killed")
        used = peak_mb(*finisher)
        assert not os.path.exists("idx/journal")
        if used > needed + SLACK_MB:
            failures.append(f"{name} took {needed} MB, and finishing it by {finisher[0]} {used} MB")

    assert summary() == expected, f"{name} wasn't made whole"
    shutil.rmtree("before")
    shutil.rmtree("killed")


def spread(count):
    """Returns record numbers that are far apart, and so take about six bytes each."""
    return (f"{n << 40}\n" for n in range(count))


failures = []
subprocess.run(COMMAND + ["init"], check=True)
try_change("a page for each tag", ["batch"], (f"+{n} t{n % 10_000}\n" for n in range(400_000)))
try_change("a record for each page", ["batch"], (f"+{400_000 + n} t{n}\n" for n in range(10_000)))
try_change("freeing pages", ["batch"], (f"-{n} t{n % 10_000}\n" for n in range(400_000)))
try_change("long tags", ["batch"], (f"+1 {n:0900}\n" for n in range(20_000)))
try_change("a long list", ["add", "long", "-"], spread(3_000_000))
assert not failures, "\n".join(failures)
