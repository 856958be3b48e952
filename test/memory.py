#!/usr/bin/env python3
"""Checks that $PROGRAM finishes a killed change in the memory that the change itself takes."""
import os
import shutil

from common import has_journal, leave_journal, measure, run, save_input

SLACK_MB = 4


def peak_mb(arguments, input_file):
    _, usage = measure(*arguments, input_file=input_file)
    return usage.ru_maxrss // 1024


def restore(copy):
    shutil.rmtree("idx")
    shutil.copytree(copy, "idx")


def try_change(name, arguments, lines):
    """Makes the change, and tries each way of finishing it after a kill."""
    input_file = save_input(lines)
    shutil.copytree("idx", "before")
    needed, expected = peak_mb(arguments, input_file), run("check")
    leave_journal(*arguments, input_file=input_file, reset=lambda: restore("before"))
    os.rename("idx", "killed")
    os.mkdir("idx")

    # Whoever runs the change again has its input in memory while the journal is finished.
    for finisher in [["add", "x", "1"], ["remove", "x", "1"], arguments, ["drain"]]:
        restore("killed")
        used = peak_mb(finisher, input_file)
        assert not has_journal()
        if used > needed + SLACK_MB:
            failures.append(f"{name} took {needed} MB, and finishing it by {finisher[0]} {used} MB")

    assert run("check") == expected, f"{name} wasn't made whole"
    shutil.rmtree("before")
    shutil.rmtree("killed")


def spread(count):
    """Returns record numbers that are far apart, and so take about six bytes each."""
    return (f"{n << 40}\n" for n in range(count))


failures = []
run("init")
try_change("a page for each tag", ["batch"], (f"+{n} t{n % 10_000}\n" for n in range(400_000)))
try_change("a record for each page", ["batch"], (f"+{400_000 + n} t{n}\n" for n in range(10_000)))
try_change("freeing pages", ["batch"], (f"-{n} t{n % 10_000}\n" for n in range(400_000)))
try_change("long tags", ["batch"], (f"+1 {n:0900}\n" for n in range(20_000)))
try_change("a long list", ["add", "long", "-"], spread(3_000_000))
assert not failures, "\n".join(failures)
