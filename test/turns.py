#!/usr/bin/env python3
"""Keeps an index busy with the built program, $PROGRAM, and sees that nobody is left behind."""
import time
from concurrent.futures import ThreadPoolExecutor

from common import run, save_sequence

SECONDS = 8
SEARCH = "find all --or odd all odd --count".split()
WORKERS = [["add", "new", str(n)] for n in range(12)] + [SEARCH] * 3

# A command can be passed while it starts or exits, when it isn't waiting, so this only counts those
# that came this much later and ended this much sooner.
MARGIN = 0.5


def repeat(arguments, end):
    """Runs the command again and again, and returns when each run began and ended."""
    runs = []
    while (began := time.monotonic()) < end:
        run(*arguments)
        runs.append((began, time.monotonic(), arguments[0]))
    return runs


run("init")
for tag, step in [("all", 1), ("odd", 2)]:
    run("add", tag, "-", input_file=save_sequence(20_000_000, step))

end = time.monotonic() + SECONDS
with ThreadPoolExecutor(len(WORKERS)) as pool:
    runs = sum(pool.map(lambda arguments: repeat(arguments, end), WORKERS), [])

for began, ended, name in runs:
    if ended - began > 2 * MARGIN:
        passed_by = sum(began + MARGIN < b and e < ended - MARGIN for b, e, _ in runs)
        assert passed_by <= len(WORKERS), f"{name} was passed by {passed_by} later commands"

print(f"the slowest of {len(runs)} commands took {max(e - b for b, e, _ in runs):.2f} s")
