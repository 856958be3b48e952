#!/usr/bin/env python3
"""Kills the built program, $PROGRAM, as it drains, while other runs search and add."""
import os
import random
import time
from concurrent.futures import ThreadPoolExecutor
from threading import Event

from common import has_journal, kill, kill_beside_journal, run, save_input, start

ROUNDS = 30


def lines(numbers):
    return "".join(f"{number}\n" for number in sorted(numbers))


def kill_drain(waits_for_journal):
    drain = start("drain")
    if waits_for_journal:
        kill_beside_journal(drain)
    else:
        time.sleep(random.uniform(0, 0.02))
        kill(drain)


def keep_searching(expected, stop):
    all_lines = expected.splitlines(keepends=True)
    last_page = "".join(reversed(all_lines[-50:]))
    while not stop.is_set():
        assert run("find", "large") == expected, "a search differed during a drain"
        assert run("find", "large", "--reverse", "--limit", "50") == last_page, "a page differed"
        assert run("find", "large", "--count") == f"{len(all_lines)}\n", "a count differed"


random.seed(1)
large = {random.getrandbits(62) for _ in range(100_000)}
run("init")
os.umask(0o022)
os.chmod("idx/pages", 0o600)
run("add", "large", "-", input_file=save_input([lines(large)]))

journals_left = 0
with ThreadPoolExecutor(4) as pool:
    for turn in range(ROUNDS):
        # These fit in the pending area, and are spread over most of the tree's leaves.
        added = {random.getrandbits(62) for _ in range(200)}
        removed = set(random.sample(list(large), 200))
        changes = [f"+{n} large\n" for n in added] + [f"-{n} large\n" for n in removed]
        run("batch", input_file=save_input(changes))
        large = (large | added) - removed
        expected = lines(large)

        stop = Event()
        searchers = [pool.submit(keep_searching, expected, stop) for _ in range(2)]
        try:
            kill_drain(waits_for_journal=turn % 2 == 0)
            journals_left += has_journal()
            for entry in os.scandir("idx"):
                assert entry.stat().st_mode & 0o7777 == 0o600, f"{entry.name} isn't private"
            assert run("find", "large") == expected, "a search differed after a kill"
            run("check")
            run("drain")
        finally:
            stop.set()
        for searcher in searchers:
            searcher.result()

    list(pool.map(lambda number: run("add", "shared", str(number)), range(100)))

assert run("find", "shared") == lines(range(100)), "a change was lost to another"
assert run("find", "large") == lines(large)
print(f"{journals_left} of {ROUNDS} kills left a journal;", run("check"), end="")
