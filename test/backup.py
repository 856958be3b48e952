#!/usr/bin/env python3
"""Follows README.md's steps for backing up and restoring, with the built program, $PROGRAM."""
import re
import subprocess
from concurrent.futures import ThreadPoolExecutor
from functools import partial
from threading import Event

from common import README, leave_journal, put_on_path, run, save_sequence

SECTION = re.search(r"^## Backing up and restoring\n(.*?)^## ", README.read_text(), re.M | re.S)
assert SECTION, "README.md has no steps for backing up and restoring"
BACK_UP, RESTORE = re.findall(r"(?:^    .*\n)+", SECTION[1], re.M)

put_on_path()


def shell(commands):
    return subprocess.check_output(commands, shell=True, text=True)


def fails(commands):
    return subprocess.run(commands, shell=True, capture_output=True).returncode != 0


def kill_removal(last):
    """Leaves the journal of a removal of the records up to `last`."""
    records = save_sequence(last)
    add_back = partial(run, "add", "a", "-", input_file=records)
    leave_journal("remove", "a", "-", input_file=records, reset=add_back)


def start_afresh(is_linked=False):
    shell("rm -rf idx idx.* backup real")
    shell("tagindex real init && ln -s real idx" if is_linked else "tagindex idx init")
    run("add", "a", "-", input_file=save_sequence(2_000_000))


def expect_count(count):
    assert run("find", "a", "--count") == f"{count}\n"
    run("check")


# Neither a later change nor its journal gets into what's restored.
for is_linked in [False, True]:
    start_afresh(is_linked)
    shell(BACK_UP)
    kill_removal(1_000_000)
    assert fails(BACK_UP), "a backup was made over another"
    shell(RESTORE)
    expect_count(2_000_000)

# A journal that was there is part of the backup, and the index needn't be there to restore it.
start_afresh()
kill_removal(1_000_000)
shell(BACK_UP)
shell("rm -r idx")
shell(RESTORE)
expect_count(1_000_000)

# A damaged backup doesn't replace the index.
shell("rm -r backup/journal backup/pages && head -c 4096 idx/pages > backup/pages")
assert fails(RESTORE)
expect_count(1_000_000)


def keep_changing(stop):
    while not stop.is_set():
        shell("seq 1000000 | tagindex idx remove a -; seq 1000000 | tagindex idx add a -")


# A backup of an index that's in use is as of one moment.
start_afresh()
stop = Event()
with ThreadPoolExecutor(1) as pool:
    changer = pool.submit(keep_changing, stop)
    try:
        for _ in range(30):
            shell(BACK_UP)
            assert shell("tagindex backup find a --count") in ["1000000\n", "2000000\n"]
            shell("rm -r backup")
    finally:
        stop.set()
    changer.result()
