#!/usr/bin/env python3
"""Follows README.md's steps for backing up and restoring, with the built program, $PROGRAM."""
import os
import re
import subprocess
from concurrent.futures import ThreadPoolExecutor
from pathlib import Path
from threading import Event

README = (Path(__file__).resolve().parent.parent / "README.md").read_text()
SECTION = re.search(r"^## Backing up and restoring\n(.*?)^## ", README, re.M | re.S)
assert SECTION, "README.md has no steps for backing up and restoring"
BACK_UP, RESTORE = re.findall(r"(?:^    .*\n)+", SECTION[1], re.M)

os.mkdir("bin")
os.symlink(os.environ["PROGRAM"], "bin/tagindex")
os.environ["PATH"] = f"{os.path.abspath('bin')}:{os.environ['PATH']}"


def shell(commands):
    return subprocess.check_output(commands, shell=True, text=True)


def fails(commands):
    return subprocess.run(commands, shell=True, capture_output=True).returncode != 0


def kill_removal(last):
    """Leaves the journal of a removal of the records up to `last`. That can take a few tries."""
    shell(f"seq {last} > records")
    for _ in range(200):
        shell("tagindex idx add a - < records")
        with open("records") as records:
            removal = subprocess.Popen("tagindex idx remove a -".split(), stdin=records)
        while removal.poll() is None and not os.path.exists("idx/journal"):
            pass
        removal.kill()
        removal.wait()
        if os.path.exists("idx/journal"):
            return
    raise AssertionError("no kill left a journal")


def start_afresh(is_linked=False):
    shell("rm -rf idx idx.* backup real")
    shell("tagindex real init && ln -s real idx" if is_linked else "tagindex idx init")
    shell("seq 2000000 | tagindex idx add a -")


def expect_count(count):
    assert shell("tagindex idx find a --count") == f"{count}\n"
    shell("tagindex idx check")


# Neither a later change nor its journal gets into what's restored.
for is_linked in [False, True]:
    start_afresh(is_linked)
    shell(BACK_UP)
    kill_removal(1_000_000)
    assert fails(BACK_UP), "a backup was made over another"
    shell(RESTORE)
    expect_count(2_000_000)

# A journal that was there is part of the backup, and the index needn't be there to restore it.
start_afresh()
kill_removal(1_000_000)
shell(BACK_UP)
shell("rm -r idx")
shell(RESTORE)
expect_count(1_000_000)

# A damaged backup doesn't replace the index.
shell("rm -r backup/journal backup/pages && head -c 4096 idx/pages > backup/pages")
assert fails(RESTORE)
expect_count(1_000_000)


def keep_changing(stop):
    while not stop.is_set():
        shell("seq 1000000 | tagindex idx remove a -; seq 1000000 | tagindex idx add a -")


# A backup of an index that's in use is as of one moment.
start_afresh()
stop = Event()
with ThreadPoolExecutor(1) as pool:
    changer = pool.submit(keep_changing, stop)
    try:
        for _ in range(30):
            shell(BACK_UP)
            assert shell("tagindex backup find a --count") in ["1000000\n", "2000000\n"]
            shell("rm -r backup")
    finally:
        stop.set()
    changer.result()
