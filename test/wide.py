#!/usr/bin/env python3
"""Checks that searches by $PROGRAM take about as long with thousands of tags as with a few."""
import os
import subprocess

COMMAND = [os.environ["PROGRAM"], "idx"]

# Each record has one tag out of many, and one out of few. They're so far apart that each of the
# many tags has more than one leaf.
RECORDS = range(0, 4_800_000 << 40, 1 << 40)
MANY = [f"many{n}" for n in range(8000)]
FEW = [f"few{n}" for n in range(20)]


def add(tags):
    batch = subprocess.Popen(COMMAND + ["batch"], stdin=subprocess.PIPE, text=True)
    for at, tag in enumerate(tags):
        batch.stdin.write("".join([f"+{record} {tag}\n" for record in RECORDS[at :: len(tags)]]))
    batch.stdin.close()
    assert batch.wait() == 0


def find(terms):
    """Returns what the search prints, and the processor time that it takes."""
    search = subprocess.Popen(COMMAND + ["find"] + terms, stdout=subprocess.PIPE, text=True)
    output = search.stdout.read()
    _, status, usage = os.wait4(search.pid, 0)
    assert status == 0
    return output, usage.ru_utime


def any_of(tags):
    return tags[:1] + [f"--or={tag}" for tag in tags[1:]]


def none_of(tags):
    return [f"--not={tag}" for tag in tags]


subprocess.run(COMMAND + ["init"], check=True)
for tags in [["all"], FEW, MANY]:
    add(tags)

for search in [any_of, lambda tags: ["all"] + none_of(tags)]:
    (expected, few), (output, many) = (find(search(tags) + ["--count"]) for tags in [FEW, MANY])
    assert output == expected
    assert many <= 5 * few + 1, f"it took {many:.1f} s with many tags, and {few:.1f} s with few"
