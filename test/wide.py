#!/usr/bin/env python3
"""Checks that searches by $PROGRAM take about as long with thousands of tags as with a few."""
from common import measure, run, save_input

# Each record has one tag out of many, and one out of few. They're so far apart that each of the
# many tags has more than one leaf.
RECORDS = range(0, 4_800_000 << 40, 1 << 40)
MANY = [f"many{n}" for n in range(8000)]
FEW = [f"few{n}" for n in range(20)]


def batch_for(tags):
    for at, tag in enumerate(tags):
        yield "".join([f"+{record} {tag}\n" for record in RECORDS[at :: len(tags)]])


def find(terms):
    """Returns what the search prints, and the processor time that it takes."""
    output, usage = measure("find", *terms)
    return output, usage.ru_utime


def any_of(tags):
    return tags[:1] + [f"--or={tag}" for tag in tags[1:]]


def none_of(tags):
    return [f"--not={tag}" for tag in tags]


run("init")
for tags in [["all"], FEW, MANY]:
    run("batch", input_file=save_input(batch_for(tags)))

# Each of these has the same answer with either set of tags.
SEARCHES = {
    "a group that leads": any_of,
    "a group that follows": lambda tags: [FEW[0]] + any_of(tags),
    "--not": lambda tags: ["all"] + none_of(tags[::2]),
    "a group and --not": lambda tags: any_of(tags) + none_of(tags[1::2]),
}

failures = []
for name, search in SEARCHES.items():
    for options in ["", "--reverse", "--count", "--count --reverse", "--limit 50"]:
        (expected, few), (output, many) = (find(search(t) + options.split()) for t in [FEW, MANY])
        assert output == expected, f"{name} {options} gave another answer with many tags"
        if many > 5 * few + 1:
            failures.append(f"{name} {options}: {many:.1f} s with many tags, {few:.1f} s with few")

assert not failures, "\n".join(failures)
