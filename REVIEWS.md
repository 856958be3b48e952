# Reviews

## 2027-01-07, at cec246c
One bug was found, and it's one of speed. No wrong answer or lost change was found, beyond the gaps
that are listed below.

### Bug: a search with many `--not` or `--or` tags takes minutes
The input is 50 million records, each with one of 15,000 tags, such as its author. The searches are
ones that a program would write, to leave out a list of authors or to follow one.

    tagindex idx init
    seq 50000000 | awk '{ print "+" $1, "u" $1 % 15000 }' | tagindex idx batch
    seq 50000000 | tagindex idx add all -
    tagindex idx find all $(seq -f '--not u%g' 14999) --count
    tagindex idx find u0 $(seq -f '--or u%g' 14999) --count

**The right answer** is 3333 and then 50000000, each in seconds. `check` reads every one of the
15,000 lists in 0.3 s. Ten searches of 1,500 `--or` tags each count the same records in 4.5 s in
all. Nothing limits the tags in a search, and README.md says that counting one tag of 30 million
records takes 0.15 s.

**The program** gave the right numbers, but took over seven minutes for the first:

| Search | 1,500 tags | 15,000 tags |
|-|-|-|
| `--not` | 5.3 s | 438 s |
| `--or` | 0.5 s | 96 s |

A smaller index shows it too. With 20 million random 64-bit records in 10,000 tags, an `--or` of
them all took 76 s. Running `find` once for each tag, into `sort -un`, took 35 s. A change has to
wait for a search, and later searches wait for that change, so one of these can hold up everyone.

### For the owner to decide
Each of these was tried, and could hurt a user. None is counted as a bug.

Not in README.md or NOTES.md:
- **Copying a backup over an index keeps its journal.** Take a backup, and kill the next change, a
  removal of 10,000 records, while its journal is there. After `cp -a backup/. idx/`, those records
  are still gone, and `check` says ok. Should the advice on restoring say to use an empty folder?
- **`bad.txt` can get a line that isn't a report.** A `batch --skip-bad 2> bad.txt` that waits over
  10 s for another command adds "waiting for the lock on idx/pages: end the run that has it…". It
  then succeeds, and prints `skipped 1` beside a file of two lines.
- **`batch --skip-bad < export.txt 2>> export.txt` doesn't end** if a line is bad, since it reads
  its own reports. The file grew by 133 MB in the 2 s before it was stopped.

Named there already:
- A last line with no newline stops `--skip-bad`, with exit code 2. That's the open question.
- Input that's cut between lines is taken as whole, and gives `skipped 0`.
- `batch --skip-bad > /dev/full` exits with 1, though the change was made.
- Renaming another index's `pages` into the folder, while an `add` waits for the lock, leaves a
  journal that doesn't match. The `add` exits with 1, and the index is then reported as damaged.

Decided already, and still as NOTES.md says:
- These give a wrong answer with exit code 0, and pass `check`: the first two pages put back
  together, a page from a copy that has gone its own way, and an older journal with a wiped header.
- One damaged page blocks every drain that needs it, and so every large change to any tag.
- A journal has its writer's group, and not that of `pages`.

### What else was tried
All of it was with the built program.
- 18,500 random `batch --skip-bad` runs and 74,000 searches with every option, against plain sets.
  They had lists at each form's limits, records up to 2^64 - 1, tags of 1,000 bytes, and bad lines
  among good ones. About 4,700 batches and drains were killed or given a disk error at a file call.
- Odd numbers, tags that look like options, bad UTF-8, stray CRs and byte-order marks, a line of
  1 GB, 20 million records on one line, and closed, full and non-blocking standard streams.
- A file cut short, links, one index inside another, a folder renamed while a change waits, and the
  program piped into itself.
- Up to 32 commands at once for 40 s. None failed, or took over 1.6 s.

Not tried: power cuts, files from before pages had versions, checksum collisions, and a second user.
