# Reviews

## 2027-01-07, at cec246c
One bug was found, and it's one of speed. No wrong answer or lost change was found, beyond the gaps
that are listed below.

### Bug: a search with many `--not` or `--or` tags takes minutes
The input is 50 million records, each with one of 15,000 tags, such as its author. The searches are
ones that a program would write, to leave out a list of authors or to follow one.

    tagindex idx init
    seq 50000000 | awk '{ print "+" $1, "u" $1 % 15000 }' | tagindex idx batch
    seq 50000000 | tagindex idx add all -
    tagindex idx find all $(seq -f '--not u%g' 14999) --count
    tagindex idx find u0 $(seq -f '--or u%g' 14999) --count

**The right answer** is 3333 and then 50000000, each in seconds. `check` reads every one of the
15,000 lists in 0.3 s. Ten searches of 1,500 `--or` tags each count the same records in 4.5 s in
all. Nothing limits the tags in a search, and README.md says that counting one tag of 30 million
records takes 0.15 s.

**The program** gave the right numbers, but took over seven minutes for the first:

| Search | 1,500 tags | 15,000 tags |
|-|-|-|
| `--not` | 5.3 s | 438 s |
| `--or` | 0.5 s | 96 s |

A smaller index shows it too. With 20 million random 64-bit records in 10,000 tags, an `--or` of
them all took 76 s. Running `find` once for each tag, into `sort -un`, took 35 s. A change has to
wait for a search, and later searches wait for that change, so one of these can hold up everyone.

### For the owner to decide
Each of these was tried, and could hurt a user. None is counted as a bug.

Not in README.md or NOTES.md:
- **Copying a backup over an index keeps its journal.** Take a backup, and kill the next change, a
  removal of 10,000 records, while its journal is there. After `cp -a backup/. idx/`, those records
  are still gone, and `check` says ok. Should the advice on restoring say to use an empty folder?
- **`bad.txt` can get a line that isn't a report.** A `batch --skip-bad 2> bad.txt` that waits over
  10 s for another command adds "waiting for the lock on idx/pages: end the run that has it…". It
  then succeeds, and prints `skipped 1` beside a file of two lines.
- **`batch --skip-bad < export.txt 2>> export.txt` doesn't end** if a line is bad, since it reads
  its own reports. The file grew by 133 MB in the 2 s before it was stopped.

Named there already:
- A last line with no newline stops `--skip-bad`, with exit code 2. That's the open question.
- Input that's cut between lines is taken as whole, and gives `skipped 0`.
- `batch --skip-bad > /dev/full` exits with 1, though the change was made.
- Renaming another index's `pages` into the folder, while an `add` waits for the lock, leaves a
  journal that doesn't match. The `add` exits with 1, and the index is then reported as damaged.

Decided already, and still as NOTES.md says:
- These give a wrong answer with exit code 0, and pass `check`: the first two pages put back
  together, a page from a copy that has gone its own way, and an older journal with a wiped header.
- One damaged page blocks every drain that needs it, and so every large change to any tag.
- A journal has its writer's group, and not that of `pages`.

### What else was tried
All of it was with the built program.
- 18,500 random `batch --skip-bad` runs and 74,000 searches with every option, against plain sets.
  They had lists at each form's limits, records up to 2^64 - 1, tags of 1,000 bytes, and bad lines
  among good ones. About 4,700 batches and drains were killed or given a disk error at a file call.
- Odd numbers, tags that look like options, bad UTF-8, stray CRs and byte-order marks, a line of
  1 GB, 20 million records on one line, and closed, full and non-blocking standard streams.
- A file cut short, links, one index inside another, a folder renamed while a change waits, and the
  program piped into itself.
- Up to 32 commands at once for 40 s. None failed, or took over 1.6 s.

Not tried: power cuts, files from before pages had versions, checksum collisions, and a second user.

## 2027-01-07, a second look, at 0d9ab16
This one looked where the review above didn't. It found two more bugs, and no wrong answer or lost
change. The code hasn't changed, so the bug above is still open too.

### Bug: after a kill, an index can't be changed within the memory that was enough before
The input is 4 million records in 100,000 tags of 40 each, with about 1.2 GB of memory to use. The
batch is killed once its journal is there. In bash:

    ulimit -d 1200000
    seq 4000000 | awk '{ print "+" $1, "t" $1 % 100000 }' > export.txt
    tagindex whole init; tagindex whole batch < export.txt    # left alone, it succeeds
    tagindex idx init; tagindex idx batch < export.txt &
    until [ -e idx/journal ]; do :; done; kill -9 $!
    tagindex idx drain
    tagindex idx add x 1

**The right answer** is that both of the last two succeed. README.md says of an interrupted change
that "the next change finishes it", and this change fitted in that memory.

**The program** stopped with "The program ran out of memory", a stack trace and exit code 102. So
did each `drain`, `add` and `remove` that followed, and README.md says never to delete a journal.
Searches were still right, and `check` said ok. A `drain` with the limit lifted put it right.

With no limit, the batch peaked at 826 MB, and finishing it at 1,208 MB. For 36 million records in
1.1 million tags, the peaks were 8.8 GB and 13.2 GB. So a change like these that takes over about
two thirds of the memory can be saved, but not finished after a kill.

### Bug: on a busy index, one `add` can wait for minutes while later commands go ahead
Twelve workers each add one record at a time, and three run a search that takes 0.3 s alone. An
`add` takes 2 ms alone. In bash, on four cores:

    tagindex idx init
    seq 100000000 | tagindex idx add all -
    seq 1 2 100000000 | tagindex idx add odd -
    end=$((SECONDS + 400))
    repeat() {
      while ((SECONDS < end)); do
        start=$EPOCHREALTIME; tagindex idx "$@" &> /dev/null
        echo "$start $EPOCHREALTIME $? $1" >> log
      done
    }
    for n in $(seq 12); do repeat add new $n & done
    for n in 1 2 3; do repeat find all odd --count & done
    wait
    awk '{ print $2 - $1, $4 }' log | sort -n | tail

**The right answer** is that each command takes a second or two. There are never more than 14 others
ahead of it, and together they're about a second of work. README.md says that "later searches can't
keep out a change that's waiting". NOTES.md only promises that to the change that's next in line.

**The program** took 0.9 s for the median `add`, but over 100 s for six of them. The slowest took
214 s, during which 551 searches and 1,287 other adds began and finished. One search took 34 s.
Every command succeeded in the end.

It varies from run to run, and with the load. The slowest `add` in other runs:

| Workers that add | Workers that read | Slowest `add` |
|-|-|-|
| 12 | 3, as above | 115 s |
| 4 | 3, as above | 15 s |
| 12 | 4, with `find all --count` (0.25 s) | 14 s |
| 3 | 3, with `check` (0.4 s) | 43 s |

### For the owner to decide
Each of these was tried, and could hurt a user. None is counted as a bug.
- **A copy made with hard links isn't a backup.** After `cp -al idx backup`, a `remove` in `idx`
  shows in `backup` too, since `pages` is changed in place. Should the advice on copying say so?
- **The message after a 10 s wait gives bad advice.** It says to "end the run that has it", and
  speaks of removing a file on WASI. Here the other command is usually just busy.

Decided already, and still as NOTES.md says:
- After a kill, a search reads the whole journal until the next change. Counting 40 records beside
  the journal of the first bug took 800 MB.
- Damage that leaves a checksum right can pass `check`.

### What else was tried
All of it was with the built program.
- Power cuts. The file calls of batches and drains were recorded, some with a kill, and replayed
  with unsynced sectors and names dropped at random. In each of 42,900 such states, the change was
  whole or absent, none that had been reported was lost, and the next change succeeded.
- Files from before pages had versions, made by the program at 7f1a545. About half of those runs
  began with one, and 65 with a journal that it had left.
- 17,000 pages with a byte changed and the checksum made right. No command panicked or hung.
- A journal and a file of 4.5 GB, killed in mid-write, then finished, emptied and filled again.
- Every allowed Unicode character in a tag, through `batch`, `find` and `show`.
- SIGINT, SIGTERM and SIGHUP at file calls, a limit on file size, syncs of 35 s, and a lock, a
  writer and a reader that each stalled for over a minute.
- Standard input as a terminal, one that hangs up, a socket that's reset, and a folder. Index
  folders named like commands, with bytes that aren't UTF-8, or reached through `..` and links.

Not tried: a second user, a real power cut, a read-only or network file system, and a file of over
500 GB, where the ledger gets its last level.
