# tagindex

tagindex is a command-line tool that remembers which records have which tags, and finds the records
that have the tags you ask for. A record is just a number, such as the id of a photo in your own
database. A tag may belong to three records or to three million. The index is kept in a folder,
several commands can use it at once, and a change is made completely or not at all, even if the
power fails.

## Getting started
Build the program with `stet build -o tagindex`, and put it on your PATH. Its first argument is the
index's folder. This example makes an index, tags some photos, and finds those that have all of
three tags:

    $ tagindex idx init
    $ seq 3000000 | tagindex idx add photo -
    $ seq 1 7 3500 | tagindex idx add outdoors -
    $ tagindex idx add sunset 8 15 16 2999999
    $ tagindex idx drain
    $ tagindex idx remove sunset 15
    $ printf '+22 sunset\n+22 golden hour\n' | tagindex idx batch
    $ tagindex idx find photo outdoors sunset
    8
    22

Small changes wait in a pending area until they're drained into place, but a search sees them at
once. `show` says how each tag is stored and what's pending, and `check` looks for damage:

    $ tagindex idx show
    golden hour: nothing stored; pending +1 -0
    outdoors: packed page, 500 records
    photo: tree, 3000000 records, 740 pages, 3 levels
    sunset: inline, 4 records; pending +1 -1
    $ tagindex idx check
    ok: stored tags 3, pending changes 3, pages 746, free pages 0

## Commands
| Command | What it does |
|-|-|
| `init` | Makes an empty index, unless there is one |
| `add TAG RECORD...`, `remove TAG RECORD...` | Tags or untags records. A `-` reads them from standard input |
| `batch` | Makes the changes on standard input, all or none. A line is `+RECORD TAG` or `-RECORD TAG` |
| `batch --skip-bad` | The same, but it reports and skips the bad lines, as below |
| `find TAG...` | Lists the records that have all of the tags, in rising order. It has more options, below |
| `show [TAG...]` | Says how these tags are stored, or else all of them |
| `drain` | Moves the pending changes into place. That also happens whenever they outgrow their page |
| `check` | Reads the whole index, and reports any damage |

A record is a number from 0 to 2^64 - 1. A tag is 1 to 1,000 bytes of UTF-8 with no control
characters. Put `--` before one that starts with a dash. The exit code is 1 if the index is missing
or the disk fails, 2 for bad input, and 3 for a damaged index.

Standard input has to be empty or end with a newline, and lines may end in CR LF. So input that
stops in the middle of a line changes nothing. Input that's cut between lines can't be detected, and
is taken as whole. If its writer might die, save it to a file first.

There's no repair command. Restore a damaged index from a backup, as below, or build it again.
If `pages` is cut short, every command reports that, and leaves the files as they are.

## Searching
This asks for the highest 50 records that are (cat or dog) and (2025 or 2026) and not hidden:

    tagindex idx find cat --or dog 2025 --or 2026 --not hidden --reverse --limit 50

A record matches if it has a tag of every group, and none of the `--not` tags. A search needs at
least one group. It sees all of its tags as of one moment, with their pending changes.

| Write | To |
|-|-|
| `TAG`, `--and TAG` | Start a group |
| `--or TAG` | Add to a group. It has to come directly after one of that group's tags |
| `--not TAG` | Leave out the records that have this tag |
| `--after N`, `--before N` | Keep only the records above N, or below N, whichever the order |
| `--reverse` | Print in falling order |
| `--limit N` | Print only the first N of those |
| `--count` | Print only how many records the same search would have printed |

`--and`, `--or` and `--not` take the next word as their tag, even if it starts with a dash. The
other five may each be given once, before, between or after the groups. N is written like a record.

For the next page, pass the last record that was printed as `--after`, or with `--reverse` as
`--before`. With the index from above:

    $ tagindex idx find sunset --or outdoors --count
    502
    $ tagindex idx find sunset --or outdoors --limit 3
    1
    8
    15
    $ tagindex idx find sunset --or outdoors --limit 3 --after 15
    16
    22
    29
    $ tagindex idx find sunset --or outdoors --reverse --limit 2
    2999999
    3494
    $ tagindex idx find sunset --or outdoors --reverse --limit 2 --before 3494
    3487
    3480

Each page is a search of its own, so it sees the changes that were made since the one before.

A search prints nothing until it has its whole answer. So it prints no records if it meets damage,
and it can be piped into a change to the same index.

## Skipping bad lines
A batch stops at its first bad line, and changes nothing. With `--skip-bad`, it reports each bad
line on standard error and goes on. It makes the good lines as one change, prints how many it
skipped, and exits with 0, even if that was all of them. Empty lines don't count as skipped.

    $ printf '+1 cat\n+x cat\n\n+2 cat\n+3\n' > export.txt
    $ tagindex idx batch --skip-bad < export.txt 2> bad.txt
    skipped 2
    $ cat bad.txt
    tagindex: line 2: a record is a whole number from 0 to 18446744073709551615
    tagindex: line 5: expected +RECORD TAG or -RECORD TAG

If the command succeeds, its standard error holds only those reports. If it fails, it prints no
count, and its message comes after them. It fails, and changes nothing, if a report can't be written
or if the last line has no newline. That line is never skipped, since the input may have been cut
short. If you know that it's whole, add the newline.

## Commands at the same time
Commands act as if they took turns. Each joins a line once it has read all of its input, and leaves
it before it prints its answer. Here `show` and `check` count as searches, and `drain` as a change.
- A change waits for every command that was in line before it.
- A search waits for the changes that were in line before it. So searches run side by side, unless
  a change stands between them. They write nothing, even to wait.
- Nobody waits for a command that joined later. Those that join at the same moment go in any order.
- A command that's killed leaves the line at once. One that's only suspended, as by Ctrl-Z, keeps
  its place, and holds up those that have to wait for it.
- A command waits in silence, however long it takes. It notices its turn within a few milliseconds
  after a short wait, and within about 32 ms after a long one.

The order is only kept among commands of this release on one machine. Earlier releases are still
kept apart from them, but don't stand in line.

## Backing up and restoring
A backup is a copy of the index's whole folder, with any journal, in a new folder. Here `flock`
waits for a change that's under way, and keeps later ones waiting until the copy is made:

    mkdir backup &&
      flock --shared idx/pages cp -a idx/. backup/ &&
      sync &&
      tagindex backup check

Hard links aren't a copy. `pages` is changed in place, so a "backup" that's made by `cp -al` or `ln`
changes along with the index.

A restore goes into a new, empty folder, and never over the old files. A journal that's among those
would be applied to the restored pages. That can lose records, and `check` would still say ok. So
copy the backup, check the copy, and then give it the index's name:

    mkdir idx.new &&
      cp -a backup/. idx.new/ &&
      sync &&
      tagindex idx.new check &&
      if [ -e idx ]; then mv -T idx idx.old; fi &&
      mv -T idx.new idx

Stop whatever changes the index first, since a command that's under way or waiting stays with the
old one. Before the next restore, remove `idx.old`, and any `idx.new` that a failed step has left.
If `idx` was a symbolic link, it's now a folder, and `idx.old` is the link.

## How it's stored
Each tag's list of records is stored in the form that suits its size. A list is packed as the gaps
between its records, which take from one to ten bytes each.

| Form | A list moves up from it | A list comes back to it |
|-|-|-|
| Inline, beside the tag | above 32 records | at 16 records |
| Its own packed page | above 4,088 packed bytes | at 2,044 packed bytes |
| A B+tree of packed pages | | |

The file `pages` is made of checksummed pages of 4,096 bytes: a header, the pending area, a B+tree
of the tags, and their lists. A page's checksum includes its version, which is the number of the
commit that wrote it. Each index numbers its commits from a random start. A ledger, whose top is in
the header, says which version each page has to have.

A change saves its new pages in the file `journal`, overwrites the old ones, and removes the
journal. If it's interrupted, searches read through the journal, and the next change finishes it.
So never delete a journal. A journal is made with no permission bit that `pages` lacks, so
`chmod 600 idx/pages` keeps later ones private. It doesn't take the group or the ACL of `pages`. If
that matters, restrict the folder.

## Time and memory
These figures were measured by hand, and aren't promises.
- Adding three million records to a tag takes under half a second and about 100 MB of memory. They
  take 3 MB on disk if they're consecutive.
- A search reads the group that has the fewest records, from one bound until it reaches the other or
  its limit. Of the other lists, it only reads the leaves that could match. So any 50 records in a
  row from a tag with 30 million take about a millisecond and 1 MB of memory. Counting them all
  takes 0.15 s and the same memory. A search that lists records holds 8 bytes for each.
- A search may have thousands of tags. On 50 million records, an `--or` or a `--not` of 15,000 tags
  takes about 4 s and 240 MB to count.
- Reading the command line is apart from that, and comes before the search joins the line. Its time
  grows with the square of the options, from 0.3 s for 15,000 to about 8 s for 60,000.
- With twelve workers adding and three running a search of 0.4 s, no command took over 1.3 s.
- Finishing an interrupted change takes far less memory than making it, since the journal is checked
  and then copied a page at a time. That's 13 MB for a batch that took 826 MB.

## What's proved
`stet prove` shows that the statements in this section hold for every input. They're about single
steps of a command, and the order of some of those steps. No command is proved right from its input
to its output, and "What's only tested" below lists the gaps.

**Searches**
- If each tag's list and the pending changes are found and read correctly, a search finds exactly
  the records within its bounds that have a tag of every group and no `--not` tag. It counts the
  pending changes, keeps the order that was asked for and repeats nothing. With a limit, it finds
  just the first of those records. Its count is the number of records that it would list.
- On the same condition, and if nothing changes between them, the pages of a search join up into
  exactly its whole answer, in either direction and with any limit above 0.
- A search opens the index once, and looks up the tags that it was given.

**Changes**
- Merging a batch's changes to a tag comes to the same as making them one at a time.
- Adding changes to the pending area comes to the same as making them after those that were
  waiting, and leaves other tags alone. What's saved as that area fits on its page.
- Applying two runs of changes to a list in turn gives the same list as merging them first.
- A change or a drain commits at most once, and only succeeds if its commit does. It first saves or
  drains the pending area, unless it's a drain with nothing to do.

**Bad lines in a batch**
- A line that's found to be bad adds nothing to the batch.
- Without `--skip-bad`, the change isn't made after such a line. With it, the change is only made
  once a report has been written for each.
- `batch --skip-bad` only prints its count after the change is made. If it succeeds, its standard
  output is just `skipped` and the number of those reports.
- Only those reports, the message of a failure and the library's locks can write to standard error,
  and no lock is asked to wait without end.

**Files**
- Only the journal's code overwrites pages or removes a file. A change only overwrites pages once
  its journal is saved.
- A command opens the index's folder once, and reads and writes only through that. So it never
  touches another index that takes the folder's name.
- A command only asks for the lock on `pages` after it has waited in line.
- A packed list reads back as it was, and takes the bytes that were worked out for it. What's put on
  a page reads back from that page.
- On a page of tags that's in order, a lookup gives the right entry. Changing some of its tags keeps
  the other entries, and the order.
- A journal's save asks for no permission beyond those that were just read from a file.

**Forms**
- The rule that picks a form keeps to the limits above, for any record numbers. Adding and removing
  one record, however often, changes the form at most once. A list that has left a form only goes
  back after more than 16 records are added or removed.
- A changed list always gets the form that the rule picks. For a long tree this goes by the count
  that's kept beside the tag.

**Damage**
- No page passes its checksum as two different versions.
- An index only opens if its file has all the pages that its header counts, or, beside a journal,
  all those that it had before that change. Resizing the file never pads it beyond the length that
  was last seen.

## What's checked as it runs
- Every page that's read has to have the right checksum, number, kind and version.
- The file can't be longer than its header says, or shorter, except for the pages that an unfinished
  change adds. A change looks again for a cut before it saves its journal.
- Before any of it is used, a journal has to have the right checksum and layout. It has to be that
  of the file's last commit or its next, unless the file is too damaged to tell which those are.
- A list that's read whole has to match its count. In a tree that's read whole, and in any part of a
  list's tree that a search reads, the nodes have to be in order and agree with their links.
- `check` also sees that each page has exactly one use, and that each list's form suits it.

NOTES.md says what these can't see.

## What's only tested
`stet test --scripts` checks the statements in this section on examples, generated inputs and
simulated faults. None of them is proved.

**Whole commands**
- A command succeeds when it should, reads its command line and its input rightly, and prints the
  answer that it found. Commands are compared with plain sets on generated runs, tried at each
  limit, and run on three million records.
- Each step hands all of its changes to the next, so that every change you give, and every good line
  of a batch, ends up in the index.
- The examples on this page run as shown. So do the steps for backing up and restoring, also after a
  kill and while the index is being changed.

**Searches**
- A search finds the right page of tags, and reads each list and the pending changes correctly.
- A search skips what's outside its bounds, stops soon after its limit, and only reads the leaves
  that could match of a longer group or a `--not` tag.
- A search with 8,000 tags takes little longer than one of the same records with 20.

**Input**
- The right lines count as bad, and their reports say why. `batch --skip-bad` leaves the same files
  as a batch of just its good lines. It's also run on two million lines.
- Input that's cut at any byte within a line changes nothing.

**Files**
- Trees, the ledger and the saved pending area give back what was put in them. The count beside
  each tag is right, and the ledger has each page's latest version.
- A drain stores the list that its changes give, and so doesn't change a search.
- The journal's permissions come from `pages`, and it really gets no more than those.
- A file from before pages had versions can still be searched and changed.
- Damage is reported: a flipped bit or an older copy of each page, a file that's cut short or partly
  restored, an older journal, a page or a journal from another index, and sound pages that form a
  misordered tree or a looping free list. A command that refuses a cut file writes nothing.

**Crashes**
- A change is all or nothing, because its journal holds the right pages and is never removed too
  early. A kill, a power cut and a failing disk are simulated at each file operation, in `add`,
  `remove`, `batch` and `drain`, also while the tree of tags splits and merges. The built program is
  killed as it drains.
- None of those faults makes a sound file count as cut short, or leaves a file with a permission
  that `pages` lacks.
- A killed change is finished within the memory that it took, by any kind of change. A journal from
  an earlier release is finished too.

**Waiting**
- Commands that run at once act as if they took turns. So a search sees a record that's moving
  between tags as of one moment.
- Waiting commands go in the order that they came, even if some are killed, and they wait in
  silence. The built program is also run by fifteen workers at once.

No test has a real power cut, a second user, a read-only or network file system, or a file of over
500 GB.
