# Notes

## Rules that must always hold
1. A search gives exactly the matching records, in order, each once, as of one moment, however many
   tags it has. A record matches if it's within the bounds, has a tag of every group, and has no
   `--not` tag. Neither a drain, a kill nor a list's form changes what a search gives. It may wait
   for a drain, but never fails because of one.
2. With any limit above 0, in either direction, the pages of a search joined together are exactly
   its whole answer, and a count with no limit is that answer's length.
3. A search's time follows the records and the tags that it reads, and not their product.
4. A change that was reported as done is never lost. One that's cut off by a kill, a power cut or
   a failing disk is made completely or not at all.
5. A change that fitted in memory can be finished in that memory after a kill, give or take a few
   MB. That includes a journal that an earlier release left.
6. A list's form follows its size, and adding and removing one record doesn't keep flipping it.
7. The pending area stays small, however many changes are made.
8. Commands that run at the same time act as if one ran after the other. Later ones can't keep a
   waiting one out, and one that's killed holds nobody up.
9. A damaged file is reported, and never gives a wrong answer. No command succeeds on a file that
   damage has cut short, or alters it, and a damaged journal is reported before any page is
   overwritten. A kill, a power cut or a failing disk never makes a sound index count as cut short.
   What can't be seen from the folder, as listed below, doesn't count as damage.
10. The journal's permission bits are never wider than those of `pages`.
11. Input whose last line is unfinished changes nothing, even with `--skip-bad`.
12. A line that `batch --skip-bad` skips has no effect: the index ends up as if it hadn't been
    there.
13. A command waits in silence. So when `batch --skip-bad` succeeds, its standard error holds only
    its reports of skipped lines, and the number that it prints is the number of those.

## Other rules

### Tags and searches
- Tags are compared byte for byte, so case and spaces matter. `show` lists them in that order.
- Adding a record that has the tag, or removing one that doesn't, succeeds and changes no search.
  It counts as pending until the next drain.
- A tag with no records is the same as one that was never used. A search for it finds nothing, and
  exits with 0.
- A list only changes form in a drain. `show` counts the records that are in place, and gives the
  pending changes apart.
- An option's value may also be joined to it, as in `--limit=50` or `--not=hidden`.

### Input
- `add` and `remove` only look at standard input if they're given a `-`. A byte-order mark at the
  start of the input is skipped.
- In a batch, the last change to a record is the one that counts. Empty lines are passed over in
  silence, but have line numbers. A line of only spaces is bad.
- Without `--skip-bad`, a command with any bad input changes nothing, and names the first bad line.
- A last line with no newline is reported as that, whatever it holds, even only a space, a CR or a
  byte-order mark.
- `--skip-bad` reports each bad line as it's read, before the index is opened. If a report can't be
  written, the exit code is 1.
- If a line is bad, `batch --skip-bad < f 2>> f` reads its own reports, and never ends.

### Files
- A change that fails because of the disk may still have been made, as it has if `--skip-bad` can't
  print its count. It's safe to run it again.
- A journal is made with mode 666, less the umask and any bit that `pages` lacks at that moment. Its
  owner, group and ACL are those of any new file. A later `chmod` of `pages` doesn't reach a
  journal, or the hidden draft of one, that a kill has left. The next change removes those.
- If `pages` has no read or write bit at all, a change fails with exit code 1, even for root.
- An `init` that finds an index waits as a search does. One that makes the index doesn't join the
  line, and only waits for another that's making it.
- To replace an index that's in use, rename its whole folder. If only `pages` is replaced while a
  change waits, the change fails, and leaves a journal that's then reported as damaged.
- The folder may be a symbolic link, but the files in it may not.
- An index from before pages had versions (`tagindex 1`) is read as it is. After its first change,
  the program that made it reports it as damaged.
- Freed pages are used again, but the file never shrinks. It can have 2^32 - 1 pages, or 16 TiB.

### Memory
- A change holds its input and its new pages in memory.
- A search holds one leaf of each tag's list, and about 2 KB more for each tag of a group that has
  over 64. A tag that's in several groups is read for each.
- After a kill, a search also holds all of the journal's pages, until the next change or `drain`.

### Damage
- A search only reports damage in the pages that it reads. One with `--limit 0`, or with bounds that
  leave nothing, still needs an index that opens.
- Once a pending change needs a damaged page, every drain fails, and so does any change that
  overfills the pending area.
- A file that's longer or shorter than its header says counts as damaged, for every command. But
  beside a journal, it may lack any part of the pages that the journal's change adds. One that's
  shorter than it was before that change is cut short, even if the journal has all of the missing
  pages.
- An older copy of any one page is reported, and so is an older journal. These can't be seen from
  the folder:
  - The first two pages are both put back as they were at one moment, as in a restore from a backup.
    If the file hasn't grown since, a command answers as of that moment, or reports damage if it
    reads a page that's newer, as `check` does.
  - A page or a journal comes from a copy of this index that has gone its own way, and has the
    version that's expected. The same goes for two indexes that both count their versions from 0, as
    those from earlier releases do.
  - An older journal is put back in a file that hasn't grown since, and damage has taken the
    header's version, or has hit both of the first two pages. That looks like a power cut.
  - A page and its older copy were both written before pages had versions.
  - Damage happens to leave a 32-bit checksum right.
