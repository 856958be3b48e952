# Notes

## Open questions about the spec
None.

## The owner's decisions
- **What can't be seen from the folder isn't damage.** An older copy of any one page is reported,
  and so is an older journal. These can't be seen, and don't count under rule 7:
  - The first two pages are both put back as they were at one moment, as in a restore from a backup.
    If the file hasn't grown since, a command answers as of that moment, or reports damage if it
    reads a page that's newer, as `check` does.
  - A page or a journal comes from a copy of this index that has gone its own way, and has the
    version that's expected. The same goes for two indexes that both count their versions from 0, as
    those from earlier releases do. A new index starts from a random one.
  - An older journal is put back in a file that hasn't grown since, and damage has taken the
    header's version, or has hit both of the first two pages. That looks like a power cut.
  - A page and its older copy were both written before pages had versions.
  - Damage happens to leave a 32-bit checksum right.
- **There's no repair command.** Once a pending change needs a damaged page, every drain fails, and
  so does any change that overfills the pending area. The index has to be restored or built again.
- **A list leaves its page by its packed bytes,** and the inline form by its count of records.
- **A search may wait for a drain.** It never fails because of one. After a kill it may read the
  whole journal, until the next change or `drain`.
- **The limits stay.** A record number is any unsigned 64-bit number. A tag has at most 1,000 bytes,
  so that several fit on a page.
- **The journal takes only the permission bits of `pages`.** Its owner, group and ACL are those of
  any new file.
- **`--skip-bad` never skips a last line that has no newline.** Rule 9 stays.
- **A backup that's copied over the old files isn't detected,** and nor is one made of hard links.
  A journal that was left there is applied to it. README.md gives the steps that are safe.

## Rules that must always hold
1. A search gives exactly the matching records, in order, each once, as of one moment. A record
   matches if it's within the bounds, has a tag of every group, and has no `--not` tag. That holds
   however many tags it has.
2. Neither a drain, a kill nor a list's form changes what a search gives.
3. A change that was reported as done is never lost. One that's cut off by a kill, a power cut or
   a failing disk is made completely or not at all.
4. A list's form follows its size, and adding and removing one record doesn't keep flipping it.
5. The pending area stays small, however many changes are made.
6. Commands that run at the same time act as if one ran after the other. Later ones can't keep a
   waiting one out, and one that's killed holds nobody up.
7. A damaged file is reported, and never gives a wrong answer.
8. No command succeeds on a file that damage has cut short, or alters it. A kill, a power cut or a
   failing disk never makes a sound index count as cut short.
9. Input whose last line is unfinished changes nothing, even with `--skip-bad`.
10. The journal's permission bits are never wider than those of `pages`.
11. With any limit above 0, in either direction, the pages of a search joined together are exactly
    its whole answer, and a count with no limit is that answer's length.
12. A line that `batch --skip-bad` skips has no effect: the index ends up as if it hadn't been there.
13. The number that `batch --skip-bad` prints is the number of lines that it reported as skipped.
14. A change that fitted in memory can be finished in that memory after a kill, give or take a few
    MB. That includes a journal that an earlier release left.
15. A damaged journal is reported before any page is overwritten.
16. A command waits in silence. When `batch --skip-bad` succeeds, its standard error holds only its
    reports.
17. A search's time follows the records and the tags that it reads, and not their product.

## Other rules
- Tags are compared byte for byte, so case and spaces matter. `show` lists them in that order.
- Adding a record that has the tag, or removing one that doesn't, succeeds and changes no search.
  It counts as pending until the next drain.
- A tag with no records is the same as one that was never used. A search for it finds nothing, and
  exits with 0.
- An `--or` is misplaced after any other option, even a flag, as in `cat --reverse --or dog`.
- An option's value may also be joined to it, as in `--limit=50` or `--not=hidden`.
- A search only reports damage in the pages that it reads. One with `--limit 0`, or with bounds that
  leave nothing, still needs an index that opens.
- In a batch, the last change to a record is the one that counts. Empty lines are passed over
  in silence. They have line numbers, but don't count as skipped. A line of only spaces is bad.
- Without `--skip-bad`, a command with any bad input changes nothing, and names the first bad line.
- A last line with no newline is reported as that, whatever it holds, even only a space, a CR or a
  byte-order mark.
- `--skip-bad` reports each bad line as it's read, before the index is opened. So if the command
  then fails, its message comes after those reports.
- If a skipped line's report can't be written, the batch changes nothing, and exits with 1.
- `add` and `remove` only look at standard input if they're given a `-`. A byte-order mark at the
  start of the input is skipped.
- A list only changes form in a drain. `show` counts the records that are in place, and gives the
  pending changes apart.
- A change that fails because of the disk may still have been made. It's safe to run it again.
- A journal is made with mode 666, less the umask and any bit that `pages` lacks at that moment. A
  later `chmod` of `pages` doesn't reach a journal, or the hidden draft of one, that a kill has
  left. The next change removes those.
- If `pages` has no read or write bit at all, a change fails with exit code 1, even for root.
- An `init` that finds an index waits as a search does. One that makes the index doesn't join the
  line, and only waits for another that's making it.
- To replace an index that's in use, rename its whole folder. A command that's under way stays with
  the old one. The folder may be a symbolic link, but the files in it may not.
- An index from before pages had versions (`tagindex 1`) is read as it is. After its first change,
  the program that made it reports it as damaged.
- A change holds its input and its new pages in memory. A search holds one leaf of each tag's list,
  about 2 KB more for each tag of a group that has over 64, and, unless it's a count, the records
  that it will print. A tag that's in several groups is read for each.
- A file that's longer or shorter than its header says counts as damaged, for every command.
- Beside a journal, a file may lack any part of the pages that the journal's change adds, since the
  change may have been interrupted there. One that's shorter than it was before that change is cut
  short, even if the journal has all of the missing pages.
- Freed pages are used again, but the file never shrinks. It can have 2^32 - 1 pages, or 16 TiB.
