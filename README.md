# tagindex

An index from tags to record numbers, kept in files and changed in place. Each tag's list is stored
in the form that suits its size. New changes wait in a small pending area, and are drained into
place under a journal.

## Using it
Build it with `stet build -o tagindex`, and put that on your PATH. The first argument is the
index's folder.

    $ tagindex idx init
    $ seq 3000000 | tagindex idx add photo -
    $ seq 1 7 3500 | tagindex idx add outdoors -
    $ tagindex idx add sunset 8 15 16 2999999
    $ tagindex idx drain
    $ tagindex idx remove sunset 15
    $ printf '+22 sunset\n+22 golden hour\n' | tagindex idx batch
    $ tagindex idx find photo outdoors sunset
    8
    22
    $ tagindex idx show
    golden hour: nothing stored; pending +1 -0
    outdoors: packed page, 500 records
    photo: tree, 3000000 records, 740 pages, 3 levels
    sunset: inline, 4 records; pending +1 -1
    $ tagindex idx check
    ok: stored tags 3, pending changes 3, pages 744, free pages 0

| Command | What it does |
|-|-|
| `init` | Makes an empty index, unless there is one |
| `add TAG RECORD...`, `remove TAG RECORD...` | Tags or untags records. A `-` reads them from standard input |
| `batch` | Makes the changes on standard input, all or none. A line is `+RECORD TAG` or `-RECORD TAG` |
| `find TAG...` | Lists the records that have all of the tags, in rising order |
| `show [TAG...]` | Says how these tags are stored, or else all of them |
| `drain` | Moves the pending changes into place. That also happens whenever they outgrow their page |
| `check` | Reads the whole index, and reports any damage |

A record is a number from 0 to 2^64 - 1. A tag is 1 to 1,000 bytes of UTF-8 with no control
characters. Put `--` before one that starts with a dash. The exit code is 1 if the index is missing
or the disk fails, 2 for bad input, and 3 for a damaged index.

## How it's stored
The file `pages` is made of checksummed pages of 4,096 bytes: a header, the pending area, a B+tree
of the tags, and their lists. A list is packed as the gaps between its records, which take from one
to ten bytes each.

| Form | A list moves up from it | A list comes back to it |
|-|-|-|
| Inline, beside the tag | above 32 records | at 16 records |
| Its own packed page | above 4,088 packed bytes | at 2,044 packed bytes |
| A B+tree of packed pages | | |

A change saves its new pages in the file `journal`, overwrites the old ones, and removes the
journal. If it's interrupted, searches read through the journal, and the next change finishes it.
So never delete a journal, and copy the whole folder, while no command is changing it.

Adding three million records to a tag takes under half a second and about 100 MB of memory, and
they take 3 MB on disk if they're consecutive. A search reads its shortest list, and only those
leaves of the others that could match.

## What's proved
- Laying changes over a sorted list gives exactly the right records, sorted and without repeats.
  So does narrowing a search by one more tag, given that tag's stored records.
- Applying two runs of changes in turn gives the same list as merging them first, as the pending
  area does. Adding one tag's changes to that area leaves the other tags' alone.
- The rule that picks a form keeps to the limits above. Adding and removing one record, however
  often, changes its answer at most once, and a list that has left a form needs more than 16 records
  to go back. This takes a record to be at most ten bytes of a list, which is only tested.
- What's saved as the pending area fits on its page.
- Only the journal's code writes in place, and only after its save has succeeded. It removes the
  journal only after a sync has. That the journal holds the right pages is only tested.

## What's only tested
- That pages, trees and the pending area give back what was put in them, that whole searches are
  right, and that a changed list is always given the form that the rule picks. These are compared
  with plain sets on generated runs, tried at each limit, and run on three million records.
- That a change is all or nothing, and that searches don't notice a drain. A kill, a power cut and
  a failing disk are simulated at each file operation, and the built program is killed as it drains.
- That commands that run at once act as if they took turns.
- That damage is reported. Each page's checksum is checked whenever it's read. That doesn't notice a
  page that was replaced by an older copy of itself.
