# Notes

## Open questions about the spec
- **What is a list's "size"?** A list leaves the inline form by its count of records. It leaves its
  page when its packed bytes no longer fit there, since a limit by count would have to allow for
  the worst packing, and would leave most pages nine tenths empty.
- **May a search wait for a drain?** Here it does, and then answers. It never fails because of one,
  and after a kill it answers at once, without a repair.
- **How large are tags and record numbers?** The spec gives no limits. A record number is any
  unsigned 64-bit number. A tag has at most 1,000 bytes, so that several fit on a page.

## Rules that must always hold
1. A search gives exactly the records that have all of its tags, in rising order, each once.
2. A drain never changes what a search gives: not before it, during it or after it.
3. A change that was reported as done is never lost. One that's cut off by a kill, a power cut or
   a failing disk is made completely or not at all.
4. A list's form follows its size, and adding and removing one record doesn't keep flipping it.
5. The pending area stays small, however many changes are made.
6. Commands that run at the same time act as if one ran after the other.
7. A damaged file is reported, and never gives a wrong answer.
