# Notes

## Open questions about the spec
- **Is a file's byte count its length or its space on the disk?** It's the space, as in `du`, since
  that's what fills a disk. A sparse file counts for little, and a tiny one for a whole block. A
  folder's own blocks are left out, so that it equals the sum of its entries.
- **What's "most of the increase" when some children shrank?** More than half of the folder's net
  growth. Several children can then each have that much, and the descent stops, since no single one
  explains it.
- **Does a typed name match folders too?** No, only the names of files, as the spec says "matching
  files".

## Rules that must always hold
1. A folder's byte count equals the sum of its entries, with or without a filter.
2. A file with several hard links counts once: never twice, and never not at all.
3. Growth includes the files that appeared, and subtracts those that vanished.
4. An unreadable folder marks every total above it as incomplete.
5. The descent only goes where most of the increase is, and doesn't stop while one folder explains it.
6. My saved scans are never overwritten or removed, and a damaged one is never believed.
7. Looking at my files never changes them.
