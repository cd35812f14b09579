# Notes

## Open questions about the spec
- **May `u` change a figure outside the open folder?** It's taken that it may, for a file that has
  names both inside and outside. All of them get the size that was found. Otherwise cutting a linked
  log short could seem to free nothing.

## Rules that must always hold
1. A folder's size and growth are the sums of its rows', under any filter. So a filter never hides a
   row that holds bytes.
2. A file counts once, however many hard links it has, and however many ways it matches a filter:
   never twice, and never not at all.
3. A file that either scan couldn't see never counts as growth or loss, and one that's known to have
   appeared or vanished always does.
4. An unreadable folder marks every total above it as incomplete.
5. The descent only goes where most of the increase is, and doesn't stop while one folder explains it.
6. My saved scans are never changed or removed, even if damaged, and a damaged one is never believed.
7. Looking at my files never changes them.
8. A file that both scans saw unchanged is never growth or loss, wherever it went, under any filter.
9. Where both scans saw everything, each row's growth plus its moves is its change in size.
10. A folder's moves are the sum of its rows', and with no filter the top has none.
11. After `u` at the top, every figure, mark and remark is what a fresh run would show against the
    same saved scan.
12. Updating a small folder never waits for a scan of the whole tree.
13. After `u`, a file in the updated folder counts once, and never under a name that it's known to
    have lost.
14. If nothing changes after a scan that was saved, a run that compares with it shows no growth.
15. A folder that wasn't read is never called empty.

## Other rules that a user would notice
- A size is space on the disk, as in `du`, so a sparse file counts for little, and a tiny one for a
  whole block. A folder's own blocks are left out, so that it equals the sum of its entries.
- "Most of the increase" is more than half of the folder's net growth. Where some entries shrank,
  several can each have that much, and the descent stops, as it does at +100, +6 and -96.
- Text such as `.bash` is an extension, so it doesn't find `.bash_history`, which `bash` does.
- A file is unchanged if both scans saw it, under any names, with the same inode number, length,
  modification time and space on the disk. Device numbers aren't compared, since a restart can
  renumber them. If that fits two different files in one scan, as on cloned disks, neither is
  unchanged. Nor is a linked file that was written between a scan's visits to two of its names. The
  filter has no part in this.
- An unchanged file adds nothing to any growth, even if the filter matches it in only one scan. The
  other files are compared by path, as if the unchanged ones weren't there. But a path at which a
  scan found an unchanged file was seen, even in a partly read folder.
- A row's moves are the bytes of unchanged files that count in it now, less those that counted in it
  before. Unless that's zero, its last remark is "moved in" or "moved out", and from 100 columns up
  the amount follows. The heading's figures end with the same for the open folder, if it all fits.
- Of the unchanged files that count in the selected row in just one scan, `m` takes the largest. Of
  equals, it takes one that moved in before one that moved out, and then the first by its path in
  the row, compared a name at a time. It selects the file where the other scan counts it, even in a
  folder that's gone. If the filter matches none of its names in that scan, it's cleared first. With
  no such file, it says "Nothing moved in or out here." It's offered whenever there's a baseline.
- A scan that an older version saved is compared by path, with no file taken for unchanged, and no
  inode number for a file with one name in either scan. Choosing it, at the start or with `c`, says
  "That scan is from an older version, so moves show as growth." That follows any problem, and takes
  the place of "This scan is saved". `m` says the same.
- A file with hard links counts under the matching name that it's likeliest to have in both scans.
  That's one with the same inode number in both, even where it had no other name in one, or else one
  that's a file's only name in the other scan, or else any that's a file in both. Of several, it's
  the one whose size changed least, and then the first. So a new link to an old file isn't growth
  anywhere, even if it replaces another file, as long as the file keeps its size, and an old name
  that matches the filter. An unchanged file that keeps a matching name always counts under such a
  name, so it hasn't moved. For a file that changed, a name that an unchanged one has in the other
  scan is no likelier than a new name.
- A linked file is unseen if a scan missed one of its names, under any filter, unless it counts
  under the same name in both scans. So a new link to a file in a folder that was unreadable says
  "new", but isn't growth, and a removed one isn't a loss while an unreadable folder may hold
  another. The `?` stays on the name that was missed.
- A file that a scan sees twice counts once, as a linked one does, unless it was written in between.
  That happens if it's linked or moved during the scan, or its folder is bind-mounted twice. One
  that's moved during the scan can also be missed, with no mark.
- When `u` finds a file, its old names are those that the scan had with the same device and inode
  number. Only they are looked up outside the folder. One that no longer leads to the file is gone,
  whether or not the file was written. Whatever has taken that name waits, and so does a folder that
  it was in. So a deleted file is gone too, if a file that `u` finds has reused its inode number.
- An old name that can't be looked up stays. It's a link to the file that was found if that has the
  same length and modification time, has hard links, or is still at another of its old names.
  Otherwise it's another file. A file whose disk was renumbered during the run has no old names, so
  it can count in two places until both are updated.
- If a folder above the open one has become unreadable, can now only be listed, or has had another
  disk mounted on it, `u` shows that folder as a scan would. The open folder stays open if that
  still lists it, or the baseline has it. Otherwise the nearest one above it that's still listed is
  opened.
- `u` below a folder that was unreadable or covered reads only the open folder. The one above keeps
  its mark until it's updated itself.
- The update that `s` may start with is like any other. So it leaves a folder that's gone for the
  nearest above it, and is still shown if the save then fails. A `u` whose folder is gone, and that
  scans the top in its place, counts as a scan of the whole tree.
- While a long update runs, the last row counts the entries that it has found.
- `u` says "Can't update:" if the folder named on the command line now has another real path.
- A symbolic link counts as a small file, and is only followed if it's the folder named on the
  command line. Blocks that cloned files share count for each of them.
- A file whose size can't be read marks the totals above it too, if it matches the filter.
- What only one scan has, in a folder that the other couldn't read or found another disk mounted on,
  is shown as unreadable or incomplete, and not as new or gone. Like a file whose size couldn't be
  read, it adds nothing to the growth, which is marked with `?`. Files that both scans saw still
  count, even in a partly read folder. If a file was moved to or from a place that the scan of that
  time couldn't see, the other end still shows as a loss or a gain.
- Where `g` finds no increase in a folder that's marked `?`, it says "What could be compared here
  didn't grow."
- A folder whose own row says "unreadable" says "This folder couldn't be read.", and one that was
  left out says "This folder is on another disk, and wasn't scanned." That's its line for having no
  rows, under any filter, and the answer of `u`, and of `g` where that finds no increase or no size.
  In any other folder of `≥ 0 B`, `g` with no scan to compare with says "Nothing that could be read
  takes up space here."
- A folder that's gone, and that the saved scan didn't read, says "This folder is gone." where
  another would be called empty.
- A filter applies to both scans. It ignores case, and whether an accented letter is stored as one
  character or two. `.mp4` and `*.mp4` match the end of a name, and other text any part of it. A
  `*` is only special at the start. Typing `.` starts one without the `/`. It hides the rows that
  have no matching file, unless they're incomplete.
- A file also matches if a folder above it has the typed text as its whole name, with case and
  accents treated the same way. Text that starts with `*` matches no folder. The scanned folder's
  own name doesn't count, nor do those above it. Which folder is open makes no difference.
- A name that the system lists twice counts once. A saved scan that has one twice counts as damaged.
- From 40 columns up, every row shows its figures, its marks and at least the first ten columns of
  its name. From 80 up, it also shows its remarks whole, and a long name is shortened with `…` to
  make room. The bars narrow or go where that needs it, for all of the folder's rows alike.
- From 40 columns up, a filter of up to 20 columns shows whole, both while it's typed and once it's
  kept. A longer one shows at least its last 20 while it's typed. The words around it shorten or go.
- A tab or another control character in a row's name is shown as `?`.
- Rows that tie are in the byte order of their names.
- The descent starts from the open folder. If it ends at a file, that file is selected. With no scan
  to compare with, it follows the size.
- Saved scans belong to the folder's real path. Those made with `--all-disks` are only compared with
  one another.
- Without `--all-disks`, a folder is left out if it has another device number, as a Btrfs subvolume
  does. A single file that's mounted from another disk still counts.
- Days are in the local time zone. A saved scan that's dated in the future is only used if it's
  chosen with `c`.
- At the start, it names the first scan that couldn't be loaded, and says how many others that it
  tried couldn't. Choosing a damaged scan with `c` reports it, and changes nothing.
- A scan from today counts as the day's first even if it's damaged or from an older version, so only
  `s` saves another.
- If a scan can't be saved or loaded, the program says so and carries on. It exits with 1 if it has
  no terminal, can't read the top folder, has neither a home folder nor another place for its saved
  scans, or doesn't know the time zone in `TZ`.
