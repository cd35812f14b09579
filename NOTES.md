# Notes

## Open questions about the spec
- **Is a linked file unseen if a scan missed only one of its names?** It's taken to be, under any
  filter, unless it counts under the same name in both scans. So a new link to a file in a folder
  that was unreadable says "new", but isn't growth, and a removed one isn't a loss while an
  unreadable folder may hold another. The `?` stays on the name that was missed. The alternative is
  to go by each name alone, but then `g` could blame an untouched file.

## Rules that must always hold
1. A folder's size and growth are the sums of its rows', under any filter. So a filter never hides a
   row that holds bytes.
2. A file counts once, however many hard links it has, and however many ways it matches a filter:
   never twice, and never not at all.
3. A file that either scan couldn't see never counts as growth or loss, and one that's known to have
   appeared or vanished always does.
4. An unreadable folder marks every total above it as incomplete.
5. The descent only goes where most of the increase is, and doesn't stop while one folder explains it.
6. My saved scans are never changed or removed, even if damaged, and a damaged one is never believed.
7. Looking at my files never changes them.

## Other rules that a user would notice
- A size is space on the disk, as in `du`, so a sparse file counts for little, and a tiny one for a
  whole block. A folder's own blocks are left out, so that it equals the sum of its entries.
- "Most of the increase" is more than half of the folder's net growth. Where some entries shrank,
  several can each have that much, and the descent stops, as it does at +100, +6 and -96.
- Text such as `.bash` is an extension, so it doesn't find `.bash_history`, which `bash` does.
- A saved scan keeps no inode for a file with one name. README.md gives the limits of that.
- A file with hard links counts under the matching name that it's likeliest to have in both scans.
  That's one with the same inode number in both, or else one that's a file's only name in the other
  scan, or else any that's a file in both. Of several, it's the one whose size changed least, and
  then the first. So a new link to an old file isn't growth anywhere, even if it replaces another
  file, as long as the file keeps its size, and an old name that matches the filter.
- A file that a scan sees twice counts once, as a linked one does, unless it was written in between.
  That happens if it's linked or moved during the scan, or its folder is bind-mounted twice. One
  that's moved during the scan can also be missed, with no mark.
- A symbolic link counts as a small file, and is only followed if it's the folder named on the
  command line. Blocks that cloned files share count for each of them.
- A file whose size can't be read marks the totals above it too, if it matches the filter.
- What only one scan has, in a folder that the other couldn't read or found another disk mounted on,
  is shown as unreadable or incomplete, and not as new or gone. Like a file whose size couldn't be
  read, it adds nothing to the growth, which is marked with `?`. Files that both scans saw still
  count, even in a partly read folder. If one end of a move couldn't be compared, the other still
  shows as a loss or a gain.
- Where `g` finds no increase in a folder that's marked `?`, it says "What could be compared here
  didn't grow."
- A filter applies to both scans. It ignores case, and whether an accented letter is stored as one
  character or two. `.mp4` and `*.mp4` match the end of a name, and other text any part of it. A
  `*` is only special at the start. Typing `.` starts one without the `/`. It hides the rows that
  have no matching file, unless they're incomplete.
- A file also matches if a folder above it has the typed text as its whole name, with case and
  accents treated the same way. Text that starts with `*` matches no folder. The scanned folder's
  own name doesn't count, nor do those above it. Which folder is open makes no difference.
- A name that the system lists twice counts once. A saved scan that has one twice counts as damaged.
- From 40 columns up, every row shows its figures, its marks and at least the first ten columns of
  its name. From 80 up, it also shows its remarks whole, and a long name is shortened with `…` to
  make room. The bars narrow or go where that needs it, for all of the folder's rows alike.
- A tab or another control character in a row's name is shown as `?`.
- Rows that tie are in the byte order of their names.
- The descent starts from the open folder. If it ends at a file, that file is selected. With no scan
  to compare with, it follows the size.
- Saved scans belong to the folder's real path. Those made with `--all-disks` are only compared with
  one another.
- Without `--all-disks`, a folder is left out if it has another device number, as a Btrfs subvolume
  does. A single file that's mounted from another disk still counts.
- Days are in the local time zone. A saved scan that's dated in the future is only used if it's
  chosen with `c`.
- At the start, it names the first scan that couldn't be loaded, and says how many others that it
  tried couldn't. Choosing a damaged scan with `c` reports it, and changes nothing.
- A damaged scan from today still counts as the day's first, so only `s` saves another.
- If a scan can't be saved or loaded, the program says so and carries on. It exits with 1 if it has
  no terminal, can't read the top folder, has neither a home folder nor another place for its saved
  scans, or doesn't know the time zone in `TZ`.
