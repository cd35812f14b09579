# Notes

There are no open questions about the spec.

## Rules that must always hold
1. A folder's size, growth and moves are the sums of its rows', under any filter. So a filter never
   hides a row that holds bytes. With no filter, the top has no moves.
2. A file counts once, however many hard links it has, and however many ways it matches a filter:
   never twice, and never not at all. After `u` that goes for each file in the updated folder, and
   it never counts under a name that it's known to have lost.
3. A file is never growth or loss if either scan couldn't see it, or if both saw it unchanged,
   wherever it went and under any filter. Any other that's known to have appeared or vanished always
   is. So where both scans saw everything, each row's growth plus its moves is its change in size.
4. An unreadable folder marks every total above it as incomplete, and a folder that wasn't read is
   never called empty.
5. The descent only goes where most of the increase is, and doesn't stop while one folder explains
   it.
6. My files are never changed or removed, and nor are my saved scans, even if damaged. A damaged one
   is never believed.
7. After `u` at the top, every figure, mark and remark is what a fresh run would show against the
   same saved scan.
8. Updating a small folder never waits for a scan of the whole tree.
9. If nothing changes after a scan that was saved, a run that compares with it shows no growth.

## Other rules that a user would notice

### Scanning
- A sparse file counts for little, and a tiny one for a whole block, as in `du`. Blocks that cloned
  files share count for each of them.
- A symbolic link counts as a small file, and is only followed if it's the folder named on the
  command line.
- Without `--all-disks`, a folder is left out if it has another device number, as a Btrfs subvolume
  does. A single file that's mounted from another disk still counts.
- A file that a scan sees twice counts once, as a linked one does, unless it was written in between.
  That happens if it's linked or moved during the scan, or its folder is bind-mounted twice. One
  that's moved during the scan can also be missed, with no mark.
- A name that the system lists twice counts once. A saved scan that has one twice counts as damaged.

### Hard links
- A file with hard links counts under the matching name that it's likeliest to have in both scans.
  That's one with the same inode number in both, even where it had no other name in one, or else one
  that's a file's only name in the other scan, or else any that's a file in both. Of several, it's
  the one whose size changed least, and then the first. For a file that changed, a name that an
  unchanged one has in the other scan is no likelier than a new name.
- A linked file adds nothing to the growth if a scan missed one of its names, under any filter,
  unless it counts under the same name in both scans. So a new link to a file in a folder that was
  unreadable says "new", but isn't growth, and a removed one isn't a loss while an unreadable folder
  may hold another. The `?` stays on the name that was missed.

### Moves
- Neither device numbers, which a restart can change, nor the filter has any part in telling whether
  a file is unchanged. A linked file that was written between a scan's visits to two of its names
  isn't unchanged.
- The files that changed are compared by path, as if the unchanged ones weren't there. But a path at
  which a scan found an unchanged file was seen, even in a partly read folder.
- "Moved in" or "moved out" is a row's last remark, and is left out if its moves come to zero. The
  heading's figures end with the same for the open folder, if it all fits.
- Of the unchanged files that count in the selected row in just one scan, `m` takes the largest. Of
  equals, it takes one that moved in before one that moved out, and then the first by its path in
  the row, compared a name at a time. It selects the other end even in a folder that's gone. With no
  such file, it says "Nothing moved in or out here." It's offered whenever there's a baseline.
- Against a scan that an older version saved, a file with one name has no inode number in either
  scan. Choosing such a scan, at the start or with `c`, says "That scan is from an older version, so
  moves show as growth." That follows any problem, and takes the place of "This scan is saved". `m`
  says the same.

### The descent
- It starts from the open folder. With no scan to compare with, it follows the size.
- "Most of the increase" is more than half of the folder's net growth. Where some entries shrank,
  several can each have that much, and the descent stops, as it does at +100, +6 and -96.

### The filter
- It applies to both scans. It ignores case, and whether an accented letter is stored as one
  character or two. Typing `.` starts one without the `/`.
- `.mp4` and `*.mp4` match the end of a file's name, and other text any part of it. So `.bash`
  doesn't find `.bash_history`, which `bash` does. A `*` is only special at the start, and text that
  starts with one matches no folder.
- Any folder between a file and the top can match it, whichever folder is open. The scanned folder's
  own name doesn't count, nor do those above it.

### What wasn't read
- What only one scan has, in a folder that the other couldn't read or found another disk mounted on,
  is shown as unreadable or incomplete, and its growth is marked with `?`.
- A folder whose own row says "unreadable" says "This folder couldn't be read.", and one that was
  left out says "This folder is on another disk, and wasn't scanned." That's its line for having no
  rows, under any filter, and the answer of `u`, and of `g` where that finds no increase or no size.
- Where `g` finds no increase in any other folder that's marked `?`, it says "What could be compared
  here didn't grow." With no scan to compare with, in any other folder of `≥ 0 B`, it says "Nothing
  that could be read takes up space here."
- A folder that's gone, and that the saved scan didn't read, says "This folder is gone." where
  another would be called empty.

### Updating
- `u` can change a figure outside the open folder, for a file that has names both inside and
  outside. All of them get the size that was found, or cutting a linked log short could seem to free
  nothing.
- When `u` finds a file, its old names are those that the scan had with the same device and inode
  number. Only they are looked up outside the folder. One that no longer leads to the file is gone,
  whether or not the file was written. Whatever has taken that name waits, and so does a folder that
  it was in. So a deleted file is gone too, if a file that `u` finds has reused its inode number. A
  file whose disk was renumbered during the run has no old names, so it can count in two places
  until both are updated.
- An old name that can't be looked up is a link to the file that was found if that has the same
  length and modification time, has hard links, or is still at another of its old names. Otherwise
  it's another file.
- If a folder above the open one has become unreadable, can now only be listed, or has had another
  disk mounted on it, `u` shows that folder as a scan would. The open folder stays open if that
  still lists it, or the baseline has it. Otherwise the nearest one above it that's still listed is
  opened.
- `u` below a folder that was unreadable or covered reads only the open folder. The one above keeps
  its mark until it's updated itself.
- The update that `s` may start with leaves a folder that's gone for the nearest above it, and is
  still shown if the save then fails. A `u` whose folder is gone, and that scans the top in its
  place, counts as a scan of the whole tree.
- While a long update runs, the last row counts the entries that it has found.
- `u` says "Can't update:" if the folder named on the command line now has another real path.

### The screen
- From 40 columns up, every row shows its figures, its marks and at least the first ten columns of
  its name. From 80 up, it also shows its remarks whole, and a long name is shortened with `…` to
  make room. The bars narrow or go where that needs it, for all of the folder's rows alike.
- From 40 columns up, a filter of up to 20 columns shows whole, both while it's typed and once it's
  kept. A longer one shows at least its last 20 while it's typed. The words around it shorten or go.
- A tab or another control character in a row's name is shown as `?`.
- Rows that tie are in the byte order of their names.

### Saved scans and exit codes
- Saved scans belong to the folder's real path. Those made with `--all-disks` are only compared with
  one another.
- Days are in the local time zone. A saved scan that's dated in the future is only used if it's
  chosen with `c`.
- A scan from today counts as the day's first even if it's damaged or from an older version, so only
  `s` saves another.
- If a scan can't be saved or loaded, the program says so and carries on. At the start, it names the
  first scan that couldn't be loaded, and says how many others that it tried couldn't. Choosing a
  damaged scan with `c` changes nothing.
- The program exits with 1 if it has no terminal, can't read the top folder, has neither a home
  folder nor another place for its saved scans, or doesn't know the time zone in `TZ`.
