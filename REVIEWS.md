# Reviews

## 2027-01-06, of 2ae2404
I found two small bugs. I saw no panic and no lost scan, and no wrong total apart from bug 1 and the
limits below.

### What I tried
All of it was with the built program, on a terminal and a real disk.
- Most of the ticket's cases, and `u` where the open folder, one above it or the top was deleted,
  replaced by a link, locked, or could only be listed or only entered.
- 210 random trees, each with up to four rounds of writes, links, moves and deletions in one folder,
  and then `u` there. Every folder's screen matched a fresh run's, and the top's figures matched a
  separate count. Twelve were stopped early, since a file outside that folder had changed too.
- 200 updates while another program made and removed folders. A pipe, a link loop, and other disks.
- Names with control characters or invalid UTF-8, filters with accents, and a tree 5,000 deep.
- Saved scans that were cut short, deleted while in use, behind a link, or inside the scanned tree.
- Ten time zone settings, random keys at seven screen sizes, pasting, resizing, Ctrl-Z and a hang-up.
- A million names in two folders, half of them hard links: 6 s to start, 1.7 s for `u` in a small
  folder, 4 s at the top, and under 1 GB of memory.

I didn't try a full disk, or mounting a disk during a run.

### Bugs, worst first
1. **`u` keeps the old figures in a folder above that can now only be listed.**
   - Input: save a scan of `a/x` (5 MiB), `a/sub/y` (3) and `b/z` (1). Start again, open `a/sub`,
     run `chmod 444 a`, press `u`, and go up. File modes have to apply, so not as a full root user.
   - Right: NOTES.md says that if a folder above the open one has become unreadable, `u` shows it
     as a scan would. A scan shows `a` as `≥ 0 B`, `x` as "unreadable", and the top as `≥ 1.0 MiB`.
     Modes 000 and 111 do give those figures.
   - Seen: `a` is `≥ 5.0 MiB`, `x` is `5.0 MiB` and `0 B` with no mark, and the top is `≥ 6.0 MiB`.
     Only `sub/` says "unreadable". `u` at the top puts it right.
2. **On a narrow screen, the filter can't be seen while it's typed.**
   - Input: at 40 to 46 columns, type `/mp4`. NOTES.md provides for screens from 40 columns up.
   - Right: the typed text is shown, since every total on the screen now depends on it.
   - Seen: at 40 columns the line is `Only files matchi…  Enter keeps, Esc cl…`, with none of the
     text. At 50, `node_modules` shows as `ules`. The totals are right, and Enter reveals the text.

### For the owner to decide
The program does each of these as NOTES.md or README.md says, but they could hurt a user.
- **A file that's moved into the updated folder isn't in its size.** With `b` (1 MiB) open, move
  `a/x` (5) into it, and press `u`. It says "This folder is up to date.", but `b` is still
  `1.0 MiB`, and `x` is `0 B` and an "extra hard link", though it has only one name.
- **If that file was also written, it counts twice.** Add one byte to `x` before `u`. The top then
  shows `14.0 MiB` and `+5.0 MiB` with no mark, though the tree holds 9 MiB. That's against rule 2.
- **Saving after `u` can make false growth for later runs.** With `a` open, move `a/x` (40 MiB) to
  `b`, and press `u` and `s`. The saved scan has `x` nowhere. A run that compares with it shows
  `+40.0 MiB`, and `g` blames `b/x`, though nothing changed after the save. A move to a trash folder
  inside the tree is such a move.
- **A file that's moved into an unreadable folder is an unmarked loss.** Its old folder shows
  `-40.0 MiB` with no `?`. Only the unreadable folder and the totals above that have one.
- **`g` can stop short of a clear cause.** At +100, +6 and -96 MiB it says that no single entry
  explains the increase. It does so too where a database grew by 10 MiB, and a 40 MiB log was
  written to and moved to another folder.
- **A damaged scan from today stops the day's automatic save.** The run reports the damage, but
  not that today now has no good scan. Only `s` saves one.
- **`c` can't tell apart scans from the same minute.** After `u`, `s`, `u` and `s`, its rows can all
  read the same. This one isn't in the notes.

## 2027-01-06, a second review, of fb6bb35
I looked where the review above didn't, and found one small bug. I saw no panic, no lost scan and no
total that breaks a rule. The code hasn't changed since that review, so its findings still stand.

### What I tried
All of it was with the built program, on a terminal.
- 300 random trees, with writes, links, moves and deletions across three folders, and `u` in one of
  them between rounds. Once each folder had been updated, the top and every folder matched a fresh
  run's, and so did the folders under a filter.
- A full disk, a quota, an I/O error and a kill during a save, and read errors during a scan and
  during `u`. These were injected into system calls. Also a limit of 20 open files.
- Twenty ways to start it, such as with `..`, links, an empty `XDG_STATE_HOME` or a deleted working
  folder. Ten odd names for the top folder. Deleting the top and the store, and making the top anew.
- A scan saved by a build of 93282ec, which predates moves. A run across midnight, and `c` with
  3,000 saved scans on a short screen.
- Clicks, Home and End, arrows while typing a filter, and Esc in `c` with a filter kept. Ctrl-C
  during the first scan, and SIGTERM, a resize and `s` during `u`.
- 2.5 million files, of which a million had non-ASCII names and had moved: 11 s to start, 2 s for
  `u` in a small folder, and about 1 s for each letter of a filter. Memory peaked at 3 GB, and stayed
  level over eight updates.

I didn't try a disk that's really full, a network disk, or mounting a disk during a run.

### Bugs
1. **A folder that wasn't read is said to be empty.**
   - Input: have another disk mounted on a folder in the tree, with a 40 MiB file on it. Start
     without `--all-disks` and with no saved scan, open that folder, and press `g` and then `u`.
     Or make `a/x` (5 MiB), run `chmod 000 a`, and do the same in `a`. File modes have to apply.
   - Right: it says that the folder wasn't scanned, or couldn't be read, as its row in the folder
     above does. The program never looked inside, and someone who's cleaning up may delete a folder
     that they're told is empty.
   - Seen: both say "This folder is empty.", and `g` says "Nothing takes up space here." The locked
     folder's heading at least has `≥ 0 B  incomplete`. The other disk's has a plain `0 B`, nothing
     on that screen says that it was left out, and `u` adds "This folder is up to date."

### For the owner to decide
None of these is against the spec or the notes, but they could hurt a user.
- **Growth in folders' own blocks can't be seen.** After 50,000 empty folders were made on ext4, `du`
  gave 198 MiB. The program showed `1.0 MiB` and `0 B`, and `g` said "This folder didn't grow."
  NOTES.md has this rule, but README.md only says that sizes are space on the disk.
- **No total is marked for a disk that was left out.** With 40 MiB newly written to one, the top
  shows `0 B` of growth, and `g` says "This folder didn't grow." Only that disk's own row tells, and
  it ranks as 0. By NOTES.md that goes for a Btrfs subvolume too, which fills the same disk.
- **`u` takes a deleted file for freed while a program still has it open.** A 41 MiB log that was
  held open showed as `0 B` and "gone", though it still had all of its blocks. A scan can't see
  this, but deleting a live log is a likely use of `u`, and README.md doesn't warn of it.
- **A mostly old scan can become the day's only one.** Leave a run open overnight, while `b` grows by
  40 MiB, and then press `u` and `s` in `a`. A full scan later that day isn't saved unasked, and the
  one with that day's date lacks the 40 MiB.
- **Some likely filters find nothing.** `node_modules/`, typed as its row shows it, gives `0 B`. So
  do `app*.log` and `*.log*`, where there are `app1.log` and `app.log.1`.
- **One folder's saved scans can't be moved and linked to.** If its subfolder of the store is a link
  to a place outside the store, the run has no baseline and can't save. It says "access is denied",
  though the modes allow it. A link in place of the whole store works.
- **A save that's killed leaves a hidden file** of up to the scan's size, which ends in `.saving~`.
  Later saves don't remove it. The large scan above took 146 MB.
