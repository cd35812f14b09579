# diskwent: Where the Disk Went

Your disk was half empty last month, and now it's nearly full. diskwent shows you where the space
went. It's a full-screen terminal program that scans a folder tree, compares it with a scan that it
saved earlier, and leads you to the folders that grew. It never changes your files.

## Try it
From the top of this project, build the program, make a small tree, and scan it:

    stet build -o tmp/diskwent
    mkdir -p tmp/demo/var/log tmp/demo/videos
    head -c 8388608 /dev/urandom > tmp/demo/videos/film.mp4
    head -c 1048576 /dev/urandom > tmp/demo/var/log/app.log
    tmp/diskwent tmp/demo --store tmp/scans

The first run lists the folder by size, and saves the scan in `tmp/scans`. Press `q` to quit. Then
make the log grow, and run the program again:

    head -c 3145728 /dev/urandom >> tmp/demo/var/log/app.log
    tmp/diskwent tmp/demo --store tmp/scans

This run ranks the rows by their growth. Your path and date will differ, and some kinds of disk give
a file a little more space.

    …/tmp/demo
    12.0 MiB  +3.0 MiB since 2027-01-07 07:44 (today)
    ────────────────────────────────────────────────────────────────
         ▼ Growth         Size
         +3.0 MiB      4.0 MiB ████████████████ var/
              0 B      8.0 MiB                  videos/

Press `g`, and it takes you to the cause:

    …/tmp/demo/var/log
    4.0 MiB  +3.0 MiB since 2027-01-07 07:44 (today)
    ────────────────────────────────────────────────────────────────
         ▼ Growth         Size
         +3.0 MiB      4.0 MiB ████████████████ app.log

    The selected file explains most of the increase here.

To watch your own files, run `tmp/diskwent ~` today, and again when the disk fills up. If you name
no folder, it scans the current one.

## Using it
| Key | What it does |
|-|-|
| `g` | It descends until no single entry explains most of the increase. If that ends at a file, the file is selected. |
| ↑ ↓ or `k` `j` | They move the selection. |
| → Enter or `l` | They open the selected folder. |
| ← Backspace or `h` | They go back up. |
| `/` | It counts only the files that match what you type: a part of a file's name, an extension such as `.mp4`, or the whole name of a folder that they're in, such as `node_modules`. Enter keeps the filter, and Esc clears it. |
| `r` | It switches between ranking by growth and by size. |
| `m` | It goes to the other end of the largest move into or out of the selected row, and clears the filter if that hides it. |
| `u` | It scans the open folder again, with everything below it. If that folder is gone, the nearest one above it is updated and opened. |
| `c` | It lets you choose another saved scan to compare with. |
| `s` | It saves this scan, if it isn't saved yet. |
| `q` | It quits. |

**Sizes** are space on the disk. If something couldn't be read, the sizes above it are marked `≥`,
and their growth is marked `?`. Other disks that are mounted in the tree are left out, unless you
pass `--all-disks`.

**A file that was only moved or renamed** isn't growth. It's recognized by its inode number, length,
modification time and space on the disk. Its rows say "moved in" or "moved out", and from 100
columns up they also give the net amount.

**After you clean up,** press `u` to see what you freed. A file that `u` finds counts once, with the
size that was just found, and any of its old names that no longer leads to it is shown as gone. An
updated scan is a new one, which is dated at its latest update. If you've updated a folder below the
top since the whole tree was scanned, `s` first updates the whole tree, and saves nothing if it
can't.

**Each day's first scan** of a folder is saved in the store, which is `$XDG_STATE_HOME/diskwent`, or
else `~/.local/state/diskwent`. If that disk is full, name a folder on another with `--store DIR`. A
run starts by comparing with the latest scan that loads from an earlier day, or else with today's
latest that does. Scans are kept until you delete their files.

## What's proved
The compiler proves these for any two scans, and under any filter. The proofs start from the scans
and end at the exact figures of the rows, so they don't show that a scan matches the disk.

- **The figures add up.** Whatever keys you press, a folder's size, growth and moves are the sums of
  its rows'.
- **A matching file counts exactly once,** however many hard links the scan found for it.
- **Growth includes the files that appeared, and subtracts those that vanished,** unless they only
  moved, or a scan missed one of their names. A file that either scan missed adds nothing. A scan
  misses what it can't read, and what only the other scan has in a folder that this one couldn't
  read or left out as another disk.
- **A file that both scans saw unchanged is never growth,** wherever it went. The limits below say
  which moves can't be recognized.
- **A total is marked as incomplete** exactly when its scan missed a folder or a matching file at or
  below it.
- **The descent goes where the increase is.** Each step goes to the only entry with more than half
  of its folder's increase, and it stops only where there's no such entry.
- **No file of yours is overwritten or removed,** and nor is a saved scan. The program changes the
  disk only by making folders and adding new files.

The proofs take a filter's answer for each name as given, and say nothing of a run that panics or
runs out of memory.

### The proofs in more detail
These are proved of sizes:
- An entry is paired with one in the other scan exactly when they have the same path, and are both
  folders or both not. No file is lost, repeated or made up.
- A file matches exactly when the filter accepts its name, or that of a folder between it and the
  top.
- A total is the bytes of the counted files that its scan has at or below its path, and only
  matching files count. No entry is larger than a folder that it's in.

These are proved of growth and moves:
- A file is taken for unchanged exactly when both scans saw it with the same inode number, length,
  modification time and space. In each scan, all of its names must agree on those, and no other
  file may share them all.
- An entry's moves are the bytes of the unchanged files that count in it now, less those that did
  before. If every file matches, the top has none. An unchanged file that keeps a matching name
  counts under the same name in both scans.
- Where both scans count a file under the same name, the growth there is the change in size,
  whatever else they missed. This leaves out a name that an unchanged file moved to or from.
- If neither scan missed a file, growth plus moves is the difference of the two totals. With no
  saved scan, the growth is the size.
- A file with hard links appears or vanishes once, if all of its names are known to have done so,
  and the scan saw one size under them. A link to a missed file adds nothing if only one scan has
  that link.
- A linked file counts under the name that NOTES.md gives. While it keeps its size and one matching
  name, a new link to it isn't growth, whatever that replaced, and a removed one isn't a loss. This
  leaves out a file whose inode number changed, or is also another file's in either scan.
- An entry is only taken for new or gone if the scan that lacks it read all of its folder, or lacks
  that folder too.

These are proved of the list of rows, whatever keys have been pressed:
- The totals are those of this run's scan and the chosen saved one, if any, under the filter that's
  typed.
- The rows are the open folder's entries, each once. A filter hides just those that have no matching
  file and aren't incomplete, in either scan.
- The rows are ranked by size or by growth, with the largest first, and ties in the order of their
  names.
- The descent opens the folder at which it stops, or selects the file.
- Following a move takes the file that NOTES.md gives for `m`, and selects it where the other scan
  counts it. The filter is cleared exactly when none of the file's names in that scan match it.
  With no such file, nothing changes.

These are proved of updating and saving:
- An update keeps the scan that's compared with, the filter and the kind of ranking. It leaves open
  the same folder or one above it, and never one that the updated scan shows as gone. `u` saves
  nothing.
- A new scan of the top replaces all of this run's earlier one.
- `s` never saves a scan that's pieced together from an update below the top, and doesn't scan again
  to save any other.
- The bytes that are saved for a scan decode to that same scan.

## What's only tested
- Reading the disk is only tested. That includes recognizing hard links and unreadable folders, and
  noting each file's inode number, length and time.
- Which names a filter matches is only tested, as is that an empty filter matches them all.
- What each key does is only tested. So is how the figures, bars, marks, remarks and filter are
  drawn, and what's said about a folder.
- Most of `u` is only tested: which folder it scans, that it lists no other, putting what it finds
  in its place, which files outside are the same ones and which of their names are gone, and which
  folder and row stay open and selected. So is that `u` at the top shows what a fresh run would.
- It's only tested that `s` saves what's shown, that the next run then shows no growth if nothing
  changed, and that saving is safe through a power cut or a full disk.
- Choosing the scan to compare with is only tested, as are refusing a damaged one, and reading one
  that an older version saved.

The program checks as it runs that a scan is a well-formed tree, whose names are in order and whose
sizes can be added up without overflow, and that files are only written in the store. That a good
scan passes those checks is only tested.

## Limits
Some space isn't seen:
- Folders' own blocks aren't counted, so a great many empty folders show as nothing.
- A deleted file counts as freed even while a program has it open, though the disk doesn't get the
  space back until it's closed.
- Growth on a disk that's left out isn't seen, and marks no total. Only that disk's own row says
  that it wasn't scanned.

Some moves still show as a loss in one place, or a gain in another, or both:
- A file isn't recognized if it was both moved and written to, or was copied and then deleted. A
  move between disks is such a copy.
- Nor is it recognized if it can't be told from another file in the same scan, as on cloned disks.
- A file that was moved to or from a place that the scan of that time couldn't see shows as a loss
  or a gain at the other end.
- A scan that an older version saved is compared by path alone. Its moves show as growth, and a hard
  link that replaced a file can show the growth under the wrong one of its names.

`u` only scans the open folder:
- A change elsewhere waits until a folder that holds it is updated. Until then, a file that was
  moved out of the open folder counts nowhere, and shows as a loss.
- An old name stays if it can't be looked up, as in a folder that's now unreadable. A file that was
  moved in from there then shows as a hard link, or may count twice if it was also written.

The store has these limits:
- A save that's killed can leave a hidden file that ends in `.saving~`. Later saves don't remove it.
- One folder's part of the store can't be a link to a place outside it, though the whole store can
  be a link.
- An older version can't load this one's scans.

A large tree takes time and memory:
- A million files take about 50 MB to save, and 900 MB of memory to compare and update, or 1.3 GB if
  they all moved.
- After `u`, every total is worked out again, which takes about a second for a million files.
  Looking up a million old names takes a few seconds more. Keys, including Ctrl-C, wait until the
  update ends.
