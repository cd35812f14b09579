# diskwent: Where the Disk Went

Scans a folder tree, compares it with a saved scan, and leads you to the folders that grew.

    stet build -o tmp/diskwent
    tmp/diskwent ~

The first run lists each level by size, and saves the scan. Later runs rank by growth:

    /home/ann
    88.0 MiB  +24.0 MiB since 2026-12-06 09:14 (31 days ago)
    ────────────────────────────────────────────────────────────────
         ▼ Growth         Size
        +30.0 MiB     31.0 MiB ████████████████ var/
         +3.0 MiB      5.0 MiB █▋               .cache/
              0 B     12.0 MiB                  downloads/  moved out
              0 B     40.0 MiB                  videos/  moved in
         -9.0 MiB          0 B ░░░░░            old/  gone

| Key | What it does |
|-|-|
| `g` | Descends until no single entry explains most of the increase |
| `m` | Goes to the other end of the largest move into or out of the selected row. It clears the filter if that hides it |
| ↑ ↓ or `k` `j` | Moves the selection |
| → Enter or `l` | Opens the selected folder |
| ← Backspace or `h` | Goes back up |
| `/` | Counts only the files that match what you type: a part of a file's name, an extension such as `.mp4`, or the whole name of a folder that they're in, such as `node_modules`. Enter keeps the filter, and Esc clears it |
| `r` | Switches between ranking by growth and by size |
| `u` | Scans the open folder again, with everything below it. If it's gone, the nearest folder above it is updated and opened |
| `c` | Chooses another saved scan to compare with |
| `s` | Saves this scan, if it isn't saved yet. An updated scan is a new one, dated at its latest update. If a folder below the top was updated since the whole tree was scanned, it first updates the whole tree, and saves nothing if it can't |
| `q` | Quits |

Sizes are space on the disk. If something couldn't be read, the sizes above it are marked `≥`, and
their growth `?`. A file that either scan couldn't see adds nothing to the growth. Other disks that
are mounted in the tree are left out, unless you pass `--all-disks`.

A file that was only moved or renamed isn't growth. It's recognized by its inode number, length,
modification time and space on the disk. Its rows say "moved in" or "moved out", with the net amount
from 100 columns up.

`u` doesn't scan the rest of the tree, so a change there waits until a folder that holds it is
updated. Until then, a file that was moved out of the folder shows as a loss. But a file that `u`
finds counts once, with the size that was just found, and any of its old names that no longer leads
to it is gone. Looking up a million such names takes a few seconds. Every total is worked out again,
which takes about a second for a million files. Keys, including Ctrl-C, wait until the update ends.

That has a limit: an old name stays if it can't be looked up, as in a folder that's now unreadable.
A file that was moved in from there then shows as a hard link, or may count twice if it was also
written.

Each day's first scan of a folder is saved in `$XDG_STATE_HOME/diskwent`, or else in
`~/.local/state/diskwent`. If that disk is full, name a folder on another with `--store DIR`. A run
starts by comparing with the latest scan that loads from an earlier day, or else with today's latest
that does. Scans are kept until you delete their files. A million files take about 50 MB to save,
and 900 MB of memory to compare and update, or 1.3 GB if they all moved.

Telling moves from growth has these limits:
- A file that was both moved and written to, or was copied and then deleted, still shows as a loss
  in one place and a gain in another. A move between disks is such a copy.
- So does a move of a file that can't be told from another in the same scan, as on cloned disks.
- A scan that an older version saved is compared by path alone. Its moves show as growth, and a hard
  link that replaced a file can show the growth under the wrong one of its names. An older version
  can't load this one's scans.

## What's proved
The proofs start from two scans, today's and the saved one (the baseline), and end at the exact
figures in a list of rows. They don't show that a scan matches the disk. After `u` below the top it
may not, since the rest of it is older: a file that was moved out of that folder counts nowhere.
They take a filter's answer for each name as given, and say nothing of a run that panics or runs
out of memory.

Sizes, for any two scans and under any filter:
- An entry is paired with one in the other scan exactly when they have the same path, and are both
  folders or both not. No file is lost, repeated or made up.
- A file matches exactly when the filter accepts its name, or that of a folder between it and the
  top.
- A total is the bytes of the counted files that its scan has at or below its path. A matching file
  counts exactly once, however many hard links it has, and no other file counts.
- A folder's byte count is the sum of its entries', and so are its growth and its moves. No entry is
  larger than a folder that it's in.
- A total is marked incomplete exactly when its scan missed a folder or a matching file at or below
  it. "Missed" means that it was unreadable, or that only the other scan has it, in a folder that
  this one couldn't read or left out as another disk.

Growth and moves, likewise:
- A file is taken for unchanged exactly when both scans saw it with the same inode number, length,
  modification time and space. In each scan, all of its names must agree on those, and no other
  file may share them all.
- An unchanged file adds nothing to the growth, wherever it went. An entry's moves are the bytes of
  the unchanged files that count in it now, less those that did before. If every file matches, the
  top has none. An unchanged file that keeps a matching name counts under the same name in both
  scans.
- A file adds nothing to the growth if either scan couldn't read its size, or never reached its
  path. Nor does a hard link to it that only one scan has. But a file that was moved into or out of
  an unreadable folder still shows as a loss or a gain at the other end.
- A matching file that's known to have appeared adds its size to the growth, and one that's known to
  have vanished subtracts it, unless it's unchanged. With hard links it does so once, if all of its
  names are known to have appeared or vanished, and the scan saw one size under them.
- Where both scans count a file under the same name, the growth there is the change in size,
  whatever else they missed. This leaves out a name that an unchanged file moved to or from.
- If neither scan missed a file, growth plus moves is the difference of the two totals. With no
  saved scan, the growth is the size.
- A linked file counts under the name that NOTES.md gives. While it keeps its size and one matching
  name, a new link to it isn't growth, whatever that replaced, and a removed one isn't a loss. This
  leaves out a file whose inode number changed, or is also another file's in either scan.
- An entry is only taken for new or gone if the scan that lacks it read all of its folder, or lacks
  that folder too.
- Each step of the descent goes to the only entry with more than half of its folder's increase, and
  it stops only where there's no such entry. That folder is then opened, or that file selected.

The list of rows, whatever keys have been pressed:
- The totals are those of today's scan and the chosen baseline, if any, under the filter that's
  typed.
- The rows are the open folder's entries, each once. A filter hides just those that have no matching
  file and aren't incomplete, in either scan.
- The rows' sizes add up to the folder's, and so do their growth and their moves, so no hidden row
  holds bytes.
- The rows are ranked by size or by growth, with the largest first, and ties in the order of their
  names.
- An update keeps the baseline, the filter and the kind of ranking. It leaves open the same folder
  or one above it, and never one that the updated scan shows as gone. `u` saves nothing.
- A new scan of the top replaces all of this run's earlier one. That `u` at the top then shows what
  a fresh run would is only tested.
- Following a move takes the file that NOTES.md gives for `m`, and selects it where the other scan
  counts it. The filter is cleared exactly when none of the file's names in that scan match it.
  With no such file, nothing changes.

Saving:
- `s` never saves a scan that's pieced together from an update below the top, and doesn't scan again
  to save any other. That it saves what's shown, and that the next run then shows no growth if
  nothing changed, is only tested.
- The bytes that are saved for a scan decode to that same scan.
- The program changes the disk only by making folders and adding new files, so it never overwrites
  or removes one.

## What's only tested
Reading the disk, which includes recognizing hard links and unreadable folders, and noting each
file's inode number, length and time. Which names a filter matches, and that an empty one matches
them all. Choosing the scan to compare with, refusing a damaged one, reading one that an earlier
release saved and saying so, and saving through a power cut or a full disk. What each key does, how
the figures, bars, marks, remarks and filter are drawn, and what's said in a folder that wasn't read.

For `u`: which folder is scanned, that no other is listed, putting what's found in its place, telling
which files outside it are the same ones and which of their names are gone, and which folder and row
stay open and selected.

It's checked at run time that a scan is a well-formed tree, whose names are in order and whose sizes
can be added up without overflow, and that files are only written in the folder for saved scans.
That a good scan passes those checks is only tested.
