# diskwent: Where the Disk Went

Scans a folder tree, compares it with a saved scan, and leads you to the folders that grew.

    stet build -o tmp/diskwent
    tmp/diskwent ~

The first run lists each level by size, and saves the scan. Later runs rank by growth:

    /home/ann
    88.0 MiB  +24.0 MiB since 2026-12-06 09:14 (31 days ago)
    ────────────────────────────────────────────────────────────────
         ▼ Growth          Size
        +30.0 MiB      31.0 MiB ████████████████ var/
         +3.0 MiB       5.0 MiB █▋               .cache/
              0 B      52.0 MiB                  videos/
         -9.0 MiB           0 B ░░░░░            old/  gone

| Key | What it does |
|-|-|
| `g` | Descends until no single entry explains most of the increase |
| ↑ ↓ or `k` `j` | Moves the selection |
| → Enter or `l` | Opens the selected folder |
| ← Backspace or `h` | Goes back up |
| `/` | Counts only the files that match what you type: a part of a name, or an extension such as `.mp4`. Enter keeps the filter, and Esc clears it |
| `r` | Switches between ranking by growth and by size |
| `c` | Chooses another saved scan to compare with |
| `s` | Saves this scan, if it isn't saved yet |
| `q` | Quits |

Sizes are space on the disk. If something couldn't be read, the sizes above it are marked `≥`, and
their growth `?`. Other disks that are mounted in the tree are left out, unless you pass
`--all-disks`.

Each day's first scan of a folder is saved in `$XDG_STATE_HOME/diskwent`, or else in
`~/.local/state/diskwent`. If that disk is full, name a folder on another with `--store DIR`. A run
starts by comparing with the latest scan from an earlier day, or else with today's latest. Scans are
kept until you delete their files. A million files take about 27 MB to save, and 550 MB of memory to
compare.

## What's proved
These hold for the totals that are worked out from any two scans, under any filter.
- A folder's byte count is the sum of its entries', and so is its growth. No entry is larger than a
  folder that it's in.
- A matching file counts exactly once, however many hard links it has, and no other file counts.
- Laying two scans over each other loses, repeats and makes up no file. A file with one name adds
  its size to the growth if it appeared, and subtracts it if it vanished.
- A total is incomplete exactly when there's an unreadable folder, or an unreadable matching file,
  at or below it.
- Each step of the descent goes to the only entry with more than half of its folder's increase, and
  it stops only where there's no such entry.

A scan's bytes also read back as the same scan. The program changes the disk only by making folders
and adding new files, so it never overwrites or removes one.

## What's only tested
Reading the disk, which includes recognizing hard links and unreadable folders. Pairing the two
scans' entries by path. Which names a filter matches. Choosing the scan to compare with, refusing a
damaged one, and saving through a power cut or a full disk. All that's on the screen, and the keys.

It's checked at run time that a scan is a well-formed tree, whose sizes can be added up without
overflow, and that files are only written in the folder for saved scans.
