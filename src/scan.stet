// What a folder tree held at one time.
import bytes { Bytes }
import ./outline

pub type ByteCount = Int where it >= 0

// What the hard links of one file have in common. It's only comparable within a scan.
pub data Inode { device: Int, number: Int }

// `inode` is none for a file that has only one name, and was only seen once.
pub data File { bytes: ByteCount, inode: Inode? = none }

pub type Content =
  | file(File)  // anything but a folder, including a symbolic link
  | folder
  | other_disk  // a folder that wasn't entered, because another disk is mounted on it
  | unreadable_file
  | unreadable_folder  // it has the entries that could be read, if any

pub table Content.is_folder(self) -> Bool {
  :folder or :other_disk or :unreadable_folder => true
  :file(_) or :unreadable_file                 => false
}

// What a file keeps when it's moved, and so how another scan can recognize it. `number` is its
// inode number. The device is left out, since a restart can renumber it. The time is in seconds and
// nanoseconds, and isn't a FileTime, since not every value of that type reads back from bytes.
pub data Stamp { number: Int, length: Int, modified: (Int, Int) }

// What tells one file from another during a run. The inode alone won't do, since a file that's
// removed meanwhile can pass it on to a new one.
pub data Identity { device: Int, stamp: Stamp }

// The scanned folder has depth 0. A name is the disk's own bytes, which needn't be UTF-8. Only a
// file has a stamp. It's kept out of the content, which a tree holds twice for each path.
pub data Entry { depth: Size, name: List<u8>, content: Content, stamp: Stamp? = none }

// The entries are an outline: each folder is followed by all that's in it, in the byte order of the
// names. A flat list needs no recursion, so a tree can be of any depth. `has_stamps` is false
// for a scan that an older version saved.
pub data Scan { taken: Moment, entries: List<Entry>, has_stamps: Bool = false }
  where is_outline(entries) and has_countable_size(entries)

pub Scan is Bytes { is_saved = true }

// Whether there's one top folder, and every other entry is inside a folder.
fn is_outline(entries: [Entry]) -> Bool {
  [top, ..] = entries else return false
  if top.depth != 0 or not top.content.is_folder() { return false }
  for at in 1..entries.size {
    previous = entries[at - 1]
    deepest = if previous.content.is_folder() { previous.depth + 1 } else { previous.depth }
    if not 1 <= entries[at].depth <= deepest { return false }
  }

  true
}

// Whether each folder's names are in order, with none repeated, below a top folder that has no
// name. Only then can two scans be paired in one pass. This isn't in Scan's `where`, since a saved
// type's rule can't be narrowed.
pub fn is_in_order(entries: [Entry]) -> Bool {
  claim if result { outline.are_in_place(entries) }

  [top, ..] = entries else return true
  if top.depth != 0 or not top.name.is_empty() or not top.content.is_folder() { return false }

  var branch: List<Size> = [0]  // the previous entry, after the folders above it
  for at in 1..entries.size {
    invariant every seen in 0..at { outline.is_in_place(entries, seen) }
    invariant branch.size == outline.path_of(entries, at - 1).size
    invariant every level, above in branch {
      above < at and outline.step_of(entries[above]) == outline.path_of(entries, at - 1)[level]
    }

    entry = entries[at]
    if not 1 <= entry.depth <= branch.size { return false }
    if not entries[branch[entry.depth - 1]].content.is_folder() { return false }
    if branch.get(entry.depth) is some(last) and entries[last].name >= entry.name { return false }
    branch.truncate(entry.depth)
    branch.push(at)
  }

  true
}

// Whether the sizes add up to an Int, so that no total or growth can overflow.
pub fn has_countable_size(entries: [Entry]) -> Bool {
  var total = 0
  for entry in entries {
    if entry.content is :file(file) { total = total.checked_add(file.bytes) else return false }
  }

  true
}
