// Finds the files that two scans both saw unchanged, under any names.
import ./scan { ByteCount, Entry, Inode, Stamp }

// What an unchanged file has in both scans. An older scan's files have none.
data Look { stamp: Stamp, bytes: ByteCount }

fn look_of(entry: Entry) -> Look? {
  :file(file) = entry.content else return none
  Look { stamp: try entry.stamp, bytes: file.bytes }
}

fn link_of(entry: Entry) -> Inode? {
  if entry.content is :file(file) { file.inode } else { none }
}

// Two files have the same inode number, length, modification time and space on the disk.
pub spec fn are_alike(a: Entry, b: Entry) -> Bool {
  a.content is :file(one)
    and b.content is :file(other)
    and one.bytes == other.bytes
    and a.stamp is not none
    and a.stamp == b.stamp
}

pub spec fn are_linked(a: Entry, b: Entry) -> Bool {
  a.content is :file(one)
    and b.content is :file(other)
    and one.inode is not none
    and one.inode == other.inode
}

// The entries that are like this one are its file's names. So no other file could be taken for it,
// and it wasn't written between the scan's visits to two of its names.
pub spec fn is_distinct(entries: [Entry], i: Int) -> Bool {
  0 <= i < entries.size and every j in 0..entries.size {
    are_alike(entries[i], entries[j]) == (i == j or are_linked(entries[i], entries[j]))
  }
}

// One of a scan's entries is a file that the other scan saw unchanged.
pub spec fn is_unchanged(entries: [Entry], i: Int, other: [Entry]) -> Bool {
  is_distinct(entries, i)
    and any j in 0..other.size { are_alike(entries[i], other[j]) and is_distinct(other, j) }
}

// What all of an unchanged file's names have in common, in both scans.
pub type FileId = Size

// Each entry has an id exactly if it's unchanged.
pub spec fn marks_unchanged(entries: [Entry], ids: [FileId?], other: [Entry]) -> Bool {
  ids.size == entries.size
    and every i in 0..entries.size { (ids[i] is not none) == is_unchanged(entries, i, other) }
}

// An unchanged file shares its id with just the entries that are like it.
pub spec fn ids_agree(a: [Entry], a_ids: [FileId?], b: [Entry], b_ids: [FileId?]) -> Bool {
  a_ids.size == a.size and b_ids.size == b.size and every i in 0..a.size {
    every j in 0..b.size {
      if a_ids[i] is not none { (a_ids[i] == b_ids[j]) == are_alike(a[i], b[j]) }
    }
  }
}

// The id of each entry of two scans, if it's an unchanged file.
pub data FileIds { now: List<FileId?>, before: List<FileId?> }

pub spec fn FileIds.describe(self, now: [Entry], before: [Entry]) -> Bool {
  marks_unchanged(now, @now, before)
    and marks_unchanged(before, @before, now)
    and ids_agree(now, @now, now, @now)
    and ids_agree(now, @now, before, @before)
    and ids_agree(before, @before, before, @before)
}

pub fn FileIds.new(now: [Entry], before: [Entry]) -> FileIds {
  claim result.describe(now, before)

  var files = distinct_files(before)
  if not files.is_empty() {
    remaining = distinct_files(now)
    files.retain((look, _) => remaining.has(look))
  }

  FileIds {
    now: now.map(entry => files.get(try look_of(entry))),
    before: before.map(entry => files.get(try look_of(entry))),
  }
}

// The position of each distinct file's first name, by its look.
fn distinct_files(entries: [Entry]) -> Map<Look, Size> {
  var files = Map<Look, Size>(), first_links = Map<Inode, Size>(), in_doubt = Set<Size>()
  for at, entry in entries {
    first_alike = if look_of(entry) is some(look) { files.get_or_insert(look, at) } else { at }
    first_name = if link_of(entry) is some(inode) {
      first_links.get_or_insert(inode, at)
    } else {
      at
    }

    if first_alike != first_name { in_doubt.extend([first_alike, first_name]) }
  }

  files.retain((_, first) => not in_doubt.has(first))
  files
}
