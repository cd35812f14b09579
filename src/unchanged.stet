// Finds the files that two scans both saw unchanged, under any names.
import ./scan { ByteCount, Entry, Inode, Stamp }

// What an unchanged file has in both scans. An older scan's files have none.
data Look { stamp: Stamp, bytes: ByteCount }

fn look_of(entry: Entry) -> Look? {
  :file(file) = entry.content else return none
  Look { stamp: try entry.stamp, bytes: file.bytes }
}

// The inode of a file that has hard links.
fn link_of(entry: Entry) -> Inode? {
  if entry.content is :file(file) { file.inode } else { none }
}

// Two files have the same inode number, length, modification time and space on the disk.
pub spec fn are_alike(a: Entry, b: Entry) -> Bool {
  a.content is :file(one)
    and b.content is :file(other)
    and one.bytes == other.bytes
    and a.stamp is not none
    and a.stamp == b.stamp
}

pub spec fn are_linked(a: Entry, b: Entry) -> Bool {
  a.content is :file(one)
    and b.content is :file(other)
    and one.inode is not none
    and one.inode == other.inode
}

// The entries that are like this one are its file's names. So no other file could be taken for it,
// and it wasn't written between the scan's visits to two of its names.
pub spec fn is_distinct(entries: [Entry], i: Int) -> Bool {
  0 <= i < entries.size and every j in 0..entries.size {
    are_alike(entries[i], entries[j]) == (i == j or are_linked(entries[i], entries[j]))
  }
}

// One of a scan's entries is a file that the other scan saw unchanged.
pub spec fn is_unchanged(entries: [Entry], i: Int, other: [Entry]) -> Bool {
  is_distinct(entries, i)
    and any j in 0..other.size { are_alike(entries[i], other[j]) and is_distinct(other, j) }
}

// What all of an unchanged file's names have in common, in both scans.
pub type FileId = Size

// Each entry has an id exactly if it's unchanged.
pub spec fn marks_unchanged(entries: [Entry], ids: [FileId?], other: [Entry]) -> Bool {
  ids.size == entries.size
    and every i in 0..entries.size { (ids[i] is not none) == is_unchanged(entries, i, other) }
}

// An unchanged file shares its id with just the entries that are like it.
pub spec fn ids_agree(a: [Entry], a_ids: [FileId?], b: [Entry], b_ids: [FileId?]) -> Bool {
  a_ids.size == a.size and b_ids.size == b.size and every i in 0..a.size {
    every j in 0..b.size {
      if a_ids[i] is not none { (a_ids[i] == b_ids[j]) == are_alike(a[i], b[j]) }
    }
  }
}

// The id of each entry of two scans, if it's an unchanged file.
pub data FileIds { now: List<FileId?>, before: List<FileId?> }

pub spec fn FileIds.describe(self, now: [Entry], before: [Entry]) -> Bool {
  marks_unchanged(now, @now, before)
    and marks_unchanged(before, @before, now)
    and ids_agree(now, @now, now, @now)
    and ids_agree(now, @now, before, @before)
    and ids_agree(before, @before, before, @before)
}

pub fn FileIds.new(now: [Entry], before: [Entry]) -> FileIds {
  claim result.describe(now, before)

  // Hashing a look is the slow part, so each is replaced by where the saved scan first has it.
  var firsts = Map<Look, FileId>(), before_looks = List<FileId?>()
  for at, entry in before {
    invariant before_looks.size == at
    invariant every look, first in firsts { first < at and look_of(before[first]) == look }
    invariant every seen in 0..at {
      if look_of(before[seen]) is some(look) {
        firsts.has(look) and before_looks[seen] == firsts.get(look)
      } else {
        before_looks[seen] is none
      }
    }

    before_looks.push(
      if look_of(entry) is some(look) { firsts.get_or_insert(look, at) } else { none }
    )
  }

  now_looks = now.map(entry => firsts.get(try look_of(entry)))
  prove ids_agree(now, now_looks, before, before_looks)
  prove ids_agree(before, before_looks, now, now_looks)

  fits_now = fit_one_file(now, now_looks, before.size)
  fits_before = fit_one_file(before, before_looks, before.size)
  ids = FileIds {
    now: now_looks.map(look => id_of(try look, fits_now, fits_before)),
    before: before_looks.map(look => id_of(try look, fits_now, fits_before)),
  }

  prove every j in 0..before.size {
    ids.before[j]
      == if before_looks[j] is some(look) and fits_now[look] and fits_before[look] {
        before_looks[j]
      } else {
        none
      }
  }

  prove marks_unchanged(before, ids.before, now)
  ids
}

fn id_of(look: FileId, fits_now: [Bool], fits_before: [Bool]) -> FileId? {
  if fits_now[look] and fits_before[look] { look } else { none }
}

// For each of `count` looks, whether the entries that have it are all of one file's names.
fn fit_one_file(entries: [Entry], looks: [FileId?], count: Size) -> List<Bool> {
  proved require ids_agree(entries, looks, entries, looks)
  proved require every i in 0..looks.size { looks[i] is none or (looks[i] else 0) < count }
  claim result.size == count
  claim every i in 0..looks.size {
    if looks[i] is some(look) { result[look] == is_distinct(entries, i) }
  }

  claim every look in 0..count {
    not result[look] or any i in 0..looks.size { looks[i] == look }
  }

  var first_alike = List<Size?>.filled(count, none), first_links = Map<Inode, Size>()
  var in_doubt = Set<FileId?>()
  for at, entry in entries {
    invariant every inode, first in first_links { first < at and link_of(entries[first]) == inode }
    invariant every look in 0..count {
      if first_alike[look] is some(first) { first < at and looks[first] == look }
    }

    invariant every seen in 0..at {
      if link_of(entries[seen]) is some(inode) {
        first_links.get(inode) is some(first)
          and first <= seen
          and (looks[first] == looks[seen]
            or (in_doubt.has(looks[first]) and in_doubt.has(looks[seen])))
      }
    }

    invariant every seen in 0..at {
      if looks[seen] is some(look) {
        first_alike[look] is some(first)
          and first <= seen
          and (first == seen or are_linked(entries[first], entries[seen]) or in_doubt.has(look))
      }
    }

    invariant every i in 0..entries.size {
      if looks[i] is not none and in_doubt.has(looks[i]) { not is_distinct(entries, i) }
    }

    first_name = if link_of(entry) is some(inode) {
      first_links.get_or_insert(inode, at)
    } else {
      at
    }

    if looks[first_name] != looks[at] { in_doubt.extend([looks[first_name], looks[at]]) }

    look = looks[at] else continue
    if first_alike[look] is none { first_alike[look] = at }
    if first_alike[look] != first_name { in_doubt.add(look) }
  }

  List.filled_by(count, look => first_alike[look] is not none and not in_doubt.has(look))
}
