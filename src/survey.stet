// This run's scan, with what it takes to bring one folder of it up to date.
import ./relink { Fates }
import ./scan { Entry, Inode, Scan }

// `devices` has the device of each entry that's a file. A scan only has those of linked files, but
// any file may have another name by the next update. They aren't saved, since a restart can
// renumber them. It `is_whole` if all of it is from one scan of the top.
pub data Survey { scan: Frozen<Scan>, devices: List<Int>, is_whole: Bool }
  where devices.size == scan.entries.size

// A new scan of the one folder that's at `depth`, which is also its position. Before it come the
// folders above it, as partly read.
pub data Patch { depth: Size, found: Survey } where depth < found.scan.entries.size

// The old entries in `start..end` give way to the patch's, from its entry `first` on.
data Splice { start: Size, end: Size, first: Size }

// The old scan can lack the patch's folder, and some above it, if it couldn't read one of those.
fn Splice.new(entries: [Entry], patch: Patch) -> Splice {
  var start: Size = 0, end = entries.size
  for depth in 1..patch.depth + 1 {
    name = patch.found.scan.entries[depth].name
    start += 1
    while start < end and (entries[start].depth > depth or entries[start].name < name) {
      start += 1
    }

    if start == end or entries[start].name != name {
      return Splice { start, end: start, first: depth }
    }

    end = end_of(entries, start)
    if not entries[start].content.is_folder() { return Splice { start, end, first: depth } }
  }

  Splice { start, end, first: patch.depth }
}

// The first later entry that isn't below this one.
fn end_of(entries: [Entry], at: Size) -> Size {
  var end: Size = at + 1
  while end < entries.size and entries[end].depth > entries[at].depth { end += 1 }
  end
}

fn Splice.apply<T: Copy + Owned>(self, older: [T], newer: [T]) -> List<T> {
  var items = List<T>()
  items.reserve(older.size - (@end - @start) + newer.size - @first)
  items.extend(older[..@start])
  items.extend(newer[@first..])
  items.extend(older[@end..])
  items
}

fn remove_lost<T>(edit items: List<T>, is_lost: [Bool]) {
  require is_lost.size == items.size

  var at = -1
  items.retain(_ => {
    at += 1
    not is_lost[at]
  })
}

// The result has the patch's date. It's none if the sizes would no longer add up to an Int.
// `leads_to` says whether a path has an inode on the disk, or returns none if it can't tell.
pub fn Survey.patched(self, patch: Patch, leads_to: fn([List<u8>], Inode) -> Bool?) -> Survey? {
  // Nothing of the old scan outlives an update of the top.
  claim if patch.depth == 0 { result is some(whole) and identical(whole, patch.found) }
  claim if result is some(newer) { newer.scan.taken == patch.found.scan.taken }
  claim if patch.depth > 0 and result is some(newer) { not newer.is_whole }

  if patch.depth == 0 { return patch.found }

  splice = Splice(@scan.entries, patch)
  var entries = splice.apply(@scan.entries, patch.found.scan.entries)
  var devices = splice.apply(@devices, patch.found.devices)

  end = splice.start + patch.found.scan.entries.size - splice.first
  common = relink.shared_inodes(entries, devices, splice.start, end)
  var fates = Fates(self, splice.start, splice.end, entries, common, leads_to)
  fates.is_lost = splice.apply(fates.is_lost, patch.found.devices.map(_ => false))
  relink.relink(edit entries, devices, splice.start, end, common, fates)
  remove_lost(edit entries, fates.is_lost)
  remove_lost(edit devices, fates.is_lost)
  if not scan.has_countable_size(entries) { return none }

  updated = Scan { taken: patch.found.scan.taken, entries, has_stamps: true }
  Survey { scan: Frozen.of(updated), devices, is_whole: false }
}
