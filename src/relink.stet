// Settles the old names of the files that an update found, so that each file still counts once.
// A name outside the updated folder is lost if it no longer leads to its file. Otherwise it's
// linked to the names that were found, or is set apart as another file's.
//
// Every position here is one in the updated scan, apart from `old_at`.
import ./scan { Entry, File, Identity, Inode }
import ./splice { Splice }
import ./unchanged

// What looking up an old name on the disk says of it.
pub type Lookup = same_inode | lost | unknown

// The inode of any file that has a stamp, whether or not it has hard links.
fn inode_of(entry: Entry, device: Int) -> Inode? {
  Inode { device, number: try entry.stamp?.number }
}

fn identity_of(entry: Entry, inode: Inode) -> Identity {
  Identity { device: inode.device, stamp: entry.stamp else panic("its inode is from its stamp") }
}

fn is_linked(entry: Entry) -> Bool { entry.content is :file(file) and file.inode is not none }

// For each inode that's both among the new entries and elsewhere, returns the last new entry that
// has it.
pub fn shared_inodes(entries: [Entry], devices: [Int], splice: Splice) -> Map<Inode, Size> {
  require splice.new_end <= entries.size and devices.size == entries.size
  claim every inode, newest in result {
    splice.start <= newest < splice.new_end and inode_of(entries[newest], devices[newest]) == inode
  }

  var found = Map<Inode, Size>(), common = Map<Inode, Size>()
  for at in splice.start..splice.new_end {
    invariant every inode, newest in found {
      splice.start <= newest < splice.new_end
        and inode_of(entries[newest], devices[newest]) == inode
    }

    if inode_of(entries[at], devices[at]) is some(inode) { found[inode] = at }
  }

  for at, entry in entries {
    if splice.is_new(at) { continue }
    inode = inode_of(entry, devices[at]) else continue
    if found.get(inode) is some(newest) { common[inode] = newest }
  }

  common
}

// Whether an old name shows that its file is the one that was found with the same inode, though
// their stamps may differ. The file may have been written, or removed and its inode reused.
fn shows_same_file(lookup: Lookup, found: Entry) -> Bool {
  match lookup {
    :same_inode => true
    :lost => false
    // If the file has hard links, this name may well be one, and counting it apart would count the
    // file twice. If it has none, this name can't be its own.
    :unknown => is_linked(found)
  }
}

// What became of the files that had the shared inodes. `kept` has those that are taken for the file
// that has their inode now. `is_lost` marks the old names that are known not to lead to that file.
pub data Fates { kept: Set<Identity>, is_lost: List<Bool> }

// This goes through the old scan, since a name that the splice replaced can also show that a file
// is the same one. `look_up` is given the names on the way to an old entry.
pub fn Fates.new(
  old_entries: [Entry],
  old_devices: [Int],
  entries: [Entry],
  splice: Splice,
  common: Map<Inode, Size>,
  look_up: fn([List<u8>], Inode) -> Lookup,
) -> Fates {
  var kept = Set<Identity>(), is_lost = List.filled(entries.size, false)
  var branch = List<Size>()  // the `old_at` of this entry, after those of the folders above it
  for old_at, entry in old_entries {
    branch.truncate(entry.depth)
    branch.push(old_at)
    inode = inode_of(entry, old_devices[old_at]) else continue
    newest = common.get(inode) else continue
    identity = identity_of(entry, inode)
    if entries[newest].stamp == entry.stamp { kept.add(identity) }

    // A replaced name can't be lost, so there may be nothing left to learn from it.
    position = splice.new_position(old_at)
    if position is none and kept.has(identity) { continue }

    lookup = look_up(branch[1..].map(above => copy old_entries[above].name), inode)
    if shows_same_file(lookup, entries[newest]) { kept.add(identity) }
    if lookup is :lost and position is some(at) { is_lost[at] = true }
  }

  Fates { kept, is_lost }
}

// Takes a list that has an item for each entry.
pub fn Fates.remove_lost<T>(self, edit items: List<T>) {
  require @is_lost.size == items.size

  var at = -1
  items.retain(_ => {
    at += 1
    not @is_lost[at]
  })
}

// They differ at most in how they're linked.
spec fn is_same_finding(a: Entry, b: Entry) -> Bool {
  a == b or (a.depth == b.depth and a.name == b.name and unchanged.are_alike(a, b))
}

// Links each old name that a kept file hasn't lost to the new ones, and gives it the size that was
// found. Any other file's links get a device that no disk has, so that it counts by itself.
pub fn relink(
  edit entries: [Entry],
  devices: [Int],
  splice: Splice,
  common: Map<Inode, Size>,
  fates: Fates,
) {
  proved require every _, newest in common {
    splice.start <= newest < splice.new_end and entries.get(newest)?.stamp is not none
  }

  // What was just found is never overruled, and nor is an old entry whose inode wasn't found.
  claim every at in 0..entries.size {
    if splice.start <= at < splice.new_end { is_same_finding((old entries)[at], entries[at]) }
  }

  claim every at in 0..min(entries.size, devices.size) {
    splice.start <= at < splice.new_end
      or entries[at] == (old entries)[at]
      or (inode_of((old entries)[at], devices[at]) is some(inode) and common.has(inode))
  }

  unused_device = (devices.min() else return) - 1
  for at in 0..entries.size {
    if splice.is_new(at) or fates.is_lost[at] { continue }
    inode = inode_of(entries[at], devices[at]) else continue
    newest = common.get(inode) else continue
    if fates.kept.has(identity_of(entries[at], inode)) {
      set_inode(edit entries[newest], inode)
      entries[at].content = entries[newest].content
      entries[at].stamp = entries[newest].stamp
    } else if is_linked(entries[at]) {
      set_inode(edit entries[at], Inode { ..inode, device: unused_device })
    }
  }
}

fn set_inode(edit entry: Entry, inode: Inode) {
  if entry.content is :file(file) { entry.content = :file(File { ..file, inode }) }
}
