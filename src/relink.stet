// Keeps a file counted once when an update scans some of its names again, and not the others.
import ./scan { Entry, File, Inode }
import ./scanner { Identity }
import ./survey { Survey }
import ./unchanged

fn inode_of(entry: Entry, device: Int) -> Inode? {
  Inode { device, number: try entry.stamp?.number }
}

fn identity_of(entry: Entry, inode: Inode) -> Identity {
  Identity { device: inode.device, stamp: entry.stamp else panic("its inode is from its stamp") }
}

fn is_linked(entry: Entry) -> Bool { entry.content is :file(file) and file.inode is not none }

// Takes an updated scan, whose new entries are in `start..end`. For each inode that's both among
// them and elsewhere, returns the last of them that has it.
pub fn shared_inodes(entries: [Entry], devices: [Int], start: Size, end: Size) -> Map<Inode, Size> {
  require end <= entries.size and devices.size == entries.size
  claim every inode, newest in result {
    start <= newest < end and inode_of(entries[newest], devices[newest]) == inode
  }

  var found = Map<Inode, Size>(), common = Map<Inode, Size>()
  for at in start..end {
    invariant every inode, newest in found {
      start <= newest < end and inode_of(entries[newest], devices[newest]) == inode
    }

    if inode_of(entries[at], devices[at]) is some(inode) { found[inode] = at }
  }

  for at, entry in entries {
    if start <= at < end { continue }
    inode = inode_of(entry, devices[at]) else continue
    if found.get(inode) is some(newest) { common[inode] = newest }
  }

  common
}

// What became of the files that had the shared inodes. `kept` has those that are taken for the file
// that has their inode now. `is_lost` says which old names are known not to lead to that file.
pub data Fates { kept: Set<Identity>, is_lost: List<Bool> }

// The entries of `older` in `start..end` were scanned again. `leads_to` looks up a path on the
// disk, and returns none if it can't.
pub fn Fates.new(
  older: Survey,
  start: Size,
  end: Size,
  entries: [Entry],
  common: Map<Inode, Size>,
  leads_to: fn([List<u8>], Inode) -> Bool?,
) -> Fates {
  var kept = Set<Identity>(), is_lost = List.filled(older.scan.entries.size, false)
  var branch = List<Size>()
  for at, entry in older.scan.entries {
    branch.truncate(entry.depth)
    branch.push(at)
    inode = inode_of(entry, older.devices[at]) else continue
    newest = common.get(inode) else continue
    identity = identity_of(entry, inode)
    if entries[newest].stamp == entry.stamp { kept.add(identity) }
    if start <= at < end and kept.has(identity) { continue }

    names = branch[1..].map(step => copy older.scan.entries[step].name)
    is_there = leads_to(names, inode)
    is_lost[at] = is_there == false
    if is_there else is_linked(entries[newest]) { kept.add(identity) }
  }

  Fates { kept, is_lost }
}

// They differ at most in how they're linked.
spec fn is_same_finding(a: Entry, b: Entry) -> Bool {
  a == b or (a.depth == b.depth and a.name == b.name and unchanged.are_alike(a, b))
}

// Links each old name that a kept file hasn't lost to the new ones, and gives it the size that was
// found. Any other file's links get a device that no disk has, so that it counts by itself.
pub fn relink(
  edit entries: [Entry],
  devices: [Int],
  start: Size,
  end: Size,
  common: Map<Inode, Size>,
  fates: Fates,
) {
  proved require every _, newest in common {
    start <= newest < end and entries.get(newest)?.stamp is not none
  }

  // What was just found is never overruled, and nor is an old entry whose inode wasn't found.
  claim every at in 0..entries.size {
    if start <= at < end { is_same_finding((old entries)[at], entries[at]) }
  }

  claim every at in 0..min(entries.size, devices.size) {
    start <= at < end
      or entries[at] == (old entries)[at]
      or (inode_of((old entries)[at], devices[at]) is some(inode) and common.has(inode))
  }

  unused_device = (devices.min() else return) - 1
  for at in 0..entries.size {
    if start <= at < end or fates.is_lost[at] { continue }
    inode = inode_of(entries[at], devices[at]) else continue
    newest = common.get(inode) else continue
    if fates.kept.has(identity_of(entries[at], inode)) {
      set_inode(edit entries[newest], inode)
      entries[at].content = entries[newest].content
      entries[at].stamp = entries[newest].stamp
    } else if is_linked(entries[at]) {
      set_inode(edit entries[at], Inode { ..inode, device: unused_device })
    }
  }
}

fn set_inode(edit entry: Entry, inode: Inode) {
  if entry.content is :file(file) { entry.content = :file(File { ..file, inode }) }
}
