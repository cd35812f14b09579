// Keeps a file counted once when an update scans some of its names again, and not the others.
import ./scan { Entry, File, Inode }
import ./survey { Survey }
import ./unchanged

fn inode_of(entry: Entry, device: Int) -> Inode? {
  Inode { device, number: try entry.stamp?.number }
}

fn is_linked(entry: Entry) -> Bool { entry.content is :file(file) and file.inode is not none }

// Takes an updated scan, whose new entries are in `start..end`. For each inode that's both among
// them and elsewhere, returns the last of them that has it.
pub fn shared_inodes(entries: [Entry], devices: [Int], start: Size, end: Size) -> Map<Inode, Size> {
  require end <= entries.size and devices.size == entries.size
  claim every inode, newest in result {
    start <= newest < end and inode_of(entries[newest], devices[newest]) == inode
  }

  var found = Map<Inode, Size>(), common = Map<Inode, Size>()
  for at in start..end {
    invariant every inode, newest in found {
      start <= newest < end and inode_of(entries[newest], devices[newest]) == inode
    }

    if inode_of(entries[at], devices[at]) is some(inode) { found[inode] = at }
  }

  for at, entry in entries {
    if start <= at < end { continue }
    inode = inode_of(entry, devices[at]) else continue
    if found.get(inode) is some(newest) { common[inode] = newest }
  }

  common
}

// Which of the shared inodes still belong to the file that `older` has, and weren't passed on to a
// new one. `leads_to` looks up a path on the disk, and returns none if it can't.
pub fn kept_inodes(
  older: Survey,
  entries: [Entry],
  common: Map<Inode, Size>,
  leads_to: fn([List<u8>], Inode) -> Bool?,
) -> Set<Inode> {
  var kept = Set<Inode>(), branch = List<Size>()
  for at, entry in older.scan.entries {
    branch.truncate(entry.depth)
    branch.push(at)
    inode = inode_of(entry, older.devices[at]) else continue
    newest = common.get(inode) else continue
    if entries[newest].stamp == entry.stamp { kept.add(inode) }
    if kept.has(inode) { continue }

    names = branch[1..].map(step => copy older.scan.entries[step].name)
    if leads_to(names, inode) else is_linked(entries[newest]) { kept.add(inode) }
  }

  kept
}

// They differ at most in how they're linked.
spec fn is_same_finding(a: Entry, b: Entry) -> Bool {
  a == b or (a.depth == b.depth and a.name == b.name and unchanged.are_alike(a, b))
}

// Links each old name of a kept inode to the new ones, and gives it the size that was found. An old
// name of any other shared inode gets a device that nothing else has, so that it's another file's.
pub fn relink(
  edit entries: [Entry],
  edit devices: [Int],
  start: Size,
  end: Size,
  common: Map<Inode, Size>,
  kept: Set<Inode>,
) {
  proved require every _, newest in common {
    start <= newest < end and entries.get(newest)?.stamp is not none
  }

  // What was just found is never overruled, and nor is an old entry whose inode wasn't found.
  claim every at in 0..entries.size {
    if start <= at < end { is_same_finding((old entries)[at], entries[at]) }
  }

  claim every at in 0..min(entries.size, devices.size) {
    start <= at < end
      or entries[at] == (old entries)[at]
      or (inode_of((old entries)[at], (old devices)[at]) is some(inode) and common.has(inode))
  }

  unused_device = (devices.min() else return) - 1
  for at in 0..entries.size {
    if start <= at < end { continue }
    inode = inode_of(entries[at], devices[at]) else continue
    newest = common.get(inode) else continue
    if kept.has(inode) {
      set_inode(edit entries[newest], inode)
      entries[at].content = entries[newest].content
      entries[at].stamp = entries[newest].stamp
    } else {
      devices[at] = unused_device
      if is_linked(entries[at]) {
        set_inode(edit entries[at], Inode { ..inode, device: unused_device })
      }
    }
  }
}

fn set_inode(edit entry: Entry, inode: Inode) {
  if entry.content is :file(file) { entry.content = :file(File { ..file, inode }) }
}
