// This run's scan, with what it takes to bring one folder of it up to date.
import ./relink { Fates, Lookup }
import ./scan { Inode, Scan }
import ./splice { Splice }

// `devices` has the device of each entry that's a file. A scan only has those of linked files, but
// any file may have another name by the next update. They aren't saved, since a restart can
// renumber them. It `is_whole` if all of it is from one scan of the top.
pub data Survey { scan: Frozen<Scan>, devices: List<Int>, is_whole: Bool }
  where devices.size == scan.entries.size

// A new scan of the one folder that's at `depth`, which is also its position. Before it come the
// folders above it.
pub data Patch { depth: Size, found: Survey } where depth < found.scan.entries.size

// The result has the patch's date. It's none if the sizes would no longer add up to an Int.
// `look_up` says whether a path still has an inode on the disk.
pub fn Survey.patched(self, patch: Patch, look_up: fn([List<u8>], Inode) -> Lookup) -> Survey? {
  // Nothing of the old scan outlives an update of the top.
  claim if patch.depth == 0 { result is some(whole) and identical(whole, patch.found) }
  claim if result is some(newer) { newer.scan.taken == patch.found.scan.taken }
  claim if patch.depth > 0 and result is some(newer) { not newer.is_whole }

  if patch.depth == 0 { return patch.found }

  splice = Splice(@scan.entries, patch.found.scan.entries, patch.depth)
  var entries = splice.apply(@scan.entries, patch.found.scan.entries)
  var devices = splice.apply(@devices, patch.found.devices)

  // A file that was found may have old names outside its folder.
  common = relink.shared_inodes(entries, devices, splice)
  fates = Fates(@scan.entries, @devices, entries, splice, common, look_up)
  relink.relink(edit entries, devices, splice, common, fates)
  fates.remove_lost(edit entries)
  fates.remove_lost(edit devices)
  if not scan.has_countable_size(entries) { return none }

  updated = Scan { taken: patch.found.scan.taken, entries, has_stamps: true }
  Survey { scan: Frozen.of(updated), devices, is_whole: false }
}
