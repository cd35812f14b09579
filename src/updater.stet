// Scans one folder again, and fits what it finds into this run's scan. Outside that folder it only
// looks up names, and lists nothing.
import file_details
import io
import system { Disk }
import unix { FileInfo }
import ./relink { Lookup }
import ./scan { Content, Inode }
import ./scanner { Draft, Reach }
import ./survey { Patch, Survey }

// What's scanned. `root` is the real path that `path` had at the start.
pub data Source { path: Path, root: Text, reach: Reach }

pub fn Source.new(path: Path, reach: Reach) -> Source {
  Source { path, root: real_path(path), reach }
}

fn real_path(path: Path) -> Text {
  match Disk.real_path(path) {
    :ok(text) => text
    :failed(reason) => fail io.error(path, reason)
  }
}

// Scans the folder that `names` lead to again, and returns all of `older` with what it found.
pub fn Source.update(
  self,
  older: Survey,
  names: [List<u8>],
  on_progress: fn(Size) fails io.Error,
) -> Survey {
  claim if succeeds and names.is_empty() { result.is_whole }

  // A link can be pointed elsewhere, and "." can still be opened once it's removed.
  if real_path(@path) != @root { fail io.error(@path, :changed) }

  patch = scan_patch(@path, @reach, names, on_progress)
  top = io.Folder.open_to_read(@path)
  older.patched(patch, (old_names, inode) => look_up(top, old_names, inode))
    else fail top.error("", :too_large)
}

// The folders above an updated one aren't listed, so a patch has just one entry of each. A scan has
// the same mark for such a partly read folder as for one that failed. It only shows where the old
// scan lacks the folder, since a splice keeps the others as they were.
const partly_read = Content.unreadable_folder

// Scans the folder that `names` lead to from `path`, or the nearest above it that a scan would
// find.
fn scan_patch(
  path: Path,
  reach: Reach,
  names: [List<u8>],
  on_progress: fn(Size) fails io.Error,
) -> Patch {
  taken = Clock.now()
  top = io.Folder.open_to_read(path)
  device = file_details.metadata_of(top).device
  (depth, arrival) = go_down(top, names, reach, device)

  var draft = Draft()
  for level in 1..=depth {
    draft.add(level, names[level - 1], if level < depth { partly_read } else { arrival.content() })
  }

  if arrival is :entered(folder) {
    draft.walk(folder, reach, device, on_progress) catch e {
      if depth == 0 or e.reason is :too_large | :canceled | :closed { fail e }
      is_listed = e.reason is :denied and add_names(edit draft, depth + 1, folder)
      if not is_listed { draft.mark_unreadable(depth, names[depth - 1]) }
    }
  }

  Patch { depth, found: draft.finish(path, taken, is_whole: depth == 0) }
}

// A walk can't start in a folder that may only be listed, so this adds what a walk from above would
// find there. Returns false if it can't be listed either.
fn add_names(edit draft: Draft, depth: Size, folder: io.Folder) -> Bool {
  var listed = List<unix.Entry>()
  loop {
    :ok(batch) = FileInfo.read_names(folder.handle, listed.is_empty()) else return false
    if batch.is_empty() { break }
    listed.extend(batch)
  }

  for entry in listed.sorted_by(entry => entry.name[..]) {
    if draft.find_latest(depth, entry.name) is not none { continue }
    may_be_folder = entry.kind is :folder | :unknown
    draft.add(depth, entry.name, if may_be_folder { :unreadable_folder } else { :unreadable_file })
  }

  true
}

// What a scan would do at a folder on the way down.
type Arrival = entered(io.Folder) | other_disk | unreadable

table Arrival.content(self) -> Content {
  :entered(_) => :folder
  :other_disk => :other_disk
  :unreadable => :unreadable_folder
}

// Follows `names` to the last folder that a scan would find, and returns its depth.
fn go_down(take top: io.Folder, names: [List<u8>], reach: Reach, device: Int) -> (Size, Arrival) {
  var folder = top
  for depth, name in names {
    match step_down(folder, system.decode_file_name(name), reach, device) {
      some(:entered(inner)) => folder = inner
      some(barred) => return (depth + 1, barred)
      none => return (depth, :entered(folder))
    }
  }

  (names.size, :entered(folder))
}

// It's none if there's no folder of that name, or if `folder` has to be listed to tell.
fn step_down(folder: io.Folder, name: Str, reach: Reach, device: Int) -> Arrival? {
  {
    metadata = try file_details.metadata_in(folder, name)
    if metadata.kind is not :folder { return none }
    if reach is :one_disk and metadata.device != device { return :other_disk }
    Arrival.entered(folder.subfolder(name))
  } catch e {
    if is_gone(e) or (e.reason is :denied and bars_lookups(folder)) { return none }
    Arrival.unreadable
  }
}

// Says whether the file at a path has this inode.
fn look_up(top: io.Folder, names: [List<u8>], inode: Inode) -> Lookup {
  path = names.map(name => system.decode_file_name(name)).join("/")
  found = file_details.metadata_in(top, path) catch e {
    return if is_gone(e) { :lost } else { :unknown }
  }

  metadata = found else return :lost
  if metadata.device == inode.device and metadata.inode == inode.number {
    :same_inode
  } else {
    :lost
  }
}

// Whether a call failed because its path no longer leads through folders, as a scan sees them.
fn is_gone(failure: io.Error) -> Bool { failure.reason is :missing | :not_folder | :link }

// Such a folder denies a lookup of any name, even one that it doesn't have.
fn bars_lookups(folder: io.Folder) -> Bool {
  _ = file_details.metadata_in(folder, "any name") catch e { return e.reason is :denied }
  false
}
