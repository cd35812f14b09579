// Reads a folder tree from the disk.
import file_details
import file_trees { WalkEntry }
import io
import system { Disk }
import unix { FileInfo, Metadata }
import ./relink { Lookup }
import ./scan { ByteCount, Content, Entry, File, Identity, Inode, Scan, Stamp }
import ./survey { Patch, Survey }

// The unit of `Metadata.blocks`.
const block_bytes = 512

// Whether to enter a folder on which another disk is mounted.
pub type Reach = one_disk | all_disks

// What's scanned. `root` is the real path that `path` had at the start.
pub data Source { path: Path, root: Text, reach: Reach }

pub fn Source.new(path: Path, reach: Reach) -> Source {
  Source { path, root: real_path(path), reach }
}

fn real_path(path: Path) -> Text {
  match Disk.real_path(path) {
    :ok(text) => text
    :failed(reason) => fail io.error(path, reason)
  }
}

// A scan in progress.
type Outline {
  entries: List<Entry> = [],
  devices: List<Int> = [],
  branch: List<Size> = [],  // the positions of the latest entry and the folders above it
  first_names: Map<Identity, Size> = Map(),  // the position at which each file was first seen
}

fn Outline.add(
  edit self,
  depth: Size,
  name: [u8],
  content: Content,
  stamp: Stamp? = none,
  device: Int = 0,
) {
  @branch.truncate(depth)
  @branch.push(@entries.size)
  @entries.push(Entry { depth, name, content, stamp })
  @devices.push(device)
}

// The position of the folder's latest entry, if it has this name.
fn Outline.find_latest(self, depth: Size, name: [u8]) -> Size? {
  at = try @branch.get(depth)
  if @entries[at].name == name { at } else { none }
}

// A walk may fail on a folder that it has already reported, or on one that it couldn't examine.
fn Outline.mark_unreadable(edit self, depth: Size, name: [u8]) {
  if @find_latest(depth, name) is some(at) {
    @entries[at].content = :unreadable_folder
  } else {
    @add(depth, name, :unreadable_folder)
  }
}

// A file's count of links isn't enough to go by. It may be linked, unlinked or moved between two
// sightings, and a folder may be mounted twice.
fn Outline.add_file(edit self, depth: Size, name: [u8], bytes: ByteCount, metadata: Metadata) {
  inode = Inode { device: metadata.device, number: metadata.inode }
  modified = (metadata.modified.seconds, metadata.modified.subsecond_nanos)
  stamp = Stamp { number: metadata.inode, length: metadata.size, modified }
  identity = Identity { device: metadata.device, stamp }
  first = @first_names.get_or_insert(identity, @entries.size)
  was_seen = first < @entries.size
  if was_seen and edit @entries[first].content is :file(file) { file.inode = inode }

  is_shared = was_seen or metadata.links > 1
  content: Content = :file(File { bytes, inode: if is_shared { inode } else { none } })
  @add(depth, name, content, stamp, metadata.device)
}

fn space_of(entry: WalkEntry, metadata: Metadata) -> ByteCount {
  bytes = metadata.blocks.checked_mul(block_bytes) else fail file_trees.error_at(entry, :too_large)
  ByteCount.of(bytes) else fail file_trees.error_at(entry, :too_large)
}

// Adds nothing if the file was removed after its folder was listed.
fn Outline.examine_file(edit self, depth: Size, entry: WalkEntry) {
  found = file_trees.metadata_of(entry) catch _ { return @add(depth, entry.name, :unreadable_file) }

  metadata = found else return
  @add_file(depth, entry.name, space_of(entry, metadata), metadata)
}

// Adds all that's below `folder`, which is the latest entry. `device` is the top folder's.
fn Outline.walk(
  edit self,
  folder: io.Folder,
  reach: Reach,
  device: Int,
  on_progress: fn(Size) fails io.Error,
) {
  folder_depth = @entries[@entries.size - 1].depth
  file_trees.walk_in(folder, entry => {
    on_progress(@entries.size)
    depth = folder_depth + entry.depth
    match entry.event {
      // A name that's removed and made again while its folder is being listed can be listed twice.
      :found(_) if @find_latest(depth, entry.name) is not none => return :skip
      :found(:folder) => {
        if reach is :one_disk and file_trees.metadata_of(entry)?.device != device {
          @add(depth, entry.name, :other_disk)
          return :skip
        }

        @add(depth, entry.name, :folder)
      }
      :found(_) => @examine_file(depth, entry)
      :failed(_) => @mark_unreadable(depth, entry.name)
      :leaving(_) => {}
    }

    :enter
  })
}

// A walk can't start in a folder that may only be listed, so this adds what a walk from above would
// find there. Returns false if it can't be listed either.
fn Outline.add_names(edit self, depth: Size, folder: io.Folder) -> Bool {
  var listed = List<unix.Entry>()
  loop {
    :ok(batch) = FileInfo.read_names(folder.handle, listed.is_empty()) else return false
    if batch.is_empty() { break }
    listed.extend(batch)
  }

  for entry in listed.sorted_by(entry => entry.name[..]) {
    if @find_latest(depth, entry.name) is not none { continue }
    may_be_folder = entry.kind is :folder | :unknown
    @add(depth, entry.name, if may_be_folder { :unreadable_folder } else { :unreadable_file })
  }

  true
}

// Whether a call failed because its path no longer leads through folders, as a scan sees them.
fn is_gone(failure: io.Error) -> Bool { failure.reason is :missing | :not_folder | :link }

// Such a folder denies a lookup of any name, even one that it doesn't have.
fn bars_lookups(folder: io.Folder) -> Bool {
  _ = file_details.metadata_in(folder, "any name") catch e { return e.reason is :denied }
  false
}

// Adds the folders on the way down by `names`, as far as they're still there and can be looked up,
// and lists none of them. Returns the last that it added, or none if a scan wouldn't enter that
// one.
fn Outline.descend(
  edit self,
  take top: io.Folder,
  names: [List<u8>],
  reach: Reach,
  device: Int,
) -> io.Folder? {
  var folder = top
  for above, name in names {
    text = system.decode_file_name(name)
    content: Content = {
      metadata = file_details.metadata_in(folder, text) else break
      if metadata.kind is not :folder { break }
      if reach is :one_disk and metadata.device != device {
        Content.other_disk
      } else {
        folder = folder.subfolder(text)
        Content.folder
      }
    } catch e {
      if is_gone(e) or (e.reason is :denied and bars_lookups(folder)) { break }
      Content.unreadable_folder
    }

    @entries[above].content = :unreadable_folder
    @add(above + 1, name, content)
    if content is not :folder { return none }
  }

  folder
}

// Scans the folder that `names` lead to from `path`, or the nearest above it that a scan would
// find.
fn scan_below(
  path: Path,
  reach: Reach,
  names: [List<u8>],
  on_progress: fn(Size) fails io.Error,
) -> Patch {
  taken = Clock.now()
  top = io.Folder.open_to_read(path)
  device = file_details.metadata_of(top).device
  var outline = Outline {}
  outline.add(0, [], :folder)

  entered = outline.descend(top, names, reach, device)
  depth = outline.entries.size - 1
  if entered is some(folder) {
    outline.walk(folder, reach, device, on_progress) catch e {
      if depth == 0 or e.reason is :too_large | :canceled | :closed { fail e }
      is_listed = e.reason is :denied and outline.add_names(depth + 1, folder)
      if not is_listed { outline.entries[depth].content = :unreadable_folder }
    }
  }

  if not scan.has_countable_size(outline.entries) { fail io.error(path, :too_large) }
  scanned = Scan { taken, entries: take outline.entries, has_stamps: true }
  found = Survey { scan: Frozen.of(scanned), devices: take outline.devices, is_whole: depth == 0 }
  Patch { depth, found }
}

// Scans everything below `path`, without following symbolic links. `on_progress` is told how many
// entries have been found so far.
pub fn scan_folder(path: Path, reach: Reach, on_progress: fn(Size) fails io.Error) -> Survey {
  scan_below(path, reach, [], on_progress).found
}

// Scans the folder that `names` lead to again, and returns all of `older` with what it found.
pub fn Source.update(
  self,
  older: Survey,
  names: [List<u8>],
  on_progress: fn(Size) fails io.Error,
) -> Survey {
  claim if succeeds and names.is_empty() { result.is_whole }

  // A link can be pointed elsewhere, and "." can still be opened once it's removed.
  if real_path(@path) != @root { fail io.error(@path, :changed) }

  patch = scan_below(@path, @reach, names, on_progress)
  top = io.Folder.open_to_read(@path)
  older.patched(patch, (old_names, inode) => look_up(top, old_names, inode))
    else fail top.error("", :too_large)
}

// Says whether the file at a path has this inode.
fn look_up(top: io.Folder, names: [List<u8>], inode: Inode) -> Lookup {
  path = names.map(name => system.decode_file_name(name)).join("/")
  found = file_details.metadata_in(top, path) catch e {
    return if is_gone(e) { :lost } else { :unknown }
  }

  metadata = found else return :lost
  if metadata.device == inode.device and metadata.inode == inode.number {
    :same_inode
  } else {
    :lost
  }
}
