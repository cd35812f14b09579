// Reads a folder tree from the disk.
import file_details
import file_trees { WalkEntry }
import io
import unix { Metadata }
import ./scan { ByteCount, Content, Entry, File, Identity, Inode, Scan, Stamp }
import ./survey { Survey }

// The unit of `Metadata.blocks`.
const block_bytes = 512

// Whether to enter a folder on which another disk is mounted.
pub type Reach = one_disk | all_disks

// A scan in progress.
pub type Draft {
  entries: List<Entry> = [],
  devices: List<Int> = [],
  branch: List<Size> = [],  // the positions of the latest entry and the folders above it
  first_names: Map<Identity, Size> = Map(),  // the position at which each file was first seen
}

// It starts with the top folder.
pub fn Draft.new() -> Draft {
  var draft = Draft {}
  draft.add(0, [], :folder)
  draft
}

pub fn Draft.add(
  edit self,
  depth: Size,
  name: [u8],
  content: Content,
  stamp: Stamp? = none,
  device: Int = 0,
) {
  @branch.truncate(depth)
  @branch.push(@entries.size)
  @entries.push(Entry { depth, name, content, stamp })
  @devices.push(device)
}

// The position of the folder's latest entry, if it has this name.
pub fn Draft.find_latest(self, depth: Size, name: [u8]) -> Size? {
  at = try @branch.get(depth)
  if @entries[at].name == name { at } else { none }
}

// A walk may fail on a folder that it has already reported, or on one that it couldn't examine.
pub fn Draft.mark_unreadable(edit self, depth: Size, name: [u8]) {
  if @find_latest(depth, name) is some(at) {
    @entries[at].content = :unreadable_folder
  } else {
    @add(depth, name, :unreadable_folder)
  }
}

// A file's count of links isn't enough to go by. It may be linked, unlinked or moved between two
// sightings, and a folder may be mounted twice.
fn Draft.add_file(edit self, depth: Size, name: [u8], bytes: ByteCount, metadata: Metadata) {
  inode = Inode { device: metadata.device, number: metadata.inode }
  modified = (metadata.modified.seconds, metadata.modified.subsecond_nanos)
  stamp = Stamp { number: metadata.inode, length: metadata.size, modified }
  identity = Identity { device: metadata.device, stamp }
  first = @first_names.get_or_insert(identity, @entries.size)
  was_seen = first < @entries.size
  if was_seen and edit @entries[first].content is :file(file) { file.inode = inode }

  is_shared = was_seen or metadata.links > 1
  content: Content = :file(File { bytes, inode: if is_shared { inode } else { none } })
  @add(depth, name, content, stamp, metadata.device)
}

fn space_of(entry: WalkEntry, metadata: Metadata) -> ByteCount {
  bytes = metadata.blocks.checked_mul(block_bytes) else fail file_trees.error_at(entry, :too_large)
  ByteCount.of(bytes) else fail file_trees.error_at(entry, :too_large)
}

// Adds nothing if the file was removed after its folder was listed.
fn Draft.examine_file(edit self, depth: Size, entry: WalkEntry) {
  found = file_trees.metadata_of(entry) catch _ { return @add(depth, entry.name, :unreadable_file) }

  metadata = found else return
  @add_file(depth, entry.name, space_of(entry, metadata), metadata)
}

// Adds all that's below `folder`, which is the latest entry. `device` is the top folder's.
pub fn Draft.walk(
  edit self,
  folder: io.Folder,
  reach: Reach,
  device: Int,
  on_progress: fn(Size) fails io.Error,
) {
  folder_depth = @entries[@entries.size - 1].depth
  file_trees.walk_in(folder, entry => {
    on_progress(@entries.size)
    depth = folder_depth + entry.depth
    match entry.event {
      // A name that's removed and made again while its folder is being listed can be listed twice.
      :found(_) if @find_latest(depth, entry.name) is not none => return :skip
      :found(:folder) => {
        if reach is :one_disk and file_trees.metadata_of(entry)?.device != device {
          @add(depth, entry.name, :other_disk)
          return :skip
        }

        @add(depth, entry.name, :folder)
      }
      :found(_) => @examine_file(depth, entry)
      :failed(_) => @mark_unreadable(depth, entry.name)
      :leaving(_) => {}
    }

    :enter
  })
}

// The scan that began at `taken`. It `is_whole` if it's of all that's in `path`.
pub fn Draft.finish(take self, path: Path, taken: Moment, is_whole: Bool) -> Survey {
  if not scan.has_countable_size(@entries) { fail io.error(path, :too_large) }

  // allow(slow-guard): the outline is checked once for each scan, which took far longer to read
  scanned = Scan { taken, entries: take @entries, has_stamps: true }
  Survey { scan: Frozen.of(scanned), devices: take @devices, is_whole }
}

// Scans everything below `path`, without following symbolic links. `on_progress` is told how many
// entries have been found so far.
pub fn scan_folder(path: Path, reach: Reach, on_progress: fn(Size) fails io.Error) -> Survey {
  taken = Clock.now()
  top = io.Folder.open_to_read(path)
  device = file_details.metadata_of(top).device
  var draft = Draft()
  draft.walk(top, reach, device, on_progress)
  draft.finish(path, taken, is_whole: true)
}
