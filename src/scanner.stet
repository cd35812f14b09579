// Reads a folder tree from the disk.
import file_details
import file_trees { WalkEntry }
import io
import unix { Metadata }
import ./scan { ByteCount, Content, Entry, File, Inode, Scan, Stamp }

// The unit of `Metadata.blocks`.
const block_bytes = 512

// Whether to enter a folder on which another disk is mounted.
pub type Reach = one_disk | all_disks

// What tells one file from another during a scan. The inode alone won't do, since a file that's
// removed meanwhile can pass it on to a new one.
data Identity { device: Int, stamp: Stamp }

// A scan in progress.
type Outline {
  entries: List<Entry> = [],
  branch: List<Size> = [],  // the positions of the latest entry and the folders above it
  first_names: Map<Identity, Size> = Map(),  // the position at which each file was first seen
}

fn Outline.add(edit self, depth: Size, name: [u8], content: Content, stamp: Stamp? = none) {
  @branch.truncate(depth)
  @branch.push(@entries.size)
  @entries.push(Entry { depth, name, content, stamp })
}

// The position of the folder's latest entry, if it has this name.
fn Outline.find_latest(self, depth: Size, name: [u8]) -> Size? {
  at = try @branch.get(depth)
  if @entries[at].name == name { at } else { none }
}

// A walk may fail on a folder that it has already reported, or on one that it couldn't examine.
fn Outline.mark_unreadable(edit self, depth: Size, name: [u8]) {
  if @find_latest(depth, name) is some(at) {
    @entries[at].content = :unreadable_folder
  } else {
    @add(depth, name, :unreadable_folder)
  }
}

// A file's count of links isn't enough to go by. It may be linked, unlinked or moved between two
// sightings, and a folder may be mounted twice.
fn Outline.add_file(edit self, depth: Size, name: [u8], bytes: ByteCount, metadata: Metadata) {
  inode = Inode { device: metadata.device, number: metadata.inode }
  modified = (metadata.modified.seconds, metadata.modified.subsecond_nanos)
  stamp = Stamp { number: metadata.inode, length: metadata.size, modified }
  identity = Identity { device: metadata.device, stamp }
  first = @first_names.get_or_insert(identity, @entries.size)
  was_seen = first < @entries.size
  if was_seen and edit @entries[first].content is :file(file) { file.inode = inode }

  is_shared = was_seen or metadata.links > 1
  @add(depth, name, :file(File { bytes, inode: if is_shared { inode } else { none } }), stamp)
}

fn space_of(entry: WalkEntry, metadata: Metadata) -> ByteCount {
  bytes = metadata.blocks.checked_mul(block_bytes) else fail file_trees.error_at(entry, :too_large)
  ByteCount.of(bytes) else fail file_trees.error_at(entry, :too_large)
}

// Adds nothing if the file was removed after its folder was listed.
fn Outline.examine_file(edit self, entry: WalkEntry) {
  found = file_trees.metadata_of(entry) catch _ {
    return @add(entry.depth, entry.name, :unreadable_file)
  }

  metadata = found else return
  @add_file(entry.depth, entry.name, space_of(entry, metadata), metadata)
}

// Scans everything below `path`, without following symbolic links. `on_progress` is told how many
// entries have been found so far.
pub fn scan_folder(path: Path, reach: Reach, on_progress: fn(Size) fails io.Error) -> Scan {
  taken = Clock.now()
  top = io.Folder.open_to_read(path)
  device = file_details.metadata_of(top).device
  var outline = Outline {}
  outline.add(0, [], :folder)

  file_trees.walk_in(top, entry => {
    on_progress(outline.entries.size)
    match entry.event {
      // A name that's removed and made again while its folder is being listed can be listed twice.
      :found(_) if outline.find_latest(entry.depth, entry.name) is not none => return :skip
      :found(:folder) => {
        if reach is :one_disk and file_trees.metadata_of(entry)?.device != device {
          outline.add(entry.depth, entry.name, :other_disk)
          return :skip
        }

        outline.add(entry.depth, entry.name, :folder)
      }
      :found(_) => outline.examine_file(entry)
      :failed(_) => outline.mark_unreadable(entry.depth, entry.name)
      :leaving(_) => {}
    }

    :enter
  })

  if not scan.has_countable_size(outline.entries) { fail top.error("", :too_large) }
  Scan { taken, entries: take outline.entries, has_stamps: true }
}
