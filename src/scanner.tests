import sim
import system { FakeDisk, FileTime }
import unix
import ./chores { NameChange, change_name }
import ./fake_disk { scanned_lines, survey_now, write }
import ./filter { Filter }
import ./tally { Tally }
import ./tree { Tree }

with Fs, Disk, FileInfo, FileControl = FakeDisk.new()

test "each folder is followed by its entries, in order, with the space that they take" {
  write("t/b/y", 513)
  write("t/b/x/deep", 1)
  write("t/a", 0)
  write("t/c", 512)
  expect scanned_lines() == ["a 0", "b folder", " x folder", "  deep 512", " y 1024", "c 512"]
}

test "a symbolic link isn't followed" {
  write("t/a", 512)
  write("elsewhere/large", 100_000)
  file_details.make_symlink("../elsewhere", "t/link")
  [_, _, link] = survey_now().scan.entries else panic("it isn't two entries")
  expect link.content is :file(file) and file.bytes <= 512
}

test "hard links share an inode, and other files have none" {
  for name in ["a", "c", "e"] { write("t/{name}", 512) }
  file_details.make_hard_link("t/a", "t/b")
  file_details.make_hard_link("t/c", "t/d")
  entries = survey_now().scan.entries[1..]
  inodes = entries.map(entry => if entry.content is :file(file) { file.inode } else { none })
  [some(a), some(b), some(c), some(d), none] = inodes else panic("the wrong files have inodes")
  expect a == b and c == d and a != c
}

// The stamp of the only file in t.
fn only_stamp() -> Stamp {
  scanned = survey_now().scan
  [stamp] = scanned.entries.filter_map(entry => entry.stamp) else panic("it isn't one stamp")
  expect scanned.has_stamps
  stamp
}

test "a file keeps its stamp when it's moved, but not when it's written" {
  sim.set_max_delay(0ms)  // so that the disk's time only moves when the test moves it
  write("t/a/x", 500)
  first = only_stamp()
  expect first.length == 500
  Fs.time += 1
  io.rename("t/a/x", "t/y")
  expect only_stamp() == first
  io.open_to_write("t/y").write_at(0, "changed")
  expect only_stamp() == Stamp { ..first, modified: (first.modified.0, first.modified.1 + 1) }
}

test "a folder that can't be opened is marked, and the scan goes on" {
  write("t/a/secret", 512)
  write("t/b", 512)
  file_details.chmod("t/a", 0)
  expect scanned_lines() == ["a unreadable_folder", "b 512"]
}

test "in a folder that can only be listed, each entry is marked" {
  write("t/a/file", 512)
  write("t/a/folder/file", 512)
  file_details.chmod("t/a", 0o400)
  expect scanned_lines() == ["a folder", " file unreadable_file", " folder unreadable_folder"]
}

test "a folder that fails partway keeps the entries that were read" {
  var partial = Draft {}
  for depth, name in ["", "a", "b"] { partial.add(depth, name, :folder) }
  partial.mark_unreadable(1, "a")
  expect partial.entries.map(entry => entry.content) == [:folder, :unreadable_folder, :folder]
}

test "another disk is entered only on request" {
  write("t/mount/file", 512)
  Fs.mount("t/mount")
  expect scanned_lines(:one_disk) == ["mount other_disk"]
  expect scanned_lines(:all_disks) == ["mount folder", " file 512"]
}

test "the top has to be a folder that can be read" {
  expect scanned_lines() fails io.Error { reason: :missing, .. }
  write("t/a", 1)
  file_details.chmod("t", 0)
  expect scanned_lines() fails io.Error { reason: :denied, .. }
}

test "a name that's listed twice counts once" {
  write("t/a/x", 512)
  write("t/b", 512)
  a = unix.Entry { name: "a", kind: :folder }
  b = unix.Entry { name: "b", kind: :file }
  FileInfo.read_folder.answer_next(:ok([b, a, b, a]))
  expect scanned_lines() == ["a folder", " x 512", "b 512"]
}

test "whichever read fails, the scan fails or marks just what it missed" {
  for path in ["a/b/x", "a/z", "c"] { write("t/{path}", 512) }
  var outcomes = Set<Text>()
  for call in 0..30 {
    Fs.failing_calls = [call]
    outcomes.add((scanned_lines() catch io.Error { .. } { ["failed"] }).join(","))
  }

  expect outcomes == Set.of([
    "failed",
    "a unreadable_folder,c 512",
    "a folder, b unreadable_folder, z 512,c 512",
    "a folder, b folder,  x unreadable_file, z 512,c 512",
    "a folder, b folder,  x 512, z unreadable_file,c 512",
    "a folder, b folder,  x 512, z 512,c unreadable_file",
    "a folder, b folder,  x 512, z 512,c 512",
  ])
}

// The walk closes the folders that are far above it, and gives up on one that has changed since.
test "a folder that changes while the scan is deep inside it is marked" {
  write("t/a/{"d/".repeat(100)}x", 512)
  write("t/a/missed", 512)
  write("t/b", 512)
  entries = scan_folder("t", :one_disk, count => if count == 100 {
    Fs.time += 1_000_000_000
    io.save("t/a/added", "")
  }).scan.entries

  expect entries[1].content is :unreadable_folder
  expect entries.filter(entry => entry.content is :file(_)).map(file => file.name.utf8_lossy())
    == ["x", "b"]
}

fn total_of(entries: [Entry]) -> Int {
  Tally(Frozen.of(Tree(entries, [])), Filter("")).bytes(tree.top, :now)
}

test "a file that gets a hard link during the scan counts once" {
  write("t/a/film", 4096)
  io.make_folders("t/m")
  io.make_folders("t/z")
  entries = scan_folder("t", :one_disk, count => if count == 4 and not io.exists("t/z/film") {
    file_details.make_hard_link("t/a/film", "t/z/film")
  }).scan.entries

  expect entries.count(entry => entry.name == "film".bytes) == 2
  expect total_of(entries) == 4096
}

test "a folder that's moved during the scan, and so is seen twice, counts once" {
  write("t/a/film", 4096)
  io.make_folders("t/m")
  io.make_folders("t/z")
  entries = scan_folder("t", :one_disk, count => if count == 4 and io.exists("t/a") {
    io.rename("t/a", "t/z/a")
  }).scan.entries

  expect entries.count(entry => entry.name == "film".bytes) == 2
  expect total_of(entries) == 4096
}

test "a new file that gets a removed one's inode during the scan is another file" {
  write("t/a", 512)
  removed = file_details.metadata("t/a", follow: false) else panic("it was just made")
  new = each(
    Metadata { ..removed, size: 500 },
    Metadata { ..removed, modified: FileTime.from_seconds(removed.modified.seconds + 1) },
  )

  var partial = Draft()
  partial.add_file(1, "a", 512, removed)
  partial.add_file(1, "b", 512, new)
  expect total_of(partial.entries) == 1024
}

test "however names come and go during the scan, each file that it saw counts once" (
  earlier: [NameChange],
  during: [NameChange?],
) {
  chores.fill_first_slots()
  for change in earlier.first_items(4) { change_name(change) }

  var turn = 0
  entries = scan_folder("t", :one_disk, _ => {
    if during.get(turn) is some(some(change)) { change_name(change) }
    turn += 1
  }).scan.entries

  sizes = entries.filter_map(entry => if entry.content is :file(file) { file.bytes } else { none })
  expect total_of(entries) == Set.of(sizes).keys().sum()
}
