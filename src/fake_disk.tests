// Writes, scans and damages files on the fake disk, for tests.
import io
import system { FakeDisk }
import ./scanner { Reach }
import ./survey { Survey }
import ./updater { Source }

with Fs, Disk, FileInfo, FileControl = FakeDisk.new()

// Makes the folders above the file too. A file that exists keeps its inode.
pub fn write(path: Str, size: Size) {
  if path.cut_last('/') is (folder, some(_)) { io.make_folders(system.any_path(folder)) }
  file = io.open_to_write(system.any_path(path))
  file.resize(0)
  file.write_at(0, List.filled(size, u8(1)))
}

// Scans the folder t.
pub fn survey_now(reach: Reach = :one_disk) -> Survey {
  scanner.scan_folder("t", reach, _ => {})
}

// Updates a folder below t, whose path from there is `folder`.
pub fn updated(older: Survey, folder: Str, reach: Reach = :one_disk) -> Survey {
  Source("t", reach).update(older, folder.split('/').map(name => copy name.bytes), _ => {})
}

pub fn scanned_lines(reach: Reach = :one_disk) -> List<Text> { lines_of(survey_now(reach)) }

// A line for each entry below the top.
pub fn lines_of(found: Survey) -> List<Text> {
  found.scan.entries[1..].map(entry => {
    detail = if entry.content is :file(file) { "{file.bytes}" } else { "{entry.content}" }
    "{" ".repeat(entry.depth - 1)}{entry.name.utf8_lossy()} {detail}"
  })
}

// It takes every file for a saved scan.
pub fn damage_saved_scans() {
  for path in Fs.files.keys() { Fs.files[path] = [0] }
}
