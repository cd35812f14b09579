import sim
import system { FakeDisk }
import tasks
import ./samples { Item, entries_of, layout_of, sample_scan }
import ./scan { Stamp }

with Fs, Disk, FileInfo, FileControl = FakeDisk.new()

fn history_of(root: Str, reach: Reach = :one_disk) -> History { History("store", root, reach) }

fn scan_at(seconds: Int, line: Str = "a/x 100 link 1 #1@2") -> Scan {
  sample_scan(Moment.from_seconds(seconds) + 5us, [line])
}

test "a scan reads back as it was saved" (items: [Item]) {
  saved = Scan { taken: Moment.epoch(), entries: entries_of(layout_of(items)) }
  expect decode(encode(saved)) == saved
}

// A round trip would still pass if the format, the checksum or a name changed, and lost every
// history.
test "a scan that the first release saved is still found, and reads the same" {
  hex = "82044fabed1a45420fa703df307c539f6040c0b36c004161c0b36c014178c1a9fd820507b5b582766b83a60701"
    + "1864024162c1a9fd820507b5b5e005014163c0cde4014164c08fa1014165c003ff01a4173ae7"
  Fs.files["store/bebd8c8fd7d8d4eb-home/1970-01-01T00_00_01.000005Z.scan"] =
    codec.from_hex(hex) else panic("it isn't hex")
  home = history_of("/home")
  lines: List<Str> = [
    "a/x 100 link 7",
    "b 5",
    "c other_disk",
    "d unreadable_file",
    "e unreadable_folder",
  ]
  expect home.list().map(taken => home.load(taken))
    == [samples.outdated(sample_scan(Moment.from_seconds(1) + 5us, lines))]
}

test "a stamp reads back, whatever its time and its inode number" (
  number: Int,
  length: Int,
  seconds: Int,
) {
  var saved = scan_at(1)
  modified = (seconds, each(0, 999_999_999))
  saved.entries[2].stamp = Stamp { number, length, modified }
  expect decode(encode(saved)) == saved
}

test "the saved scans are listed with the newest first" {
  home = history_of(each("/home", "/", "/{"é".repeat(127)}"))
  expect home.list().is_empty()
  for seconds in [2, 3, 1] { home.save(scan_at(seconds)) }
  expect home.list().map(taken => home.load(taken)) == [scan_at(3), scan_at(2), scan_at(1)]
}

test "other files among the saved scans are ignored" {
  home = history_of("/home")
  home.save(scan_at(1))
  for name in ["notes", "old.scan", "2020-01-01T01_00_00+01_00.scan"] {
    io.save("{home.folder}/{name}", "")
  }

  expect home.list() == [scan_at(1).taken]
}

test "another folder, or another reach, has a history of its own" {
  history_of("/a/home").save(scan_at(1))
  expect history_of("/b/home").list().is_empty()
  expect history_of("/a/home", :all_disks).list().is_empty()
}

test "of two saves with one time, the second is refused" {
  home = history_of("/home")
  scans = [scan_at(1, "a 1"), scan_at(1, "b 2")]
  was_saved = tasks.map(scans, today => {
    home.save(today) catch io.Error { reason: :exists, .. } { return false }
    true
  })

  expect was_saved.count(saved => saved) == 1
  expect home.load(scans[0].taken) == scans[if was_saved[0] { 0 } else { 1 }]
}

test "a file that's cut short, or has any bit changed, is refused" {
  contents = encode(scan_at(1))
  for at in 0..contents.size {
    expect decode(contents[..at]) is none
    for bit in 0..8 {
      var changed = copy contents
      changed[at] ^= u8(1) << bit
      expect decode(changed) is none
    }
  }
}

test "a scan that has a name twice is refused, though its checksum is right" {
  home = history_of("/home")
  once = scan_at(1, "a 1")
  home.save(Scan { taken: once.taken, entries: once.entries + once.entries[1..] })
  expect home.load(once.taken) fails Damaged {}
}

test "whatever fails during a save, the old scan is kept, and no part of a scan is listed" {
  home = history_of("/home")
  home.save(scan_at(1))
  Disk.power_loss_after = each(0..10)
  was_saved = {
    home.save(scan_at(2))
    true
  } catch _ {
    false
  }

  Disk.restart(each(0..10))

  scans = home.list().map(taken => home.load(taken))
  expect scans == [scan_at(2), scan_at(1)] or (not was_saved and scans == [scan_at(1)])
}

test "a full disk leaves nothing behind" {
  home = history_of("/home")
  Fs.free_bytes = 10
  expect home.save(scan_at(1)) fails io.Error { reason: :full, .. }
  expect Fs.files.is_empty()
}
