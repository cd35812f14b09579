// These tests change files on a fake disk, whose folder t has the folders a, b and c.
import file_details
import io
import system { FakeDisk }
import ./chores { Folder, NameChange, Slot, change_name }
import ./fake_disk { survey_now, updated, write }
import ./filter { Filter }
import ./samples { sample_scan, survey_of }
import ./survey { Patch, Survey }
import ./tally { Tally }
import ./tree { Tree }

with Fs, Disk, FileInfo, FileControl = FakeDisk.new()

fn make_folders() {
  for name in ["a", "b", "c"] { io.make_folders("t/{name}") }
}

// The size of each of the top's entries.
fn sizes(now: Survey, before: [Entry] = []) -> List<Int> {
  totals = Tally(Frozen.of(Tree(now.scan.entries, before)), Filter(""))
  totals.tree.children(tree.top).map(at => totals.bytes(at, :now))
}

test "a file that's linked or moved into the updated folder counts once" {
  make_folders()
  write("t/b/x", 512)
  older = survey_now()
  is_moved = each(true, false)
  if is_moved { io.rename("t/b/x", "t/a/x") } else { file_details.make_hard_link("t/b/x", "t/a/x") }
  newer = updated(older, "a")
  expect sizes(newer, older.scan.entries) == if is_moved { [512, 0, 0] } else { [0, 512, 0] }
  expect sizes(updated(newer, "b"), older.scan.entries) == sizes(survey_now(), older.scan.entries)
}

test "removing one of a file's names frees nothing" {
  make_folders()
  write("t/a/x", 512)
  file_details.make_hard_link("t/a/x", "t/b/x")
  older = survey_now()
  io.remove("t/a/x")
  expect sizes(updated(older, "a")) == [0, 512, 0]
}

type Afterwards = nothing | other_name_removed | renamed | renamed_and_other_locked

test "a linked file that was cut short has its new size, whichever of its names is left" {
  make_folders()
  write("t/a/x", 4096)
  file_details.make_hard_link("t/a/x", "t/b/x")
  older = survey_now()
  write("t/a/x", 512)
  match each(Afterwards.all) {
    :nothing => {}
    :other_name_removed => io.remove("t/b/x")
    :renamed => io.rename("t/a/x", "t/a/y")
    :renamed_and_other_locked => {
      io.rename("t/a/x", "t/a/y")
      file_details.chmod("t/b", 0)
    }
  }

  expect sizes(updated(older, "a"), older.scan.entries).sum() == 512
}

fn on_device(device: Int, lines: [Str]) -> Survey {
  survey_of(sample_scan(Moment.epoch(), lines), device)
}

// None of the old names leads to a file that was found.
fn patched(older: Survey, found: Survey) -> Survey {
  older.patched(Patch { depth: 1, found }, (_, _) => :lost) else panic("the sizes are small")
}

test "a new file that has a removed one's inode shows that one as gone, however often that happens" {
  older = on_device(1, ["a folder", "b folder", "c/x 1 link 7 #7", "c/y 1 link 7 #7"])
  once = patched(older, on_device(1, ["b/x 20 link 7 #7@1", "b/y 20 link 7 #7@1"]))
  twice = patched(once, on_device(1, ["a/x 300 link 7 #7@2", "a/y 300 link 7 #7@2"]))
  expect sizes(once) == [0, 20, 0] and sizes(twice) == [300, 0, 0]
}

test "an old name that can't be looked up stays, until it can be" {
  make_folders()
  write("t/b/x", 512)
  if each(false, true) { file_details.make_hard_link("t/b/x", "t/b/y") }
  older = survey_now()
  io.rename("t/b/x", "t/a/x")
  io.remove("t/b/y")
  (size, meanwhile) = each((512, [0, 512, 0]), (1024, [1024, 512, 0]))
  if size != 512 { write("t/a/x", size) }

  file_details.chmod("t/b", 0)
  once = updated(older, "a")
  twice = updated(once, "a")
  expect sizes(once, older.scan.entries) == meanwhile
  expect sizes(twice, older.scan.entries) == meanwhile
  file_details.chmod("t/b", 0o700)
  expect sizes(updated(twice, "a"), older.scan.entries) == [size, 0, 0]
}

test "an old name is lost if only a symbolic link on its way leads to the file" {
  make_folders()
  write("t/b/x", 512)
  older = survey_now()
  io.rename("t/b", "t/a/b")
  file_details.make_symlink("a/b", "t/b")
  expect sizes(updated(older, "a"), older.scan.entries) == [512, 0, 0]
}

test "a file isn't taken for its like on a cloned disk" {
  older = on_device(1, ["a folder", "b/x 5 #7"])
  expect sizes(patched(older, on_device(2, ["a/x 5 #7"]))) == [5, 5]
}

test "an update is refused if the sizes would overflow" {
  older = on_device(1, ["a folder", "b/x {Int.max_value()}"])
  expect older.patched(Patch { depth: 1, found: on_device(1, ["a/x 1"]) }, (_, _) => :lost) is none
}

data Step { change: NameChange, then_update: Folder? }

fn take_step(step: Step, edit current: Survey) {
  change_name(step.change)
  if step.then_update is some(folder) { current = updated(current, folder.name) }
}

fn three_files() -> Survey {
  chores.fill_first_slots()
  survey_now()
}

fn counts_each_once(current: Survey) -> Bool {
  lengths = current.scan.entries.filter_map(entry => entry.stamp?.length)
  sizes(current).sum() == Set.of(lengths).keys().sum()
}

test "however names come and go between updates, each file counts once" (steps: [Step]) {
  first = three_files()
  var current = copy first
  for step in steps.first_items(20) {
    take_step(step, edit current)
    expect counts_each_once(current)
  }

  for folder in Folder.all { current = updated(current, folder.name) }
  expect sizes(current, first.scan.entries) == sizes(survey_now(), first.scan.entries)
}

test "after a linked file is written, updating any folder that has it gives the true total" (
  rounds: [(Slot, Slot, Slot)],
) {
  first = three_files()
  var current = copy first
  for round, (from, to, written) in rounds.first_items(8) {
    change_name(:link(from, to))
    if not io.exists(written.path()) { continue }
    write("{written.path()}", 512 * (20 - round))
    current = updated(current, written.folder.name)
    expect sizes(current, first.scan.entries).sum() == sizes(survey_now()).sum()
  }
}

// What a scan has under a file's name.
data Sighting { number: Int, bytes: Int, is_counted: Bool }

fn sightings(current: Survey) -> Map<List<Text>, Sighting> {
  entries = current.scan.entries[..]
  totals = Tally(Frozen.of(Tree(entries, [])), Filter(""))
  var files = Map<List<Text>, Sighting>()
  for at, path in samples.paths_of(totals.tree.value) {
    (:file(file), some(stamp)) = (entries[at].content, entries[at].stamp) else continue
    is_counted = totals.is_counted(at, :now)
    files[path] = Sighting { number: stamp.number, bytes: file.bytes, is_counted }
  }

  files
}

// `locked` can't be looked into while `folder` is updated.
data Round { steps: [Step?; 3], written: Slot?, folder: Folder, locked: Folder? }

test "a file that an update finds counts once, and loses just the names that it's known to have lost" (
  rounds: [Round],
) {
  var current = three_files()
  for i, round in rounds.first_items(10) {
    for step in round.steps.filter_map(step => step) { take_step(step, edit current) }
    if round.written is some(slot) { write("{slot.path()}", 512 * (20 - i)) }

    older = sightings(current)
    on_disk = sightings(survey_now())
    locked = if round.locked == round.folder { none } else { round.locked }
    if locked is some(folder) { file_details.chmod("t/{folder.name}", 0) }
    current = updated(current, round.folder.name)
    if locked is some(folder) { file_details.chmod("t/{folder.name}", 0o700) }
    newer = sightings(current)

    found = on_disk.filter((path, _) => path[0] == round.folder.name).values()
    for path, was in older {
      if path[0] == round.folder.name { continue }
      is_found = found.any(file => file.number == was.number)
      is_lost = is_found and on_disk.get(path)?.number != was.number
      expect newer.has(path) == (not is_lost or locked?.name == path[0])
      expect is_found or newer.get(path)?.bytes == was.bytes
    }

    // Whatever has taken a name elsewhere waits.
    for path, now in newer {
      expect path[0] == round.folder.name or older.get(path)?.number == now.number
    }

    for file in found {
      names = newer.filter((_, now) => now.number == file.number)
      if names.any((path, _) => locked?.name == path[0]) { continue }
      expect names.values().filter(now => now.is_counted).map(now => now.bytes) == [file.bytes]
    }
  }
}
