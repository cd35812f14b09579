import system { FakeDisk }
import ./fake_disk { lines_of, scanned_lines, survey_now, updated, write }

with Fs, Disk, FileInfo, FileControl = FakeDisk.new()

type Fate = removed | now_file | now_link | locked | only_listed | only_entered | covered

table Access   | mode: Int {
  full         | 0o700
  only_listed  | 0o400
  only_entered | 0o100
  locked       | 0
}

test "an update scans one folder, and lists no other" {
  for path in ["a/x", "m/b/x", "m/c/old", "m/c.log", "z"] { write("t/{path}", 512) }
  older = survey_now()
  io.remove("t/m/c/old")
  for path in ["a/x", "m/c/d/new", "m/n", "z"] { write("t/{path}", 1024) }

  listings = FileInfo.read_folder.calls.size
  expect lines_of(updated(older, "m/c")).join(",")
    == "a folder, x 512,m folder, b folder,  x 512, c folder,  d folder,   new 1024, c.log 512,z 512"
  for_update = FileInfo.read_folder.calls.size - listings
  _ = scanner.scan_folder("t/m/c", :one_disk, _ => {})
  expect FileInfo.read_folder.calls.size == listings + 2 * for_update
}

test "whatever became of a folder or one above it, an update shows it as a scan would" {
  for path in ["a/b/c/x", "a/b/c/y/z", "a/w", "z/c/x"] { write("t/{path}", 512) }
  older = survey_now()
  name = each("t/a/b", "t/a/b/c")
  path: Path = if name == "t/a/b" { "t/a/b" } else { "t/a/b/c" }
  fate = each(Fate.all)
  if fate is :removed | :now_file | :now_link { io.remove_tree(path) }
  match fate {
    :removed => {}
    :now_file => io.save(path, "text")
    :now_link => file_details.make_symlink("/here/t/z", path)
    :locked => file_details.chmod(path, 0)
    :only_listed => file_details.chmod(path, 0o400)
    :only_entered => file_details.chmod(path, 0o100)
    :covered => Fs.mount(name)
  }

  reach = each(Reach.all)
  expect lines_of(updated(older, "a/b/c", reach)) == scanned_lines(reach)
}

// Each folder on the way has a file and a folder on both sides of the next.
test "whatever modes the folders on the way down are given, an update shows what a scan would" {
  way: List<Str> = ["t/a", "t/a/m", "t/a/m/m"]
  for folder in way {
    for path in ["b", "c/x", "y", "z/x"] { write("{folder}/{path}", 512) }
  }

  older = survey_now()
  if each(false, true) {
    io.remove_tree("t/a/m/m")
  } else {
    file_details.chmod("t/a/m/m", each(Access.all).mode)
  }

  file_details.chmod("t/a/m", each(Access.all).mode)
  file_details.chmod("t/a", each(Access.all).mode)
  expect lines_of(updated(older, "a/m/m")) == scanned_lines()
}

// Another user's FUSE mount does this.
test "a folder that itself denies its lookup doesn't make an update scan the one above" {
  for path in ["a/x", "z"] { write("t/{path}", 512) }
  older = survey_now()
  write("t/z", 1024)
  FileInfo.stat.answer_next(:failed(:denied))
  expect lines_of(updated(older, "a")) == ["a unreadable_folder", "z 512"]
}

test "an update below a folder that was unreadable leaves the rest of that one unread" {
  for path in ["a/b/c/x", "a/b/y", "a/d/x", "z"] { write("t/{path}", 512) }
  file_details.chmod("t/a", 0)
  older = survey_now()
  file_details.chmod("t/a", 0o700)
  expect lines_of(updated(updated(older, "a/d"), "a/b/c")).join(",")
    == "a unreadable_folder, b unreadable_folder,  c folder,   x 512, d folder,  x 512,z 512"
}

test "an updated folder takes the place of a file that had its name, or that of one above it" {
  write("t/a", 512)
  older = survey_now()
  io.remove("t/a")
  write("t/a/b/x", 512)
  expect lines_of(updated(older, "a")) == scanned_lines()
  expect lines_of(updated(older, "a/b")) == ["a unreadable_folder", " b folder", "  x 512"]
}

test "whichever read fails, an update fails or marks just what it missed" {
  for path in ["a/b/x", "c"] { write("t/{path}", 512) }
  older = survey_now()
  var outcomes = Set<Text>()
  for call in 0..30 {
    Fs.failing_calls = [call]
    outcomes.add((lines_of(updated(older, "a/b")) catch io.Error { .. } { ["failed"] }).join(","))
  }

  expect outcomes == Set.of([
    "failed",
    "a unreadable_folder,c 512",
    "a folder, b unreadable_folder,c 512",
    "a folder, b folder,  x unreadable_file,c 512",
    "a folder, b folder,  x 512,c 512",
  ])
}

test "an update is refused if the top is a link that now leads elsewhere" {
  for path in ["t/x", "other/x"] { write(path, 512) }
  file_details.make_symlink("t", "link")
  source = Source("link", :one_disk)
  expect source.update(survey_now(), [], _ => {}) succeeds
  io.remove("link")
  file_details.make_symlink("other", "link")
  expect source.update(survey_now(), [], _ => {}) fails io.Error { reason: :changed, .. }
}

test "an update that's canceled fails, and doesn't take its folder for unreadable" {
  write("t/a/x", 512)
  source = Source("t", :one_disk)
  expect source.update(
    survey_now(),
    [copy "a".bytes],
    _ => fail io.error("t", :canceled),
  ) fails io.Error { reason: :canceled, .. }
}

test "an update of any folder is refused if a scan couldn't read the top" {
  write("t/a/x", 512)
  older = survey_now()
  file_details.chmod("t", each(0, 0o100, 0o400))
  expect survey_now() fails io.Error { reason: :denied, .. }
  expect updated(older, "a") fails io.Error { reason: :denied, .. }
}
