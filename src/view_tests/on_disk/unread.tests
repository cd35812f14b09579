// What u shows and says of a folder that can't be read, or is on another disk.
import file_details
import io
import system { FakeDisk }
import ./runs { new_run, three_files, write_files }

with Fs, Disk, FileInfo, FileControl = FakeDisk.new()

test "if the top can't be read, u says why and changes nothing" {
  var screen = three_files()
  screen.press("s\r")
  rows = screen.rows()
  is_deleted = each(true, false)
  if is_deleted { io.remove_tree("/home") } else { file_details.chmod("/home", 0) }
  screen.press("u")
  reason = if is_deleted { "no such file or folder" } else { "access is denied" }
  expect screen.notice() == "Can't update: \"/home\": {reason}."
  expect screen.line(0) == "/home/a/sub" and screen.line(1).starts_with("3.0 MiB 0 B since")
  expect screen.rows() == rows and not screen.keys().contains("save")
}

test "u marks a folder that became unreadable, and clears the marks once it's readable" {
  var screen = three_files()
  file_details.chmod("/home/a", 0)
  screen.press("u")
  expect screen.line(0) == "/home/a"
  screen.press("h")
  expect screen.line(1).starts_with("≥ 1.0 MiB incomplete ? 0 B since")
  expect screen.rows()[0] == "? 0 B ≥ 0 B a/ unreadable"
  file_details.chmod("/home/a", 0o700)
  screen.press("\ruh")
  expect screen.line(1).starts_with("9.0 MiB 0 B since")
  expect screen.rows() == ["0 B 8.0 MiB a/", "0 B 1.0 MiB b/"]
}

test "u shows a folder above that can now only be listed as a scan would" {
  var screen = three_files()
  screen.press("\r")
  file_details.chmod("/home/a", 0o444)
  screen.press("u")
  expect screen.line(0) == "/home/a/sub" and screen.notice() == "This folder couldn't be read."
  screen.press("h")
  expect screen.line(1).starts_with("≥ 0 B incomplete ? 0 B since")
  expect screen.rows() == ["? 0 B ≥ 0 B sub/ unreadable", "? 0 B ≥ 0 B x unreadable"]
  screen.press("h")
  expect screen.line(1).starts_with("≥ 1.0 MiB incomplete ? 0 B since")
}

test "an unreadable folder isn't said to be empty, or up to date" {
  write_files(["a/x 5"])
  file_details.chmod("/home/a", 0)
  var screen = new_run()
  screen.press("g")
  expect screen.notice() == "Nothing that could be read takes up space here."
  for keys in ["\r", "/x\r"] {
    screen.press(keys)
    expect screen.line(3) == "This folder couldn't be read."
    for key in ["g", "u"] {
      screen.press(key)
      expect screen.notice() == "This folder couldn't be read."
    }
  }

  file_details.chmod("/home/a", 0o700)
  screen.press("u")
  expect screen.line(1) == "5.0 MiB" and screen.notice() == "This folder is up to date."
}

test "a folder that was left out as another disk isn't said to be empty, or up to date" {
  write_files(["m/x 40"])
  Fs.mount("/home/m")
  if each(false, true) { _ = new_run() }
  var screen = new_run()
  screen.press("\r")
  expect screen.line(3) == "This folder is on another disk, and wasn't scanned."
  for key in ["g", "u"] {
    screen.press(key)
    expect screen.notice() == "This folder is on another disk, and wasn't scanned."
  }
}
