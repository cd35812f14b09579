// Where g goes, and what it says there.
import system { FakeDisk }
import /src/view_tests/screen { Screen }
import ./scans { home, last_month, save_scan }

with Fs, Disk, FileInfo, FileControl = FakeDisk.new()

test "g descends to the cause, and says why it stopped" {
  save_scan(31, ["big/x 900", "var/log/a 1"])
  var screen = Screen(["big/x 901", "var/log/a 21", "var/log/b 20", "var/run/c 2"])
  screen.press("rg")
  expect screen.line(0) == "/home/var/log" and screen.line(3) == "▼ Growth Size"
  expect screen.notice() == "No single entry explains most of the increase here."
  screen.press("hh")
  expect screen.line(0) == "/home" and screen.selection() == "var/"
}

test "g starts from the open folder, and selects a file that's the cause" {
  save_scan(31, last_month)
  var screen = Screen(home)
  screen.press("j\rg")
  expect screen.line(0) == "/home/videos/raw" and screen.selection() == "one.mp4"
  expect screen.notice() == "The selected file explains most of the increase here."
}

test "g stays in a folder that didn't grow" {
  save_scan(31, home)
  var screen = Screen(home)
  screen.press("g")
  expect screen.line(0) == "/home" and screen.notice() == "This folder didn't grow."
}

test "with no baseline, g follows the size" {
  var screen = Screen(home)
  screen.press("g")
  expect screen.line(0) == "/home/videos/raw" and screen.selection() == "one.mp4"
  expect screen.notice() == "The selected file takes most of the space here."
}

test "with no baseline, g says why it stayed" {
  var screen = Screen(["a 5", "b 5", "c folder"])
  screen.press("rg")
  expect screen.notice() == "No single entry takes most of the space here."
  expect screen.line(3) == "▼ Size"
  screen.press("jj\rg")
  expect screen.line(0) == "/home/c" and screen.notice() == "Nothing takes up space here."
}
