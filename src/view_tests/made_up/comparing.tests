// Ranking by growth, and saving and choosing the scan to compare with.
import system { FakeDisk }
import /src/fake_disk { damage_saved_scans }
import /src/samples { sample_scan }
import /src/view_tests/screen { Screen, down, escape, store, today }
import ./scans { comparing, home, last_month, save_scan, since, tidied, untidy }

with Fs, Disk, FileInfo, FileControl = FakeDisk.new()

const outdated_notice = "That scan is from an older version, so moves show as growth."

test "with an older scan, a level is ranked by growth" {
  save_scan(31, last_month)
  screen = Screen(home)
  expect screen.line(1) == "1.1 KiB +150 B since 2026-12-06 12:00 (31 days ago)"
  expect screen.line(3) == "▼ Growth Size"
  expect screen.rows() == [
    "+200 B 200 B ████████████████ photos/ new",
    "+50 B 800 B ████ videos/",
    "0 B 100 B notes.txt",
    "-100 B 0 B ░░░░░░░░ old/ gone",
  ]
}

test "r switches to size and back, and keeps the selection" {
  var screen = Screen(home)
  screen.compare_with(last_month)
  screen.press("r")
  expect screen.line(3) == "Growth ▼ Size" and screen.selection() == "photos/"
  expect screen.rows()[0] == "+50 B 800 B ████████████████ videos/"
  screen.press("r")
  expect screen.line(3) == "▼ Growth Size"
}

test "another baseline keeps the folder open, if it's still there" {
  var screen = Screen(home)
  screen.press("\r\r")
  screen.compare_with(last_month)
  expect screen.line(0) == "/home/videos/raw"
  screen.press("hhjj\r")
  expect screen.line(0) == "/home/old"
    and screen.rows() == ["-100 B 0 B {"░".repeat(16)} cat.jpg gone"]
  screen.compare_with(home)
  expect screen.line(0) == "/home"
}

test "s saves a scan that wasn't saved unasked, and the notice lasts until the next key" {
  store().save(sample_scan(today - 1h, home))
  var screen = Screen(home)
  expect screen.notice() == "" and screen.keys().ends_with("s save q quit")
  screen.press("s")
  expect screen.notice().starts_with("This scan is saved") and store().list().size == 2
  screen.press("j")
  expect screen.notice() == "" and not screen.keys().contains("save")
}

test "c chooses another saved scan" {
  save_scan(90, [])
  save_scan(31, last_month)
  var screen = Screen(home)
  screen.press("c")
  expect screen.selection().contains("2026-12-06 12:00  31 days ago")
  expect not screen.frame.text().contains("2027")
  screen.press(down)
  screen.press(escape)
  expect screen.line(1).ends_with("(31 days ago)")
  screen.press("c{down}\r")
  expect screen.line(1) == "1.1 KiB +1.1 KiB since 2026-10-08 12:00 (90 days ago)"
}

test "j and k move among the saved scans" {
  for days_ago in [31, 60, 90] { save_scan(days_ago, last_month) }
  var screen = Screen(home)
  screen.press("cjjjk\r")
  expect screen.line(1).ends_with("(60 days ago)")
}

test "c keeps the folder and the filter, and only ranks by growth if a scan is chosen" {
  saved: List<Str> = ["a/x 5M #1", "a/sub/y 3M #2", "b/z 1M #3"]
  var screen = comparing(saved, saved + ["a/n.log 2M #4", "a/n.bin 6M #5"])
  screen.press("\rr.log\r")
  for (key, titles) in [(escape, "Growth ▼ Size"), ("\r", "▼ Growth Size")] {
    screen.press("c")
    expect screen.frame.text().contains("Compare with the scan of")
    screen.press(key)
    expect not screen.frame.text().contains("Compare with the scan of")
    expect screen.line(0) == "/home/a" and screen.line(1) == "2.0 MiB +2.0 MiB {since}"
    expect screen.line(3) == titles
    expect screen.filter_line() == "Only files matching: .log (Esc clears)"
  }
}

test "c says so if there's nothing to choose" {
  var screen = Screen(home)
  screen.press("c")
  expect screen.notice() == "No other scan of this folder has been saved yet."
}

test "a scan that can't be loaded leaves the baseline as it was" {
  save_scan(31, last_month)
  var screen = Screen(home)
  screen.press("c")
  Fs.files.clear()
  screen.press("\r")
  expect screen.line(1).ends_with("(31 days ago)") and screen.frame.text().contains("Can't load")
}

test "choosing a damaged scan reports it, and tries no other" {
  save_scan(2, home)
  damage_saved_scans()
  for days_ago in [1, 3] { save_scan(days_ago, last_month) }
  var screen = Screen(home)
  screen.press("cj\r")
  expect screen.line(1).ends_with("(yesterday)")
  expect screen.notice() == "Can't load the scan of 2027-01-04 12:00: its file is damaged."
}

test "a scan from an older version is compared by path, and the start and m say so" {
  store().save(samples.outdated(sample_scan(today - 24h * 31, untidy)))
  files = copy Fs.files
  var screen = Screen(tidied, (120, 12))
  expect screen.rows_without_bars() == [
    "+50.0 MiB 50.0 MiB pictures/ new",
    "+40.0 MiB 45.0 MiB Videos/",
    "+30.0 MiB 31.0 MiB var/",
    "-40.0 MiB 0 B Downloads/",
    "-50.0 MiB 0 B photos/ gone",
  ]
  expect screen.notice() == outdated_notice
  screen.press("j")
  expect screen.notice() == ""
  screen.press("m")
  expect screen.notice() == outdated_notice and screen.selection() == "Videos/"
  expect files.all((path, contents) => Fs.files.get(path) == contents)
}

test "c warns of an older version's scan, even one with no files, but not when it fails to load one" {
  save_scan(31, untidy)
  store().save(samples.outdated(sample_scan(today - 24h * 60, [])))
  var screen = Screen(tidied)
  screen.press("cj\r")
  expect screen.notice() == outdated_notice
  screen.press("ck\r")
  expect screen.notice() == ""
  screen.press("m")
  expect screen.notice() == "Nothing moved in or out here."

  screen.press("cj\r")
  damage_saved_scans()
  screen.press("ck\r")
  expect screen.notice() == "Can't load the scan of 2026-12-06 12:00: its file is damaged."
}
