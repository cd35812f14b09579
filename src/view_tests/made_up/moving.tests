// How moved files are told from growth, and where m goes.
import system { FakeDisk }
import /src/samples { sample_scan }
import /src/scan { File, Inode }
import /src/view_tests/screen { Screen, today }
import ./scans { comparing, save_scan, since, tidied, untidy }

with Fs, Disk, FileInfo, FileControl = FakeDisk.new()

const logs: List<Str> = ["log 10M #1", "log.1 8M #2", "log.2 6M #3"]
const rotated_logs: List<Str> = ["log 3M #4", "log.1 10M #1", "log.2 8M #2"]

fn finished_download() -> Screen {
  comparing(
    ["dl/film.part 40M #1", "tv folder"],
    ["dl folder", "tv/film.mp4 40M #1", "tv/new.mp4 2M #2"],
  )
}

test "tidying up doesn't hide real growth" {
  var screen = comparing(untidy, tidied, each(100, 120))
  expect screen.line(1) == "126.0 MiB +30.0 MiB {since}"
  expect screen.rows()[0].contains("█")
    and screen.rows()[1..] == [
      "0 B 0 B Downloads/ moved out 40.0 MiB",
      "0 B 45.0 MiB Videos/ moved in 40.0 MiB",
      "0 B 0 B photos/ gone moved out 50.0 MiB",
      "0 B 50.0 MiB pictures/ new moved in 50.0 MiB",
    ]
  expect screen.rows_without_bars()[0] == "+30.0 MiB 31.0 MiB var/"
  screen.press("g")
  expect screen.selection() == "app.log"
}

test "below 100 columns, the remarks on moves have no amounts" {
  var screen = comparing(untidy, tidied, each(80, 99))
  expect screen.rows()[1..] == [
    "0 B 0 B Downloads/ moved out",
    "0 B 45.0 MiB Videos/ moved in",
    "0 B 0 B photos/ gone moved out",
    "0 B 50.0 MiB pictures/ new moved in",
  ]
  screen.press("jj\r")
  expect screen.line(1) == "45.0 MiB 0 B {since} moved in"
}

test "the heading only has its moves if they fit" {
  (columns, ending) = each((60, " moved in"), (59, ""), (50, ""))
  var screen = comparing(untidy, tidied, columns)
  screen.press("jj\r")
  expect screen.line(1) == "45.0 MiB 0 B {since}{ending}"
}

test "a row can have both growth and moves" {
  screen = comparing(logs, rotated_logs)
  expect screen.line(1) == "21.0 MiB -3.0 MiB {since}"
  expect screen.rows_without_bars() == [
    "+3.0 MiB 3.0 MiB log moved out 10.0 MiB",
    "0 B 10.0 MiB log.1 moved in 2.0 MiB",
    "-6.0 MiB 8.0 MiB log.2 moved in 8.0 MiB",
  ]
}

test "a log that grew before its move is compared by path" {
  screen = comparing(logs, ["log 3M #4", "log.1 12M #1@1", "log.2 8M #2"])
  expect screen.line(1) == "23.0 MiB -1.0 MiB {since}"
  expect screen.rows_without_bars() == [
    "+12.0 MiB 12.0 MiB log.1 moved out 8.0 MiB",
    "-6.0 MiB 8.0 MiB log.2 moved in 8.0 MiB",
    "-7.0 MiB 3.0 MiB log",
  ]
}

test "a reused inode number isn't a move, and nor is a copy that kept its time" {
  screen = comparing(["a/x 5M #1", "b folder"], ["a folder", each("b/y 5M #1@1", "b/y 5M #2")])
  expect screen.rows_without_bars() == ["+5.0 MiB 5.0 MiB b/", "-5.0 MiB 0 B a/"]
}

test "a move is still one if the disk was renumbered" {
  save_scan(31, ["a/x 5M link 1 #1", "b folder"])
  var scanned = sample_scan(today, ["a folder", "b/y 5M #1"])
  scanned.entries[3].content = :file(File { bytes: 5 << 20, inode: Inode { device: 2, number: 1 } })
  expect Screen.of(scanned, (120, 12)).rows()
    == ["0 B 0 B a/ moved out 5.0 MiB", "0 B 5.0 MiB b/ moved in 5.0 MiB"]
}

test "a file that was renamed into or out of a filter isn't growth" {
  var screen = finished_download()
  screen.press(".part\r")
  expect screen.line(1) == "0 B 0 B {since} moved out 40.0 MiB"
  screen.press(".mp4\r")
  expect screen.line(1) == "42.0 MiB +2.0 MiB {since} moved in 40.0 MiB"
  expect screen.rows_without_bars() == ["+2.0 MiB 42.0 MiB tv/ moved in 40.0 MiB"]
}

test "a new link isn't a move, unless a filter only matches that name" {
  var screen = comparing(
    ["a/g 4M #1", "z/g 1M #2", "store/i.js 3M #3"],
    [
      "a/g 5M link 2 #2@1",
      "z/g 5M link 2 #2@1",
      "store/i.js 3M link 3 #3",
      "app/node_modules/i.js 3M link 3 #3",
    ],
  )
  expect screen.rows_without_bars()
    == ["+4.0 MiB 5.0 MiB z/", "0 B 0 B app/ new", "0 B 3.0 MiB store/", "-4.0 MiB 0 B a/"]
  screen.press("/node_modules")
  expect screen.line(1) == "3.0 MiB 0 B {since} moved in 3.0 MiB"
}

test "a move out of a folder that's now unreadable is known, but one into it isn't" {
  screen = comparing(
    ["private/db 50M #1", "inbox/x 7M #2"],
    ["private unreadable_folder", "pub/db 50M #1", "inbox folder"],
  )
  expect screen.line(1) == "≥ 50.0 MiB incomplete ? -7.0 MiB {since}"
  expect screen.rows_without_bars() == [
    "? 0 B ≥ 0 B private/ unreadable moved out 50.0 MiB",
    "0 B 50.0 MiB pub/ new moved in 50.0 MiB",
    "-7.0 MiB 0 B inbox/",
  ]
}

test "m goes to the other end of a move, and back" {
  var screen = comparing(untidy, tidied)
  screen.press("jjm")
  expect screen.line(0) == "/home/Downloads" and screen.selection() == "film.mkv"
  screen.press("m")
  expect screen.line(0) == "/home/Videos" and screen.selection() == "film.mkv"
  expect screen.line(1).ends_with("moved in 40.0 MiB")
}

test "m opens a folder that's gone" {
  var screen = comparing(untidy, tidied)
  screen.press("jjjjm")
  expect screen.line(0) == "/home/photos" and screen.selection() == "1.jpg"
  screen.press("h")
  expect screen.line(0) == "/home" and screen.selection() == "photos/"
}

test "m stays if nothing moved, or no row is selected" {
  var screen = comparing(untidy, tidied)
  screen.press("m")
  expect screen.line(0) == "/home" and screen.selection() == "var/"
  expect screen.notice() == "Nothing moved in or out here."
  screen.press("/nothing\rm")
  expect screen.notice() == "Nothing moved in or out here." and screen.app.browser.typed != ""
}

test "m takes the larger of a file that moved in and one that moved out" {
  var screen = comparing(logs, rotated_logs)
  screen.press("jm")
  expect screen.selection() == "log"
}

test "m clears the filter only if that hides the other end" {
  (typed, kept) = each((".mp4", ""), ("/film", "film"))
  var screen = finished_download()
  screen.press("{typed}\r")
  if kept != "" { screen.press("j") }
  expect screen.selection() == "tv/"
  screen.press("m")
  expect screen.line(0) == "/home/dl" and screen.selection() == "film.part"
  expect screen.app.browser.typed == kept
}

test "m is only offered with a scan to compare with" {
  var screen = Screen(tidied)
  screen.press("m")
  expect screen.notice() == "" and not screen.keys().contains("move")
  screen.compare_with(untidy)
  expect screen.keys().starts_with("g find cause m move ") and screen.keys().ends_with("q quit")
}
