// What u shows after the disk has changed.
import file_details
import io
import system { FakeDisk }
import /src/chores { Chore, Place }
import /src/view_tests/screen { Screen, escape }
import ./runs { Command, after_rounds, new_run, three_files, write_files }

with Fs, Disk, FileInfo, FileControl = FakeDisk.new()

fn after_cleaning_logs() -> Screen {
  write_files(["var/log/app.log 1", "var/db/data 10", "home/a.txt 2"])
  _ = new_run()
  write_files(["var/log/app.log 31", "var/log/old.log 8"])
  var screen = new_run()
  expect screen.line(1).starts_with("51.0 MiB +38.0 MiB since")
  screen.press("\r\rj")
  expect screen.selection() == "old.log"
  io.remove("/home/var/log/old.log")
  io.open_to_write("/home/var/log/app.log").resize(4 << 20)
  screen
}

type WayIn = moved | moved_and_replaced | linked_and_removed

test "u shows what a cleanup freed, in the folder and above it" {
  var screen = after_cleaning_logs()
  expect screen.keys().contains("u update")
  screen.press("u")
  expect screen.line(1).starts_with("4.0 MiB +3.0 MiB since")
  expect screen.notice() == "This folder is up to date."
  expect screen.rows().size == 1 and screen.selection() == "app.log"
  screen.press("hh")
  expect screen.line(1).starts_with("16.0 MiB +3.0 MiB since")
}

test "a change elsewhere waits until a folder that holds it is updated" {
  var screen = after_cleaning_logs()
  write_files(["home/b.iso 20"])
  screen.press("uhh")
  expect screen.line(1).starts_with("16.0 MiB +3.0 MiB since")
  screen.press("u")
  expect screen.line(1).starts_with("36.0 MiB +23.0 MiB since")
  expect screen.rows_without_bars() == ["+20.0 MiB 22.0 MiB home/", "+3.0 MiB 14.0 MiB var/"]
  expect screen.selection() == "var/"
}

test "u keeps the filter, and is only a letter while one is being typed" {
  var screen = three_files()
  screen.press(".log\r")
  write_files(["a/n.log 2", "a/n.bin 6"])
  screen.press("u")
  expect screen.line(1).starts_with("2.0 MiB +2.0 MiB since")
  expect screen.rows_without_bars() == ["+2.0 MiB 2.0 MiB n.log new"]
  screen.press(escape)
  expect screen.line(1).starts_with("16.0 MiB +8.0 MiB since")
  write_files(["a/u 1"])
  screen.press("/u")
  expect screen.app.browser.typed == "u" and screen.line(3) == "No file here matches."
}

test "u keeps the baseline even if the cleanup deleted its file" {
  var screen = three_files()
  io.remove_tree("store")
  io.remove("/home/a/x")
  screen.press("u")
  expect screen.line(1).starts_with("3.0 MiB -5.0 MiB since")
}

test "u tells a move from a loss" {
  var screen = three_files()
  io.rename("/home/a/x", "/home/a/sub/x")
  io.remove("/home/a/sub/y")
  screen.press("u")
  expect screen.line(1).starts_with("5.0 MiB -3.0 MiB since") and screen.line(1).ends_with(")")
  expect screen.rows_without_bars()
    == ["0 B 0 B x gone moved out 5.0 MiB", "-3.0 MiB 5.0 MiB sub/ moved in 5.0 MiB"]
  screen.press("km")
  expect screen.line(0) == "/home/a/sub" and screen.selection() == "x"
}

test "u counts a file that was moved in, and shows its old name as gone" {
  var screen = three_files()
  screen.press("hj\r")
  way = each(WayIn.all)
  if way is :linked_and_removed {
    file_details.make_hard_link("/home/a/x", "/home/b/x")
    screen.press("u")
    expect screen.line(1).starts_with("1.0 MiB 0 B since")
    expect screen.rows()[0] == "0 B 0 B x new extra hard link"
    io.remove("/home/a/x")
  } else {
    io.rename("/home/a/x", "/home/b/x")
  }

  if way is :moved_and_replaced { write_files(["a/x 2"]) }
  screen.press("u")
  expect screen.line(1).starts_with("6.0 MiB 0 B since")
  expect screen.line(1).ends_with("moved in 5.0 MiB")
  expect screen.rows() == ["0 B 5.0 MiB x new moved in 5.0 MiB", "0 B 1.0 MiB z"]
  screen.press("km")
  expect screen.line(0) == "/home/a" and screen.line(1).starts_with("3.0 MiB 0 B since")
  expect screen.selection() == "x" and screen.rows()[1] == "0 B 0 B x gone moved out 5.0 MiB"
  screen.press("h")
  expect screen.line(1).starts_with("9.0 MiB 0 B since")
}

test "a linked file that's moved into the updated folder only counts there once its other name goes" {
  write_files(["a/x 5", "a/sub/y 3", "b/z 1"])
  file_details.make_hard_link("/home/a/x", "/home/a/x2")
  _ = new_run()
  var screen = new_run()
  screen.press("j\r")
  io.rename("/home/a/x", "/home/b/x")
  screen.press("u")
  expect screen.line(1).starts_with("1.0 MiB 0 B since") and not screen.line(1).contains("moved")
  expect screen.rows() == ["0 B 0 B x new extra hard link", "0 B 1.0 MiB z"]
  screen.press("h")
  expect screen.line(1).starts_with("9.0 MiB 0 B since")
  expect screen.rows() == ["0 B 8.0 MiB a/", "0 B 1.0 MiB b/"]
  screen.press("k\r")
  expect screen.line(1).starts_with("8.0 MiB 0 B since") and not screen.line(1).contains("moved")
  expect screen.rows() == ["0 B 3.0 MiB sub/", "0 B 0 B x gone", "0 B 5.0 MiB x2"]

  io.remove("/home/a/x2")
  screen.press("hj\ru")
  expect screen.line(0) == "/home/b" and screen.line(1).starts_with("6.0 MiB 0 B since")
  expect screen.line(1).ends_with("moved in 5.0 MiB")
  screen.press("h")
  expect screen.line(1).starts_with("9.0 MiB 0 B since")
}

test "u looks up an old name in a folder whose name isn't UTF-8, and updates that folder" {
  odd = system.decode_file_name([0xff])
  write_files(["b/z 1", "{odd}/x 5"])
  _ = new_run()
  var screen = new_run()
  expect screen.app.browser.today.entries.any(entry => entry.name == [0xff])
  screen.press("\r")
  io.rename("/home/{odd}/x", "/home/b/x")
  screen.press("u")
  expect screen.line(0) == "/home/b" and screen.line(1).starts_with("6.0 MiB 0 B since")
  expect screen.line(1).ends_with("moved in 5.0 MiB")
  screen.press("h")
  expect screen.line(1).starts_with("6.0 MiB 0 B since")

  screen.press("j\r")
  write_files(["{odd}/n 2"])
  screen.press("u")
  expect screen.line(1).starts_with("2.0 MiB +2.0 MiB since")
  expect screen.line(1).ends_with("moved out 5.0 MiB")
  screen.press("h")
  expect screen.line(1).starts_with("8.0 MiB +2.0 MiB since")
}

test "u counts a file once that was moved in and written" {
  var screen = three_files()
  screen.press("hj\r")
  io.rename("/home/a/x", "/home/b/x")
  io.open_to_write("/home/b/x").add(List.filled(1 << 20, u8(1)))
  screen.press("u")
  expect screen.line(1).starts_with("7.0 MiB +6.0 MiB since")
  screen.press("h")
  expect screen.line(1).starts_with("10.0 MiB +1.0 MiB since")
  expect screen.rows_without_bars() == ["+6.0 MiB 7.0 MiB b/", "-5.0 MiB 3.0 MiB a/"]
}

test "u in a folder that was deleted opens the nearest one that's left" {
  var screen = three_files()
  screen.press("\r")
  io.remove_tree("/home/a")
  screen.press("u")
  expect screen.line(0) == "/home" and screen.line(1).starts_with("1.0 MiB -8.0 MiB since")
  expect screen.rows_without_bars() == ["0 B 1.0 MiB b/", "-8.0 MiB 0 B a/ gone"]
  expect screen.selection() == "b/"
}

test "u in a folder that's gone, from the disk or on the screen, updates all of the one above" {
  var screen = three_files()
  io.remove_tree("/home/a/sub")
  screen.press(each("\r", "u\r"))
  expect screen.line(0) == "/home/a/sub"
  write_files(["a/new 2", "b/waits 1"])
  screen.press("u")
  expect screen.line(0) == "/home/a" and screen.selection() == "new"
  screen.press("h")
  expect screen.line(1).starts_with("8.0 MiB -1.0 MiB since")
}

test "after u at the top, every folder looks as it would in a fresh run" (
  rounds: [(Chore<Place>, Command)],
) {
  var screen = after_rounds(rounds)
  screen.press("{"h".repeat(12)}u")
  var fresh = new_run()
  expect screen.app.browser.totals.tree.nodes == fresh.app.browser.totals.tree.nodes
  for keys in ["kkkkkk", "l", "hjl", "hjl", "hjl"] {
    screen.press(keys)
    fresh.press(keys)
    expect screen.frame.text().lines()[..10] == fresh.frame.text().lines()[..10]
  }
}
