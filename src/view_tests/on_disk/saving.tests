// What s saves after an update.
import io
import system { FakeDisk }
import tasks
import /src/chores { Chore, Place }
import /src/tree
import /src/view_tests/screen { Screen, store }
import ./runs { Command, after_rounds, new_run, three_files, write_files }

with Fs, Disk, FileInfo, FileControl = FakeDisk.new()

// The folder a is open and updated, with sub/ selected.
fn after_moving_out() -> Screen {
  var screen = three_files()
  io.rename("/home/a/x", "/home/b/x")
  screen.press("u")
  expect screen.selection() == "sub/"
  expect screen.app.browser.totals.bytes(tree.top, :now) == 4 << 20
  expect screen.app.browser.totals.growth(tree.top) == -(5 << 20)
  screen
}

test "after u, s saves a second scan with the latest update's date, and c offers the first" {
  var screen = three_files(has_baseline: false)
  first = store().list()
  io.remove("/home/a/x")
  var pressed = Clock.now()
  expect screen.keys().contains("u update") and not screen.keys().contains("save")
  is_at_top = each(true, false)
  screen.press(if is_at_top { "hul" } else { "u" })
  expect screen.line(1) == "3.0 MiB" and store().list() == first and first.size == 1
  _ = tasks.sleep(1h)
  if not is_at_top { pressed = Clock.now() }
  screen.press("sc")
  expect store().list() is [second, _] and pressed <= second < pressed + 1m
  expect screen.app.mode is :choosing(choice) and choice.times == first
  screen.press("\r")
  expect screen.line(0) == "/home/a" and screen.line(1).starts_with("3.0 MiB -5.0 MiB since")
}

test "after u below the top, s updates the whole tree, and shows and saves that" {
  var screen = after_moving_out()
  _ = tasks.sleep(1h)
  pressed = Clock.now()
  screen.press("s")
  expect screen.notice().starts_with("This scan is saved") and not screen.keys().contains("save")
  expect screen.line(0) == "/home/a" and screen.selection() == "sub/"
  expect screen.line(1).starts_with("3.0 MiB 0 B since")
  expect screen.line(1).ends_with("moved out 5.0 MiB")
  screen.press("h")
  expect screen.line(1).starts_with("9.0 MiB 0 B since")
  expect store().list() is [second, _] and pressed <= second < pressed + 1m

  _ = tasks.sleep(1m)
  next = new_run()
  expect next.app.browser.baseline?.taken == store().list()[0]
  expect next.line(1).starts_with("9.0 MiB 0 B since")
  expect next.rows() == ["0 B 3.0 MiB a/", "0 B 6.0 MiB b/"]
}

test "if the updated folder is deleted before s, the one above is opened, and the scan is saved" {
  var screen = three_files()
  screen.press("\r")
  expect screen.line(0) == "/home/a/sub"
  screen.press("u")
  io.remove_tree("/home/a/sub")
  write_files(["b/n 2"])
  screen.press("s")
  expect screen.line(0) == "/home/a" and screen.selection() == "x"
  expect screen.line(1).starts_with("5.0 MiB -3.0 MiB since")
  expect screen.rows_without_bars() == ["0 B 5.0 MiB x", "-3.0 MiB 0 B sub/ gone"]
  expect screen.notice().starts_with("This scan is saved")
  screen.press("h")
  expect screen.line(1).starts_with("8.0 MiB -1.0 MiB since")

  _ = tasks.sleep(1m)
  next = new_run()
  expect next.app.browser.baseline?.taken == screen.app.browser.today.taken
  expect next.line(1).starts_with("8.0 MiB 0 B since")
}

test "if s can't update the whole tree, it says why, and saves and changes nothing" {
  var screen = after_moving_out()
  (heading, rows, saved) = (screen.line(1), screen.rows(), store().list())
  io.remove_tree("/home")
  screen.press("s")
  expect screen.notice() == "Can't update: \"/home\": no such file or folder."
  expect screen.line(1) == heading and screen.rows() == rows and screen.selection() == "sub/"
  expect store().list() == saved and screen.keys().contains("s save")
}

test "s doesn't scan unless a folder below the top was updated since the whole tree was" {
  var screen = three_files()
  match each(0..3) {
    0 => {}
    1 => screen.press("uhu")
    else => {
      // The update of a is that of the top, since a is gone.
      io.remove_tree("/home/a")
      screen.press("u")
    }
  }

  shown = copy screen.app.browser.today.value
  write_files(["b/later 2"])
  screen.press("s")
  expect store().load(store().list()[0]) == shown and screen.app.browser.today.value == shown
}

test "s keeps the filter and the ranking, and if it can't save, doesn't scan at the next try" {
  var screen = after_moving_out()
  screen.press("r/y\r")
  write_files(["a/sub/y2 2"])
  Fs.free_bytes = 0
  screen.press("s")
  expect screen.notice().starts_with("Can't save this scan: ")
  expect screen.line(1).starts_with("5.0 MiB +2.0 MiB since") and screen.line(3) == "Growth ▼ Size"

  Fs.free_bytes = 1_000_000
  io.remove("/home/a/sub/y2")
  screen.press("s")
  expect screen.line(1).starts_with("5.0 MiB") and store().list().size == 2
}

test "whatever was updated, a run shows no growth if nothing changed after the scan that s saved" (
  rounds: [(Chore<Place>, Command)],
) {
  var screen = after_rounds(rounds)
  screen.press(each("us", "lus", "hus"))
  _ = tasks.sleep(1m)
  next = new_run().app.browser
  expect next.baseline?.taken == screen.app.browser.today.taken
  for at in 0..next.totals.tree.nodes.size {
    expect next.totals.growth(at) == 0 and next.totals.moved(at) == 0
  }
}
