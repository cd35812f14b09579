// How a folder that a scan didn't read is marked, and told from one that's empty or gone.
import system { FakeDisk }
import /src/samples { Item, snapshot_of }
import /src/view_tests/screen { Screen, store, today }
import ./scans { save_scan }

with Fs, Disk, FileInfo, FileControl = FakeDisk.new()

const private_and_log: List<Str> = ["private/db 50M", "var/log/app.log 1M"]

// Checks what's said in the open folder, whose own row reads `row`, and in each folder below it.
fn check_what_is_said(edit screen: Screen, row: Str) {
  browser = copy screen.app.browser
  node = browser.node(browser.folder())
  rows = browser.listing.rows.value
  unread: Str? = if row.contains(" unreadable") {
    "This folder couldn't be read."
  } else if row.contains(" other disk") {
    "This folder is on another disk, and wasn't scanned."
  } else {
    none
  }

  if rows.is_empty() {
    was_read = (node.now else node.before) is some(:folder)
    expect (screen.line(3) == "This folder is empty.") == (was_read and browser.typed.is_empty())
    if unread is some(sentence) { expect screen.line(3) == sentence }
  }

  if browser.totals.growth(browser.folder()) <= 0 {
    screen.press("g")
    if unread is some(sentence) {
      expect screen.notice() == sentence
    } else if browser.baseline is not none {
      expect screen.notice().ends_with("didn't grow.")
    } else if screen.line(1).starts_with("≥ 0 B") {
      expect screen.notice() == "Nothing that could be read takes up space here."
    } else {
      expect screen.notice() == "Nothing takes up space here."
    }
  }

  for i, at in rows {
    if browser.node(at).is_folder() {
      inner = screen.rows()[i]
      screen.press("l")
      check_what_is_said(edit screen, inner)
      screen.press("h")
    }

    screen.press("j")
  }
}

test "every total above an unreadable folder is marked" {
  var screen = Screen(["a/locked unreadable_folder", "a/x 100", "b/y 50"])
  expect screen.line(1).starts_with("≥ 150 B incomplete")
  expect screen.rows() == ["≥ 100 B ████████████████ a/ incomplete", "50 B ████████ b/"]
  screen.press("\r")
  expect screen.rows()[1] == "≥ 0 B locked/ unreadable"
}

test "growth is in doubt if either scan was incomplete" {
  var screen = Screen(["a/locked unreadable_folder", "b/locked/x 8"])
  screen.compare_with(["a/locked/x 1", "b/locked unreadable_folder"])
  expect screen.rows() == ["? 0 B ≥ 0 B a/ incomplete", "? 0 B 8 B b/ was incomplete"]
}

test "files that a mounted disk covers are neither gone nor new, and the growth is in doubt" {
  var covered = Screen(["mnt other_disk"])
  covered.compare_with(["mnt/x 8"])
  expect covered.line(1).starts_with("≥ 0 B incomplete ? 0 B since")
  covered.press("\r")
  expect covered.rows() == ["? 0 B ≥ 0 B x unreadable"]

  var uncovered = Screen(["mnt/x 8"])
  uncovered.compare_with(["mnt other_disk"])
  expect uncovered.line(1).starts_with("8 B was incomplete ? 0 B since")
  uncovered.press("\r")
  expect uncovered.rows() == ["? 0 B 8 B x was incomplete"]
}

test "a folder that can't be seen any more doesn't cancel real growth" {
  save_scan(31, private_and_log)
  (content, remark) =
    each(("unreadable_folder", "unreadable"), ("other_disk", "other disk, not scanned"))
  var screen = Screen(["private {content}", "var/log/app.log 31M"])
  expect screen.line(1).starts_with("≥ 31.0 MiB incomplete ? +30.0 MiB since")
  expect screen.rows()
    == ["+30.0 MiB 31.0 MiB ████████████████ var/", "? 0 B ≥ 0 B private/ {remark}"]
  screen.press("g")
  expect screen.selection() == "app.log"
}

test "a folder that couldn't be seen before isn't blamed for the growth" {
  save_scan(31, [each("private unreadable_folder", "private other_disk"), "var/log/app.log 1M"])
  var screen = Screen(["private/db 50M", "var/log/app.log 31M"])
  expect screen.line(1).starts_with("81.0 MiB was incomplete ? +30.0 MiB since")
  expect screen.rows()[1] == "? 0 B 50.0 MiB private/ was incomplete"
  screen.press("g")
  expect screen.selection() == "app.log"
}

test "g only speaks for what could be compared" {
  locked: List<Str> = ["private unreadable_folder", "var/log/app.log 1M"]
  is_locked_now = each(true, false)
  save_scan(31, if is_locked_now { private_and_log } else { locked })
  var screen = Screen(if is_locked_now { locked } else { private_and_log })
  screen.press("g")
  expect screen.line(0) == "/home" and screen.line(1).contains(" ? 0 B since")
  expect screen.notice() == "What could be compared here didn't grow."
  screen.press("j\rg")
  expect screen.line(0) == "/home/var" and screen.notice() == "This folder didn't grow."
}

test "a folder that was deleted is a loss, with no mark" {
  save_scan(31, private_and_log)
  var screen = Screen(["var/log/app.log 1M"])
  screen.press("g")
  expect screen.line(1).starts_with("1.0 MiB -50.0 MiB since")
  expect screen.rows()[1] == "-50.0 MiB 0 B {"░".repeat(16)} private/ gone"
  expect screen.notice() == "This folder didn't grow."
}

test "an empty folder says so" {
  var screen = Screen(["empty folder"])
  screen.press("\r\rjk")
  expect screen.line(0) == "/home/empty" and screen.line(3) == "This folder is empty."
}

test "a folder that's gone isn't called empty if it was never read" {
  save_scan(31, [each("a unreadable_folder", "a other_disk")])
  var screen = Screen([])
  screen.press("\r")
  expect screen.line(0) == "/home/a" and screen.line(3) == "This folder is gone."
}

test "at 40 columns, why a folder has no rows is still said whole" {
  var screen = Screen(["m other_disk"], (40, 12))
  screen.press("\r")
  expect "{screen.line(3)} {screen.line(4)}"
    == "This folder is on another disk, and wasn't scanned."
}

test "only a folder that was read is called empty, and one that wasn't says so" (
  now: [Item; 5],
  older: [Item; 5]?,
  is_filtered: Bool,
) {
  if older is some(items) { store().save(snapshot_of([], items).scan(today - 24h)) }
  var screen = Screen.of(snapshot_of([], now).scan(today), (120, 16))
  if is_filtered { screen.press(".log\r") }
  check_what_is_said(edit screen, "")
}
