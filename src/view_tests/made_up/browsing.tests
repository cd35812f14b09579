// Listing a folder, and moving about with the keys.
import system { FakeDisk }
import /src/samples { FileItem, Item, sample_scan, snapshot_of }
import /src/view_tests/screen { Screen, down, escape, left, right, store, today, up }
import ./scans { home, last_month, save_scan }

with Fs, Disk, FileInfo, FileControl = FakeDisk.new()

// Each key as an arrow, and as a letter. The last three have only one form.
table Stroke | arrow: Str | letter: Str {
  previous   | up         | "k"
  next       | down       | "j"
  open       | right      | "l"
  back       | left       | "h"
  compare    | "c"        | "c"
  confirm    | "\r"       | "\r"
  cancel     | escape     | escape
}

test "a level is listed by size, with bars in proportion" {
  screen = Screen(home)
  expect screen.line(0) == "/home" and screen.line(1).starts_with("1.1 KiB")
  expect screen.rows()
    == ["800 B ████████████████ videos/", "200 B ████ photos/", "100 B ██ notes.txt"]
}

test "rows that tie are in the byte order of their names" {
  screen = Screen(["b 5", "a.log 5", "a/x 5", "Z 5", "c 6"])
  expect screen.rows().map(row => row.cut_last(' ').1 else "") == ["c", "Z", "a/", "a.log", "b"]
}

test "a row that counts for nothing says why" {
  expect Screen(["a 8 link 1", "b 8 link 1", "c other_disk"]).rows()[1..]
    == ["0 B b extra hard link", "0 B c/ other disk, not scanned"]
}

test "a folder opens, and going back selects it again" {
  var screen = Screen(home)
  screen.press(each(down + right, "j\r", "jl"))
  expect screen.line(0) == "/home/photos" and screen.selection() == "cat.jpg"
  screen.press(each(Text(left), "\x7f", "h"))
  expect screen.line(0) == "/home" and screen.selection() == "photos/"
}

test "the keys stop at a file, at the top and at the ends of the list" {
  var screen = Screen(home)
  screen.press("{left}{up}k")
  expect screen.line(0) == "/home" and screen.selection() == "videos/"
  screen.press("jjjj{right}")
  expect screen.line(0) == "/home" and screen.selection() == "notes.txt"
}

test "outside a filter's text, h, j, k and l do what the arrows do" (strokes: [Stroke]) {
  for days_ago in [31, 60, 90] { save_scan(days_ago, last_month) }
  save_scan(0, home)
  var by_arrows = Screen(home), by_letters = Screen(home)
  for stroke in strokes.first_items(20) {
    by_arrows.press(stroke.arrow)
    by_letters.press(stroke.letter)
    expect by_letters.frame.text() == by_arrows.frame.text()
    expect by_letters.selection() == by_arrows.selection()
  }
}

test "whatever is pressed, the rows are ranked and add up to the heading" (
  now: ([FileItem], [Item]),
  older: ([FileItem], [Item]),
  size: (u8, u8),
  choices: [u8],
) {
  store().save(snapshot_of(older.0, older.1).scan(today - 24h))
  store().save(samples.outdated(sample_scan(today - 48h, home)))
  var screen = Screen.of(snapshot_of(now.0, now.1).scan(today), (size.0, size.1 % 30))
  for choice in choices.first_items(30) {
    var events = screen.session.active_events()
    events.push(:key(:char('a'), :plain))
    screen.session.send_event(events[choice % events.size])
    screen.press("")

    browser = screen.app.browser
    rows = browser.listing.rows.value
    expect rows.map(at => -browser.amount(at)).is_sorted()
    expect rows.sum(at => browser.amount(at)) == browser.amount(browser.folder())
    expect rows.sum(at => browser.totals.bytes(at, :now))
      == browser.totals.bytes(browser.folder(), :now)
    expect rows.sum(at => browser.totals.moved(at)) == browser.totals.moved(browser.folder())
    expect rows.is_empty() or browser.listing.selected < rows.size
  }
}
