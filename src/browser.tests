import ./samples { sample_scan }

fn scan_of(lines: [Str]) -> Frozen<Scan> { Frozen.of(sample_scan(Moment.epoch(), lines)) }

fn comparing(before: [Str], now: [Str]) -> Browser {
  var browser = Browser("/", scan_of(now))
  browser.compare_with(sample_scan(Moment.epoch(), before))
  browser
}

fn Browser.selection(self) -> Text? { @selected_node().map(at => @name(at)) }

test "a newer scan keeps the folder, the filter, the ranking, the baseline and the selection" {
  var browser = comparing(["m/x.log 1"], ["m/x.log 5", "m/y.log 3"])
  browser.open_selected()
  browser.set_filter(".log")
  browser.switch_order()
  browser.select(1)
  browser.update(scan_of(["a/new.log 1", "m/w.log 9", "m/x.log 5", "m/y.log 4", "m/z.bin 50"]))
  expect browser.path() == "/m" and browser.selection() == "y.log" and browser.listing.selected == 2
  expect browser.order is :size and browser.totals.growth(browser.folder()) == 17
}

test "a selected file that became a folder stays selected only if it has a row that says it's gone" {
  is_in_baseline = each(true, false)
  var browser = comparing([if is_in_baseline { "x 1" } else { "a 1" }], ["a 9", "x 1"])
  browser.select(1)
  browser.update(scan_of(["a 9", "x/y 1"]))
  expect browser.listing.selected == if is_in_baseline { 2 } else { 0 }
}

test "a folder that the newer scan lacks gives way to the nearest above it" {
  lines: List<Str> = ["a/b/c/x 9", "a/w 2", "a/x 1"]
  var browser = if each(true, false) {
    comparing(lines, lines)
  } else {
    Browser("/", scan_of(lines))
  }

  for _ in 0..3 { browser.open_selected() }
  expect browser.path() == "/a/b/c" and browser.selection() == "x"
  browser.update(scan_of(lines[1..]))
  expect browser.path() == "/a" and browser.selection() == "w"
}

test "a folder that was shown as gone gives way to the nearest above it, even if it's back" {
  var browser = comparing(["a/b/c/x 9"], ["a folder"])
  for _ in 0..3 { browser.open_selected() }
  expect browser.path() == "/a/b/c" and browser.folder_to_update() == [copy "a".bytes]
  browser.update(scan_of(["a/b/c/x 9", "a/w 2"]))
  expect browser.path() == "/a" and browser.selection() == "w"
}
