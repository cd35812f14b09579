import ./samples { sample_scan }

fn scan_of(lines: [Str]) -> Frozen<Scan> { Frozen.of(sample_scan(Moment.epoch(), lines)) }

fn comparing(before: [Str], now: [Str]) -> Browser {
  var state = Browser("/", scan_of(now))
  state.compare_with(sample_scan(Moment.epoch(), before))
  state
}

fn Browser.selection(self) -> Text? { @selected_node().map(at => @name(at)) }

test "a newer scan keeps the folder, the filter, the ranking, the baseline and the selection" {
  var state = comparing(["m/x.log 1"], ["m/x.log 5", "m/y.log 3"])
  state.open_selected()
  state.set_filter(".log")
  state.switch_order()
  state.select(1)
  state.update(scan_of(["a/new.log 1", "m/w.log 9", "m/x.log 5", "m/y.log 4", "m/z.bin 50"]))
  expect state.path() == "/m" and state.selection() == "y.log" and state.listing.selected == 2
  expect state.order is :size and state.totals.growth(state.folder()) == 17
}

test "a selected file that became a folder stays selected only if it has a row that says it's gone" {
  is_in_baseline = each(true, false)
  var state = comparing([if is_in_baseline { "x 1" } else { "a 1" }], ["a 9", "x 1"])
  state.select(1)
  state.update(scan_of(["a 9", "x/y 1"]))
  expect state.listing.selected == if is_in_baseline { 2 } else { 0 }
}

test "a folder that the newer scan lacks gives way to the nearest above it" {
  lines: List<Str> = ["a/b/c/x 9", "a/w 2", "a/x 1"]
  var state = if each(true, false) { comparing(lines, lines) } else { Browser("/", scan_of(lines)) }
  for _ in 0..3 { state.open_selected() }
  expect state.path() == "/a/b/c" and state.selection() == "x"
  state.update(scan_of(lines[1..]))
  expect state.path() == "/a" and state.selection() == "w"
}

test "a folder that was shown as gone gives way to the nearest above it, even if it's back" {
  var state = comparing(["a/b/c/x 9"], ["a folder"])
  for _ in 0..3 { state.open_selected() }
  expect state.path() == "/a/b/c" and state.folder_to_update() == [copy "a".bytes]
  state.update(scan_of(["a/b/c/x 9", "a/w 2"]))
  expect state.path() == "/a" and state.selection() == "w"
}
