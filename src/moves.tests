import ./browser { Browser }
import ./samples { FileItem, paths_of, sample_scan, snapshot_of }

fn Browser.selected_path(self) -> Text {
  paths_of(@totals.tree.value)[@selected_node() else panic("nothing is selected")].join("/")
}

// The path that's selected after following the move of the top's row "a".
fn destination(before: [Str], now: [Str], typed: Str = "") -> Text? {
  var browser = Browser("/", Frozen.of(sample_scan(Moment.epoch(), now)))
  browser.compare_with(sample_scan(Moment.epoch(), before))
  browser.set_filter(typed)
  browser.select(
    browser.listing.rows.value.find_where(at => browser.name(at) == "a") else panic("no a")
  )
  if browser.follow_move() { browser.selected_path() } else { none }
}

test "m takes the largest file, whichever way it went" {
  expect destination(["a/x 9 #1", "c/y 8 #2"], ["b/x 9 #1", "a/y 8 #2"]) == "b/x"
  expect destination(["a/x 7 #1", "c/y 8 #2"], ["b/x 7 #1", "a/y 8 #2"]) == "c/y"
}

test "of equal files, m takes one that moved in, and then the first by its path in the row" {
  expect destination(["a/x 8 #1", "c/y 8 #2"], ["b/x 8 #1", "a/y 8 #2"]) == "c/y"
  expect destination(["b 8 #1", "c 8 #2"], ["a/z 8 #1", "a/y/z 8 #2"]) == "c"
  expect destination(["a/z 8 #1", "a/y/z 8 #2"], ["b 8 #1", "c 8 #2"]) == "c"
}

test "a move within the row is passed over, but not one of an empty file" {
  expect destination(["a/x 9 #1"], ["a/y 9 #1"]) is none
  expect destination(["a/x 9 #1", "b 0 #2"], ["a/y 9 #1", "a/z 0 #2"]) == "b"
}

test "the other end of a linked file is the name that counts under the filter" {
  before: List<Str> = ["b/x.tmp 8 link 1 #1", "c/x.mp4 8 link 1 #1"]
  expect destination(before, ["a/y.mp4 8 #1"]) == "b/x.tmp"
  expect destination(before, ["a/y.mp4 8 #1"], ".mp4") == "c/x.mp4"
  expect destination(before, ["a/y.mp4 8 #1"], "y.") == "b/x.tmp"
}

// The unchanged files that one scan counts in a row, each with its size and its name there.
fn model_files(totals: Tally, row: Size, era: Era) -> List<(FileId, Int, Size)> {
  List.filled_by(totals.tree.ends[row] - row, i => row + i).filter_map(at => {
    id = try totals.tree.nodes[at].id(era)
    if totals.is_counted(at, era) { (id, totals.bytes(at, era), at) } else { none }
  })
}

test "from any row, m selects the file that a sort of the row's moves puts first" (
  now: [FileItem],
  before: [FileItem],
  row: u8,
) {
  var browser = Browser("/", Frozen.of(snapshot_of(now).scan(Moment.epoch())))
  browser.compare_with(snapshot_of(before).scan(Moment.epoch()))
  unfiltered = copy browser.totals
  typed: Str = each("", "a", ".txt")
  browser.set_filter(typed)
  browser.select(row % 4)
  start = browser.selected_node() else return
  totals = copy browser.totals

  var found = List<(FileId, Int, Era)>()
  for era in Era.all {
    others = model_files(totals.value, start, era.other())
    for (id, bytes, _) in model_files(totals.value, start, era) {
      if not others.any(other => other.0 == id) { found.push((id, bytes, era.other())) }
    }
  }

  expect browser.follow_move() == not found.is_empty()
  some((id, _, era)) = found.sorted_by(file => -file.1).first() else {
    expect browser.selected_node() == start and browser.typed == typed
    return
  }

  is_hidden = not model_files(totals.value, tree.top, era).any(file => file.0 == id)
  files = model_files(if is_hidden { unfiltered.value } else { totals.value }, tree.top, era)
  expect browser.typed == if is_hidden { "" } else { typed }
  expect browser.selected_node() == files.first_where(file => file.0 == id)?.2
}
