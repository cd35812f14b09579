import ./samples { FileItem, Item, Layout, Snapshot, entries_of, layout_of, paths_of, sample }
import ./samples { snapshot_of }
import ./scan { Content, Entry, File, Inode }

fn tally_of(before: [Str], now: [Str], typed: Str = "") -> Tally {
  Tally(Frozen.of(Tree(sample(now), sample(before))), Filter(typed))
}

fn Tally.find(self, path: Str) -> Size {
  paths_of(@tree.value).find_where(names => names.join("/") == path) else panic("no such path")
}

fn Tally.sizes(self, paths: [Str]) -> List<Int> { paths.map(path => @bytes(@find(path), :now)) }

fn Tally.growths(self, paths: [Str]) -> List<Int> { paths.map(path => @growth(@find(path))) }

fn Tally.moves_of(self, paths: [Str]) -> List<Int> { paths.map(path => @moved(@find(path))) }

fn Tally.incomplete_paths(self) -> List<Text> {
  paths_of(@tree.value)
    .map(names => names.join("/"))
    .filter(path => @is_incomplete(@find(path), :now))
}

test "a folder's bytes are the sum of its entries" {
  totals = tally_of([], ["a/b/x 1", "a/b/y 20", "a/z 300", "c folder", "d 4000"])
  expect totals.sizes(["", "a", "a/b", "c", "d"]) == [4321, 321, 21, 0, 4000]
}

test "a file with several hard links counts once" {
  totals = tally_of([], ["a/x 100 link 1", "a/y 100 link 1", "b/z 100 link 1", "b/w 5 link 2"])
  expect totals.sizes(["", "a", "b"]) == [105, 100, 5]
}

test "a filter finds a linked file by any of its names" {
  totals = tally_of([], ["a/x.tmp 100 link 1", "b/x.mp4 100 link 1", "b/y.txt 5"], ".mp4")
  expect totals.sizes(["", "a", "b"]) == [100, 0, 100]
}

test "adding or removing a link isn't growth in any folder" {
  one: List<Str> = ["b/x 100"]
  two: List<Str> = ["a/x 100 link 1", "b/x 100 link 1"]
  expect tally_of(one, two).growths(["", "a", "b"]) == [0, 0, 0]
  expect tally_of(two, one).growths(["", "a", "b"]) == [0, 0, 0]
}

test "a link that takes the place of another file isn't growth" {
  one: List<Str> = ["a/f 4096", "z/f 4096000"]
  two: List<Str> = ["a/f 4096000 link 1", "z/f 4096000 link 1"]
  expect tally_of(one, two).growths(["", "a", "z"]) == [-4096, -4096, 0]
  expect tally_of(two, one).growths(["", "a", "z"]) == [4096, 4096, 0]
}

test "a file that grew and got a link shows its growth under its old name" {
  totals = tally_of(["a/f 4", "z/f 4000"], ["a/f 4100 link 1", "z/f 4100 link 1"])
  expect totals.growths(["", "a", "z"]) == [96, -4, 100]
}

test "a name can pass between two linked files of one size" {
  before: List<Str> = ["a 8 link 1", "b 8 link 1", "c 8 link 1", "y 8 link 2", "z 8 link 2"]
  now: List<Str> = ["a 8 link 2", "b 8 link 1", "c 8 link 1", "y 8 link 2", "z 8 link 2"]
  expect tally_of(before, now).growths(["a", "b", "c", "y", "z"]) == [0, 0, 0, 0, 0]
}

test "a link that's added to a restored tree, whose inodes are all new, isn't growth" {
  totals = tally_of(["y 8 link 1", "z 8 link 1"], ["a 8 link 2", "y 8 link 2", "z 8 link 2"])
  expect totals.growths(["a", "y", "z"]) == [0, 0, 0]
}

// Four files have only two sizes, so that their sizes can't tell them apart.
type FileNumber = Int where 1 <= it <= 4

// The file that each of six names leads to, if any.
type Names = [FileNumber?; 6]

fn entries_on(device: Int, names: Names) -> List<Entry> {
  var layout = Layout()
  for at, found in names {
    number = found else continue
    inode: Inode? = if names.count(other => other == number) > 1 {
      Inode { device, number }
    } else {
      none
    }

    layout[["{at}"]] = :file(File { bytes: 100 + number % 2, inode })
  }

  entries_of(layout)
}

// The disk has another device number in the second scan, as it may after a restart.
test "while each file keeps a name, no adding, replacing or removing of links is growth" (
  before: Names,
  steps: [(u8, u8?)],
) {
  var now = before
  for (target, source) in steps {
    var next = now
    next[target % 6] = if source is some(at) { now[at % 6] } else { none }
    keeps_a_name = next.all(
      found => found is none or any at in 0..6 { next[at] == found and before[at] == found }
    )

    if keeps_a_name { now = next }
    totals = Tally(Frozen.of(Tree(entries_on(2, now), entries_on(1, before))), Filter(""))
    expect every at in 0..totals.tree.nodes.size { totals.growth(at) <= 0 }
  }
}

test "growth includes what appeared and subtracts what vanished" {
  totals = tally_of(["a/kept 10", "a/gone 200", "b/gone 7"], ["a/kept 15", "a/new 3000"])
  expect totals.growths(["", "a", "a/gone", "a/new", "b"]) == [2798, 2805, -200, 3000, -7]
}

test "a linked file that appeared or vanished counts once" {
  without: List<Str> = ["a/kept 10"]
  linked: List<Str> = ["a/kept 10", "b/x 200 link 1", "b/y 200 link 1", "c/z 200 link 1"]
  expect tally_of(without, linked).growths(["", "a", "b", "c"]) == [200, 0, 200, 0]
  expect tally_of(linked, without).growths(["", "a", "b", "c"]) == [-200, 0, -200, 0]
}

test "in a partly read folder, the files that both scans saw still count" {
  whole: List<Str> = ["a/missed 500", "a/no_size 60", "a/read/gone 3", "a/seen 10"]
  partial: List<Str> = [
    "a unreadable_folder",
    "a/no_size unreadable_file",
    "a/new 100",
    "a/read folder",
    "a/seen 17",
  ]
  paths: List<Str> = ["a", "a/missed", "a/new", "a/no_size", "a/read", "a/seen"]
  expect tally_of(whole, partial).growths(paths) == [104, 0, 100, 0, -3, 7]
  expect tally_of(partial, whole).growths(paths) == [-104, 0, -100, 0, 3, -7]
}

test "a link to a file that a scan couldn't see isn't growth or loss, whichever name is first" {
  name: Str = each("a", "z")
  locked: List<Str> = ["private unreadable_folder"]
  line = "{name} 50 link 1"
  linked: List<Str> = [line, "private/db 50 link 1"]
  expect tally_of(locked, linked).growths(["", name, "private"]) == [0, 0, 0]
  expect tally_of(linked, locked).growths(["", name, "private"]) == [0, 0, 0]
  expect tally_of(locked, linked).sizes([""]) == [50]
}

test "a linked file that both scans saw still counts, though one missed another of its names" {
  linked: List<Str> = ["private/db 50 link 1", "z 50 link 1"]
  locked: List<Str> = ["private unreadable_folder", "z 58 link 1"]
  expect tally_of(linked, locked).growths(["", "private", "z"]) == [8, 0, 8]
  expect tally_of(locked, linked).growths(["", "private", "z"]) == [-8, 0, -8]
}

test "an unreadable folder marks every total above it, whatever the filter" {
  lines: List<Str> = ["a/b/locked unreadable_folder", "a/c/x 1", "d/x 1"]
  expect tally_of([], lines, each("", ".mp4")).incomplete_paths() == ["", "a", "a/b", "a/b/locked"]
}

test "an unreadable file marks the totals above it only if it matches" {
  expect tally_of([], ["a/x.log unreadable_file"], ".log").incomplete_paths()
    == ["", "a", "a/x.log"]
  expect tally_of([], ["a/x.log unreadable_file"], ".mp4").incomplete_paths().is_empty()
}

test "another disk marks nothing, unless the other scan saw something under it" {
  before: Str = each("other 1", "mnt folder", "mnt other_disk")
  expect tally_of([before], ["mnt other_disk"]).incomplete_paths().is_empty()
  expect tally_of(["mnt/x 8"], ["mnt other_disk"]).incomplete_paths() == ["", "mnt", "mnt/x"]
}

test "the largest sizes don't overflow" {
  most = "{Int.max_value()}"
  expect tally_of(["a {most}"], ["b {most}"]).growths(["", "a", "b"])
    == [0, -Int.max_value(), Int.max_value()]
}

test "a moved file isn't growth, and counts in the moves of both folders" {
  totals = tally_of(["a/x 40 #1", "a/log 1 #2"], ["b/y 40 #1", "a/log 31 #2@1"])
  expect totals.growths(["", "a", "b"]) == [30, 30, 0]
  expect totals.moves_of(["", "a", "b"]) == [0, -40, 40]
}

test "a file that was moved and written to, or copied and deleted, is a loss and a gain" {
  totals = tally_of(["a/x 5 #1"], [each("b/y 5 #1@1", "b/y 5 #2")])
  expect totals.growths(["a", "b"]) == [-5, 5] and totals.moves_of(["a", "b"]) == [0, 0]
}

test "a link that replaced a file doesn't take the growth from the name that grew" {
  one: List<Str> = ["a/g 4 #1", "z/g 1 #2"]
  two: List<Str> = ["a/g 5 link 2 #2@1", "z/g 5 link 2 #2@1"]
  expect tally_of(one, two).growths(["a", "z"]) == [-4, 4]
  expect tally_of(two, one).growths(["a", "z"]) == [4, -4]
}

test "against an older version's scan, a link that replaced a file can take the growth" {
  totals = tally_of(["a/g 4", "z/g 1"], ["a/g 5 link 2 #2@1", "z/g 5 link 2 #2@1"])
  expect totals.growths(["a", "z"]) == [1, -1]
}

test "an unchanged file that keeps a name hasn't moved, though its link replaced one like it" {
  // The second has the same inode number, as a file on another disk can.
  replaced: Str = each("a 5 #1", "a 5 #2@1")
  totals = tally_of([replaced, "z 5 #2"], ["a 5 link 2 #2", "z 5 link 2 #2"])
  expect totals.growths(["a", "z"]) == [-5, 0] and totals.moves_of(["a", "z"]) == [0, 0]
}

test "a rewritten file isn't compared with one that only moved out of its way" {
  totals = tally_of(["a 12 #1", "b 10 #2"], ["a 12 link 3 #3", "b 12 link 3 #3", "c 12 #1"])
  expect totals.growths(["a", "b", "c"]) == [0, 2, 0]
  expect totals.moves_of(["a", "b", "c"]) == [-12, 0, 12]
}

test "a file that took a moved one's name is known to be new, even in a partly read folder" {
  before: List<Str> = ["a unreadable_folder", "a/log 10 #1"]
  totals = tally_of(before, ["a/log 3 #2", "b 10 #1"])
  expect totals.growths(["a", "b"]) == [3, 0] and totals.moves_of(["a", "b"]) == [-10, 10]
}

test "the largest moves don't overflow" {
  most = Int.max_value()
  totals = tally_of(["a {most} #1"], ["b {most} #1"])
  expect totals.moves_of(["", "a", "b"]) == [0, -most, most]
}

// The names of the files, and of the folders, that each text matches.
table Typed  | text: Str | files: [Str]            | folders: [Str] {
  nothing    | ""        | ["a", "a.log", "b.TXT"] | []
  name       | "a"       | ["a", "a.log"]          | ["a"]
  other_case | "B.txt"   | ["b.TXT"]               | ["b.TXT"]
  starred    | "*a"      | ["a", "a.log"]          | []
  extension  | ".txt"    | ["b.TXT"]               | []
}

fn is_at_or_below(path: [Text], outer: [Text]) -> Bool {
  path.size >= outer.size and path[..outer.size] == outer
}

fn Typed.allows(self, path: [Text]) -> Bool {
  @files.has(path[path.size - 1]) or path[..path.size - 1].any(name => @folders.has(name))
}

// The names of the file at a path.
fn model_names(scanned: Snapshot, path: [Text]) -> List<List<Text>> {
  some(:file(File { inode: some(inode), .. })) = scanned.layout.get(path) else return [copy path]
  scanned.layout.keys()
    .sorted()
    .filter(name => scanned.layout.get(name) is some(:file(file)) and file.inode == inode)
}

fn model_size(scanned: Snapshot, path: [Text]) -> Int {
  if scanned.layout.get(path) is some(:file(file)) { file.bytes } else { 0 }
}

// The paths in `within` that fit what one scan saw of a file.
fn model_fits(scanned: Snapshot, path: [Text], within: Snapshot) -> List<List<Text>> {
  within.stamps.keys().sorted().filter(name => {
    within.stamps.get(name) == scanned.stamps.get(path)
      and model_size(within, name) == model_size(scanned, path)
  })
}

fn model_is_unchanged(scanned: Snapshot, other: Snapshot, path: [Text]) -> Bool {
  twins = model_fits(scanned, path, other)
  not twins.is_empty()
    and twins == model_names(other, twins[0])
    and model_fits(scanned, path, scanned) == model_names(scanned, path)
}

fn without_unchanged(scanned: Snapshot, other: Snapshot) -> Snapshot {
  var rest = copy scanned
  rest.layout.retain((path, _) => not model_is_unchanged(scanned, other, path))
  rest.stamps.retain((path, _) => not model_is_unchanged(scanned, other, path))
  rest
}

// The path under which a file counts. Each kind of name in turn beats the ones after it.
fn model_owner(scanned: Snapshot, other: Snapshot, path: [Text], typed: Typed) -> List<Text> {
  some(:file(linked)) = scanned.layout.get(path) else panic("it isn't a file")
  names = model_names(scanned, path).filter(name => typed.allows(name))
  if names is [only] { return only }

  is_unchanged = model_is_unchanged(scanned, other, path)
  kept = names.filter(name => is_unchanged and model_fits(scanned, path, other).has(name))
  if kept.first() is some(name) { return name }

  rivals = if is_unchanged { copy other } else { without_unchanged(other, scanned) }
  in_both = names.filter_map(name => if rivals.layout.get(name) is some(:file(file)) {
    (copy name, file)
  } else {
    none
  })

  for kind in [
    in_both.filter(((name, file)) => match (scanned.stamps.get(name), other.stamps.get(name)) {
      (some(one), some(another)) => one.number == another.number
      else => file.inode?.number == linked.inode?.number
    }),
    in_both.filter(((_, file)) => file.inode is none),
    in_both,
  ] {
    if kind.min_by(((name, file)) => (file.bytes - model_size(scanned, name)).abs())
        is some((name, _)) {
      return name
    }
  }

  names[0]
}

fn model_counts(scanned: Snapshot, other: Snapshot, path: [Text], typed: Typed) -> Bool {
  scanned.layout.get(path) is some(:file(_))
    and typed.allows(path)
    and model_owner(scanned, other, path, typed) == path
}

// Whether an entry is part of a total. A folder and a file can have the same path in two scans.
fn is_part_of(path: [Text], content: Content, outer: [Text], is_folder: Bool) -> Bool {
  if path == outer {
    content.is_folder() == is_folder
  } else {
    is_folder and is_at_or_below(path, outer)
  }
}

// The bytes of a total's files, as far as they're wanted.
fn model_sum(
  scanned: Snapshot,
  outer: [Text],
  is_folder: Bool,
  is_wanted: fn([Text]) -> Bool,
) -> Int {
  var total = 0
  for path, content in scanned.layout {
    :file(file) = content else continue
    if is_part_of(path, content, outer, is_folder) and is_wanted(path) { total += file.bytes }
  }

  total
}

// Whether the scan stopped short of a path, at a folder that it couldn't see into.
fn model_is_unreached(layout: Layout, path: [Text], is_folder: Bool) -> Bool {
  for size in 1..=path.size {
    if layout.get(path[..size])?.is_folder() != (is_folder or size < path.size) {
      return layout.get(path[..size - 1]) is some(:unreadable_folder | :other_disk)
    }
  }

  false
}

fn model_is_incomplete(
  layout: Layout,
  other: Layout,
  outer: [Text],
  is_folder: Bool,
  typed: Typed,
) -> Bool {
  has_unreadable = layout.any((path, content) => {
    is_part_of(path, content, outer, is_folder)
      and (content is :unreadable_folder or (content is :unreadable_file and typed.allows(path)))
  })

  has_unreadable or other.any((path, content) => {
    is_part_of(path, content, outer, is_folder)
      and (content.is_folder() or typed.allows(path))
      and model_is_unreached(layout, path, content.is_folder())
  })
}

// Whether a file is part of the growth, which leaves out one that the other scan couldn't see.
// It did see a path at which it found an unchanged file.
fn model_is_compared(scanned: Snapshot, other: Snapshot, path: [Text], typed: Typed) -> Bool {
  has_missed_name = model_names(scanned, path).any(name => {
    other.layout.get(name) is some(:unreadable_file)
      or model_is_unreached(other.layout, name, false)
  })

  (rest, other_rest) = (without_unchanged(scanned, other), without_unchanged(other, scanned))
  model_counts(rest, other_rest, path, typed)
    and (model_counts(other_rest, rest, path, typed) or not has_missed_name)
}

fn model_is_moving(scanned: Snapshot, other: Snapshot, path: [Text], typed: Typed) -> Bool {
  model_counts(scanned, other, path, typed) and model_is_unchanged(scanned, other, path)
}

fn check_against_model(new: Snapshot, older: Snapshot, typed: Typed) {
  merged = Tree(new.entries(), older.entries())
  totals = Tally(Frozen.of(merged), Filter(typed.text))
  for (era, scanned, other) in [(Era.now, new, older), (Era.before, older, new)] {
    for at, path in paths_of(merged) {
      is_folder = merged.nodes[at].is_folder()
      bytes = totals.bytes(at, era)
      expect bytes
        == model_sum(scanned, path, is_folder, name => model_counts(scanned, other, name, typed))
      expect totals.is_incomplete(at, era)
        == model_is_incomplete(scanned.layout, other.layout, path, is_folder, typed)
      if is_folder {
        expect bytes == merged.children(at).sum(child => totals.bytes(child, era))
      }
    }
  }

  for at, path in paths_of(merged) {
    is_folder = merged.nodes[at].is_folder()
    expect totals.growth(at)
      == model_sum(new, path, is_folder, name => model_is_compared(new, older, name, typed))
        - model_sum(older, path, is_folder, name => model_is_compared(older, new, name, typed))
    expect totals.moved(at)
      == model_sum(new, path, is_folder, name => model_is_moving(new, older, name, typed))
        - model_sum(older, path, is_folder, name => model_is_moving(older, new, name, typed))
  }
}

test "the totals agree with a model that goes by paths" (
  now: [Item],
  before: [Item],
  typed: Typed,
) {
  check_against_model(snapshot_of([], now), snapshot_of([], before), typed)
}

test "the totals agree with the model when files have stamps, by which they can be seen to move" (
  now: ([FileItem], [Item]),
  before: ([FileItem], [Item]),
  typed: Typed,
) {
  check_against_model(
    snapshot_of(now.0.first_items(8), now.1.first_items(2)),
    snapshot_of(before.0.first_items(8), before.1.first_items(2)),
    typed,
  )
}

table Obstacle  | content: Content {
  no_permission | :unreadable_folder
  mounted_disk  | :other_disk
}

// What a scan finds if it can't look at the paths that have these positions.
fn obstructed(layout: Layout, obstacles: [(u8, Obstacle)]) -> Layout {
  var found = copy layout
  for (position, obstacle) in obstacles {
    if found.is_empty() { break }
    blocked = found.keys()[position % found.size]
    is_folder = found.get(blocked)?.is_folder() == true
    found.retain((path, _) => not is_at_or_below(path, blocked))
    found[blocked] = if is_folder { obstacle.content } else { :unreadable_file }
  }

  found
}

test "if nothing changed on the disk, nothing grew or shrank, whatever each scan missed" (
  items: [Item],
  now: [(u8, Obstacle)],
  before: [(u8, Obstacle)],
  typed: Typed,
) {
  disk = layout_of(items)
  merged = Tree(entries_of(obstructed(disk, now)), entries_of(obstructed(disk, before)))
  totals = Tally(Frozen.of(merged), Filter(typed.text))
  expect every at in 0..merged.nodes.size { totals.growth(at) == 0 }
}

test "however files move, growth and moves add up to the change in size, and the top has no moves" (
  now: [FileItem],
  before: [FileItem],
  typed: Typed,
) {
  merged = Tree(snapshot_of(now).entries(), snapshot_of(before).entries())
  totals = Tally(Frozen.of(merged), Filter(typed.text))
  expect typed is not :nothing or totals.moved(tree.top) == 0
  for at in 0..merged.nodes.size {
    expect totals.growth(at) + totals.moved(at)
      == totals.bytes(at, :now) - totals.bytes(at, :before)
  }
}
