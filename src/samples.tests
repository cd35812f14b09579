// Makes scans for tests, from lines of text or from generated values.
import ./scan { ByteCount, Content, Entry, File, Inode, Scan, Stamp }
import ./survey { Survey }
import ./tree { Tree }

// What's at each path below the top. A path is a list of names.
pub type Layout = Map<List<Text>, Content>

pub type Stamps = Map<List<Text>, Stamp>

// Adds an entry and the folders above it, unless something else is in the way.
fn place(edit layout: Layout, path: [Text], content: Content) {
  for size in 1..path.size {
    if not layout.get_or_insert(copy path[..size], :folder).is_folder() { return }
  }

  _ = layout.get_or_insert(copy path, content)
}

pub fn entries_of(layout: Layout, stamps: Stamps = Map()) -> List<Entry> {
  var entries: List<Entry> = [Entry { depth: 0, name: [], content: :folder }]
  for path in layout.keys().sorted() {
    content = layout.get(path) else panic("the path is a key")
    name = path[path.size - 1].bytes
    entries.push(Entry { depth: path.size, name, content, stamp: stamps.get(path) })
  }

  entries
}

fn number(digits: Str) -> ByteCount {
  if digits.strip_suffix("M") is some(mebibytes) { return number(mebibytes) * 1024 * 1024 }
  digits.to_int() else panic("a sample has a bad number")
}

fn file(bytes: ByteCount, link: Int?) -> Content {
  :file(File { bytes, inode: link.map(number => Inode { device: 1, number }) })
}

// Reads an inode number and any modification time, as in "7" or "7@2".
fn stamp(text: Str, length: Int) -> Stamp {
  (inode, seconds) = text.cut('@')
  Stamp { number: number(inode), length, modified: (number(seconds else "0"), 0) }
}

// Each line is a path and what's there: "a/b 100" is a file of 100 bytes, "a/c 100 link 7" is a
// hard link to inode 7, and "a/d unreadable_folder" names any other content. "3M" is 3 MiB. A
// file only has a stamp if its line ends with one, as in "a/b 100 #7" or "a/c 100 link 7 #7@2".
pub fn sample(lines: [Str]) -> List<Entry> {
  var layout = Layout(), stamps = Stamps()
  for line in lines {
    (start, stamp_text) = line.cut('#')
    words = start.words().list()
    content: Content = match words[1..] {
      ["folder"] => :folder
      ["other_disk"] => :other_disk
      ["unreadable_file"] => :unreadable_file
      ["unreadable_folder"] => :unreadable_folder
      [bytes] => file(number(bytes), none)
      [bytes, "link", inode] => file(number(bytes), number(inode))
      else => panic("a sample has a bad line")
    }

    path = words[0].split('/').map(name => Text(name))
    place(edit layout, path, content)
    if stamp_text is some(text) { stamps[path] = stamp(text, number(words[1])) }
  }

  entries_of(layout, stamps)
}

pub fn sample_scan(taken: Moment, lines: [Str]) -> Scan {
  Scan { taken, entries: sample(lines), has_stamps: true }
}

pub fn survey_of(take scanned: Scan, device: Int = 1) -> Survey {
  Survey { devices: scanned.entries.map(_ => device), scan: Frozen.of(scanned), is_whole: true }
}

// The same scan, as a version that kept no stamps saved it.
pub fn outdated(scanned: Scan) -> Scan {
  entries = scanned.entries.map(entry => Entry { ..entry, stamp: none })
  Scan { taken: scanned.taken, entries }
}

// There are few names, so that two scans overlap, and a name can be a file in one and a folder in
// the other. "a.log" sorts between "a" and "a/…" as a path, but not as a name.
pub table Name | text: Str {
  a            | "a"
  a_log        | "a.log"
  b            | "b.TXT"
}

pub type LinkNumber = Int where 1 <= it <= 2

pub type Kind =
  | plain(u8)
  | link(LinkNumber)
  | folder
  | other_disk
  | unreadable_file
  | unreadable_folder

pub data Item { outer: Name?, inner: Name?, name: Name, kind: Kind }

pub fn layout_of(items: [Item]) -> Layout {
  var layout = Layout()
  for item in items {
    names: List<Name?> = [item.outer, item.inner, item.name]
    place(
      edit layout,
      names.filter_map(name => name.map(found => Text(found.text))),
      match item.kind {
        :plain(bytes) => file(bytes, none)
        :link(inode) => file(100 * inode, inode)
        :folder => :folder
        :other_disk => :other_disk
        :unreadable_file => :unreadable_file
        :unreadable_folder => :unreadable_folder
      },
    )
  }

  layout
}

// A file on one of two disks. There are so few that two scans often have the same one, and two
// files in one scan are often alike.
pub data DiskFile { is_on_second_disk: Bool, number: LinkNumber, is_written: Bool }

pub data FileItem { outer: Name?, name: Name, file: DiskFile }

// What a scan found, with the stamps of those files that have one.
pub data Snapshot { layout: Layout, stamps: Stamps = Map() }

pub fn Snapshot.entries(self) -> List<Entry> { entries_of(@layout, @stamps) }

pub fn Snapshot.scan(self, taken: Moment) -> Scan {
  Scan { taken, entries: @entries(), has_stamps: true }
}

// Adds files that have stamps to the items, which have none. Names of one inode are linked.
pub fn snapshot_of(files: [FileItem], items: [Item] = []) -> Snapshot {
  var layout = layout_of(items), stamps = Stamps(), inodes = Map<List<Text>, Inode>()
  for item in files {
    names: List<Name?> = [item.outer, item.name]
    path = names.filter_map(name => name.map(found => Text(found.text)))
    if layout.has(path) { continue }
    DiskFile { is_on_second_disk, number, is_written } = item.file
    bytes = 1000 * (number + Int(is_written))
    place(edit layout, path, file(bytes, none))
    if not layout.has(path) { continue }

    inodes[path] = Inode { device: Int(is_on_second_disk), number: 10 + number }
    stamps[path] = stamp("{10 + number}@{Int(is_written)}", bytes)
  }

  for path, inode in inodes {
    is_linked = inodes.count((_, other) => other == inode) > 1
    if is_linked and edit layout.get(path) is some(:file(found)) { found.inode = inode }
  }

  Snapshot { layout, stamps }
}

// Returns the path of each node, found by going down through the children.
pub fn paths_of(merged: Tree) -> List<List<Text>> {
  var paths = List.filled(merged.nodes.size, List<Text>())
  for folder in 0..merged.nodes.size {
    for at in merged.children(folder) {
      paths[at] = paths[folder] + [merged.nodes[at].name.utf8_lossy()]
    }
  }

  paths
}
