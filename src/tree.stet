// Two scans laid over each other, with one node for each path that's in either.
import ./scan { Content, Entry }

// Which scan: today's, or the saved one.
pub type Era = now | before

// A content is none if that scan showed that nothing was at this path. A file that was replaced by
// a folder of the same name is two nodes.
pub data Node { depth: Size, name: List<u8>, now: Content?, before: Content? }

pub fn Node.content(self, era: Era) -> Content? {
  match era {
    :now => @now
    :before => @before
  }
}

pub fn Node.is_folder(self) -> Bool {
  // The totals only try a filter on what this calls a file.
  claim result == ((@now else @before) is some(:folder | :other_disk | :unreadable_folder))

  (@now else @before) is some(found) and found.is_folder()
}

// The position of the scanned folder.
pub const top = 0

// The nodes are in outline order, so all that's below the node at `at` is in `at + 1..ends[at]`.
pub type Tree { pub readonly nodes: List<Node>, pub readonly ends: List<Size> }
  claim are_ends(@nodes.map(node => node.depth), @ends)

// Each node's range has the deeper nodes that follow it, and stops at the first that isn't deeper.
pub spec fn are_ends(depths: [Int], ends: [Size]) -> Bool {
  ends.size == depths.size and every at in 0..depths.size { is_end(depths, at, ends[at]) }
}

pub spec fn is_end(depths: [Int], at: Int, end: Int) -> Bool {
  0 <= at < end <= depths.size
    and (end == depths.size or depths[end] <= depths[at])
    and every below in at + 1..end { depths[below] > depths[at] }
}

// The children's ranges follow one another, and together are all that's below the folder.
pub spec fn are_children(ends: [Size], folder: Int, children: [Size]) -> Bool {
  tile(ends, children, folder + 1, ends[folder])
}

pub spec fn tile(ends: [Size], children: [Size], start: Int, end: Int) -> Bool {
  last = children.last() else return start == end
  last < ends.size and ends[last] == end and tile(ends, children[..children.size - 1], start, last)
}

// What a node was in one scan, as an entry.
pub spec fn entry_in(node: Node, era: Era) -> Entry? {
  Entry { depth: node.depth, name: node.name, content: try node.content(era) }
}

pub spec fn only_file(entry: Entry?) -> Entry? {
  if entry is some(found) and found.content is :file(_) { found } else { none }
}

// The nodes have every entry of the scan, and exactly its files: none is lost, repeated or made up.
pub spec fn holds_scan(nodes: [Node], era: Era, entries: [Entry]) -> Bool {
  nodes.filter_map(node => only_file(entry_in(node, era)))
      == entries.filter_map(entry => only_file(entry))
    and every entry in entries {
      any node in nodes { entry_in(node, era) == entry }
    }
}

// Takes the entries of two scans. `before` is empty if there's no saved scan.
pub fn Tree.new(now: [Entry], before: [Entry]) -> Tree {
  require scan.is_in_order(now) and scan.is_in_order(before)
  claim holds_scan(result.nodes, :now, now) and holds_scan(result.nodes, :before, before)

  var nodes = merge(now, before)
  ends = ends_of(nodes)
  mark_unseen(edit nodes, ends)
  Tree { nodes, ends }
}

// The positions of a folder's own entries.
pub fn Tree.children(self, folder: Size) -> List<Size> {
  require folder < @nodes.size
  claim are_children(@ends, folder, result)
  claim every at in result { folder < at < @ends[folder] }

  children_in(@ends, folder)
}

fn children_in(ends: [Size], folder: Size) -> List<Size> {
  proved require folder < ends.size and folder < ends[folder] <= ends.size
  proved require every at in folder + 1..ends[folder] { at < ends[at] <= ends[folder] }
  claim are_children(ends, folder, result)
  claim every at in result { folder < at < ends[folder] }

  var children = List<Size>(), at: Size = folder + 1
  while at < ends[folder] {
    children.push(at)
    at = ends[at]
  }

  children
}

// Compares the next entries of two outlines that have been merged up to there. The deeper one is in
// a folder that the other has left, and two of the same depth are in the same folder.
fn comes_first(a: Entry, b: Entry) -> Bool {
  if a.depth != b.depth { return a.depth > b.depth }
  if a.name != b.name { return a.name < b.name }
  a.content.is_folder() and not b.content.is_folder()
}

fn merge(now: [Entry], before: [Entry]) -> List<Node> {
  claim holds_scan(result, :now, now) and holds_scan(result, :before, before)

  var nodes = List<Node>(), i = 0, j = 0
  while i < now.size or j < before.size {
    invariant 0 <= i <= now.size and holds_scan(nodes, :now, now[..i])
    invariant 0 <= j <= before.size and holds_scan(nodes, :before, before[..j])

    has_both = i < now.size and j < before.size
    is_new = j == before.size or (has_both and comes_first(now[i], before[j]))
    is_gone = i == now.size or (has_both and comes_first(before[j], now[i]))
    if is_new {
      nodes.push(node_at(now[i], now[i].content, none))
      i += 1
    } else if is_gone {
      nodes.push(node_at(before[j], none, before[j].content))
      j += 1
    } else {
      nodes.push(node_at(now[i], now[i].content, before[j].content))
      i += 1
      j += 1
    }
  }

  nodes
}

fn node_at(entry: Entry, now: Content?, before: Content?) -> Node {
  Node { depth: entry.depth, name: entry.name, now, before }
}

// For each node, finds the first later one that isn't deeper.
fn ends_of(nodes: [Node]) -> List<Size> {
  claim are_ends(nodes.map(node => node.depth), result)

  spec depths = nodes.map(node => node.depth)
  var ends = List<Size>.filled(nodes.size, nodes.size)
  for at in reverse 0..nodes.size {
    invariant every later in at..nodes.size { is_end(depths, later, ends[later]) }

    var end: Size = at + 1
    while end < nodes.size and nodes[end].depth > nodes[at].depth {
      invariant at < end <= nodes.size
      invariant every below in at + 1..end { depths[below] > depths[at] }

      end = ends[end]
    }

    ends[at] = end
  }

  ends
}

// The node is the same in one scan, unless it had nothing there, and it still has no file.
spec fn is_kept(node: Node, marked: Node, era: Era) -> Bool {
  entry_in(marked, era) == entry_in(node, era)
    or (entry_in(node, era) is none and only_file(entry_in(marked, era)) is none)
}

// What a scan lacks in a folder that it couldn't read may have been there all the same. So it
// counts as unreadable, and not as new or gone.
fn mark_unseen(edit nodes: [Node], ends: [Size]) {
  proved require are_ends(nodes.map(node => node.depth), ends)
  claim nodes.map(node => node.depth) == (old nodes).map(node => node.depth)
  claim every at in 0..nodes.size {
    is_kept((old nodes)[at], nodes[at], :now) and is_kept((old nodes)[at], nodes[at], :before)
  }

  for folder in 0..nodes.size {
    hides_now = nodes[folder].now is some(:unreadable_folder)
    hides_before = nodes[folder].before is some(:unreadable_folder)
    if not (hides_now or hides_before) { continue }

    for at in children_in(ends, folder) {
      edit node = nodes[at]
      unseen: Content = if node.is_folder() { :unreadable_folder } else { :unreadable_file }
      if hides_now and node.now is none { node.now = unseen }
      if hides_before and node.before is none { node.before = unseen }
    }
  }
}
