// Two scans laid over each other, with one node for each path that's in either.
part tree_ids, tree_paths

import ./links
import ./origin { Origin, Placement }
import ./outline { Step, path_of }
import ./scan { Content, Entry }
import ./unchanged { FileId, FileIds }

// Which scan: today's, or the saved one.
pub type Era = now | before

pub table Era.other(self) -> Era {
  :now    => :before
  :before => :now
}

// A content is none if that scan showed that nothing was at this path. A file that was replaced by
// a folder of the same name is two nodes. Only an unchanged file has an id.
pub data Node {
  depth: Size,
  name: List<u8>,
  now: Content?,
  before: Content?,
  now_id: FileId? = none,
  before_id: FileId? = none,
  keeps_number: Bool = false,  // whether both scans have a stamp here, with the same inode number
}

pub fn Node.content(self, era: Era) -> Content? {
  match era {
    :now => @now
    :before => @before
  }
}

pub fn Node.id(self, era: Era) -> FileId? {
  match era {
    :now => @now_id
    :before => @before_id
  }
}

// Whether one scan's file here is in the other too, unchanged, under this name or another.
pub fn Node.is_unchanged(self, era: Era) -> Bool { @id(era) is not none }

pub fn Node.is_folder(self) -> Bool {
  // The totals only count what this calls a file.
  claim result == ((@now else @before) is some(:folder | :other_disk | :unreadable_folder))

  (@now else @before) is some(found) and found.is_folder()
}

// Whether it's a file that one of the scans missed: it couldn't read the size, or never reached the
// path.
pub fn Node.is_missed_file(self) -> Bool {
  @now is some(:unreadable_file) or @before is some(:unreadable_file)
}

// The position of the scanned folder.
pub const top = 0

// The nodes are in outline order, so all that's below the node at `at` is in `at + 1..ends[at]`.
pub type Tree {
  pub readonly nodes: List<Node>,
  pub readonly ends: List<Size>,
  pub readonly origin: ProofOnly<Origin>,
}
  claim are_ends(@nodes.map(node => node.depth), @ends)
  claim origin.has_paths(@nodes, @origin.paths)
  claim origin.places_scan(@nodes, @origin.paths, :now, @origin.now)
  claim origin.places_scan(@nodes, @origin.paths, :before, @origin.before)
  claim origin.marks_unreached(@nodes, @ends, :now, @origin.now.places)
  claim origin.marks_unreached(@nodes, @ends, :before, @origin.before.places)
  claim origin.has_ids(@nodes, @origin)

pub spec fn Tree.path(self, at: Int) -> [Step] { @origin.paths.get(at) else [] }

// The scan that the tree was made from.
pub spec fn Tree.entries(self, era: Era) -> [Entry] { @origin.placement(era).entries }

// The node of one of that scan's entries.
pub spec fn Tree.place(self, i: Int, era: Era) -> Int {
  @origin.placement(era).places.get(i) else -1
}

// Each node's range has the deeper nodes that follow it, and stops at the first that isn't deeper.
pub spec fn are_ends(depths: [Int], ends: [Size]) -> Bool {
  ends.size == depths.size and every at in 0..depths.size { is_end(depths, at, ends[at]) }
}

pub spec fn is_end(depths: [Int], at: Int, end: Int) -> Bool {
  0 <= at < end <= depths.size
    and (end == depths.size or depths[end] <= depths[at])
    and every below in at + 1..end { depths[below] > depths[at] }
}

// `at` is in the folder's range, and not in that of anything below it.
pub spec fn is_child(ends: [Size], folder: Int, at: Int) -> Bool {
  0 <= folder < at < ends.size
    and at < ends[folder]
    and every between in folder + 1..at { ends[between] <= at }
}

// The children's ranges follow one another, and together are all that's below the folder.
pub spec fn are_children(ends: [Size], folder: Int, children: [Size]) -> Bool {
  tile(ends, children, folder + 1, ends[folder])
}

pub spec fn tile(ends: [Size], children: [Size], start: Int, end: Int) -> Bool {
  last = children.last() else return start == end
  last < ends.size and ends[last] == end and tile(ends, children[..children.size - 1], start, last)
}

// What a node was in one scan, as an entry without its stamp.
pub spec fn entry_in(node: Node, era: Era) -> Entry? {
  Entry { depth: node.depth, name: node.name, content: try node.content(era) }
}

pub spec fn only_file(entry: Entry?) -> Entry? {
  if entry is some(found) and found.content is :file(_) { found } else { none }
}

pub spec fn unstamped(entry: Entry) -> Entry { Entry { ..entry, stamp: none } }

// The nodes have every entry of the scan, and exactly its files: none is lost, repeated or made up.
pub spec fn holds_scan(nodes: [Node], era: Era, entries: [Entry]) -> Bool {
  nodes.filter_map(node => only_file(entry_in(node, era)))
      == entries.filter_map(entry => only_file(unstamped(entry)))
    and every entry in entries {
      any node in nodes { entry_in(node, era) == unstamped(entry) }
    }
}

// Takes the entries of two scans. `before` is empty if there's no saved scan.
pub fn Tree.new(now: [Entry], before: [Entry]) -> Tree {
  require scan.is_in_order(now) and scan.is_in_order(before)
  claim holds_scan(result.nodes, :now, now) and holds_scan(result.nodes, :before, before)
  claim result.entries(:now) == now and result.entries(:before) == before

  merged = merge(now, before, FileIds(now, before))
  var nodes = take merged.nodes
  ends = ends_of(nodes)
  mark_unreached(edit nodes, ends)
  Tree { nodes, ends, origin: merged.origin }
}

// The positions of a folder's own entries.
pub fn Tree.children(self, folder: Size) -> List<Size> {
  require folder < @nodes.size
  claim are_children(@ends, folder, result)
  claim every at in 0..@nodes.size { result.has(at) == is_child(@ends, folder, at) }
  claim result.strictly_sorted((a, b) => a < b)
  claim every at in result { folder < at < @ends[folder] }

  children_in(@ends, folder)
}

fn children_in(ends: [Size], folder: Size) -> List<Size> {
  proved require folder < ends.size and folder < ends[folder] <= ends.size
  proved require every at in folder + 1..ends[folder] { at < ends[at] <= ends[folder] }
  proved require every at in folder + 1..ends[folder] {
    every below in at + 1..ends[at] { ends[below] <= ends[at] }
  }

  claim are_children(ends, folder, result)
  claim every at in 0..ends.size { result.has(at) == is_child(ends, folder, at) }
  claim result.strictly_sorted((a, b) => a < b)
  claim every at in result { folder < at < ends[folder] }

  var children = List<Size>(), at: Size = folder + 1
  while at < ends[folder] {
    invariant every between in folder + 1..at { ends[between] <= at }
    invariant every seen in 0..ends.size {
      children.has(seen) == (seen < at and is_child(ends, folder, seen))
    }

    children.push(at)
    at = ends[at]
  }

  children
}

// Compares the next entries of two outlines that have been merged up to there. The deeper one is in
// a folder that the other has left, and two of the same depth are in the same folder.
fn comes_first(a: Entry, b: Entry) -> Bool {
  if a.depth != b.depth { return a.depth > b.depth }
  if a.name != b.name { return a.name < b.name }
  a.content.is_folder() and not b.content.is_folder()
}

type Merged { nodes: List<Node>, origin: ProofOnly<Origin> }

fn merge(now: [Entry], before: [Entry], ids: FileIds) -> Merged {
  proved require ids.now.size == now.size and ids.before.size == before.size
  proved require outline.are_in_place(now) and outline.are_in_place(before)
  claim holds_scan(result.nodes, :now, now) and holds_scan(result.nodes, :before, before)
  claim result.origin.now.entries == now and result.origin.before.entries == before
  claim origin.has_paths(result.nodes, result.origin.paths)
  claim origin.places_scan(result.nodes, result.origin.paths, :now, result.origin.now)
  claim origin.places_scan(result.nodes, result.origin.paths, :before, result.origin.before)
  claim origin.has_no_more(result.nodes, :now, result.origin.now.places)
  claim origin.has_no_more(result.nodes, :before, result.origin.before.places)
  claim result.origin.ids == ids
  claim origin.are_identified(result.nodes, :now, ids.now, result.origin.now.places)
  claim origin.are_identified(result.nodes, :before, ids.before, result.origin.before.places)
  claim origin.compares_numbers(result.nodes, result.origin.now, result.origin.before)

  var nodes = List<Node>(), i = 0, j = 0
  spec var paths: List<List<Step>> = []
  spec var now_places: List<Int> = []
  spec var before_places: List<Int> = []
  while i < now.size or j < before.size {
    invariant 0 <= i <= now.size and holds_scan(nodes, :now, now[..i])
    invariant 0 <= j <= before.size and holds_scan(nodes, :before, before[..j])
    invariant now_places.size == i and before_places.size == j and paths.size == nodes.size
    invariant i == now.size
      or outline.follows(outline.path_before(paths, paths.size), path_of(now, i))
    invariant j == before.size
      or outline.follows(outline.path_before(paths, paths.size), path_of(before, j))
    invariant origin.has_paths(nodes, paths)
    invariant origin.are_placed(nodes, paths, :now, now, now_places)
    invariant origin.are_placed(nodes, paths, :before, before, before_places)
    invariant origin.has_no_more(nodes, :now, now_places)
    invariant origin.has_no_more(nodes, :before, before_places)
    invariant origin.are_identified(nodes, :now, ids.now, now_places)
    invariant origin.are_identified(nodes, :before, ids.before, before_places)
    invariant origin.compares_numbers(
      nodes,
      Placement { entries: now, places: now_places },
      Placement { entries: before, places: before_places },
    )

    has_both = i < now.size and j < before.size
    is_new = j == before.size or (has_both and comes_first(now[i], before[j]))
    is_gone = i == now.size or (has_both and comes_first(before[j], now[i]))
    prove i == now.size or outline.is_in_place(now, i)
    prove j == before.size or outline.is_in_place(before, j)
    prove i + 1 >= now.size or outline.is_in_place(now, i + 1)
    prove j + 1 >= before.size or outline.is_in_place(before, j + 1)
    prove if has_both and is_new { outline.follows(path_of(now, i), path_of(before, j)) }
    prove if has_both and is_gone { outline.follows(path_of(before, j), path_of(now, i)) }
    prove if not is_new and not is_gone { path_of(before, j) == path_of(now, i) }
    if is_new {
      spec paths += [path_of(now, i)]
      spec now_places += [nodes.size]
      nodes.push(Node { ..node_at(now[i], now[i].content, none), now_id: ids.now[i] })
      i += 1
    } else if is_gone {
      spec paths += [path_of(before, j)]
      spec before_places += [nodes.size]
      nodes.push(Node { ..node_at(before[j], none, before[j].content), before_id: ids.before[j] })
      j += 1
    } else {
      spec paths += [path_of(now, i)]
      spec now_places += [nodes.size]
      spec before_places += [nodes.size]
      nodes.push(Node {
        ..node_at(now[i], now[i].content, before[j].content),
        now_id: ids.now[i],
        before_id: ids.before[j],
        keeps_number: now[i].stamp is some(stamp) and before[j].stamp?.number == stamp.number,
      })

      i += 1
      j += 1
    }
  }

  Merged {
    nodes,
    origin: proof_only(
      Origin {
        paths,
        now: Placement { entries: now, places: now_places },
        before: Placement { entries: before, places: before_places },
        ids,
      }
    ),
  }
}

fn node_at(entry: Entry, now: Content?, before: Content?) -> Node {
  Node { depth: entry.depth, name: entry.name, now, before }
}

// For each node, finds the first later one that isn't deeper.
fn ends_of(nodes: [Node]) -> List<Size> {
  claim are_ends(nodes.map(node => node.depth), result)

  spec depths = nodes.map(node => node.depth)
  var ends = List<Size>.filled(nodes.size, nodes.size)
  for at in reverse 0..nodes.size {
    invariant every later in at..nodes.size { is_end(depths, later, ends[later]) }

    var end: Size = at + 1
    while end < nodes.size and nodes[end].depth > nodes[at].depth {
      invariant at < end <= nodes.size
      invariant every below in at + 1..end { depths[below] > depths[at] }

      end = ends[end]
    }

    ends[at] = end
  }

  ends
}

// The node is the same, except that where a scan had nothing, it may now be unreadable.
spec fn is_filled_in(node: Node, marked: Node) -> Bool {
  unreadable: Content = if node.is_folder() { :unreadable_folder } else { :unreadable_file }
  marked.depth == node.depth
    and marked.name == node.name
    and marked.now_id == node.now_id
    and marked.before_id == node.before_id
    and marked.keeps_number == node.keeps_number
    and (marked.now == node.now or (node.now is none and marked.now == unreadable))
    and (marked.before == node.before or (node.before is none and marked.before == unreadable))
}

// Where a scan had nothing, the node is marked exactly if one of the first `done` nodes hides it.
spec fn is_marked_if_hidden(
  nodes: [Node],
  marked: [Node],
  ends: [Size],
  done: Int,
  at: Int,
  era: Era,
) -> Bool {
  0 <= at < nodes.size
    and marked.size == nodes.size
    and (marked[at].content(era) is not none)
      == (nodes[at].content(era) is not none or origin.is_hidden(marked, ends, done, at, era))
}

// What a scan lacks in a folder that it couldn't read, or that another disk covered, may have been
// there all the same. So it counts as unreadable, and not as new or gone.
fn mark_unreached(edit nodes: [Node], ends: [Size]) {
  proved require are_ends(nodes.map(node => node.depth), ends)
  claim nodes.map(node => node.depth) == (old nodes).map(node => node.depth)
  claim every at in 0..nodes.size { is_filled_in((old nodes)[at], nodes[at]) }
  claim every at in 0..nodes.size {
    is_marked_if_hidden(old nodes, nodes, ends, nodes.size, at, :now)
  }

  claim every at in 0..nodes.size {
    is_marked_if_hidden(old nodes, nodes, ends, nodes.size, at, :before)
  }

  for folder in 0..nodes.size {
    invariant every at in 0..nodes.size {
      is_marked_if_hidden(old nodes, nodes, ends, folder, at, :now)
    }

    invariant every at in 0..nodes.size {
      is_marked_if_hidden(old nodes, nodes, ends, folder, at, :before)
    }

    hides_now = nodes[folder].now is some(:unreadable_folder | :other_disk)
    hides_before = nodes[folder].before is some(:unreadable_folder | :other_disk)
    if not (hides_now or hides_before) { continue }

    spec unmarked = nodes
    children = children_in(ends, folder)
    for done, at in children {
      invariant every other in 0..nodes.size {
        if children[..done].has(other) {
          (nodes[other].now is none) == (unmarked[other].now is none and not hides_now)
            and (nodes[other].before is none)
              == (unmarked[other].before is none and not hides_before)
        } else {
          nodes[other] == unmarked[other]
        }
      }

      edit node = nodes[at]
      unreadable: Content = if node.is_folder() { :unreadable_folder } else { :unreadable_file }
      if hides_now and node.now is none { node.now = unreadable }
      if hides_before and node.before is none { node.before = unreadable }
    }
  }
}
