// The totals of every node in a tree, for the files that match a filter.
import ./filter { Filter }
import ./links
import ./sums { Sums }
import ./tree { Era, Node, Tree }

// The totals of one scan. `gaps` counts the places that couldn't be read.
type Measure { is_counted: List<Bool>, bytes: Sums, gaps: Sums }

fn Measure.new(nodes: [Node], is_match: [Bool], era: Era) -> Measure {
  is_counted = links.counted_names(nodes, is_match, era)
  bytes = List.filled_by(nodes.size, at => own_bytes(nodes[at], is_counted[at], era))
  gaps = List.filled_by(nodes.size, at => if is_gap(nodes[at], is_match[at], era) { 1 } else { 0 })
  Measure { is_counted, bytes: Sums(bytes), gaps: Sums(gaps) }
}

fn own_bytes(node: Node, is_counted: Bool, era: Era) -> Int {
  if is_counted and node.content(era) is some(:file(file)) { file.bytes } else { 0 }
}

// An unreadable folder may hold matching files, whatever the filter is.
fn is_gap(node: Node, is_match: Bool, era: Era) -> Bool {
  content = node.content(era)
  content is some(:unreadable_folder) or (is_match and content is some(:unreadable_file))
}

pub type Tally { pub readonly tree: Frozen<Tree>, now: Measure, before: Measure, matches: Sums }

pub fn Tally.new(merged: Frozen<Tree>, wanted: Filter) -> Tally {
  nodes = merged.nodes[..]
  is_match = nodes.map(node => not node.is_folder() and wanted.matches(node.name))
  Tally {
    tree: merged,
    now: Measure(nodes, is_match, :now),
    before: Measure(nodes, is_match, :before),
    matches: Sums(is_match.map(matches => if matches { 1 } else { 0 })),
  }
}

fn Tally.measure(self, era: Era) -> read Measure {
  match era {
    :now => @now
    :before => @before
  }
}

// The bytes of a file, or of all the files below a folder.
pub fn Tally.bytes(self, at: Size, era: Era) -> Int {
  @measure(era).bytes.between(at, @tree.ends[at])
}

// This is negative for a node that shrank. With no saved scan, it's the node's size.
pub fn Tally.growth(self, at: Size) -> Int { @bytes(at, :now) - @bytes(at, :before) }

// Whether something at or below the node couldn't be read, so that it may hold more.
pub fn Tally.is_incomplete(self, at: Size, era: Era) -> Bool {
  @measure(era).gaps.between(at, @tree.ends[at]) > 0
}

// Whether a file at or below the node matches, in either scan.
pub fn Tally.has_match(self, at: Size) -> Bool { @matches.between(at, @tree.ends[at]) > 0 }

// Whether the node is a file whose bytes are in the totals under this name.
pub fn Tally.is_counted(self, at: Size, era: Era) -> Bool { @measure(era).is_counted[at] }
