// Shows that the tree's ranges are its paths: what's in a node's range is what's below its path.
part of tree

// What's in a node's range is below its path.
proof fn range_is_within(merged: Tree, at: Int, below: Int) {
  require 0 <= at < merged.nodes.size and at <= below < merged.ends[at]
  claim outline.is_within(merged.path(below), merged.path(at))
  claim below == at or merged.path(below).size > merged.path(at).size
  decreases below - at

  if below > at { range_is_within(merged, at, below - 1) }
}

// What's after a node's range has parted from its path.
proof fn later_is_apart(merged: Tree, at: Int, later: Int) {
  require 0 <= at < merged.nodes.size and merged.ends[at] <= later < merged.nodes.size
  claim any level in 0..merged.path(at).size {
    outline.parts_at(merged.path(at), merged.path(later), level)
  }

  decreases later - at

  spec depth = merged.nodes[later].depth
  prove outline.follows(merged.path(later - 1), merged.path(later))
  if later == merged.ends[at] {
    range_is_within(merged, at, later - 1)
    prove outline.parts_at(merged.path(at), merged.path(later), depth)
  } else {
    later_is_apart(merged, at, later - 1)
    prove every level in 0..merged.path(at).size {
      if outline.parts_at(merged.path(at), merged.path(later - 1), level) {
        outline.parts_at(merged.path(at), merged.path(later), min(level, depth))
      }
    }
  }
}

// A node's range has all that's at or below its path, and nothing else.
pub proof fn range_is_path(merged: Tree, at: Int, other: Int) {
  require 0 <= at < merged.nodes.size and 0 <= other < merged.nodes.size
  claim outline.is_within(merged.path(other), merged.path(at)) == (at <= other < merged.ends[at])

  if other < at {
    if at < merged.ends[other] {
      range_is_within(merged, other, at)
    } else {
      later_is_apart(merged, other, at)
    }
  } else if other < merged.ends[at] {
    range_is_within(merged, at, other)
  } else {
    later_is_apart(merged, at, other)
  }
}

// No path has two nodes.
pub proof fn path_has_one_node(merged: Tree, a: Int, b: Int) {
  require 0 <= a < merged.nodes.size and 0 <= b < merged.nodes.size
  claim (merged.path(a) == merged.path(b)) == (a == b)

  range_is_path(merged, a, b)
  range_is_path(merged, b, a)
}

// Each entry of a scan has a node with its path, its name and its content.
pub proof fn entry_has_its_node(merged: Tree, i: Int, era: Era) {
  spec entries = merged.entries(era)

  require 0 <= i < entries.size

  spec at = merged.place(i, era)
  claim 0 <= at < merged.nodes.size and merged.path(at) == path_of(entries, i)
  claim merged.nodes[at].content(era) == entries[i].content
  claim merged.nodes[at].name == entries[i].name
  claim merged.nodes[at].is_folder() == entries[i].content.is_folder()
}

// Two entries are paired exactly when they have the same path.
pub proof fn pairs_by_path(merged: Tree, i: Int, j: Int) {
  require 0 <= i < merged.entries(:now).size and 0 <= j < merged.entries(:before).size
  claim (merged.place(i, :now) == merged.place(j, :before))
    == (path_of(merged.entries(:now), i) == path_of(merged.entries(:before), j))

  path_has_one_node(merged, merged.place(i, :now), merged.place(j, :before))
}

// Everything is below the top, and nothing is below a file.
pub proof fn only_folders_hold_entries(merged: Tree, at: Size) {
  require at < merged.nodes.size
  claim merged.ends[top] == merged.nodes.size and merged.nodes[top].is_folder()
  claim merged.nodes[at].is_folder() or merged.ends[at] == at + 1

  range_is_path(merged, top, merged.nodes.size - 1)
  if at + 1 < merged.nodes.size { prove outline.follows(merged.path(at), merged.path(at + 1)) }
}
