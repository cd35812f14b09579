// Shows that the tree's ranges are its paths: what's in a node's range is what's below its path.
part of tree

// What's in a node's range is below its path.
proof fn range_is_within(merged: Tree, at: Int, below: Int) {
  require 0 <= at < merged.nodes.size and at <= below < merged.ends[at]
  claim outline.is_within(merged.path(below), merged.path(at))
  claim below == at or merged.path(below).size > merged.path(at).size
  decreases below - at

  if below > at { range_is_within(merged, at, below - 1) }
}

// What's after a node's range has parted from its path.
proof fn later_is_apart(merged: Tree, at: Int, later: Int) {
  require 0 <= at < merged.nodes.size and merged.ends[at] <= later < merged.nodes.size
  claim any level in 0..merged.path(at).size {
    outline.parts_at(merged.path(at), merged.path(later), level)
  }

  decreases later - at

  spec depth = merged.nodes[later].depth
  prove outline.follows(merged.path(later - 1), merged.path(later))
  if later == merged.ends[at] {
    range_is_within(merged, at, later - 1)
  } else {
    later_is_apart(merged, at, later - 1)
    prove every level in 0..merged.path(at).size {
      if outline.parts_at(merged.path(at), merged.path(later - 1), level) {
        outline.parts_at(merged.path(at), merged.path(later), min(level, depth))
      }
    }
  }
}

// A node's range has all that's at or below its path, and nothing else.
pub proof fn range_is_path(merged: Tree, at: Int, other: Int) {
  require 0 <= at < merged.nodes.size and 0 <= other < merged.nodes.size
  claim outline.is_within(merged.path(other), merged.path(at)) == (at <= other < merged.ends[at])

  if other < at {
    if at < merged.ends[other] {
      // The other node is above this one, so its path is shorter.
      range_is_within(merged, other, at)
    } else {
      later_is_apart(merged, other, at)
    }
  } else if other < merged.ends[at] {
    range_is_within(merged, at, other)
  } else {
    later_is_apart(merged, at, other)
  }
}

// No path has two nodes.
pub proof fn path_has_one_node(merged: Tree, a: Int, b: Int) {
  require 0 <= a < merged.nodes.size and 0 <= b < merged.nodes.size
  claim (merged.path(a) == merged.path(b)) == (a == b)

  range_is_path(merged, a, b)
}

// Each entry of a scan has a node with its path, its name and its content.
pub proof fn entry_has_its_node(merged: Tree, i: Int, era: Era) {
  spec entries = merged.entries(era)

  require 0 <= i < entries.size

  spec at = merged.place(i, era)
  claim 0 <= at < merged.nodes.size and merged.path(at) == path_of(entries, i)
  claim merged.nodes[at].content(era) == entries[i].content
  claim merged.nodes[at].name == entries[i].name
  claim merged.nodes[at].is_folder() == entries[i].content.is_folder()
}

// Two entries are paired exactly when they have the same path.
pub proof fn pairs_by_path(merged: Tree, i: Int, j: Int) {
  require 0 <= i < merged.entries(:now).size and 0 <= j < merged.entries(:before).size
  claim (merged.place(i, :now) == merged.place(j, :before))
    == (path_of(merged.entries(:now), i) == path_of(merged.entries(:before), j))

  path_has_one_node(merged, merged.place(i, :now), merged.place(j, :before))
}

// Everything is below the top, and nothing is below a file.
pub proof fn only_folders_hold_entries(merged: Tree, at: Int) {
  require 0 <= at < merged.nodes.size
  claim merged.ends[top] == merged.nodes.size and merged.nodes[top].is_folder()
  claim merged.nodes[at].is_folder() or merged.ends[at] == at + 1
}

// A folder's children are the nodes whose paths have one more step.
pub proof fn child_is_one_step_down(merged: Tree, folder: Int, at: Int) {
  require 0 <= folder < merged.nodes.size and 0 <= at < merged.nodes.size
  claim is_child(merged.ends, folder, at)
    == (outline.is_within(merged.path(at), merged.path(folder))
      and merged.path(at).size == merged.path(folder).size + 1)

  range_is_path(merged, folder, at)
  if at > 0 { has_ancestor(merged, at, merged.nodes[at].depth - 1) }
}

// A folder's children are in the byte order of their names.
pub proof fn children_are_in_name_order(merged: Tree, folder: Int, a: Int, b: Int) {
  require is_child(merged.ends, folder, a) and is_child(merged.ends, folder, b) and a < b
  claim merged.nodes[a].name <= merged.nodes[b].name

  child_is_one_step_down(merged, folder, a)
  later_is_apart(merged, a, b)
}

// Each level above a node has a folder whose range it's in.
proof fn has_ancestor(merged: Tree, at: Int, depth: Int) {
  require 0 <= at < merged.nodes.size and depth <= merged.nodes[at].depth
  claim depth < 0 or any above in 0..=at {
    merged.nodes[above].depth == depth and at < merged.ends[above]
  }

  decreases at

  if 0 <= depth < merged.nodes[at].depth { has_ancestor(merged, at - 1, depth) }
}

// An entry is only taken for new or gone if the scan that lacks it read all of its folder, or lacks
// that folder too.
pub proof fn absence_was_seen(merged: Tree, folder: Int, at: Int, era: Era) {
  require is_child(merged.ends, folder, at) and merged.nodes[at].content(era) is none
  claim merged.nodes[folder].content(era) is none | some(:folder)
}

// A node that has no entry in a scan is unreadable there exactly if the scan couldn't have seen it.
pub proof fn unreached_is_marked(merged: Tree, at: Int, era: Era) {
  require 0 <= at < merged.nodes.size

  spec entries = merged.entries(era)
  spec places = merged.origin.placement(era).places
  claim outline.is_unreached(entries, merged.path(at))
    == (not places.has(at) and merged.nodes[at].content(era) is not none)

  decreases at

  spec path = merged.path(at)
  spec depth = merged.nodes[at].depth

  if depth > 0 {
    has_ancestor(merged, at, depth - 1)
    prove every folder in 0..at {
      if merged.nodes[folder].depth == depth - 1 and at < merged.ends[folder] {
        outline.is_unreached(entries, path)
          == (not places.has(at) and merged.nodes[at].content(era) is not none)
      }
    } by {
      unreached_is_marked(merged, folder, era)
      unreached_follows_folder(merged, folder, at, era)
      prove is_child(merged.ends, folder, at)
      only_folders_hold_entries(merged, folder)
    }
  }
}

proof fn unreached_follows_folder(merged: Tree, folder: Int, at: Int, era: Era) {
  require 0 <= folder < at < merged.nodes.size and at < merged.ends[folder]
  require merged.nodes[at].depth == merged.nodes[folder].depth + 1

  spec entries = merged.entries(era)
  spec places = merged.origin.placement(era).places
  claim every i in 0..entries.size {
    outline.hides(entries, i, merged.path(at))
      == (not places.has(at)
        and if places[i] == folder {
          entries[i].content is :unreadable_folder | :other_disk
        } else {
          outline.hides(entries, i, merged.path(folder))
        })
  }

  prove every i in 0..entries.size {
    path_of(entries, i).size == merged.nodes[places[i]].depth + 1
      and outline.is_within(merged.path(at), path_of(entries, i))
        == (places[i] <= at < merged.ends[places[i]])
      and outline.is_within(merged.path(folder), path_of(entries, i))
        == (places[i] <= folder < merged.ends[places[i]])
  } by {
    range_is_path(merged, places[i], at)
    range_is_path(merged, places[i], folder)
  }
}
