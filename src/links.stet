// Decides which name of a file carries its bytes, so that a file with hard links counts once.
import ./scan { File, Inode }
import ./tree { Era, Node }

// The file that a node was in one scan, if it was one.
pub fn file_in(node: Node, era: Era) -> File? {
  if node.content(era) is some(:file(file)) { file } else { none }
}

// How much a name suggests that it led to the same file in both scans, with the likeliest first.
table Likeness | rank: Int {
  same_file    | 0  // it's the same unchanged file in both
  same_inode   | 1
  maybe_same   | 2  // it's the only name in one scan, for which an older scan has no inode
  other_inode  | 3  // it may still be the same file, if the tree was restored from a backup
  in_one_scan  | 4
}

// The lowest is the best name to count a linked file under: the likeliest, and then the one whose
// size changed least. Devices aren't compared, since a restart can renumber them.
fn doubt(node: Node, era: Era) -> (Int, Int) {
  (some(:file(now)), some(:file(before))) =
    (node.now, node.before) else return (Likeness.in_one_scan.rank, 0)

  // A file that changed is compared as if the unchanged ones weren't there.
  if node.is_unchanged(era.other()) and not node.is_unchanged(era) {
    return (Likeness.in_one_scan.rank, 0)
  }

  likeness: Likeness = match (now.inode, before.inode) {
    _ if node.is_unchanged(era) and node.now_id == node.before_id => :same_file
    _ if node.keeps_number => :same_inode
    (some(a), some(b)) => if a.number == b.number { :same_inode } else { :other_inode }
    else => :maybe_same
  }

  (likeness.rank, (now.bytes - before.bytes).abs())
}

// The inode of the file that a node was in one scan, if it had hard links.
pub spec fn link_in(node: Node, era: Era) -> Inode? {
  if node.content(era) is some(:file(file)) { file.inode } else { none }
}

// Only matching files are counted. One with a single name always is, and one with hard links is
// counted under exactly one of its matching names.
pub spec fn counts_each_file_once(
  nodes: [Node],
  is_match: [Bool],
  era: Era,
  is_counted: [Bool],
) -> Bool {
  is_match.size == nodes.size and is_counted.size == nodes.size and every at in 0..nodes.size {
    if not is_match[at] or nodes[at].content(era) is not some(:file(_)) {
      not is_counted[at]
    } else if link_in(nodes[at], era) is some(inode) {
      (any other in 0..nodes.size { is_counted[other] and link_in(nodes[other], era) == inode })
        and every other in 0..nodes.size {
          if other != at and link_in(nodes[other], era) == inode {
            not (is_counted[at] and is_counted[other])
          }
        }
    } else {
      is_counted[at]
    }
  }
}

pub spec fn size_in(node: Node, era: Era) -> Int {
  if node.content(era) is some(:file(file)) { file.bytes } else { 0 }
}

pub spec fn is_file_in(node: Node, era: Era) -> Bool { node.content(era) is some(:file(_)) }

pub spec fn is_in_both_scans(node: Node) -> Bool {
  is_file_in(node, :now) and is_file_in(node, :before)
}

pub spec fn keeps_file(node: Node) -> Bool {
  node.now_id is not none and node.now_id == node.before_id
}

pub spec fn keeps_inode(node: Node) -> Bool {
  (is_in_both_scans(node) and node.keeps_number)
    or (link_in(node, :now) is some(now)
      and link_in(node, :before) is some(before)
      and now.number == before.number)
}

pub spec fn is_ever_only_name(node: Node) -> Bool {
  is_in_both_scans(node) and (link_in(node, :now) is none or link_in(node, :before) is none)
}

spec fn size_change(node: Node) -> Int {
  max(size_in(node, :now) - size_in(node, :before), size_in(node, :before) - size_in(node, :now))
}

// The other scan has a file of this name too. For a file that changed, an unchanged one won't do.
spec fn has_counterpart(node: Node, era: Era) -> Bool {
  is_in_both_scans(node) and (node.is_unchanged(era) or not node.is_unchanged(era.other()))
}

// Whether `a` is likelier than `b` to be a name that one scan's file has in both.
spec fn is_likelier(a: Node, b: Node, era: Era) -> Bool {
  if not (has_counterpart(a, era) and has_counterpart(b, era)) { return has_counterpart(a, era) }
  if keeps_file(a) != keeps_file(b) { return keeps_file(a) }
  if not keeps_file(a) {
    if keeps_inode(a) != keeps_inode(b) { return keeps_inode(a) }
    if not keeps_inode(a) and is_ever_only_name(a) != is_ever_only_name(b) {
      return is_ever_only_name(a)
    }
  }

  size_change(a) < size_change(b)
}

// Of two names that are equally likely, the first is preferred.
pub spec fn is_preferred(nodes: [Node], at: Int, other: Int, era: Era) -> Bool {
  0 <= at < nodes.size
    and 0 <= other < nodes.size
    and if at <= other {
      not is_likelier(nodes[other], nodes[at], era)
    } else {
      is_likelier(nodes[at], nodes[other], era)
    }
}

// A linked file counts under the name that's preferred to each of its other matching names.
pub spec fn counts_preferred_names(
  nodes: [Node],
  is_match: [Bool],
  era: Era,
  is_counted: [Bool],
) -> Bool {
  is_match.size == nodes.size and is_counted.size == nodes.size and every at in 0..nodes.size {
    if is_counted[at] and link_in(nodes[at], era) is some(inode) {
      every other in 0..nodes.size {
        if is_match[other] and link_in(nodes[other], era) == inode {
          is_preferred(nodes, at, other, era)
        }
      }
    }
  }
}

// Returns whether each node's bytes count in one scan. Only the names that match are candidates, so
// a filter finds a file by any of its names.
//
// The name that's likeliest to be the file's in the other scan too is chosen, or the first of those
// that tie. Otherwise a new link to an old file would look like growth in one folder, and a loss in
// another.
pub fn counted_names(nodes: [Node], is_match: [Bool], era: Era) -> List<Bool> {
  require is_match.size == nodes.size
  claim counts_each_file_once(nodes, is_match, era, result)
  claim counts_preferred_names(nodes, is_match, era, result)

  var owners = Map<Inode, Size>()
  for at, node in nodes {
    invariant every inode, owner in owners {
      owner < at and is_match[owner] and link_in(nodes[owner], era) == inode
    }

    invariant every seen in 0..at {
      if is_match[seen] and link_in(nodes[seen], era) is some(inode) {
        owners.get(inode) is some(owner) and is_preferred(nodes, owner, seen, era)
      }
    }

    if not is_match[at] { continue }
    inode = file_in(node, era)?.inode else continue
    is_better = match owners.get(inode) {
      none => true
      some(owner) => doubt(node, era) < doubt(nodes[owner], era)
    }

    if is_better { owners[inode] = at }
  }

  List.filled_by(nodes.size, at => {
    file = file_in(nodes[at], era) else return false
    if file.inode is some(inode) { owners.get(inode) == at } else { is_match[at] }
  })
}

// The file that one scan has at `at` has a name, this or another, that a scan missed.
pub spec fn has_missed_name(nodes: [Node], at: Int, era: Era) -> Bool {
  node = nodes.get(at) else return false
  inode = link_in(node, era) else return node.is_missed_file()
  any other in 0..nodes.size {
    nodes[other].is_missed_file() and link_in(nodes[other], era) == inode
  }
}

// One scan's linked files that have a name that the other scan missed.
pub fn missed_links(nodes: [Node], era: Era) -> Set<Inode> {
  claim every at in 0..nodes.size {
    is_missed_under_any_name(nodes[at], result, era) == has_missed_name(nodes, at, era)
  }

  var missed = Set<Inode>()
  for at, node in nodes {
    invariant every inode: Inode {
      missed.has(inode) == any other in 0..at {
        nodes[other].is_missed_file() and link_in(nodes[other], era) == inode
      }
    }

    if node.is_missed_file() and file_in(node, era)?.inode is some(inode) { missed.add(inode) }
  }

  missed
}

// This is `has_missed_name`, given that scan's `missed_links`.
pub fn is_missed_under_any_name(node: Node, missed: Set<Inode>, era: Era) -> Bool {
  if file_in(node, era)?.inode is some(inode) { missed.has(inode) } else { node.is_missed_file() }
}
