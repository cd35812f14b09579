// What files add to the growth as they appear, vanish, are missed, and gain or lose hard links.
part of tally

// One of the scans has no size for the file. This restates `Node.is_missed_file`, for claims.
spec fn is_missed_file(node: Node) -> Bool {
  node.now is some(:unreadable_file) or node.before is some(:unreadable_file)
}

// If both scans could see every file, a node's growth plus its moves is its change in size.
pub proof fn growth_and_moves_are_change_in_size(totals: Tally, at: Size) {
  require at < totals.tree.nodes.size
  require every node in totals.tree.nodes { not is_missed_file(node) }
  claim totals.total_growth(at) + totals.total_moved(at)
    == totals.total(at, :now) - totals.total(at, :before)

  prove every below in 0..totals.tree.nodes.size {
    totals.growth_share(below) + totals.moved_share(below)
      == totals.share(below, :now) - totals.share(below, :before)
  }
}

// With no saved scan, it's the node's size, whatever couldn't be read.
pub proof fn growth_from_nothing_is_size(totals: Tally, at: Size) {
  require at < totals.tree.nodes.size and totals.tree.entries(:before).is_empty()
  claim totals.total_growth(at) == totals.total(at, :now)

  prove every below in 0..totals.tree.nodes.size { totals.tree.nodes[below].before is none } by {
    tree.unreached_is_marked(totals.tree.value, below, :before)
  }

  prove every below in 0..totals.tree.nodes.size {
    totals.growth_share(below) == totals.share(below, :now)
  }
}

// A matching file with one name adds its size if it appeared, and subtracts it if it vanished,
// unless it was only moved.
pub proof fn appearing_and_vanishing_count(totals: Tally, at: Size) {
  require at < totals.tree.nodes.size and totals.is_match[at]

  spec node = totals.tree.nodes[at]
  spec is_new = node.before is none or node.is_unchanged(:before)
  spec is_gone = node.now is none or node.is_unchanged(:now)
  claim if is_new and not is_gone and node.now is some(:file(file)) and file.inode is none {
    totals.total_growth(at) == file.bytes
  }

  claim if is_gone and not is_new and node.before is some(:file(file)) and file.inode is none {
    totals.total_growth(at) == -file.bytes
  }

  tree.only_folders_hold_entries(totals.tree.value, at)
  tree.id_is_in_both_scans(totals.tree.value, at, :now)
  tree.id_is_in_both_scans(totals.tree.value, at, :before)
}

// Whether `name` is a matching name of one scan's linked file.
spec fn Tally.is_link(self, name: Int, inode: Inode, era: Era) -> Bool {
  0 <= name < @tree.nodes.size and @is_match[name] and link_in(@tree.nodes[name], era) == inode
}

// A file with hard links adds or subtracts its size once for all of its names, unless the other
// scan missed one of them. They could only disagree about its size if it was written during the
// scan.
pub proof fn linked_file_appears_and_vanishes(totals: Tally, inode: Inode, size: Int, era: Era) {
  spec nodes = totals.tree.nodes
  spec names = range_list(0, nodes.size)

  require any name in 0..nodes.size { totals.is_link(name, inode, era) }
  require every name in 0..nodes.size {
    if totals.is_link(name, inode, era) {
      size_in(nodes[name], era) == size
        and not links.is_in_both_scans(nodes[name])
        and not nodes[name].is_unchanged(era)
    }
  }

  require every node in nodes { link_in(node, era) != inode or not is_missed_file(node) }

  spec growth =
    names.sum(name => if totals.is_link(name, inode, era) { totals.growth_share(name) } else { 0 })
  claim growth == if era is :now { size } else { -size }

  prove any name in 0..nodes.size {
    totals.is_link(name, inode, era) and totals.is_counted(name, era)
  }

  prove every owner in 0..nodes.size {
    if totals.is_link(owner, inode, era) and totals.is_counted(owner, era) {
      growth == totals.growth_share(owner)
    }
  } by {
    sum_differs_at(
      names,
      owner,
      name => if totals.is_link(name, inode, era) { totals.growth_share(name) } else { 0 },
      _ => 0,
    )
  }
}

// A file that counts under the same name in both scans adds its change, whatever else they missed.
// Two files that only share a name aren't compared if either is an unchanged one.
pub proof fn file_in_both_scans_counts(totals: Tally, at: Size) {
  require at < totals.tree.nodes.size and every era: Era { totals.is_counted(at, era) }

  spec node = totals.tree.nodes[at]
  claim if not node.is_unchanged(:now) and not node.is_unchanged(:before) {
    totals.growth_share(at) == size_in(node, :now) - size_in(node, :before)
  }
}

// A file adds nothing if either scan couldn't read its size, or never reached its path.
pub proof fn missed_file_adds_nothing(totals: Tally, at: Size, era: Era) {
  require at < totals.tree.nodes.size
  require totals.tree.nodes[at].content(era) is some(:unreadable_file)
    or outline.is_unreached(totals.tree.entries(era), totals.tree.path(at))
  claim totals.growth_share(at) == 0

  tree.unreached_is_marked(totals.tree.value, at, era)
}

// Nor does it add anything under another of its names, which only one scan has.
pub proof fn link_to_missed_file_adds_nothing(totals: Tally, missed: Size, name: Size, era: Era) {
  spec nodes = totals.tree.nodes

  require missed < nodes.size and name < nodes.size and not links.is_in_both_scans(nodes[name])
  require is_missed_file(nodes[missed])
  require link_in(nodes[missed], era) is some(inode) and link_in(nodes[name], era) == inode

  claim totals.growth_share(name) == 0
}

spec fn are_linked(a: Node, b: Node, era: Era) -> Bool {
  link_in(a, era) is some(inode) and link_in(b, era) == inode
}

// The linked file that one scan has at `kept` is there in the other too, with the same size. Its
// inode number isn't some other file's, as it could be on a second disk or after being reused, and
// the stamps don't show that the name has passed to another file.
spec fn stayed_at(nodes: [Node], kept: Int, era: Era) -> Bool {
  node = nodes.get(kept) else return false
  inode = link_in(node, era) else return false
  (links.keeps_inode(node) or links.is_ever_only_name(node))
    and size_in(node, :now) == size_in(node, :before)
    and node.is_unchanged(:now) == node.is_unchanged(:before)
    and (every at, other in nodes {
      if at != kept and links.keeps_inode(other) {
        are_linked(node, other, :now) == are_linked(node, other, :before)
      }
    })
    and every other in nodes {
      (link_in(other, :now)?.number != inode.number or link_in(other, :now) == link_in(node, :now))
        and (link_in(other, :before)?.number != inode.number
          or link_in(other, :before) == link_in(node, :before))
    }
}

// A new link to an old file isn't growth, whatever it replaced: while a file keeps its size and one
// matching name, none of the names that it has now adds anything.
pub proof fn new_link_is_not_growth(totals: Tally, kept: Size, name: Size) {
  spec nodes = totals.tree.nodes

  require stayed_at(nodes, kept, :now) and totals.is_match[kept]
  require name < nodes.size and link_in(nodes[name], :now) == link_in(nodes[kept], :now)

  claim totals.growth_share(name) <= 0

  link_adds_nothing(totals, kept, name, :now)
}

// Nor is a removed link a loss, under any of the names that the file had.
pub proof fn removed_link_is_not_loss(totals: Tally, kept: Size, name: Size) {
  spec nodes = totals.tree.nodes

  require stayed_at(nodes, kept, :before) and totals.is_match[kept]
  require name < nodes.size and link_in(nodes[name], :before) == link_in(nodes[kept], :before)

  claim totals.growth_share(name) >= 0

  link_adds_nothing(totals, kept, name, :before)
}

proof fn link_adds_nothing(totals: Tally, kept: Size, name: Size, era: Era) {
  spec nodes = totals.tree.nodes

  require stayed_at(nodes, kept, era) and totals.is_match[kept]
  require name < nodes.size and link_in(nodes[name], era) == link_in(nodes[kept], era)

  claim if totals.is_counted(name, era) and not nodes[name].is_unchanged(era) {
    totals.is_counted(name, era.other())
      and not nodes[name].is_unchanged(era.other())
      and size_in(nodes[name], :now) == size_in(nodes[name], :before)
  }

  if totals.is_counted(name, era) and not nodes[name].is_unchanged(era) {
    tree.id_is_one_file(totals.tree.value, kept, name, era)
    prove totals.is_match[name] and links.is_preferred(nodes, name, kept, era)
    prove links.is_in_both_scans(nodes[name]) and not nodes[name].is_unchanged(era.other())
    if link_in(nodes[name], era.other()) is some(inode) {
      prove every owner in 0..nodes.size {
        if totals.is_counted(owner, era.other()) and link_in(nodes[owner], era.other()) == inode {
          owner == name
        }
      } by {
        tree.id_is_one_file(totals.tree.value, owner, name, era.other())
        prove totals.is_match[owner] and links.is_preferred(nodes, owner, name, era.other())
        prove links.is_preferred(nodes, name, owner, era)
      }
    }
  }
}

// A file that's down to one name shows no change there, if its other names are gone or are now
// links to other files.
pub proof fn last_name_is_not_growth(totals: Tally, kept: Size) {
  spec nodes = totals.tree.nodes

  require stayed_at(nodes, kept, :before) and totals.is_match[kept]
  require every other in 0..nodes.size {
    if other != kept and link_in(nodes[other], :before) == link_in(nodes[kept], :before) {
      not links.is_ever_only_name(nodes[other])
    }
  }

  require link_in(nodes[kept], :now) is none

  claim totals.growth_share(kept) == 0

  if not nodes[kept].is_unchanged(:before) {
    prove every owner in 0..nodes.size {
      if totals.is_counted(owner, :before) and are_linked(nodes[kept], nodes[owner], :before) {
        owner == kept
      }
    } by {
      tree.id_is_one_file(totals.tree.value, owner, kept, :before)
    }
  }
}
