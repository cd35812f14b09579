// Shows that a node's ids mean what they do for the scans' entries.
part of tree

// An entry's node has an id exactly if the other scan saw that file unchanged.
pub proof fn entry_has_its_id(merged: Tree, i: Int, era: Era) {
  require 0 <= i < merged.entries(era).size
  claim 0 <= merged.place(i, era) < merged.nodes.size
  claim merged.nodes[merged.place(i, era)].is_unchanged(era)
    == unchanged.is_unchanged(merged.entries(era), i, merged.entries(era.other()))
}

// A path that both scans have keeps its number exactly if their stamps have the same one.
pub proof fn entries_keep_number(merged: Tree, i: Int, j: Int) {
  require 0 <= i < merged.entries(:now).size and 0 <= j < merged.entries(:before).size
  require merged.place(i, :now) == merged.place(j, :before)
  claim merged.nodes[merged.place(i, :now)].keeps_number
    == origin.have_one_number(merged.entries(:now)[i], merged.entries(:before)[j])
}

// Only a file has an id, and the other scan has that id too.
pub proof fn id_is_in_both_scans(merged: Tree, at: Int, era: Era) {
  require 0 <= at < merged.nodes.size

  spec id = merged.nodes[at].id(era)
  claim id is none or merged.nodes[at].content(era) is some(:file(_))
  claim id is none or any twin in 0..merged.nodes.size { merged.nodes[twin].id(era.other()) == id }

  spec entries = merged.entries(era)
  spec others = merged.entries(era.other())
  prove every i in 0..entries.size {
    if merged.place(i, era) == at and id is not none {
      unchanged.is_unchanged(entries, i, others) and every j in 0..others.size {
        if unchanged.are_alike(entries[i], others[j]) {
          merged.nodes[merged.place(j, era.other())].id(era.other()) == id
        }
      }
    }
  } by {
    entry_has_its_id(merged, i, era)
  }
}

// The names that share an id have one size, and in each scan they're the names of one file.
pub proof fn id_is_one_file(merged: Tree, a: Int, b: Int, era: Era) {
  require 0 <= a < merged.nodes.size and 0 <= b < merged.nodes.size

  spec (one, other) = (merged.nodes[a], merged.nodes[b])
  spec are_linked = links.link_in(one, era) is some(inode) and links.link_in(other, era) == inode
  claim if one.is_unchanged(era) { (other.id(era) == one.id(era)) == (a == b or are_linked) }
  claim every scan: Era {
    if one.is_unchanged(era) and other.id(scan) == one.id(era) {
      links.size_in(other, scan) == links.size_in(one, era)
    }
  }
}
