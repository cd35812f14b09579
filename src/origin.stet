// Ties each node of a tree to a path, and to what the two scans have there. This is only for
// claims.
import ./outline { Step, follows, path_of }
import ./scan { Entry }
import ./tree { Era, Node }
import ./unchanged { FileId, FileIds }

// One scan's entries, and the position of each one's node.
pub spec data Placement { entries: List<Entry>, places: List<Int> }

pub spec data Origin { paths: List<List<Step>>, now: Placement, before: Placement, ids: FileIds }

pub spec fn Origin.placement(self, era: Era) -> Placement {
  if era is :now { @now } else { @before }
}

// The nodes are an outline with these paths.
pub spec fn has_paths(nodes: [Node], paths: [List<Step>]) -> Bool {
  paths.size == nodes.size
    and outline.is_listing(paths)
    and every at in 0..nodes.size { has_path(nodes[at], paths[at]) }
}

// A node is in at least one scan, and is a folder in both or in neither.
pub spec fn has_path(node: Node, path: [Step]) -> Bool {
  path.size == node.depth + 1
    and path[node.depth].name == node.name
    and (node.now is not none or node.before is not none)
    and (node.now is none or node.now?.is_folder() == path[node.depth].is_folder)
    and (node.before is none or node.before?.is_folder() == path[node.depth].is_folder)
}

// The first entries of a scan each have a node of their own, with their path and their content.
pub spec fn are_placed(
  nodes: [Node],
  paths: [List<Step>],
  era: Era,
  entries: [Entry],
  places: [Int],
) -> Bool {
  paths.size == nodes.size
    and places.size <= entries.size
    and places.strictly_sorted((a, b) => a < b)
    and every i in 0..places.size {
      0 <= places[i] < nodes.size
        and paths[places[i]] == path_of(entries, i)
        and nodes[places[i]].content(era) == entries[i].content
    }
}

pub spec fn places_scan(nodes: [Node], paths: [List<Step>], era: Era, scanned: Placement) -> Bool {
  scanned.places.size == scanned.entries.size
    and are_placed(nodes, paths, era, scanned.entries, scanned.places)
}

// The other nodes have nothing in that scan.
pub spec fn has_no_more(nodes: [Node], era: Era, places: [Int]) -> Bool {
  every at in 0..nodes.size { nodes[at].content(era) is none or places.has(at) }
}

// The node is directly in an unreadable or covered folder, which is one of the first `count` nodes.
pub spec fn is_hidden(nodes: [Node], ends: [Size], count: Int, at: Int, era: Era) -> Bool {
  any folder in 0..min(count, nodes.size) {
    tree.is_child(ends, folder, at)
      and nodes[folder].content(era) is some(:unreadable_folder | :other_disk)
  }
}

// A node that has no entry in a scan is unreadable there if its folder hides it, and otherwise is
// nothing.
pub spec fn marks_unreached(nodes: [Node], ends: [Size], era: Era, places: [Int]) -> Bool {
  every at in 0..nodes.size {
    places.has(at)
      or if is_hidden(nodes, ends, nodes.size, at, era) {
        nodes[at].content(era) is some(:unreadable_file | :unreadable_folder)
      } else {
        nodes[at].content(era) is none
      }
  }
}

// The nodes of a scan's first entries have those entries' ids, and no other node has one.
pub spec fn are_identified(nodes: [Node], era: Era, ids: [FileId?], places: [Int]) -> Bool {
  places.size <= ids.size
    and (every i in 0..places.size {
      0 <= places[i] < nodes.size and nodes[places[i]].id(era) == ids[i]
    })
    and every at in 0..nodes.size { nodes[at].id(era) is none or places.has(at) }
}

pub spec fn have_one_number(a: Entry, b: Entry) -> Bool {
  a.stamp is some(one) and b.stamp is some(other) and one.number == other.number
}

// A node that has an entry in both scans says whether those have the same inode number.
pub spec fn compares_numbers(nodes: [Node], now: Placement, before: Placement) -> Bool {
  now.places.size <= now.entries.size
    and before.places.size <= before.entries.size
    and every i in 0..now.places.size {
      0 <= now.places[i] < nodes.size and every j in 0..before.places.size {
        if now.places[i] == before.places[j] {
          nodes[now.places[i]].keeps_number == have_one_number(now.entries[i], before.entries[j])
        }
      }
    }
}

// The nodes have what the scans' stamps show. Few proofs need that.
pub spec fn has_ids(nodes: [Node], source: Origin) -> Bool {
  opaque
  source.ids.describe(source.now.entries, source.before.entries)
    and are_identified(nodes, :now, source.ids.now, source.now.places)
    and are_identified(nodes, :before, source.ids.before, source.before.places)
    and compares_numbers(nodes, source.now, source.before)
}
