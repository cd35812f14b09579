import ./samples { Item, Layout, entries_of, layout_of, paths_of, sample }

fn letter(content: Content?) -> Str {
  match content {
    none => "-"
    some(:file(_)) => "f"
    some(:folder | :other_disk) => "d"
    some(:unreadable_file | :unreadable_folder) => "?"
  }
}

// Describes each node below the top by its path, what was there before and what's there now.
fn changes(before: [Str], now: [Str]) -> List<Text> {
  merged = Tree.new(sample(now), sample(before))
  paths = paths_of(merged)
  List.filled_by(merged.nodes.size - 1, i => {
    node = merged.nodes[i + 1]
    "{paths[i + 1].join("/")} {letter(node.before)}{letter(node.now)}"
  })
}

test "what appeared and what vanished are both in the tree" {
  expect changes(["a/x 1", "b/y 1", "d 1"], ["a/w 1", "a/x 2", "c/y 1", "d 1"])
    == ["a dd", "a/w -f", "a/x ff", "b d-", "b/y f-", "c -d", "c/y -f", "d ff"]
}

test "a file that became a folder is two nodes" {
  expect changes(["a 1"], ["a/x 1"]) == ["a -d", "a/x -f", "a f-"]
}

test "what's in a folder that couldn't be read is neither new nor gone" {
  expect changes(["a/b/x 1"], ["a unreadable_folder"]) == ["a d?", "a/b d?", "a/b/x f?"]
  expect changes(["a unreadable_folder"], ["a/b/x 1"]) == ["a ?d", "a/b ?d", "a/b/x ?f"]
}

test "with no saved scan, everything is new" {
  expect Tree.new(sample(["a/x 1"]), []).nodes.all(node => node.before is none)
}

test "each path of either scan is one node, under its own folder" (now: [Item], before: [Item]) {
  layouts: [(Era, Layout); 2] = [(:now, layout_of(now)), (:before, layout_of(before))]
  merged = Tree.new(entries_of(layouts[0].1), entries_of(layouts[1].1))
  paths = paths_of(merged)
  for (era, layout) in layouts {
    for path, content in layout {
      found = List
        .filled_by(paths.size, at => at)
        .filter(at => paths[at] == path and merged.nodes[at].is_folder() == content.is_folder())
      expect found is [at] and merged.nodes[at].content(era) == content
    }
  }

  expect paths[1..].all(path => layouts.any(((_, layout)) => layout.has(path)))
}

test "a tree can be far deeper than a stack" {
  chain = List.filled_by(200_000, depth => Entry {
    depth,
    name: List.filled(min(depth, 1), u8('a')),
    content: :folder,
  })

  merged = Tree.new(chain, chain[..100_000])
  expect merged.nodes.size == 200_000 and merged.children(top) == [1]
}
