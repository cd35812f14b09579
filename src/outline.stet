// The path that each entry of an outline stands for. This is only for claims.
import ./scan { Entry }

// A path has a step for the scanned folder, and one for each name below it. A file and a folder of
// the same name have different paths, as "a" and "a/" do.
pub spec data Step { name: List<u8>, is_folder: Bool }

pub spec fn step_of(entry: Entry) -> Step {
  Step { name: entry.name, is_folder: entry.content is :folder | :other_disk | :unreadable_folder }
}

// An entry is in the latest folder that's one level up.
pub spec fn path_of(entries: [Entry], at: Int) -> [Step] {
  if not 0 <= at < entries.size { return [] }
  previous = path_of(entries, at - 1)
  previous[..min(entries[at].depth, previous.size)] + [step_of(entries[at])]
}

pub spec fn is_before(a: Step, b: Step) -> Bool {
  a.name < b.name or (a.name == b.name and a.is_folder and not b.is_folder)
}

// `next` is in a folder that's at or above `previous`, after what's been listed of that folder.
pub spec fn follows(previous: [Step], next: [Step]) -> Bool {
  depth = next.size - 1
  0 <= depth <= previous.size
    and (every level in 0..depth { next[level] == previous[level] and next[level].is_folder })
    and (depth == previous.size or is_before(previous[depth], next[depth]))
}

// Everything is in the scanned folder, and each path follows the last, so that none is repeated.
pub spec fn are_in_place(entries: [Entry]) -> Bool {
  every at in 0..entries.size { is_in_place(entries, at) }
}

pub spec fn is_in_place(entries: [Entry], at: Int) -> Bool {
  0 <= at < entries.size
    and path_of(entries, at).size == entries[at].depth + 1
    and path_of(entries, at)[0] == Step { name: [], is_folder: true }
    and follows(path_of(entries, at - 1), path_of(entries, at))
}

// The same, of paths that are written out.
pub spec fn is_listing(paths: [List<Step>]) -> Bool {
  every at in 0..paths.size {
    follows(path_before(paths, at), paths[at])
      and paths[at][0] == Step { name: [], is_folder: true }
  }
}

pub spec fn path_before(paths: [List<Step>], at: Int) -> [Step] {
  if 0 < at <= paths.size { paths[at - 1] } else { [] }
}

// Whether a path is at or below another.
pub spec fn is_within(path: [Step], outer: [Step]) -> Bool {
  outer.size <= path.size and every level in 0..outer.size { path[level] == outer[level] }
}

// The two paths part at `level`, where `a` has the earlier step.
pub spec fn parts_at(a: [Step], b: [Step], level: Int) -> Bool {
  0 <= level < a.size
    and level < b.size
    and is_before(a[level], b[level])
    and every above in 0..level { a[above] == b[above] }
}

// The scan never reached the path. It lacks it, and the nearest entry that it has above it is a
// folder that's unreadable, or is covered by another disk.
pub spec fn is_unreached(entries: [Entry], path: [Step]) -> Bool {
  any i in 0..entries.size { hides(entries, i, path) }
}

pub spec fn hides(entries: [Entry], i: Int, path: [Step]) -> Bool {
  folder = path_of(entries, i)
  0 <= i < entries.size
    and entries[i].content is :unreadable_folder | :other_disk
    and is_within(path, folder)
    and folder.size < path.size
    and every j in 0..entries.size {
      if is_within(path, path_of(entries, j)) { path_of(entries, j).size <= folder.size }
    }
}
