// Where a new scan of one folder goes in the old scan of the whole tree.
import ./scan { Entry }

// The old scan's entries in `start..old_end` give way to the patch's, from its entry `first` on.
// In the updated scan, those are in `start..new_end`.
pub data Splice { start: Size, old_end: Size, new_end: Size, first: Size }

// The patch's folder is at `folder_depth`, after those above it. The old scan can lack that folder,
// and some above it, if it couldn't read one of those.
pub fn Splice.new(older: [Entry], patch: [Entry], folder_depth: Size) -> Splice {
  var start: Size = 0, end = older.size
  for depth in 1..folder_depth + 1 {
    name = patch[depth].name
    start += 1
    while start < end and (older[start].depth > depth or older[start].name < name) { start += 1 }
    if start == end or older[start].name != name { return replacing(start, start, patch, depth) }

    end = end_of(older, start)
    if not older[start].content.is_folder() { return replacing(start, end, patch, depth) }
  }

  replacing(start, end, patch, folder_depth)
}

fn replacing(start: Size, old_end: Size, patch: [Entry], first: Size) -> Splice {
  Splice { start, old_end, new_end: start + patch.size - first, first }
}

// The first later entry that isn't below this one.
fn end_of(entries: [Entry], at: Size) -> Size {
  var end: Size = at + 1
  while end < entries.size and entries[end].depth > entries[at].depth { end += 1 }
  end
}

// Makes the updated scan's list, from one for each entry of the old scan and one for the patch.
pub fn Splice.apply<T: Copy + Owned>(self, older: [T], patch: [T]) -> List<T> {
  var items = List<T>()
  items.reserve(@new_end + older.size - @old_end)
  items.extend(older[..@start])
  items.extend(patch[@first..])
  items.extend(older[@old_end..])
  items
}

// Whether an entry of the updated scan came from the patch.
pub fn Splice.is_new(self, at: Int) -> Bool { @start <= at < @new_end }

// Where an entry of the old scan is in the updated one. It's none if it gave way.
pub fn Splice.new_position(self, old_at: Size) -> Size? {
  if old_at < @start { return old_at }
  if old_at < @old_end { none } else { old_at - @old_end + @new_end }
}

expect List.filled_by(
  5,
  at => Splice { start: 1, old_end: 3, new_end: 4, first: 1 }.new_position(at),
) == [0, none, none, 4, 5]
