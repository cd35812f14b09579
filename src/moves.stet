// Finds the two ends of a move.
import ./links
import ./tally { Tally }
import ./tree { Era }
import ./unchanged { FileId }

// One end of a move: the name under which a scan counts an unchanged file.
pub data End { at: Size, era: Era, id: FileId, bytes: Int }

fn counted_id(totals: Tally, at: Size, era: Era) -> FileId? {
  if totals.is_counted(at, era) { totals.tree.nodes[at].id(era) } else { none }
}

// Of the unchanged files that count at or below `row` in just one scan, returns the largest. Of
// equals, one that moved in comes before one that moved out, and then the first is taken.
pub fn largest(totals: Tally, row: Size) -> End? {
  require row < totals.tree.nodes.size

  moved_in = largest_only_in(totals, row, :now)
  moved_out = largest_only_in(totals, row, :before) else return moved_in
  if moved_in is some(end) and end.bytes >= moved_out.bytes { moved_in } else { moved_out }
}

fn largest_only_in(totals: Tally, row: Size, era: Era) -> End? {
  require row < totals.tree.nodes.size

  var in_other_scan = Set<FileId>()
  for at in row..totals.tree.ends[row] {
    if counted_id(totals, at, era.other()) is some(id) { in_other_scan.add(id) }
  }

  var best: End? = none
  for at in row..totals.tree.ends[row] {
    id = counted_id(totals, at, era) else continue
    file = links.file_in(totals.tree.nodes[at], era) else panic("only a file is counted")
    if best is some(end) and end.bytes >= file.bytes { continue }
    if not in_other_scan.has(id) { best = End { at, era, id, bytes: file.bytes } }
  }

  best
}

// Where the other scan counts the file. That's nowhere if the filter matches none of its names
// there.
pub fn other_end(totals: Tally, end: End) -> Size? {
  for at in 0..totals.tree.nodes.size {
    if counted_id(totals, at, end.era.other()) == end.id { return at }
  }

  none
}
