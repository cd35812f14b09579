// Finds the two ends of a move.
import ./links
import ./tally { Tally }
import ./tree { Era }
import ./unchanged { FileId }

// One end of a move: the name under which a scan counts an unchanged file.
pub data End { at: Size, era: Era, id: FileId, bytes: Int }

// The unchanged file that one scan counts at `at` doesn't count in the row in the other scan.
pub spec fn crosses(totals: Tally, row: Size, at: Int, era: Era) -> Bool {
  row <= at < (totals.tree.ends.get(row) else 0)
    and totals.tree.nodes[at].id(era) is some(id)
    and totals.counts_file(id, at, era)
    and every other in row..totals.tree.ends[row] { not totals.counts_file(id, other, era.other()) }
}

pub spec fn End.is_in(self, totals: Tally, row: Size) -> Bool {
  crosses(totals, row, @at, @era)
    and totals.counts_file(@id, @at, @era)
    and @bytes == links.size_in(totals.tree.nodes[@at], @era)
}

// The larger wins, then one that moved in, and then the first.
pub spec fn End.beats(self, totals: Tally, at: Int, era: Era) -> Bool {
  node = totals.tree.nodes.get(at) else return false
  bytes = links.size_in(node, era)
  if @bytes != bytes { return @bytes > bytes }
  if @era != era { @era is :now } else { @at <= at }
}

fn counted_id(totals: Tally, at: Size, era: Era) -> FileId? {
  require at < totals.tree.nodes.size
  claim every id: FileId { (result == id) == totals.counts_file(id, at, era) }

  if totals.is_counted(at, era) { totals.tree.nodes[at].id(era) } else { none }
}

// Of the unchanged files that count at or below `row` in just one scan, returns the largest. Of
// equals, one that moved in comes before one that moved out, and then the first is taken.
pub fn largest(totals: Tally, row: Size) -> End? {
  require row < totals.tree.nodes.size
  claim if result is some(end) { end.is_in(totals, row) }
  claim every era: Era {
    every at in 0..totals.tree.nodes.size {
      if crosses(totals, row, at, era) { result is some(end) and end.beats(totals, at, era) }
    }
  }

  moved_in = largest_only_in(totals, row, :now)
  moved_out = largest_only_in(totals, row, :before) else return moved_in
  if moved_in is some(end) and end.bytes >= moved_out.bytes { moved_in } else { moved_out }
}

fn largest_only_in(totals: Tally, row: Size, era: Era) -> End? {
  require row < totals.tree.nodes.size
  claim if result is some(end) { end.era == era and end.is_in(totals, row) }
  claim every at in 0..totals.tree.nodes.size {
    if crosses(totals, row, at, era) { result is some(end) and end.beats(totals, at, era) }
  }

  var in_other_scan = Set<FileId>()
  for at in row..totals.tree.ends[row] {
    invariant every id: FileId {
      in_other_scan.has(id) == any seen in row..at { totals.counts_file(id, seen, era.other()) }
    }

    if counted_id(totals, at, era.other()) is some(id) { in_other_scan.add(id) }
  }

  var best: End? = none
  for at in row..totals.tree.ends[row] {
    invariant if best is some(end) { end.era == era and end.at < at and end.is_in(totals, row) }
    invariant every seen in row..at {
      if crosses(totals, row, seen, era) { best is some(end) and end.beats(totals, seen, era) }
    }

    id = counted_id(totals, at, era) else continue
    file = links.file_in(totals.tree.nodes[at], era) else panic("only a file is counted")
    if best is some(end) and end.bytes >= file.bytes { continue }
    if not in_other_scan.has(id) { best = End { at, era, id, bytes: file.bytes } }
  }

  best
}

// Where the other scan counts the file. That's nowhere if the filter matches none of its names
// there.
pub fn other_end(totals: Tally, end: End) -> Size? {
  claim match result {
    some(at) => totals.counts_file(end.id, at, end.era.other())
    none => every at in 0..totals.tree.nodes.size {
      not totals.counts_file(end.id, at, end.era.other())
    }
  }

  for at in 0..totals.tree.nodes.size {
    if counted_id(totals, at, end.era.other()) == end.id { return at }
  }

  none
}
