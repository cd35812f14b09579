// Ties the totals to the two scans themselves: to what each one holds under a node's path.
part of tally

pub spec fn Tally.matches_entry(self, i: Int, era: Era) -> Bool {
  @is_match.get(@tree.place(i, era)) == true
}

// A filter goes by the name that the scan has for a file, and those of the folders between it and
// the top.
pub proof fn entry_matches_by_name(merged: Frozen<Tree>, wanted: Filter, i: Size, era: Era) {
  require i < merged.entries(era).size

  spec entry = merged.entries(era)[i]
  spec path = path_of(merged.entries(era), i)
  spec is_in_named_folder = any folder in 1..merged.nodes.size {
    merged.nodes[folder].is_folder()
      and is_within(path, merged.path(folder))
      and wanted.matches_folder(merged.nodes[folder].name)
  }

  claim Tally(merged, wanted).matches_entry(i, era)
    == (not entry.content.is_folder() and (wanted.matches(entry.name) or is_in_named_folder))

  spec at = merged.place(i, era)
  tree.entry_has_its_node(merged.value, i, era)
  prove every above in 1..merged.nodes.size {
    is_within(path, merged.path(above)) == (above <= at < merged.ends[above])
      and (merged.nodes[above].is_folder() or merged.ends[above] == above + 1)
  } by {
    tree.range_is_path(merged.value, above, at)
    tree.only_folders_hold_entries(merged.value, above)
  }

  spec named = merged.nodes.map(node => is_named(node, wanted))
  prove every above in 1..at {
    if named[above] and at < merged.ends[above] { is_in_named_folder }
  }
}

// Whether the bytes of one of a scan's entries are in the totals.
pub spec fn Tally.counts_entry(self, i: Int, era: Era) -> Bool {
  is_counted = if era is :now { @now.is_counted } else { @before.is_counted }
  is_counted.get(@tree.place(i, era)) == true
}

// The inode of a file that has hard links. This restates the code's `link_of`, for claims.
spec fn link_of(entry: Entry) -> Inode? {
  if entry.content is :file(file) { file.inode } else { none }
}

// Only a scan's matching files count. One with a single name always does, and one with hard links
// does under exactly one name.
pub proof fn scan_counts_each_file_once(totals: Tally, i: Size, era: Era) {
  spec entries = totals.tree.entries(era)

  require i < entries.size

  spec is_wanted = entries[i].content is :file(_) and totals.matches_entry(i, era)
  claim if not is_wanted { not totals.counts_entry(i, era) }
  claim if is_wanted and link_of(entries[i]) is none { totals.counts_entry(i, era) }
  claim if is_wanted and link_of(entries[i]) is some(inode) {
    any j in 0..entries.size { totals.counts_entry(j, era) and link_of(entries[j]) == inode }
  }

  claim every j in 0..entries.size {
    if j != i and link_of(entries[i]) is some(inode) and link_of(entries[j]) == inode {
      not (totals.counts_entry(i, era) and totals.counts_entry(j, era))
    }
  }

  tree.entry_has_its_node(totals.tree.value, i, era)
}

// What one of a scan's entries adds to the total of the node `at`, going by their paths.
pub spec fn Tally.bytes_under(self, at: Int, i: Int, era: Era) -> Int {
  entries = @tree.entries(era)
  entry = entries.get(i) else return 0
  :file(file) = entry.content else return 0
  if is_within(path_of(entries, i), @tree.path(at)) and @counts_entry(i, era) {
    file.bytes
  } else {
    0
  }
}

// A node's total is the bytes of the counted files that the scan has at or below its path.
pub proof fn total_is_what_scan_holds(totals: Tally, at: Size, era: Era) {
  require at < totals.tree.nodes.size

  spec count = totals.tree.entries(era).size
  claim totals.total(at, era) == range_list(0, count).sum(i => totals.bytes_under(at, i, era))

  spec end = totals.tree.ends[at]
  spec places = totals.tree.origin.placement(era).places
  prove every i in 0..count {
    totals.bytes_under(at, i, era) == totals.share_within(at, places[i], era)
  } by {
    tree.range_is_path(totals.tree.value, at, places[i])
  }

  sum_at_places(places, count, totals.tree.nodes.size, below => totals.share_within(at, below, era))
  sum_same(
    range_list(0, count),
    i => totals.bytes_under(at, i, era),
    i => totals.share_within(at, places.get(i) else -1, era),
  )
  prove range_list(0, at).sum(below => totals.share_within(at, below, era)) == 0
  prove range_list(end, totals.tree.nodes.size).sum(below => totals.share_within(at, below, era))
    == 0
  prove range_list(at, end).sum(below => totals.share_within(at, below, era))
    == totals.total(at, era)
}

// One of a scan's entries is at or below the node's path, and may hide bytes that would count.
spec fn Tally.is_gap_under(self, at: Int, i: Int, era: Era) -> Bool {
  entries = @tree.entries(era)
  entry = entries.get(i) else return false
  is_within(path_of(entries, i), @tree.path(at))
    and (entry.content is :unreadable_folder
      or (entry.content is :unreadable_file and @matches_entry(i, era)))
}

// The node `below` is at or below the path of `at`, and could count, but a scan never reached it.
spec fn Tally.is_unreached_under(self, at: Int, below: Int, era: Era) -> Bool {
  0 <= below < @tree.nodes.size
    and is_within(@tree.path(below), @tree.path(at))
    and (@tree.nodes[below].is_folder() or @is_match[below])
    and outline.is_unreached(@tree.entries(era), @tree.path(below))
}

// A total is incomplete exactly if, at or below its path, the scan couldn't read something, or
// never reached something that the other scan has. A file only matters if it matches.
pub proof fn incomplete_is_what_scan_missed(totals: Tally, at: Size, era: Era) {
  require at < totals.tree.nodes.size

  spec entries = totals.tree.entries(era)
  spec is_gap_below = any i in 0..entries.size { totals.is_gap_under(at, i, era) }
  spec is_unreached_below = any below in 0..totals.tree.nodes.size {
    totals.is_unreached_under(at, below, era)
  }

  claim totals.has_gap(at, era) == (is_gap_below or is_unreached_below)

  spec merged = totals.tree.value
  spec places = merged.origin.placement(era).places
  prove every i in 0..entries.size {
    totals.is_gap_under(at, i, era)
      == (at <= places[i] < merged.ends[at]
        and may_hide_bytes(merged.nodes[places[i]], totals.is_match[places[i]], era))
  } by {
    tree.range_is_path(merged, at, places[i])
  }

  prove every below in 0..merged.nodes.size {
    totals.is_unreached_under(at, below, era)
      == (at <= below < merged.ends[at]
        and not places.has(below)
        and may_hide_bytes(merged.nodes[below], totals.is_match[below], era))
  } by {
    tree.unreached_is_marked(merged, below, era)
  }
}

spec fn Tally.share_within(self, at: Int, below: Int, era: Era) -> Int {
  if at <= below < (@tree.ends.get(at) else at) { @share(below, era) } else { 0 }
}

// A sum can skip the positions that add nothing.
proof fn sum_at_places(places: [Int], count: Int, end: Int, amount: fn(Int) -> Int) {
  require 0 <= count <= places.size and 0 <= end and places.strictly_sorted((a, b) => a < b)
  require every i in 0..places.size { 0 <= places[i] and (places[i] < end) == (i < count) }
  require every at in 0..end { places.has(at) or amount(at) == 0 }
  claim range_list(0, end).sum(amount)
    == range_list(0, count).sum(i => amount(places.get(i) else -1))
  decreases end

  if count > 0 and places[count - 1] == end - 1 {
    sum_at_places(places, count - 1, end - 1, amount)
  } else if end > 0 {
    sum_at_places(places, count, end - 1, amount)
    prove amount(end - 1) == 0
  }
}
