// What unchanged files add to the growth and to the moves.
part of tally

// What a name adds to the growth is only ever the bytes of files that changed. So a file that both
// scans saw unchanged is never growth or loss, wherever it went.
pub proof fn unchanged_file_adds_nothing(totals: Tally, i: Size, era: Era) {
  require unchanged.is_unchanged(totals.tree.entries(era), i, totals.tree.entries(era.other()))

  spec at = totals.tree.place(i, era)
  spec other = totals.share(at, era.other())
  claim totals.growth_share(at) == 0
    or (not totals.tree.nodes[at].is_unchanged(era.other())
      and totals.growth_share(at) == if era is :now { -other } else { other })

  tree.entry_has_its_id(totals.tree.value, i, era)
}

// What one name adds to a scan's totals, if it's that of an unchanged file.
spec fn Tally.unchanged_share(self, at: Int, era: Era) -> Int {
  if 0 <= at < @tree.nodes.size and @tree.nodes[at].is_unchanged(era) { @share(at, era) } else { 0 }
}

// A node's moves are the bytes of unchanged files that count in it now, less those that did before.
pub proof fn moves_are_unchanged_bytes(totals: Tally, at: Size) {
  require at < totals.tree.nodes.size

  spec names = range_list(at, totals.tree.ends[at])
  claim totals.total_moved(at)
    == names.sum(name => totals.unchanged_share(name, :now))
      - names.sum(name => totals.unchanged_share(name, :before))

  prove every name in 0..totals.tree.nodes.size {
    totals.moved_share(name)
      == totals.unchanged_share(name, :now) - totals.unchanged_share(name, :before)
  }
}

// Whether a scan counts this unchanged file under the name `at`.
pub spec fn Tally.counts_file(self, id: Int, at: Int, era: Era) -> Bool {
  is_counted = if era is :now { @now.is_counted } else { @before.is_counted }
  0 <= at < @tree.nodes.size
    and is_counted[at]
    and @tree.nodes[at].id(era) is some(found)
    and found == id
}

// An unchanged file that has a matching name in a scan counts there exactly once.
pub proof fn unchanged_file_counts_once(totals: Tally, id: Int, name: Int, era: Era) {
  spec count = totals.tree.nodes.size

  require 0 <= name < count and totals.is_match[name]
  require totals.tree.nodes[name].id(era) is some(found) and found == id

  claim any at in 0..count { totals.counts_file(id, at, era) }
  claim every at in 0..count {
    if totals.counts_file(id, at, era) and totals.counts_file(id, name, era) { at == name }
  }

  prove every at in 0..count {
    (totals.tree.nodes[at].id(era) == totals.tree.nodes[name].id(era))
      == (at == name or are_linked(totals.tree.nodes[name], totals.tree.nodes[at], era))
  } by {
    tree.id_is_one_file(totals.tree.value, name, at, era)
  }
}

// An unchanged file that keeps a matching name hasn't moved: both scans count it under one name.
pub proof fn file_that_keeps_a_name_stays(totals: Tally, id: Int, kept: Size, name: Size) {
  spec nodes = totals.tree.nodes

  require kept < nodes.size and totals.is_match[kept]
  require every era: Era { nodes[kept].id(era) is some(found) and found == id }

  claim totals.counts_file(id, name, :now) == totals.counts_file(id, name, :before)

  counts_first_kept_name(totals, id, kept, name, :now)
  unchanged_file_counts_once(totals, id, kept, :now)
  unchanged_file_counts_once(totals, id, kept, :before)
}

spec fn Tally.is_kept_name(self, id: Int, at: Int) -> Bool {
  0 <= at < @tree.nodes.size
    and @is_match[at]
    and links.keeps_file(@tree.nodes[at])
    and @tree.nodes[at].now_id is some(found)
    and found == id
}

proof fn counts_first_kept_name(totals: Tally, id: Int, kept: Int, name: Int, era: Era) {
  require totals.is_kept_name(id, kept)
  claim if totals.counts_file(id, name, era) {
    totals.is_kept_name(id, name) and every at in 0..name { not totals.is_kept_name(id, at) }
  }

  if totals.counts_file(id, name, era) {
    prove every at in 0..totals.tree.nodes.size {
      if totals.is_kept_name(id, at) { totals.is_kept_name(id, name) and name <= at }
    } by {
      tree.id_is_in_both_scans(totals.tree.value, at, :now)
      tree.id_is_in_both_scans(totals.tree.value, at, :before)
      tree.id_is_one_file(totals.tree.value, name, at, era)
      prove at == name or links.is_preferred(totals.tree.nodes, name, at, era)
    }
  }
}

spec fn Tally.matches_every_file(self) -> Bool {
  every at in 0..@tree.nodes.size { @tree.nodes[at].is_folder() or @is_match[at] }
}

// If every file matches, as with no filter, the top has no moves.
pub proof fn top_has_no_moves(totals: Tally) {
  require totals.tree.nodes.size > 0 and totals.matches_every_file()
  claim totals.total_moved(tree.top) == 0

  spec names = range_list(0, totals.tree.nodes.size)
  spec limit = (1 << 56) + 1  // above every id
  tree.only_folders_hold_entries(totals.tree.value, tree.top)
  moves_are_unchanged_bytes(totals, tree.top)
  files_balance(totals, limit)
  sum_same(
    names,
    at => totals.unchanged_share(at, :now),
    at => totals.share_of_ids(0, limit, at, :now),
  )
  sum_same(
    names,
    at => totals.unchanged_share(at, :before),
    at => totals.share_of_ids(0, limit, at, :before),
  )
}

// What a name adds to a scan's totals, if its id is in `low..high`.
spec fn Tally.share_of_ids(self, low: Int, high: Int, at: Int, era: Era) -> Int {
  if 0 <= at < @tree.nodes.size and @tree.nodes[at].id(era) is some(id) and low <= id < high {
    @share(at, era)
  } else {
    0
  }
}

spec fn Tally.total_of_ids(self, low: Int, high: Int, era: Era) -> Int {
  range_list(0, @tree.nodes.size).sum(at => @share_of_ids(low, high, at, era))
}

proof fn files_balance(totals: Tally, limit: Int) {
  require limit >= 0 and totals.matches_every_file()
  claim totals.total_of_ids(0, limit, :now) == totals.total_of_ids(0, limit, :before)
  decreases limit

  if limit > 0 {
    files_balance(totals, limit - 1)
    file_balances(totals, limit - 1)
    total_of_ids_splits(totals, limit - 1, :now)
    total_of_ids_splits(totals, limit - 1, :before)
  }
}

proof fn total_of_ids_splits(totals: Tally, id: Int, era: Era) {
  require id >= 0
  claim totals.total_of_ids(0, id + 1, era)
    == totals.total_of_ids(0, id, era) + totals.total_of_ids(id, id + 1, era)
}

proof fn file_balances(totals: Tally, id: Int) {
  require totals.matches_every_file()
  claim totals.total_of_ids(id, id + 1, :now) == totals.total_of_ids(id, id + 1, :before)

  spec nodes = totals.tree.nodes
  spec balances = totals.total_of_ids(id, id + 1, :now) == totals.total_of_ids(id, id + 1, :before)
  prove every at in 0..nodes.size {
    if totals.counts_file(id, at, :now) { balances }
  } by {
    counted_file_balances(totals, id, at, :now)
  }

  prove every at in 0..nodes.size {
    if totals.counts_file(id, at, :before) { balances }
  } by {
    counted_file_balances(totals, id, at, :before)
  }

  if not balances {
    prove totals.total_of_ids(id, id + 1, :now) == 0
    prove totals.total_of_ids(id, id + 1, :before) == 0
  }
}

proof fn counted_file_balances(totals: Tally, id: Int, at: Int, era: Era) {
  require totals.matches_every_file() and totals.counts_file(id, at, era)
  claim totals.total_of_ids(id, id + 1, era) == totals.total_of_ids(id, id + 1, era.other())

  other_scan_counts_file(totals, id, at, era)
  total_of_id_is_size(totals, id, at, era)
  prove every twin in 0..totals.tree.nodes.size {
    if totals.counts_file(id, twin, era.other()) {
      totals.total_of_ids(id, id + 1, era.other()) == size_in(totals.tree.nodes[at], era)
    }
  } by {
    total_of_id_is_size(totals, id, twin, era.other())
    tree.id_is_one_file(totals.tree.value, at, twin, era)
  }
}

// If every file matches, a move always has another end.
pub proof fn other_scan_counts_file(totals: Tally, id: Int, at: Int, era: Era) {
  require totals.matches_every_file() and totals.counts_file(id, at, era)
  claim any twin in 0..totals.tree.nodes.size { totals.counts_file(id, twin, era.other()) }

  spec nodes = totals.tree.nodes
  tree.id_is_in_both_scans(totals.tree.value, at, era)
  prove every name in 0..nodes.size {
    if nodes[name].id(era.other()) == nodes[at].id(era) {
      any twin in 0..nodes.size { totals.counts_file(id, twin, era.other()) }
    }
  } by {
    tree.id_is_in_both_scans(totals.tree.value, name, era.other())
    unchanged_file_counts_once(totals, id, name, era.other())
  }
}

proof fn total_of_id_is_size(totals: Tally, id: Int, at: Int, era: Era) {
  require totals.counts_file(id, at, era)
  claim totals.total_of_ids(id, id + 1, era) == size_in(totals.tree.nodes[at], era)

  unchanged_file_counts_once(totals, id, at, era)
  sum_differs_at(
    range_list(0, totals.tree.nodes.size),
    at,
    name => totals.share_of_ids(id, id + 1, name, era),
    _ => 0,
  )
}
