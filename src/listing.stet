// Which of a folder's entries are listed, and in what order.
import ./captions { Widths }
import ./tally { Tally }
import ./tree { Era }

pub type Order = size | growth

// `rows` is frozen, because the state is copied for each key. `selected` is a position in it.
pub type Listing {
  pub readonly rows: Frozen<List<Size>>,
  pub readonly selected: Size,
  pub readonly widths: Widths,  // kept, so that drawing only looks at the rows on the screen
}
  claim @rows.value.is_empty() or @selected < @rows.value.size

// A filter hides an entry only if nothing in it matches, and both scans read all of it.
pub spec fn is_shown(totals: Tally, at: Int, is_filtered: Bool) -> Bool {
  not is_filtered
    or totals.holds_match(at)
    or totals.has_gap(at, :now)
    or totals.has_gap(at, :before)
}

pub spec fn rank(totals: Tally, at: Int, order: Order) -> Int {
  if order is :size { totals.total(at, :now) } else { totals.total_growth(at) }
}

// The rows are the folder's entries that are shown, and nothing else.
pub spec fn are_shown_entries(rows: [Size], totals: Tally, folder: Int, is_filtered: Bool) -> Bool {
  (every at in rows { at < totals.tree.nodes.size }) and every at in 0..totals.tree.nodes.size {
    rows.has(at)
      == (tree.is_child(totals.tree.ends, folder, at) and is_shown(totals, at, is_filtered))
  }
}

// The largest is first, and none is repeated. Those that tie are in the tree's order, which is by
// name.
pub spec fn is_ranked(rows: [Size], totals: Tally, order: Order) -> Bool {
  every j in 0..rows.size {
    every i in 0..j {
      rank(totals, rows[i], order) > rank(totals, rows[j], order)
        or (rank(totals, rows[i], order) == rank(totals, rows[j], order) and rows[i] < rows[j])
    }
  }
}

// The rows' sizes in each scan add up to the folder's, and so do their growth and their moves.
pub spec fn adds_up(rows: [Size], totals: Tally, folder: Int) -> Bool {
  rows.sum(at => totals.total(at, :now)) == totals.total(folder, :now)
    and rows.sum(at => totals.total(at, :before)) == totals.total(folder, :before)
    and rows.sum(at => totals.total_growth(at)) == totals.total_growth(folder)
    and rows.sum(at => totals.total_moved(at)) == totals.total_moved(folder)
}

// Lists a folder, and selects the node `wanted` if it's there, or else the first row.
pub fn Listing.new(
  totals: Tally,
  folder: Size,
  order: Order,
  is_filtered: Bool,
  wanted: Size?,
) -> Listing {
  proved require folder < totals.tree.nodes.size and totals.tree.nodes[folder].is_folder()
  claim are_shown_entries(result.rows.value, totals, folder, is_filtered)
  claim is_ranked(result.rows.value, totals, order)
  claim adds_up(result.rows.value, totals, folder)
  claim if wanted is some(at) and result.rows.value.has(at) {
    result.rows.value[result.selected] == at
  } else {
    result.selected == 0
  }

  entries = listed_entries(totals, folder, is_filtered)
  rows = ranked(entries, totals, order)
  selected = rows.find_where(at => wanted == at) else 0
  Listing { rows: Frozen.of(rows), selected, widths: Widths(totals, entries) }
}

fn listed_entries(totals: Tally, folder: Size, is_filtered: Bool) -> List<Size> {
  proved require folder < totals.tree.nodes.size and totals.tree.nodes[folder].is_folder()
  claim are_shown_entries(result, totals, folder, is_filtered)
  claim result.strictly_sorted((a, b) => a < b)
  claim adds_up(result, totals, folder)

  children = totals.tree.children(folder)
  prove every at in children {
    is_shown(totals, at, is_filtered)
      or (totals.total(at, :now) == 0
        and totals.total(at, :before) == 0
        and totals.total_growth(at) == 0
        and totals.total_moved(at) == 0)
  } by {
    hidden_row_is_empty(totals, at, :now)
    hidden_row_is_empty(totals, at, :before)
  }

  proof tally.folder_is_sum_of_entries(totals, folder, :now)
  proof tally.folder_is_sum_of_entries(totals, folder, :before)
  proof tally.growth_is_sum_of_entries(totals, folder)
  rows = children.filter(at => is_listed(totals, at, is_filtered))
  prove rows == children.filter(at => is_shown(totals, at, is_filtered))
  proof filter_sum(children, at => is_shown(totals, at, is_filtered), at => totals.total(at, :now))
  proof filter_sum(
    children,
    at => is_shown(totals, at, is_filtered),
    at => totals.total(at, :before),
  )
  proof filter_sum(children, at => is_shown(totals, at, is_filtered), at => totals.total_growth(at))
  proof filter_sum(children, at => is_shown(totals, at, is_filtered), at => totals.total_moved(at))
  prove rows.sum(at => totals.total_moved(at)) == totals.total_moved(folder)
  prove rows.sum(at => totals.total_growth(at)) == totals.total_growth(folder)
  prove rows.sum(at => totals.total(at, :now)) == totals.total(folder, :now)
  prove rows.sum(at => totals.total(at, :before)) == totals.total(folder, :before)
  rows
}

// The sort is stable, so ties stay in the order of their names.
fn ranked(rows: [Size], totals: Tally, order: Order) -> List<Size> {
  proved require rows.strictly_sorted((a, b) => a < b)
  claim is_permutation(result, rows) and is_ranked(result, totals, order)

  var keyed = rows.map(at => (-amount(totals, at, order), at))
  spec unsorted = keyed
  prove unsorted.map(row => row.1) == rows
  prove every row in keyed { row.0 == -rank(totals, row.1, order) }
  keyed.sort_by_int(row => row.0)
  prove every j in 0..keyed.size {
    every i in 0..j {
      keyed[i].0 < keyed[j].0 or (keyed[i].0 == keyed[j].0 and keyed[i].1 < keyed[j].1)
    }
  }

  keyed.map(row => row.1)
}

// A filter hides what it rules out, which an unreadable folder never is.
fn is_listed(totals: Tally, at: Size, is_filtered: Bool) -> Bool {
  require at < totals.tree.nodes.size
  claim result == is_shown(totals, at, is_filtered)

  not is_filtered
    or totals.has_match(at)
    or totals.is_incomplete(at, :now)
    or totals.is_incomplete(at, :before)
}

// What a row is ranked by, and what its bar shows.
pub fn amount(totals: Tally, at: Size, order: Order) -> Int {
  require at < totals.tree.nodes.size
  claim result == rank(totals, at, order)

  match order {
    :size => totals.bytes(at, :now)
    :growth => totals.growth(at)
  }
}

pub fn Listing.select(edit self, row: Int) {
  claim identical(@rows, old @rows)

  if 0 <= row < @rows.value.size { @selected = row }
}

// What a filter hides has no bytes in either scan, and no growth or moves.
pub proof fn hidden_row_is_empty(totals: Tally, at: Size, era: Era) {
  require at < totals.tree.nodes.size
  claim is_shown(totals, at, true) or totals.total(at, era) == 0
  claim is_shown(totals, at, true) or totals.total_growth(at) == 0
  claim is_shown(totals, at, true) or totals.total_moved(at) == 0
}
