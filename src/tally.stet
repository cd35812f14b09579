// The totals of every node in a tree, for the files that match a filter.
part balance, by_path, growth

import ./filter { Filter }
import ./links { link_in, size_in }
import ./outline { is_within, path_of }
import ./scan { Entry, Inode }
import ./sums { Sums }
import ./tree { Era, Node, Tree }
import ./unchanged

// The totals of one scan. `gaps` counts the places that couldn't be read.
type Measure { is_counted: List<Bool>, bytes: Sums, gaps: Sums }

spec fn Measure.describes(self, nodes: [Node], is_match: [Bool], era: Era) -> Bool {
  links.counts_each_file_once(nodes, is_match, era, @is_counted)
    and links.counts_preferred_names(nodes, is_match, era, @is_counted)
    and @bytes.amounts.size == nodes.size
    and @gaps.amounts.size == nodes.size
    and every at in 0..nodes.size {
      @bytes.amounts[at] == (if @is_counted[at] { size_in(nodes[at], era) } else { 0 })
        and @gaps.amounts[at] == (if may_hide_bytes(nodes[at], is_match[at], era) { 1 } else { 0 })
    }
}

pub spec fn may_hide_bytes(node: Node, is_match: Bool, era: Era) -> Bool {
  match node.content(era) {
    some(:unreadable_folder) => true
    some(:unreadable_file) => is_match
    some(:file(_) | :folder | :other_disk) | none => false
  }
}

fn Measure.new(nodes: [Node], is_match: [Bool], era: Era) -> Measure {
  require is_match.size == nodes.size
  claim result.describes(nodes, is_match, era)

  is_counted = links.counted_names(nodes, is_match, era)

  // This runs at each key of a filter, and most of its time goes on reading the nodes.
  var bytes = List.filled(nodes.size, 0), gaps = List.filled(nodes.size, 0)
  for at, node in nodes {
    bytes[at] = own_bytes(node, is_counted[at], era)
    if is_gap(node, is_match[at], era) { gaps[at] = 1 }
  }

  Measure { is_counted, bytes: Sums(bytes), gaps: Sums(gaps) }
}

fn own_bytes(node: Node, is_counted: Bool, era: Era) -> Int {
  if is_counted and node.content(era) is some(:file(file)) { file.bytes } else { 0 }
}

// An unreadable folder may hold matching files, whatever the filter is.
fn is_gap(node: Node, is_match: Bool, era: Era) -> Bool {
  content = node.content(era)
  content is some(:unreadable_folder) or (is_match and content is some(:unreadable_file))
}

// What one name adds to the growth, which leaves out unchanged files. Unless it counts in both
// scans, it's only an appearance or a loss if the other scan could have seen the file under each of
// its names.
spec fn growth_share_at(nodes: [Node], counts_now: [Bool], counted_before: [Bool], at: Int) -> Int {
  node = nodes.get(at) else return 0
  compares_now = counts_now.get(at) == true and node.now_id is none
  compares_before = counted_before.get(at) == true and node.before_id is none
  match (compares_now, compares_before) {
    (true, true) => size_in(node, :now) - size_in(node, :before)
    (true, false) if not links.has_missed_name(nodes, at, :now) => size_in(node, :now)
    (false, true) if not links.has_missed_name(nodes, at, :before) => -size_in(node, :before)
    else => 0
  }
}

fn growth_shares(nodes: [Node], counts_now: [Bool], counted_before: [Bool]) -> List<Int> {
  require counts_now.size == nodes.size and counted_before.size == nodes.size
  claim result.size == nodes.size
  claim every at in 0..nodes.size {
    result[at] == growth_share_at(nodes, counts_now, counted_before, at)
  }

  may_be_old = links.missed_links(nodes, :now)
  may_remain = links.missed_links(nodes, :before)
  List.filled_by(nodes.size, at => {
    node = nodes[at]
    compares_now = counts_now[at] and not node.is_unchanged(:now)
    compares_before = counted_before[at] and not node.is_unchanged(:before)
    if not compares_before and links.is_missed_under_any_name(node, may_be_old, :now) { return 0 }
    if not compares_now and links.is_missed_under_any_name(node, may_remain, :before) { return 0 }
    own_bytes(node, compares_now, :now) - own_bytes(node, compares_before, :before)
  })
}

// The bytes of an unchanged file that count under one name now, less those that did before.
spec fn moved_share_at(nodes: [Node], counts_now: [Bool], counted_before: [Bool], at: Int) -> Int {
  node = nodes.get(at) else return 0
  is_in = counts_now.get(at) == true and node.now_id is not none
  is_out = counted_before.get(at) == true and node.before_id is not none
  (if is_in { size_in(node, :now) } else { 0 }) - if is_out { size_in(node, :before) } else { 0 }
}

fn moved_shares(nodes: [Node], counts_now: [Bool], counted_before: [Bool]) -> List<Int> {
  require counts_now.size == nodes.size and counted_before.size == nodes.size
  claim result.size == nodes.size
  claim every at in 0..nodes.size {
    result[at] == moved_share_at(nodes, counts_now, counted_before, at)
  }

  List.filled_by(nodes.size, at => {
    node = nodes[at]
    own_bytes(node, counts_now[at] and node.is_unchanged(:now), :now)
      - own_bytes(node, counted_before[at] and node.is_unchanged(:before), :before)
  })
}

pub type Tally {
  pub readonly tree: Frozen<Tree>,
  pub readonly is_match: ProofOnly<List<Bool>>,
  now: Measure,
  before: Measure,
  growth_shares: Sums,
  moved_shares: Sums,
  matches: Sums,
}
  claim @now.describes(@tree.nodes, @is_match, :now)
  claim @before.describes(@tree.nodes, @is_match, :before)
  claim @growth_shares.amounts.size == @tree.nodes.size
  claim every at in 0..@tree.nodes.size {
    @growth_shares.amounts[at]
      == growth_share_at(@tree.nodes, @now.is_counted, @before.is_counted, at)
  }
  claim @moved_shares.amounts.size == @tree.nodes.size
  claim every at in 0..@tree.nodes.size {
    @moved_shares.amounts[at]
      == moved_share_at(@tree.nodes, @now.is_counted, @before.is_counted, at)
  }
  claim @matches.amounts == @is_match.map(matches => if matches { 1 } else { 0 })

// Whether the filter matches the node's own name.
fn is_named(node: Node, wanted: Filter) -> Bool {
  if node.is_folder() { wanted.matches_folder(node.name) } else { wanted.matches(node.name) }
}

// A file matches if it's named, or is below a named folder other than the top.
pub spec fn are_matches(merged: Tree, named: [Bool], is_match: [Bool]) -> Bool {
  named.size == merged.nodes.size and is_match.size <= named.size and every at in 0..is_match.size {
    is_match[at]
      == (not merged.nodes[at].is_folder()
        and any above in 1..at + 1 { named[above] and at < merged.ends[above] })
  }
}

fn matching_files(merged: Tree, named: [Bool]) -> List<Bool> {
  require named.size == merged.nodes.size
  claim result.size == merged.nodes.size and are_matches(merged, named, result)

  var is_match = List<Bool>()
  var end = 0  // of the named ranges so far
  for at, node in merged.nodes {
    invariant is_match.size == at and are_matches(merged, named, is_match)
    invariant every above in 1..at {
      if named[above] { merged.ends[above] <= end }
    }

    invariant end == 0 or any above in 1..at { named[above] and merged.ends[above] == end }

    if at != tree.top and named[at] { end = max(end, merged.ends[at]) }
    is_match.push(at < end and not node.is_folder())
  }

  is_match
}

pub fn Tally.new(merged: Frozen<Tree>, wanted: Filter) -> Tally {
  claim identical(result.tree, merged)
  claim are_matches(merged.value, merged.nodes.map(node => is_named(node, wanted)), result.is_match)

  nodes = merged.nodes[..]
  is_match = matching_files(merged.value, nodes.map(node => is_named(node, wanted)))
  now = Measure(nodes, is_match, :now)
  before = Measure(nodes, is_match, :before)
  Tally {
    tree: merged,
    is_match: proof_only(is_match),
    growth_shares: Sums(growth_shares(nodes, now.is_counted, before.is_counted)),
    moved_shares: Sums(moved_shares(nodes, now.is_counted, before.is_counted)),
    now,
    before,
    matches: Sums(is_match.map(matches => if matches { 1 } else { 0 })),
  }
}

// Claims have two terms for each of a node's figures: what one name adds, and the sum of that over
// the node's range. `share` and `total` go with `bytes`, `growth_share` and `total_growth` with
// `growth`, and `moved_share` and `total_moved` with `moved`.

// What one node adds to the totals above it.
pub spec fn Tally.share(self, at: Int, era: Era) -> Int {
  is_counted = if era is :now { @now.is_counted } else { @before.is_counted }
  if 0 <= at < @tree.nodes.size and is_counted[at] { size_in(@tree.nodes[at], era) } else { 0 }
}

pub spec fn Tally.total(self, at: Int, era: Era) -> Int {
  range_list(at, @tree.ends.get(at) else at).sum(below => @share(below, era))
}

// What one name adds to the growth of each folder above it.
pub spec fn Tally.growth_share(self, at: Int) -> Int { @growth_shares.amounts.get(at) else 0 }

pub spec fn Tally.total_growth(self, at: Int) -> Int {
  range_list(at, @tree.ends.get(at) else at).sum(below => @growth_share(below))
}

// What one name adds to the moves of each folder above it.
pub spec fn Tally.moved_share(self, at: Int) -> Int { @moved_shares.amounts.get(at) else 0 }

pub spec fn Tally.total_moved(self, at: Int) -> Int {
  range_list(at, @tree.ends.get(at) else at).sum(below => @moved_share(below))
}

pub spec fn Tally.has_gap(self, at: Int, era: Era) -> Bool {
  0 <= at < @tree.nodes.size and any below in at..@tree.ends[at] {
    may_hide_bytes(@tree.nodes[below], @is_match[below], era)
  }
}

pub spec fn Tally.holds_match(self, at: Int) -> Bool {
  0 <= at < @tree.nodes.size and any below in at..@tree.ends[at] { @is_match[below] }
}

fn Tally.measure(self, era: Era) -> read Measure {
  match era {
    :now => @now
    :before => @before
  }
}

// The bytes of a file, or of all the files below a folder.
pub fn Tally.bytes(self, at: Size, era: Era) -> Int {
  require at < @tree.nodes.size
  claim result == @total(at, era)

  @measure(era).bytes.between(at, @tree.ends[at])
}

// This is negative for a node that shrank, and leaves out unchanged files and what either scan
// couldn't see. With no saved scan, it's the node's size.
pub fn Tally.growth(self, at: Size) -> Int {
  require at < @tree.nodes.size
  claim result == @total_growth(at)

  @growth_shares.between(at, @tree.ends[at])
}

// The bytes of the unchanged files that count at or below the node, less those that did before.
pub fn Tally.moved(self, at: Size) -> Int {
  require at < @tree.nodes.size
  claim result == @total_moved(at)

  @moved_shares.between(at, @tree.ends[at])
}

// Whether something at or below the node couldn't be read, so that it may hold more.
pub fn Tally.is_incomplete(self, at: Size, era: Era) -> Bool {
  require at < @tree.nodes.size
  claim result == @has_gap(at, era)

  @measure(era).gaps.between(at, @tree.ends[at]) > 0
}

// Whether either scan is incomplete there, so that the growth may have left something out.
pub fn Tally.is_growth_in_doubt(self, at: Size) -> Bool {
  require at < @tree.nodes.size
  claim result == (@has_gap(at, :now) or @has_gap(at, :before))

  @is_incomplete(at, :now) or @is_incomplete(at, :before)
}

// Whether a file at or below the node matches, in either scan.
pub fn Tally.has_match(self, at: Size) -> Bool {
  require at < @tree.nodes.size
  claim result == @holds_match(at)

  @matches.between(at, @tree.ends[at]) > 0
}

// Whether the node is a file whose bytes are in the totals under this name.
pub fn Tally.is_counted(self, at: Size, era: Era) -> Bool { @measure(era).is_counted[at] }

// A folder's byte count equals the sum of its entries, in each scan and under any filter.
pub proof fn folder_is_sum_of_entries(totals: Tally, folder: Size, era: Era) {
  require folder < totals.tree.nodes.size
  require totals.tree.nodes[folder].content(era) is not some(:file(_))
  claim totals.total(folder, era) == totals.tree.children(folder).sum(at => totals.total(at, era))

  tiles_add_up(totals, totals.tree.children(folder), folder + 1, totals.tree.ends[folder], era)
}

proof fn tiles_add_up(totals: Tally, children: [Size], start: Int, end: Int, era: Era) {
  require tree.tile(totals.tree.ends, children, start, end)
  claim start <= end
  claim children.sum(at => totals.total(at, era))
    == range_list(start, end).sum(at => totals.share(at, era))
  claim children.sum(at => totals.total_growth(at))
    == range_list(start, end).sum(at => totals.growth_share(at))
  claim children.sum(at => totals.total_moved(at))
    == range_list(start, end).sum(at => totals.moved_share(at))

  if children.last() is some(last) {
    tiles_add_up(totals, children[..children.size - 1], start, last, era)
  }
}

// No total is negative, and no entry is larger than a folder that it's in.
pub proof fn part_is_within_whole(totals: Tally, folder: Size, below: Size, era: Era) {
  require folder < totals.tree.nodes.size and folder <= below < totals.tree.ends[folder]
  claim 0 <= totals.total(below, era) <= totals.total(folder, era)

  spec ends = totals.tree.ends
  prove ends[below] <= ends[folder]
  spec earlier = range_list(folder, below).sum(at => totals.share(at, era))
  spec later = range_list(ends[below], ends[folder]).sum(at => totals.share(at, era))
  prove earlier >= 0 and later >= 0
  prove totals.total(folder, era) == earlier + totals.total(below, era) + later
}

// A folder's growth is the sum of its entries' growth, and its moves are the sum of theirs.
pub proof fn growth_is_sum_of_entries(totals: Tally, folder: Size) {
  require folder < totals.tree.nodes.size
  require every era: Era { totals.tree.nodes[folder].content(era) is not some(:file(_)) }
  claim totals.total_growth(folder)
    == totals.tree.children(folder).sum(at => totals.total_growth(at))
  claim totals.total_moved(folder) == totals.tree.children(folder).sum(at => totals.total_moved(at))

  tiles_add_up(totals, totals.tree.children(folder), folder + 1, totals.tree.ends[folder], :now)
}
