// Where the user is in the tree, and what's listed there. This knows nothing about the terminal.
import system
import ./descent
import ./filter { Filter }
import ./listing { Listing, Order }
import ./moves
import ./scan { Entry, Scan }
import ./tally { Tally }
import ./tree { Node, Tree }

// The large parts are frozen, because the state is copied for each key.
pub type Browser {
  pub readonly root: Text,  // the path of the scanned folder
  pub readonly today: Frozen<Scan>,
  pub readonly baseline: Frozen<Scan>? = none,  // kept for an update, since its file may be deleted
  pub readonly order: Order = :size,
  pub readonly typed: Text = "",  // the filter, as it was typed
  pub readonly totals: Frozen<Tally>,
  trail: List<Size> = [tree.top],  // the open folder, after those above it
  pub readonly listing: Listing,
}
  // The totals are those of today's scan, under the filter that's typed.
  claim every method except [update] { identical(@today, old @today) }
  claim @totals.tree.entries(:now) == @today.entries
  claim identical(@totals.value, Tally(@totals.tree, Filter(@typed)))
  // They're compared with the baseline. With none, that's nothing, so the growth is the size.
  claim @totals.tree.entries(:before) == entries_of(@baseline)
  // Nothing but choosing a baseline changes what today's scan is compared with.
  claim every method except [compare_with] { identical(@baseline, old @baseline) }
  claim every method except [compare_with, update] { identical(@totals.tree, old @totals.tree) }
  claim is_trail(@totals.tree.value, @trail)
  // Whatever the user has done, the rows are those of the open folder, and add up to its totals.
  claim listing.are_shown_entries(
    @listing.rows.value,
    @totals.value,
    @trail[@trail.size - 1],
    not @typed.is_empty(),
  )
  claim listing.is_ranked(@listing.rows.value, @totals.value, @order)
  claim listing.adds_up(@listing.rows.value, @totals.value, @trail[@trail.size - 1])

spec fn entries_of(baseline: Frozen<Scan>?) -> [Entry] {
  if baseline is some(older) { older.entries } else { [] }
}

// It starts at the top, and each folder is an entry of the one before.
spec fn is_trail(merged: Tree, trail: [Size]) -> Bool {
  trail.first() == tree.top
    and (every at in trail { at < merged.nodes.size and merged.nodes[at].is_folder() })
    and every i in 1..trail.size { tree.is_child(merged.ends, trail[i - 1], trail[i]) }
}

pub fn Browser.new(root: Str, today: Frozen<Scan>) -> Browser {
  claim identical(result.today, today) and result.baseline is none

  totals = Frozen.of(Tally(Frozen.of(Tree(today.entries, [])), Filter("")))
  Browser { root, today, totals, listing: Listing(totals.value, tree.top, :size, false, none) }
}

// Whether an older version saved the baseline, with no stamps.
pub fn Browser.is_baseline_outdated(self) -> Bool {
  @baseline is some(older) and not older.has_stamps
}

pub fn Browser.folder(self) -> Size { @trail[@trail.size - 1] }

pub fn Browser.node(self, at: Size) -> read Node { @totals.tree.nodes[at] }

pub fn Browser.name(self, at: Size) -> Text { system.decode_file_name(@node(at).name) }

pub fn Browser.path(self) -> Text {
  if @trail.size == 1 { return @root }
  "{@root.trim_suffix("/")}/{@trail[1..].map(at => @name(at)).join("/")}"
}

pub fn Browser.selected_node(self) -> Size? { @listing.rows.value.get(@listing.selected) }

pub fn Browser.amount(self, at: Size) -> Int { listing.amount(@totals.value, at, @order) }

// Opens the folder at the end of `trail`, and selects the node `wanted` if it's there.
fn Browser.open(edit self, take trail: List<Size>, order: Order, wanted: Size?) {
  proved require is_trail(@totals.tree.value, trail)
  claim @trail == trail and identical(@totals, old @totals)
  claim if wanted is some(at) and @listing.rows.value.has(at) {
    @listing.rows.value.get(@listing.selected) == at
  }

  @trail = trail
  @order = order
  @listing = listing_for(@totals.value, @trail, @order, @typed, wanted)
}

// Lists the folder at the end of `trail`. It takes a browser's fields one by one, since the
// browser's claims don't hold again until it has this listing.
fn listing_for(totals: Tally, trail: [Size], order: Order, typed: Str, wanted: Size?) -> Listing {
  proved require is_trail(totals.tree.value, trail)

  Listing(totals, trail[trail.size - 1], order, not typed.is_empty(), wanted)
}

pub fn Browser.select(edit self, row: Int) { @listing.select(row) }

pub fn Browser.open_selected(edit self) {
  at = @selected_node() else return
  if @node(at).is_folder() { @open(@trail + [at], @order, none) }
}

pub fn Browser.go_up(edit self) {
  if @trail.size > 1 { @open(copy @trail[..@trail.size - 1], @order, @folder()) }
}

pub fn Browser.switch_order(edit self) {
  if @baseline is none { return }
  @open(@trail, if @order is :size { :growth } else { :size }, @selected_node())
}

// Recomputes every total, in both scans, for just the files that match.
pub fn Browser.set_filter(edit self, typed: Str) {
  claim @typed == typed

  if typed == @typed { return }
  @typed = typed
  @totals = Frozen.of(Tally(@totals.tree, Filter(typed)))
  @listing = listing_for(@totals.value, @trail, @order, @typed, none)
}

// Why a descent went no further.
pub type Stop = no_increase | spread_out | one_file

spec fn Browser.is_cause(self, folder: Size, at: Size) -> Bool {
  folder < @totals.tree.nodes.size
    and descent.is_sole_cause(@totals.value, folder, @totals.tree.children(folder), at)
}

// Opens the folder that the open one's growth came from. If that ends at a file, it's selected.
// With no baseline everything is new, so this follows the size.
pub fn Browser.follow_growth(edit self) -> Stop {
  // Each folder that it opens is the sole cause of the increase in the one above.
  claim identical(@totals, old @totals) and (old @trail).is_prefix_of(@trail)
  claim every i in (old @trail).size..@trail.size { @is_cause(@trail[i - 1], @trail[i]) }

  // If the last one has a sole cause too, that's a file, and it's selected.
  claim if result is :one_file {
    @selected_node() is some(at) and @is_cause(@folder(), at) and not @node(at).is_folder()
  } else {
    every at in @totals.tree.children(@folder()) { not @is_cause(@folder(), at) }
  }

  claim (result is :no_increase) == (@totals.total_growth(@folder()) <= 0)

  steps = descent.descend(@totals.value, @folder())
  last = steps[steps.size - 1]
  prove every i in 1..steps.size {
    tree.is_child(@totals.tree.ends, steps[i - 1], steps[i])
      and @totals.tree.nodes[steps[i - 1]].is_folder()
  } by {
    tree.only_folders_hold_entries(@totals.tree.value, steps[i - 1])
  }

  proof listing.hidden_row_is_empty(@totals.value, last, :now)
  proof listing.hidden_row_is_empty(@totals.value, last, :before)
  end = if @node(last).is_folder() { steps.size } else { steps.size - 1 }
  @open(@trail + steps[1..end], if @baseline is none { @order } else { :growth }, last)

  if last != @folder() { return :one_file }
  if @totals.growth(last) > 0 { :spread_out } else { :no_increase }
}

// Selects the other end of the selected row's largest move. Returns false if it has none.
pub fn Browser.follow_move(edit self) -> Bool {
  claim match (old self).selected_node() {
    none => not result
    some(row) => match moves.largest((old @totals).value, row) {
      none => not result
      some(end) => result
        and @selected_node() is some(at)
        and @totals.counts_file(end.id, at, end.era.other())
        and @typed
          == if moves.other_end((old @totals).value, end) is none { "" } else { old @typed }
    }
  }

  claim result or identical(self, old self)

  row = @selected_node() else return false
  end = moves.largest(@totals.value, row) else return false
  if moves.other_end(@totals.value, end) is none { @set_filter("") }
  at = moves.other_end(@totals.value, end) else panic("with no filter, each scan counts it")
  prove @totals.counts_file(end.id, at, end.era.other())
  prove @totals.holds_match(at)
  @open(folders_above(@totals.tree.value, at), @order, at)
  prove @listing.rows.value.has(at)
  prove @selected_node() == at
  prove @totals.counts_file(end.id, at, end.era.other())
  true
}

// The trail to the folder that a node is in.
fn folders_above(merged: Tree, at: Size) -> List<Size> {
  proved require tree.top < at < merged.nodes.size
  claim is_trail(merged, result) and tree.is_child(merged.ends, result[result.size - 1], at)

  var trail: List<Size> = [tree.top]
  proof tree.only_folders_hold_entries(merged, tree.top)
  for above in 1..at {
    invariant trail[trail.size - 1] < above and at < merged.ends[trail[trail.size - 1]]
    invariant every between in trail[trail.size - 1] + 1..above { merged.ends[between] <= at }

    proof tree.only_folders_hold_entries(merged, above)

    if at < merged.ends[above] { trail.push(above) }
  }

  trail
}

// Ranks by growth since `older`. The open folder stays open, unless only the last baseline had it.
pub fn Browser.compare_with(edit self, take older: Scan) {
  claim @baseline is some(chosen) and identical(chosen.value, older)
  claim @totals.tree.entries(:before) == older.entries
  claim @order is :growth

  names = names_along(@totals.tree.value, @trail)
  merged = Frozen.of(Tree(@today.entries, older.entries))
  @totals = Frozen.of(Tally(merged, Filter(@typed)))
  @baseline = Frozen.of(older)
  @order = :growth
  @trail = trail_to(merged.value, names)
  @listing = listing_for(@totals.value, @trail, @order, @typed, none)
}

// The names that lead to the open folder or, if that's gone, to the nearest above it that isn't.
pub fn Browser.folder_to_update(self) -> List<List<u8>> {
  names_along(@totals.tree.value, until_gone(@totals.tree.value, @trail))
}

// Shows a newer scan in place of today's. The open folder and its selected entry stay, unless that
// folder is gone from either of the two.
pub fn Browser.update(edit self, newer: Frozen<Scan>) {
  claim identical(@today, newer) and @typed == old @typed and @order == old @order

  // It never opens a folder that's gone, or one that wasn't on the way to the open one.
  claim @trail.size <= (old @trail).size and every level in 1..@trail.size {
    @node(@trail[level]).now is not none
      and @node(@trail[level]).name == (old self).node((old @trail)[level]).name
  }

  before: [Entry] = if @baseline is some(older) { older.entries[..] } else { [] }
  merged = Frozen.of(Tree(newer.entries, before))
  trail = until_gone(merged.value, trail_to(merged.value, @folder_to_update()))
  folder = trail[trail.size - 1]
  wanted = if trail.size == @trail.size and @selected_node() is some(at) {
    child_named(merged.value, folder, @node(at).name, @node(at).is_folder())
  } else {
    none
  }

  @today = newer
  @totals = Frozen.of(Tally(merged, Filter(@typed)))
  @trail = trail
  @listing = listing_for(@totals.value, @trail, @order, @typed, wanted)
}

// The part of a trail that's above its first folder that's gone.
fn until_gone(merged: Tree, trail: [Size]) -> List<Size> {
  proved require is_trail(merged, trail)
  claim is_trail(merged, result) and result.is_prefix_of(trail)
  claim every level in 1..result.size { merged.nodes[result[level]].now is not none }

  for level in 1..trail.size {
    if merged.nodes[trail[level]].now is none { return copy trail[..level] }
  }

  copy trail
}

fn names_along(merged: Tree, trail: [Size]) -> List<List<u8>> {
  trail[1..].map(at => copy merged.nodes[at].name)
}

fn child_named(merged: Tree, folder: Size, name: [u8], is_folder: Bool) -> Size? {
  claim if result is some(at) {
    tree.is_child(merged.ends, folder, at)
      and merged.nodes[at].is_folder() == is_folder
      and merged.nodes[at].name == name
  }

  children = merged.children(folder)
  children.first_where(
    at => merged.nodes[at].is_folder() == is_folder and merged.nodes[at].name == name
  )
}

// Goes down by the names of folders, as far as they're there.
fn trail_to(merged: Tree, names: [List<u8>]) -> List<Size> {
  proved require merged.nodes.size > 0
  claim is_trail(merged, result) and result.size <= names.size + 1
  claim every level in 1..result.size { merged.nodes[result[level]].name == names[level - 1] }

  var trail: List<Size> = [tree.top]
  for done, name in names {
    invariant trail.size == done + 1

    child = child_named(merged, trail[trail.size - 1], name, true) else break
    trail.push(child)
  }

  trail
}
