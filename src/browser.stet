// Where the user is in the tree, and what's listed there. This knows nothing about the terminal.
import system
import ./descent
import ./filter { Filter }
import ./scan { Scan }
import ./tally { Tally }
import ./tree { Era, Node, Tree }

pub type Order = size | growth

// The large parts are frozen, because the state is copied for each key.
pub type Browser {
  pub readonly root: Text,  // the path of the scanned folder
  pub readonly today: Frozen<Scan>,
  pub readonly baseline: Moment? = none,  // when the scan that it's compared with was taken
  pub readonly order: Order = :size,
  pub readonly typed: Text = "",  // the filter, as it was typed
  pub readonly totals: Frozen<Tally>,
  trail: List<Size> = [tree.top],  // the open folder, after those above it
  pub readonly rows: Frozen<List<Size>> = Frozen.of([]),
  pub readonly selected: Size = 0,  // a position in `rows`
}

pub fn Browser.new(root: Str, today: Frozen<Scan>) -> Browser {
  totals = Tally(Frozen.of(Tree(today.entries, [])), :everything)
  var browser = Browser { root, today, totals: Frozen.of(totals) }
  browser.list_rows(none)
  browser
}

pub fn Browser.folder(self) -> Size { @trail[@trail.size - 1] }

pub fn Browser.node(self, at: Size) -> read Node { @totals.tree.nodes[at] }

pub fn Browser.name(self, at: Size) -> Text { system.decode_file_name(@node(at).name) }

pub fn Browser.path(self) -> Text {
  if @trail.size == 1 { return @root }
  "{@root.trim_suffix("/")}/{@trail[1..].map(at => @name(at)).join("/")}"
}

pub fn Browser.selected_node(self) -> Size? { @rows.value.get(@selected) }

// What a row is ranked by, and what its bar shows.
pub fn Browser.amount(self, at: Size) -> Int {
  match @order {
    :size => @totals.bytes(at, :now)
    :growth => @totals.growth(at)
  }
}

// A filter hides what it rules out, which an unreadable folder never is.
fn Browser.is_listed(self, at: Size) -> Bool {
  @typed.is_empty() or @totals.has_match(at) or Era.all.any(era => @totals.is_incomplete(at, era))
}

// Lists the open folder, and selects the node `wanted` if it's there, or else the first row. The
// sort is stable, so ties stay in the order of their names.
fn Browser.list_rows(edit self, wanted: Size?) {
  var rows = @totals.tree.children(@folder()).filter(at => @is_listed(at))
  rows.sort_by_int(at => -@amount(at))
  @selected = rows.find_where(at => wanted == at) else 0
  @rows = Frozen.of(rows)
}

pub fn Browser.select(edit self, row: Int) {
  if 0 <= row < @rows.value.size { @selected = row }
}

pub fn Browser.open_selected(edit self) {
  at = @selected_node() else return
  if not @node(at).is_folder() { return }
  @trail.push(at)
  @list_rows(none)
}

pub fn Browser.go_up(edit self) {
  if @trail.size > 1 { @list_rows(@trail.pop()) }
}

pub fn Browser.switch_order(edit self) {
  if @baseline is none { return }
  @order = if @order is :size { :growth } else { :size }
  @list_rows(@selected_node())
}

// Recomputes every total, in both scans, for just the files that match.
pub fn Browser.set_filter(edit self, typed: Str) {
  if typed == @typed { return }
  @typed = typed
  @totals = Frozen.of(Tally(@totals.tree, Filter(typed)))
  @list_rows(none)
}

// Why a descent went no further.
pub type Stop = no_increase | spread_out | one_file

// Opens the folder that the open one's growth came from. If that ends at a file, it's selected.
// With no baseline everything is new, so this follows the size.
pub fn Browser.follow_growth(edit self) -> Stop {
  steps = descent.descend(@totals.value, @folder())
  last = steps[steps.size - 1]
  @trail.extend(steps[1..].filter(at => @node(at).is_folder()))
  if @baseline is not none { @order = :growth }
  @list_rows(last)

  if last != @folder() { return :one_file }
  if @totals.growth(last) > 0 { :spread_out } else { :no_increase }
}

// Ranks by growth since `older`. The open folder stays open, unless only the last baseline had it.
pub fn Browser.compare_with(edit self, older: Scan) {
  names = @trail[1..].map(at => copy @node(at).name)
  @totals = Frozen.of(Tally(Frozen.of(Tree(@today.entries, older.entries)), Filter(@typed)))
  @baseline = older.taken
  @order = :growth
  @trail = [tree.top]
  for name in names {
    children = @totals.tree.children(@folder())
    child = children.first_where(at => @node(at).is_folder() and @node(at).name == name) else break
    @trail.push(child)
  }

  @list_rows(none)
}
