// What a row says after its figures and its bar, and how many columns that needs.
import system
import extra/tui
import ./tally { Tally }
import ./tree

// The first ten columns of a name, one more if a wide character is across their end, and "…".
const short_name_width = 12

// This goes before each remark.
pub const separator = "  "

// A tab is shown as any other control character is, since its run of columns can't be cut short.
pub fn name(totals: Tally, at: Size) -> Text {
  node = totals.tree.nodes[at]
  system.decode_file_name(node.name).replace("\t", "?") + if node.is_folder() { "/" } else { "" }
}

pub fn change_remark(totals: Tally, at: Size) -> Str? {
  node = totals.tree.nodes[at]
  if node.now is none { return "gone" }
  has_baseline = totals.tree.nodes[tree.top].before is not none
  if node.before is none and has_baseline { "new" } else { none }
}

// Explains a row whose figures could mislead.
pub fn caution(totals: Tally, at: Size) -> Str? {
  match totals.tree.nodes[at].now {
    some(:unreadable_file | :unreadable_folder) => "unreadable"
    some(:other_disk) => "other disk, not scanned"
    some(:file(_)) if not totals.is_counted(at, :now) => "extra hard link"
    some(:file(_) | :folder) | none => gap_remark(totals, at)
  }
}

pub fn gap_remark(totals: Tally, at: Size) -> Str? {
  if totals.is_incomplete(at, :now) { return "incomplete" }
  if totals.is_incomplete(at, :before) { "was incomplete" } else { none }
}

fn remark_width(remark: Str?) -> Size {
  if remark is some(text) { separator.size + text.char_count() } else { 0 }
}

// The columns in which each of a folder's rows can show the start of its name, and those in which
// it can show its remarks too.
pub data Widths { names: Size = 0, with_remarks: Size = 0 }

pub fn Widths.new(totals: Tally, rows: [Size]) -> Widths {
  var widest = Widths {}
  for at in rows {
    remarks = remark_width(change_remark(totals, at)) + remark_width(caution(totals, at))

    // Measuring a name is slow, and in a large folder it seldom makes a difference.
    if widest.with_row(short_name_width, remarks) == widest { continue }
    widest = widest.with_row(tui.display_width(name(totals, at)), remarks)
  }

  widest
}

fn Widths.with_row(self, name_width: Size, remarks: Size) -> Widths {
  ellipsis = if remarks > 0 { 1 } else { 0 }  // for remarks that are cut off
  Widths {
    names: max(@names, min(name_width + ellipsis, short_name_width)),
    with_remarks: max(@with_remarks, min(name_width, short_name_width) + remarks),
  }
}
