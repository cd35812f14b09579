// What a row says after its figures and its bar, and how many columns that needs. The heading has
// some of the same remarks, for the open folder.
import system
import extra/tui
import ./figures
import ./tally { Tally }
import ./tree

// The first ten columns of a name, one more if a wide character is across their end, and "…".
const short_name_width = 12

// This goes before each remark.
pub const separator = "  "

// Control characters are replaced here, and not left to the label. A tab's run of columns can't be
// cut short, and a label that's too long drops the line breaks at its end.
pub fn name(totals: Tally, at: Size) -> Text {
  node = totals.tree.nodes[at]
  shown = node.name.map(byte => if byte < ' ' { u8('?') } else { byte })
  system.decode_file_name(shown) + if node.is_folder() { "/" } else { "" }
}

pub fn change_remark(totals: Tally, at: Size) -> Str? {
  node = totals.tree.nodes[at]
  if node.now is none { return "gone" }
  has_baseline = totals.tree.nodes[tree.top].before is not none
  if node.before is none and has_baseline { "new" } else { none }
}

// Explains a row whose figures could mislead.
pub fn caution(totals: Tally, at: Size) -> Str? {
  match totals.tree.nodes[at].now {
    some(:unreadable_file | :unreadable_folder) => "unreadable"
    some(:other_disk) => "other disk, not scanned"
    some(:file(_)) if not totals.is_counted(at, :now) => "extra hard link"
    some(:file(_) | :folder) | none => gap_remark(totals, at)
  }
}

pub fn gap_remark(totals: Tally, at: Size) -> Str? {
  if totals.is_incomplete(at, :now) { return "incomplete" }
  if totals.is_incomplete(at, :before) { "was incomplete" } else { none }
}

fn direction(moved: Int) -> Str? {
  if moved > 0 { "moved in" } else if moved < 0 { "moved out" } else { none }
}

// As in "moved in", or with the amount "moved in 40.0 MiB".
pub fn move_remark(moved: Int, has_amount: Bool) -> Text? {
  words = try direction(moved)
  if has_amount { "{words} {figures.size(moved.abs(), false)}" } else { Text(words) }
}

fn remark_width(remark: Str?) -> Size {
  if remark is some(text) { separator.size + text.char_count() } else { 0 }
}

// The columns in which each of a folder's rows can show the start of its name, those in which it
// can show its remarks too, and those in which it can also show how much moved.
pub data Widths { names: Size = 0, with_remarks: Size = 0, with_amounts: Size = 0 }

pub fn Widths.new(totals: Tally, rows: [Size]) -> Widths {
  var widest = Widths {}
  for at in rows {
    moved = totals.moved(at)
    others = remark_width(change_remark(totals, at)) + remark_width(caution(totals, at))
    remarks = others + remark_width(direction(moved))
    with_amount = others + remark_width(move_remark(moved, true))

    // Measuring a name is slow, and in a large folder it seldom makes a difference.
    if widest.with_row(short_name_width, remarks, with_amount) == widest { continue }
    widest = widest.with_row(tui.display_width(name(totals, at)), remarks, with_amount)
  }

  widest
}

fn Widths.with_row(self, name_width: Size, remarks: Size, with_amount: Size) -> Widths {
  ellipsis = if remarks > 0 { 1 } else { 0 }  // for remarks that are cut off
  Widths {
    names: max(@names, min(name_width + ellipsis, short_name_width)),
    with_remarks: max(@with_remarks, min(name_width, short_name_width) + remarks),
    with_amounts: max(@with_amounts, min(name_width, short_name_width) + with_amount),
  }
}
