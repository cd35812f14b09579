// How amounts are written and drawn.
import printf

const partial_blocks = ["", "▏", "▎", "▍", "▌", "▋", "▊", "▉"]

// An incomplete size is a lower bound.
pub fn size(bytes: Int, is_incomplete: Bool) -> Text {
  "{if is_incomplete { "≥ " } else { "" }}{printf.format_size(bytes, :binary)}"
}

// An incomplete growth could be wrong in either direction.
pub fn growth(bytes: Int, is_incomplete: Bool) -> Text {
  sign = if bytes > 0 { "+" } else if bytes < 0 { "-" } else { "" }
  "{if is_incomplete { "? " } else { "" }}{sign}{printf.format_size(bytes.abs(), :binary)}"
}

// A bar that's `width` columns long when `amount` is `largest`, and shaded if it's negative. It's
// rounded up, so that only 0 has no bar.
pub fn bar(amount: Int, largest: Int, width: Size) -> Text {
  require amount.abs() <= largest

  if amount == 0 { return "" }
  eighths = amount.abs().mul_div(8 * width, largest, :up) else panic("it's at most 8 * width")
  if amount < 0 { return "░".repeat(eighths.ceil_div(8)) }
  "█".repeat(eighths / 8) + partial_blocks[eighths % 8]
}

expect size(1536, false) == "1.5 KiB" and size(0, true) == "≥ 0 B"
expect growth(5, false) == "+5 B" and growth(0, false) == "0 B" and growth(-5, true) == "? -5 B"

test "a bar is in proportion to its amount" {
  expect [100, 50, 30, 1, 0].map(amount => bar(amount, 100, 4)) == ["████", "██", "█▎", "▏", ""]
  expect [-100, -1].map(amount => bar(amount, 100, 4)) == ["░░░░", "░"]
  expect bar(Int.max_value(), Int.max_value(), 2) == "██"
}
